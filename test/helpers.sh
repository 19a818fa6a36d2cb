# What the scripts share. They run the built program, $PROGRAM, and start in an empty folder.

# A report may take this many seconds. 0 means that there's no limit.
seconds=0

# report CODE [OPTION...]
# Reports on the company T from the rows on standard input, and checks the time and the exit code.
# The report is left in the file "out", with single spaces.
report() {
  expected=$1 code=0
  shift
  { echo owner,company,share; cat; } | tee rows.csv |
    timeout $seconds "$PROGRAM" - T "$@" > printed || code=$?
  [ "$code" != 124 ] || { echo "no report in $seconds s on: $(head -5 rows.csv)"; exit 1; }
  [ "$code" = "$expected" ] || { echo "expected exit code $expected, but got $code"; exit 1; }
  tr -s ' ' < printed > out
}

# expect_lines COUNT PATTERN
# Checks how many whole lines of the report match a pattern, so a full stop is written as \.
expect_lines() {
  count=$(grep -cx -- "$2" out) || true
  [ "$count" = "$1" ] || { echo "$count lines match '$2', and not $1, in:"; head -20 out; exit 1; }
}
