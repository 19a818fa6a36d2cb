#!/bin/sh
# Times the built program on webs that take much work.
set -eu
. "$(dirname "$0")/helpers.sh"
seconds=30

# Checks that a person's figure is asked of this company, and that it could settle every undecided
# owner, as a large answer leaves too little for the others.
expect_all_settled() {
  settled=$(grep "^- Ask $1 for the exact share held by P" out | sed 's/.*That could settle//')
  [ "$(echo "$settled" | grep -o ' P[0-9]*' | sort -u | wc -l)" = "$(grep -c ' possibly ' out)" ] ||
    { echo "not everyone could be settled by:"; grep '^- ' out | cut -c1-200 | tail -2; exit 1; }
}

# Each of 5,000 people holds a little of T, and an unknown part of a trust that has 30%.
awk 'BEGIN { print "Founder,T,40%\nTrust,T,30%"
  for (i = 0; i < 5000; i++) print "P" i ",T,under 1%\nP" i ",Trust,unknown" }' > rows
report 0 < rows
expect_lines 5000 'P[0-9]* possibly 0% to under 31\.5%'
expect_all_settled Trust
report 0 --control < rows
expect_lines 5000 'P[0-9]* possibly 0% to under 31\.5% 0% to under 31\.5%'
expect_all_settled Trust

# Staff schemes of that size with drawn figures, so that no two people need be alike. Each person
# holds T directly and through a trust, through two trusts, or in all three ways. Either 3,000 of
# them are undecided, or just 100.
for routes in 'T A' 'A B' 'T A B'; do
  for undecided in 3000 100; do
    awk -v routes="$routes" -v undecided=$undecided 'BEGIN {
      print "Founder,T,30%\nA,T,30%\nB,T,30%"
      count = split(routes, route)
      for (i = 0; i < 10000 / count; i++) for (r = 1; r <= count; r++) {
        least = route[r] != "T" && i < undecided ? 90 : 0
        printf "P%d,%s,under %.2f%%\n", i, route[r], least + 0.1 + rand() * 5
      }
    }' > rows
    report 0 --control < rows
    expect_lines $undecided 'P[0-9]* possibly .*'
    expect_lines 1 '- Ask [TAB] for the exact share held by .* That could settle P.*'
  done
done

# Fifty companies stand in a ring. Each is held by the next ten, and by ten people of its own.
awk 'function c(i) { return i % 50 ? "C" i % 50 : "T" }
  BEGIN { for (i = 0; i < 50; i++) for (j = 1; j <= 10; j++)
    print c(i + j) "," c(i) ",7.1%\nP" i "_" j "," c(i) ",2.3%" }' > rows
for control in '' --control; do
  report 1 $control < rows
  expect_lines 500 'P[0-9_]* possibly .* (see review)'
  expect_lines 10 'P0_[0-9]* possibly 2\.25% to 41\.6148% .*'
  expect_lines 1 '- Ask .* for the exact share held by .* That .* P0_1, .*'
done

# Groups of that size with drawn links and figures, as percentages or in numbers of shares. Either
# 500 people are undecided, or just 100, who then each hold five of the companies.
group() {
  awk -v people="$1" -v in_shares="$2" 'function c(i) { return i % 50 ? "C" i % 50 : "T" }
    function share(size) {
      size += rand() / 2
      return in_shares ? int(size * issued / 100) " of " issued : sprintf("%.2f%%", size)
    }
    BEGIN { for (i = 0; i < 50; i++) {
      issued = 1000000 + int(rand() * 100000)
      for (j = 0; j < 10; j++) {
        print c(i + 1 + 4 * j + (j ? int(rand() * 4) : 0)) "," c(i) "," share(7)
        print "P" (10 * i + j) % people "," c(i) ",1-3%"
      }
    } }' > rows
  report 1 --control -t 10 < rows
  expect_lines "$1" 'P[0-9]* possibly .*'
  expect_lines 1 '- Ask .* for the exact share held by .*'
}

group 500 0
group 500 1
group 100 0

# A tree whose 5,000 companies have each issued a different number of shares.
seconds=15
awk 'BEGIN { for (i = 0; i < 5000; i++)
  print "H" i ",T,1/5000\nP" i ",H" i ",500000 of " 1000000 + 997 * i }' > rows
report 0 < rows
expect_lines 5000 'P[0-9]* never .*'
