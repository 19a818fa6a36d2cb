# Reviews

## 2027-01-07, at 48b404c

One bug was found, in speed. No range, verdict or exit code was found to be wrong.

### What was tried
- 12,000 random webs of up to five companies, against a separate model in exact fractions. They had
  bands, open ends, rounded figures, circles, shuffled rows, `--control` and `--hide-under`, and each
  request was answered truthfully until none was left.
- About 70 wordings of a share, 18 of each percentage option, 27 pairs of similar names, and
  conflicts with each option.
- Files with a byte-order mark, CR line ends, stray quotes or UTF-16. A file cut short, given twice,
  or reached through a link or a pipe. The report piped back in, and a full disk.
- Lists, trees, funds and staff schemes of up to 10,000 rows.

### Bug: a staff scheme takes minutes if its members are undecided
Each of 5,000 people holds a little of T directly, and an unknown part of a trust that has 30%:

    awk 'BEGIN { print "owner,company,share\nFounder,T,40%\nTrust,T,30%"
      for (i = 0; i < 5000; i++) print "P" i ",T,under 1%\nP" i ",Trust,unknown" }' > staff.csv
    tmp/main staff.csv T

**Right answer:** a report in seconds. README.md says "If 5,000 people each hold one company by two
routes, that takes ten seconds, or thirty with `--control` if they control both routes." With
`under 1%` in place of `unknown`, this file takes 6 seconds.

**What it did:** it gave the report after 6 min 15 s, and after 9 min 4 s with `--control`. With
2,000 people it took 64 s, against 1.1 s with `under 1%`, and with 1,000 it took 14 s. Bands do it
too: 1,000 people with `under 25%` in both rows took 17 s.

### For the owner to decide
Each of these was seen, and each may be deliberate. Rows are `owner,company,share`, and the report is
on T. Those that can clear or lose a real owner come first.

1. **Ditto marks in an extra column can swallow a row.** With a fourth column, the rows
   `A,T,10%,"` and `B,T,60%,"` are valid CSV for one row with a two-line note. B is nowhere in the
   report, its 60% counts as unlisted, and the exit code is 0. Should a cell that spans lines be
   pointed out?
2. **Some near-identical names are cleared twice, with no warning and exit code 0.** With
   `O'Brien,T,exactly 15%`, `H,T,exactly 15%` and `O´Brien,H,all`, both are "never". The curly ’ is
   caught, but ´, ʼ and the backtick aren't, as Unicode doesn't call them punctuation. The same goes
   for Łukasz and Lukasz, Đức and Duc, ＡＢＣ and ABC, "Lee, Ann" and "Ann Lee", and a Cyrillic А in
   "Ann". Should any of these be alike?
3. **A repeated row under an alike name can clear someone else, unmarked.** With
   `Jose,T,exactly 48%`, `José,T,exactly 48%` and `Bob,T,unknown`, Bob is cleared, and
   `--hide-under 5` hides him. If the second row repeats the first, Bob may have 52%. The exit code
   is 1, for the names. Should the company's other holders be marked?
4. **An owner whose only path is cut by an alike name isn't in the table.** With `Hold Ltd.,T,80%`
   and `Ann,Hold Ltd,all`, the names are listed for review, but the report never mentions Ann.
5. **`--hide-under` can hide the person who controls the company,** if the threshold is above 50%.
   With Ann at the top of five layers of `exactly 51%`, `--control -t 75 --hide-under 5` drops her
   row and the line that says that she controls T. Should that line stay?
6. **A hidden owner takes its "(see review)" with it.** With `H,T,exactly 10%`, `Ann,H,80%` and
   `Bob,H,80%`, `--hide-under 15` reports the conflict in H, but neither is in the owners' table.
7. **Weiß and Weiss become one person, and nothing shows it.** At 15% each, one of them through a
   company, Weiß is "definitely" with 30%. There's no line "Read as one party", since ß is taken as
   a case of ss.
8. **One circle or misspelling can stop `--hide-under` from hiding anyone.** If T holds `exactly 6%`
   of itself, an owner of 1/1000 gets "0.1% to 6.1%", though it has under 0.11%, so
   `--hide-under 5` keeps its row. If one row spells the company `T.`, every owner is marked and
   keeps its row, which bears on an open question in NOTES.md.

Unlisted shares aren't added to a named owner, so `Ann,T,20%` alone gives "never". The report warns
of that, and the owner has already settled it.

## 2027-01-07, a second review, at 55723dd

Three bugs were found: two in speed, and one false sentence in the report. No range, verdict or exit
code broke a rule. The code is the same as in the review above, so its bug is still open.

### What was tried
- 18,000 random webs of up to 20 companies, drawn from known true shares, and half of them allowed
  circles. Each request was answered truthfully. Every printed range of an owner held the true
  holding and controlled share, and nothing crashed or asked twice. Wherever the report said that no
  figure could help, all the true figures were put in to see.
- Large groups with cross-holdings, and trees whose companies each have their own number of shares.
- Rows that only look like an owner or a share, treasury shares, and the gaps that README.md names.
- Options before the file and given twice, control and direction characters in cells, names in other
  scripts, and the line numbers of mistakes after blank lines and cells that span lines.

### Bug 1: 1,000 rows with cross-holdings take four minutes
Each of 50 companies in a group is held by ten of the others and by ten people:

    awk 'function c(i) { return i % 50 ? "C" i % 50 : "T" }
      BEGIN { print "owner,company,share"; for (i = 0; i < 50; i++) for (j = 1; j <= 10; j++)
        print c(i + j) "," c(i) ",7.1%\nP" i "_" j "," c(i) ",2.3%" }' > group.csv
    tmp/main group.csv T

**Right answer:** a report in seconds. SPEC.md expects circles, and this file is a tenth the size of
those that README.md times. With `-t 75`, which clears everyone, it takes 4.5 s.

**What it did:** it gave the report after 4 min 12 s, with 500 owners "possibly". With 30 companies
(600 rows) it took 68 s, and with 20 (400 rows) 24 s. A group of 30 with random links and figures
took 54 s at `-t 10`. Nobody here holds a company with a long list of holders, as the staff do
above, so try both files after a fix.

### Bug 2: a tree declared in numbers of shares is over 40 times slower
T has 5,000 corporate holders, and each of those has issued a different number of shares:

    awk 'BEGIN { print "owner,company,share"; for (i = 0; i < 5000; i++)
      print "H" i ",T,1/5000\nP" i ",H" i ",500000 of " 1000000 + 997 * i }' > counts.csv
    tmp/main counts.csv T

**Right answer:** README.md says "A tree of 10,000 declarations takes under a second", unless it's
deep or undecided. This one has two layers, and every named owner is cleared. With `33.3%` in place
of the numbers of shares, it takes 0.6 s.

**What it did:** it took 28 s, and 5 s with half the rows. A random tree of 10,000 such rows, with
two holders for each company, took 14 s.

### Bug 3: "No exact figure can help" is printed when one can
The rows are `A,T,unknown`, `B,T,all`, `A,B,9/10`, `B,A,1/100` and `Ann,A,unknown`.

**Right answer:** ask A for the exact share held by Ann. If the answer is `none`, the program clears
her with "exactly 0%", though the circle is still there.

**What it did:** it gave Ann "possibly", and said "No exact figure can help until the review is
done." This is rare and clears nobody. True figures settled an owner in 26 of the 4,468 random webs
that got this sentence. In each of those that was looked into, a share in a circle was really zero.

### For the owner to decide
These are new, were all seen, and may be deliberate. The report is on T. Those that can clear or
lose a real owner come first.

1. **A holding company with no rows is cleared like a person.** If `A Ltd` to `E Ltd` each hold
   `1/5`, all five are "never", nothing is requested, and the exit code is 0. One person may own them
   all. README.md gives the rule, but the report doesn't. Should it say that these names were taken
   as ultimate owners?
2. **"Ltd" and "Limited" can clear a 30% owner.** With `Hold Ltd,T,20%`, `Ann,Hold Limited,all`,
   `Ann,T,10%` and `Bob,T,70%`, Ann is "never" and unmarked, and the exit code is 0. The only sign is
   the last line, "Left out", under all the declarations. Should that be for review? Arabic names
   with and without vowel marks, محمد and مُحَمَّد, are also cleared twice, with no sign at all.
3. **Treasury shares can hide control.** With `H,T,exactly 30%`, `H,H,exactly 20%`,
   `Ann,H,exactly 45%` and `Bob,H,exactly 35%`, `--control` says that Ann is "never" and controls
   "exactly 0%". A company's own shares usually have no vote, and then she has 45 of 80 votes in H and
   commands its 30%. The circle is reported. Should such shares count as votes?
4. **"Others" and "Free float" count as named people.** With `Others,T,20%`, `H,T,80%`,
   `Free float,H,25%` and `Ann,H,75%`, both are "never", and unlisted holders have "too little to hide
   another such owner". With `(others)` in both rows they have 40%, and a list is requested. Should
   `Others` be alike to `(others)`?
5. **A spreadsheet's total row can clear everyone else.** With `Ann,T,unknown`, `Bob,T,under 50%` and
   `Total,T,100%`, Total is "definitely", Ann and Bob are "never", and the exit code is 0.
6. **`50/50` is read as the whole company.** With `Ann,T,50/50` and `Bob,T,unknown`, Ann has exactly
   100%, Bob is cleared, and the exit code is 0. Likewise `20/80` is 25%. Should a fraction whose two
   numbers total 100 be refused?
7. **Renaming a company in a circle changes verdicts.** With `A,T,1/100`, `B,T,99/100`, `A,B,9/10`,
   `Cy,B,1/10`, `B,A,1/100` and `Ann,A,99/100`, Ann and Cy are both "possibly". Cy is listed first,
   with up to 99.01%, and Ann may have as little as 0.99%. Call A "Z", and Ann is "definitely" with
   89% to 90%, and Cy is "never". Both reports are safe, and README.md says that widths can depend
   on names, but here a 1% cross-holding costs the whole answer.
