# Reviews

## 2027-01-07, at 48b404c

One bug was found, in speed. No range, verdict or exit code was found to be wrong.

### What was tried
- 12,000 random webs of up to five companies, against a separate model in exact fractions. They had
  bands, open ends, rounded figures, circles, shuffled rows, `--control` and `--hide-under`, and each
  request was answered truthfully until none was left.
- About 70 wordings of a share, 18 of each percentage option, 27 pairs of similar names, and
  conflicts with each option.
- Files with a byte-order mark, CR line ends, stray quotes or UTF-16. A file cut short, given twice,
  or reached through a link or a pipe. The report piped back in, and a full disk.
- Lists, trees, funds and staff schemes of up to 10,000 rows.

### Bug: a staff scheme takes minutes if its members are undecided
Each of 5,000 people holds a little of T directly, and an unknown part of a trust that has 30%:

    awk 'BEGIN { print "owner,company,share\nFounder,T,40%\nTrust,T,30%"
      for (i = 0; i < 5000; i++) print "P" i ",T,under 1%\nP" i ",Trust,unknown" }' > staff.csv
    tmp/main staff.csv T

**Right answer:** a report in seconds. README.md says "If 5,000 people each hold one company by two
routes, that takes ten seconds, or thirty with `--control` if they control both routes." With
`under 1%` in place of `unknown`, this file takes 6 seconds.

**What it did:** it gave the report after 6 min 15 s, and after 9 min 4 s with `--control`. With
2,000 people it took 64 s, against 1.1 s with `under 1%`, and with 1,000 it took 14 s. Bands do it
too: 1,000 people with `under 25%` in both rows took 17 s.

### For the owner to decide
Each of these was seen, and each may be deliberate. Rows are `owner,company,share`, and the report is
on T. Those that can clear or lose a real owner come first.

1. **Ditto marks in an extra column can swallow a row.** With a fourth column, the rows
   `A,T,10%,"` and `B,T,60%,"` are valid CSV for one row with a two-line note. B is nowhere in the
   report, its 60% counts as unlisted, and the exit code is 0. Should a cell that spans lines be
   pointed out?
2. **Some near-identical names are cleared twice, with no warning and exit code 0.** With
   `O'Brien,T,exactly 15%`, `H,T,exactly 15%` and `O´Brien,H,all`, both are "never". The curly ’ is
   caught, but ´, ʼ and the backtick aren't, as Unicode doesn't call them punctuation. The same goes
   for Łukasz and Lukasz, Đức and Duc, ＡＢＣ and ABC, "Lee, Ann" and "Ann Lee", and a Cyrillic А in
   "Ann". Should any of these be alike?
3. **A repeated row under an alike name can clear someone else, unmarked.** With
   `Jose,T,exactly 48%`, `José,T,exactly 48%` and `Bob,T,unknown`, Bob is cleared, and
   `--hide-under 5` hides him. If the second row repeats the first, Bob may have 52%. The exit code
   is 1, for the names. Should the company's other holders be marked?
4. **An owner whose only path is cut by an alike name isn't in the table.** With `Hold Ltd.,T,80%`
   and `Ann,Hold Ltd,all`, the names are listed for review, but the report never mentions Ann.
5. **`--hide-under` can hide the person who controls the company,** if the threshold is above 50%.
   With Ann at the top of five layers of `exactly 51%`, `--control -t 75 --hide-under 5` drops her
   row and the line that says that she controls T. Should that line stay?
6. **A hidden owner takes its "(see review)" with it.** With `H,T,exactly 10%`, `Ann,H,80%` and
   `Bob,H,80%`, `--hide-under 15` reports the conflict in H, but neither is in the owners' table.
7. **Weiß and Weiss become one person, and nothing shows it.** At 15% each, one of them through a
   company, Weiß is "definitely" with 30%. There's no line "Read as one party", since ß is taken as
   a case of ss.
8. **One circle or misspelling can stop `--hide-under` from hiding anyone.** If T holds `exactly 6%`
   of itself, an owner of 1/1000 gets "0.1% to 6.1%", though it has under 0.11%, so
   `--hide-under 5` keeps its row. If one row spells the company `T.`, every owner is marked and
   keeps its row, which bears on an open question in NOTES.md.

Unlisted shares aren't added to a named owner, so `Ann,T,20%` alone gives "never". The report warns
of that, and the owner has already settled it.
