# Ownership Percentage Bounds

`owners` is a command for clerks who have to find a supplier's ultimate owners. Companies often
declare their shareholdings loosely, as "33.3 percent" or "between a quarter and a half", and are
held through other companies. The command turns each declaration into a range, follows the holdings
through every layer, and says who definitely, possibly or never holds a threshold share. It also
says which exact figure to request next, and lists circular holdings, impossible declarations and
alike names for review.

## Running it

Write the declarations in a CSV file, with one row for each holding. This is
[examples/acme.csv](examples/acme.csv):

```csv
owner,company,share
North Holdings,Acme Ltd,between a quarter and a half
South Holdings,Acme Ltd,33.3 percent
Dana Cole,Acme Ltd,20-30%
(others),Acme Ltd,none
Ann Lee,North Holdings,more than 50% but less than 75%
Bob Ray,North Holdings,30%
Ann Lee,South Holdings,a third
Cy Park,South Holdings,two thirds
```

Build the command, and give it the file and the company that you're asking about:

```sh
stet build -o tmp/owners
tmp/owners examples/acme.csv "Acme Ltd"
```

It prints this report:

```text
Who holds 25% or more of Acme Ltd?

Owner      Verdict     Holding
Ann Lee    definitely  over 29.4416% to 44.0421%
Dana Cole  possibly    20% to 30%
Cy Park    never       22.1666% to 22.2334%
Bob Ray    never       10.8117% to 14.2588%

Unlisted holders have 0% to under 9.5838%, which is too little to hide another such owner.
The verdicts count declared holdings only. A named owner could have some of this too.

What to request next
- Ask Acme Ltd for the exact share held by Dana Cole. That could settle Dana Cole.

Company         Holder          Declared                         Read as                Tightened to
Acme Ltd        Dana Cole       20-30%                           20% to 30%             20% to 30%
Acme Ltd        North Holdings  between a quarter and a half     25% to 50%             36.65% to 46.75%
Acme Ltd        South Holdings  33.3 percent                     33.25% to 33.35%       33.25% to 33.35%
Acme Ltd        (others)        none                             exactly 0%             exactly 0%
South Holdings  Ann Lee         a third                          33.3333% to 33.3334%   33.3333% to 33.3334%
South Holdings  Cy Park         two thirds                       66.6666% to 66.6667%   66.6666% to 66.6667%
North Holdings  Ann Lee         more than 50% but less than 75%  over 50% to under 75%  over 50% to 70.5%
North Holdings  Bob Ray         30%                              29.5% to 30.5%         29.5% to 30.5%
North Holdings  (others)        -                                -                      0% to under 20.5%
```

Ann Lee holds Acme Ltd through two companies, and together they always give her over 25%. Dana Cole
could be on either side of that, so hers is the figure to ask for. Cy Park and Bob Ray are
*cleared*, which the report writes as "never". The last table shows how each row was read, and how
far it could be tightened because a company's shares total one whole.

The threshold is 25%, unless you choose another with an option such as `--threshold 10`. Exactly 25%
crosses a threshold of 25%, and "under 25%" is cleared. The other options are
[`--control`](#control) and [`--hide-under`](#small-owners).

The command exits with 0 for a report, 1 for a report with something to review, 2 for input that's
refused, and 3 if the report couldn't be written. The review covers the whole file, whichever
company you ask about. Behind a circle of companies that hold one another, a range is safe but may
be wider than it has to be, and its width can depend on the companies' names.

Not every figure and answer is tried, so the report may say that no figure was found when one would
help. With more than 100 undecided owners, figures are compared on a sample of them. The one that's
requested is then tried on them all, to say whom it bears on or could settle.

## Declarations

The file is UTF-8 CSV with the columns `owner`, `company` and `share`. To read it from standard
input, give `-` as its name. A share can be written in any of these ways:

| Share | Read as |
|-|-|
| `33.3%`, `33.3 percent` | rounded, so 33.25% to 33.35%. Likewise `25%` is 24.5% to 25.5% |
| `exactly 25%`, `a quarter`, `two thirds`, `1/3`, `250 of 1000`, `all`, `none` | exact |
| `between a quarter and a half`, `25-50%`, `25% to 50%`, `25% up to 50%` | a band that includes its ends |
| `at least 75%`, `75% or more`, `at most 10%`, `up to 10%` | the same, with one end |
| `under 25%`, `over half`, `more than 25% but less than 50%` | a band that leaves those ends out |
| `unknown` | 0% to 100% |

**A split such as `50/50` or `49/51` is refused,** since it may mean two partners' percentages. That
goes for any two numbers above 0 that have a slash between them and total 100, also in a band or
after `exactly`. Write a percentage, or use "of" for a real fraction, as in `20 of 80`. Any other
slash makes a fraction, so `33/66` is a half and `1/1` is everything, even if a split was meant.

**A cell that spans lines is refused,** in any column, even if it's a real two-line address. Two
stray quotes, such as ditto marks, would otherwise swallow the rows between them. The message gives
the line where the cell begins. A line break is an LF or a CR, and quoted cells within one line are
fine. Ditto marks themselves aren't understood: one that's valid CSV, such as `”` or the `""""` that
a spreadsheet saves, is read as a name. So write each name out.

A company's list of holders may be incomplete, and the owner `(others)` stands for whoever isn't on
it. Write `(others),Acme Ltd,none` to say that a list is complete, which lets lower bounds rise too.
**Only `(others)` stands for unlisted holders.** "Others", "Free float" and a spreadsheet's "Total"
row are taken as named owners.

Any name with no holders of its own counts as an ultimate owner. To mark one as a company whose
owners you don't know yet, write `(others),Opaque Ltd,unknown`. **Verdicts count declared holdings
only,** and the report says separately how much is with unlisted holders.

## Control

If Ann has 60% of Hold, which has 30% of Acme, she holds 18% but decides how the whole 30% votes.
`--control` finds such owners too:

```sh
tmp/owners - Acme --control <<EOF
owner,company,share
Hold,Acme,exactly 30%
Bob,Acme,exactly 70%
Ann,Hold,exactly 60%
Cy,Hold,exactly 40%
EOF
```

The report begins:

```text
Who holds or controls 25% or more of Acme?

Owner  Verdict     Holding      Controls
Bob    definitely  exactly 70%  exactly 70%
Ann    definitely  exactly 18%  exactly 30%
Cy     never       exactly 12%  exactly 0%

Control
- Bob controls Acme.
- Ann controls Hold.
```

An owner controls a company if its own shares there, with those of the companies that it controls,
total more than half. Exactly half isn't enough. Control builds up from the owner, so shares that it
would only command by controlling a company don't help it to control that company. "Controls" means
in every split that the declarations allow, and "may control" in only some.

The last column is the owner's own share of the company asked about, plus the whole share of each
company that it controls. An owner is "definitely" if either column definitely crosses the
threshold, "never" if both are cleared, and otherwise "possibly". Requests go by those verdicts.
Unlisted holders could be one person, so they're judged as one owner, by both measures.

**Each share is taken to carry one vote, and control by agreement or board seats isn't seen.** A
company's shares in itself count as votes too, though in practice they usually have none. Beside 20%
of those, a holder of 45% isn't said to control it.

## Small owners

`--hide-under PERCENT` takes small owners out of the owners' table and from under `Control`, and
counts them in one line:

```sh
tmp/owners - Acme --hide-under 5 <<EOF
owner,company,share
Ann,Acme,exactly 60%
Bob,Acme,exactly 28%
Cy,Acme,exactly 8%
Dee,Acme,1.5%
Eve,Acme,under 2%
Flo,Acme,exactly 0.5%
(others),Acme,none
EOF
```

The report begins:

```text
Who holds 25% or more of Acme?

Owner  Verdict     Holding
Ann    definitely  exactly 60%
Bob    definitely  exactly 28%
Cy     never       exactly 8%
Cleared and not shown: 3 owners with under 5% each.
```

An owner is small if the upper bound of its holding, by all paths together, is below PERCENT or is
"under" it. At 5, "under 5%" is small, but exactly 5% isn't, and nor is a rounded `5%`. PERCENT is
written like the threshold, and has to be above 0 and at most 100.

**A small owner keeps its row unless its verdict is "never".** It may cross the threshold by
control, or because PERCENT is above the threshold. It also keeps its row if it's marked for an
[alike name](#names), since it may really hold more. The rest of the report doesn't change, so the
table of declarations stays whole, and unlisted holders keep their sentence.

## Names

Names match whatever their case, spaces and invisible characters. The report points out two cases
that the file can't settle, and neither changes a range, a verdict or a request.

Parties whose names differ only in accents or punctuation are counted apart, and listed for review.
An owner is marked "(see review)" if it's one of them, or if rows lead from it to one of them.
Counting them apart can cut an owner's only path, and that owner then isn't listed. Their rows
aren't taken as repeats, so the other holders of the same company aren't marked.

    - Names alike: "Jose Ruiz" and "José Ruiz" were counted apart, but may be one party.

Names that match, but are split into words at different places, are shown at the end of the report.
That marks nobody, and leaves the exit code alone.

    Read as one party: "Li Na" and "Lina"

Other differences, such as "Ltd" and "Limited" or ø and o, aren't noticed. Two real parties with
alike or matching names need something added to tell them apart, as in "Lina (born 1980)".

## How sure it is

### What a clerk can rely on

These are proved for any number of companies and shares, whenever the program gives an answer:

- **Nobody who could reach the threshold is cleared.** Each owner's range includes what it really
  holds, by all paths together, however the shares are divided within the declarations.
- **Nobody is "definitely" who could be below the threshold.** With `--control`, this and the rule
  above go by holding or controlling that share, whichever is more.
- **Every circle, conflict and group of alike names is listed for review.** The exit code is then 1.
- **`--hide-under` never hides an owner who could reach the threshold,** or who could hold PERCENT.

The proofs have four limits:

- They start from the rows, figures and names as they were read. Reading them is only tested, and
  one party under two different [names](#names) counts as two.
- They end at the results that go into the report. Apart from the lines for review, the printed text
  is only tested.
- They assume that a named owner has none of the unlisted shares, even through another company.
- They compare each range with a definition of the true holding. That the definition always gives an
  answer is proved for companies in layers. Round a circle, it's only tested, on one example.

So check in the report's last table that each row was read as you meant. The choice of what to
request next is only tested, and never affects a verdict.

### What's proved, in full

The proofs cover every *split*, which is a way that a company's shares could really be divided,
within its declarations. If those conflict, any division counts.

These are about ranges and verdicts:

- An owner's range includes what it really holds in every split, so its verdict is safe as described
  above. Every ultimate owner gets such a verdict, and so do the unlisted holders.
- An owner's range is cleared exactly when its upper bound is below the threshold, or is "under" it.
- Tightening rules out no split. A company is in conflict exactly when its declarations can't total
  one whole.
- Adding, subtracting and multiplying shares is exact. Rounding a range for print only widens it,
  and doesn't change an owner's verdict.

These are about the rows:

- A rounded figure stands for just the shares from 0% to 100% that round to it, with ties going
  either way.
- Each row that was read for the company, or for a company above it, counts exactly once. No holding
  is added, except for unlisted holders.
- A file is refused if reading its CSV or a share's wording fails. Refusing a row for a missing
  cell, a blank cell or a repeat, instead of skipping it, is only tested.

These are about the review:

- Every circle is found. A row of `none` isn't part of one, unless its company is in conflict.
- Any two alike parties in the file are put in a group. An owner is marked if it's in such a group,
  or if a chain of rows leads from it to a company that is.
- The report has a line for each conflict, circle and group of alike parties in the whole file. Once
  the report is written, the exit code is 1 if any of those was found, and otherwise 0.

These are about the two options:

- With `--control`, the controlled share is within its range too. Nobody is cleared who could
  hold or control the threshold share, and nobody is "definitely" who could do neither.
- An owner "controls" a company only if it does in every split. If it controls one in just some
  splits, it "may control" it.
- `--control` never changes a holding, and never lowers a verdict.
- `--hide-under` never hides an owner who could hold PERCENT or more. Nor does it hide one who
  could hold the threshold share, or with `--control` control it, or one marked for an alike name.
  It hides every other small owner who is cleared.
- Every owner is either kept for the table or counted as hidden, and never both. Those kept have the
  same ranges, verdicts and order. Requests and the exit code are worked out with nobody hidden.

The claims rest on three definitions. [src/ownership.stet](src/ownership.stet) says what an owner
really holds, [src/real_control.stet](src/real_control.stet) says what it really controls, and
[src/rules/register.stet](src/rules/register.stet) says what it means to follow the rows.

### What's checked on every call

The proofs rest on three facts that the libraries don't prove. The program checks them as it runs,
and would stop with no report if one failed:

- Reducing a fraction leaves no remainder.
- The search from the company lists each party once, and that company last.
- The groups in which circles are looked for are ordered so that no circle can pass through two.

### What's only tested

**Reading the file is only tested.** That covers splitting it into rows and cells, accepting a good
file with every row that isn't blank, working out which figure or band a share's words mean, and
reading the two percentages on the command line. The tests try all 99 splits such as 50/50, in a
dozen wordings. They also put stray quotes in any cell, to see that each line of an accepted file is
blank or a declaration of its own.

**Matching names is only tested,** as is taking out their accents and punctuation, and splitting
them into words. A [model](src/name_model.tests) of small files checks that no names are called
alike that aren't, the order of their lines, and the lines "Read as one party". Those files also
test that pointing out names changes no range, verdict or request, and that an unmarked owner would
hold the same if alike parties were one.

**It's only tested that the report is no more cautious than it has to be.** It's compared with a
[model](src/model.tests) of small webs that have open ends, rounded figures, `(others)` rows,
conflicts and circles. Where nothing is under review, ranges are no wider than they have to be, and
no circle is ever reported that isn't there. Even with circles and conflicts, a controlled share is
no wider than it has to be, and "may control" means in some splits but not all. The tests also check
that an owner is "never" whenever both its ranges are cleared, and "definitely" whenever its
controlled share definitely crosses the threshold. They check that the owners behind a conflict or a
circle are marked, and that nobody is marked without cause.

**The printed text is only tested,** apart from the lines for review. That includes the verdicts,
the ranges, the marks, who controls what and the sentence on unlisted holders. The printed verdicts,
the lines under `Control`, that sentence's verdict, the lines for review and the exit code are
compared with the same model. To test that hidden owners' rows and lines are left out and counted, a
report with `--hide-under` is compared with the one without it, and its hidden owners with that
model.

**Choosing what to request is only tested.** Where nothing is under review, the tests check that a
"possibly" brings a request, and that truthful answers, one after another, settle every owner. Whom
a request bears on or could settle is compared with assessing the whole web afresh, for small webs
and for more than 100 undecided owners.

**It's only tested that the program finishes, and doesn't crash.**

To run the proofs and the tests, use `stet prove --thorough` and `stet test --thorough --scripts`.

## Speed

A tree of 10,000 declarations takes a second or two, with or without `--control`, and so does a
chain of 1,000 rounded figures. So does a staff scheme in which 5,000 undecided people each hold one
company by two routes. Fifty companies with cross-holdings, in 1,000 rows, take five to ten seconds
on four cores, and up to twenty on one. Twice as many take four times as long. Thousands of
fractions of one company, each with its own bottom number, are slower: 5,000 take twenty seconds.

Speed isn't proved. [test/speed.sh](test/speed.sh) times staff schemes and groups with
cross-holdings.
