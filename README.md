# Ownership Percentage Bounds

`owners` reads rounded and banded shareholdings for a web of companies, and says who definitely,
possibly or never holds a threshold share of one of them. It also says which exact figure to request
next, and lists circular holdings, impossible declarations and alike names for review.

    stet build -o tmp/owners
    tmp/owners examples/acme.csv "Acme Ltd"
    tmp/owners examples/acme.csv "Acme Ltd" --threshold 10
    tmp/owners examples/acme.csv "Acme Ltd" --control
    tmp/owners examples/acme.csv "Acme Ltd" --hide-under 15

The threshold is 25% unless you choose another. The first report ([in full](examples/acme.txt)) has:

    Owner      Verdict     Holding
    Ann Lee    definitely  over 29.4416% to 44.0421%
    Dana Cole  possibly    20% to 30%
    Cy Park    never       22.1666% to 22.2334%
    Bob Ray    never       10.8117% to 14.2588%

    What to request next
    - Ask Acme Ltd for the exact share held by Dana Cole. That could settle Dana Cole.

Exactly 25% crosses a threshold of 25%, and "under 25%" is cleared. Behind a circle, a range is safe
but may be wider than it has to be, and its width can depend on the companies' names.

Not every figure and answer is tried, so the report may say that no figure was found when one would
help. With more than 100 undecided owners, figures are compared on a sample of them. The one that's
requested is then tried on them all, to say whom it bears on or could settle.

It exits with 0 for a report, 1 for a report with something to review, 2 for input that's refused,
and 3 if the report couldn't be written. The review covers the whole file, whichever company you ask
about.

## Declarations

The file is UTF-8 CSV with the columns `owner`, `company` and `share`, or `-` for standard input.

| Share | Read as |
|-|-|
| `33.3%`, `33.3 percent` | rounded, so 33.25% to 33.35%. Likewise `25%` is 24.5% to 25.5% |
| `exactly 25%`, `a quarter`, `two thirds`, `1/3`, `250 of 1000`, `all`, `none` | exact |
| `between a quarter and a half`, `25-50%`, `25% to 50%`, `25% up to 50%` | a band that includes its ends |
| `at least 75%`, `75% or more`, `at most 10%`, `up to 10%` | the same, with one end |
| `under 25%`, `over half`, `more than 25% but less than 50%` | a band that leaves those ends out |
| `unknown` | 0% to 100% |

**A split such as `50/50` or `49/51` is refused,** since it may mean two partners' percentages. That
goes for any two numbers above 0 that have a slash between them and total 100, also in a band or
after `exactly`. Write a percentage, or use "of" for a real fraction, as in `20 of 80`. Any other
slash makes a fraction, so `33/66` is a half and `1/1` is everything, even if a split was meant.

**A cell that spans lines is refused,** in any column, even if it's a real two-line address. Two
stray quotes, such as ditto marks, would otherwise swallow the rows between them. The message gives
the line where the cell begins. A line break is an LF or a CR, and quoted cells within one line are
fine. Ditto marks themselves aren't understood: one that's valid CSV, such as `”` or the `""""` that
a spreadsheet saves, is read as a name. So write each name out.

A company's list of holders may be incomplete, and the owner `(others)` stands for whoever isn't on
it. Write `(others),Acme Ltd,none` to say that a list is complete, which lets lower bounds rise too.

Any name with no holders of its own counts as an ultimate owner. To mark one as a company whose
owners you don't know yet, write `(others),Opaque Ltd,unknown`. **Verdicts count declared holdings
only,** and the report says separately how much is with unlisted holders.

## Control

If Ann has 60% of Hold, which has 30% of Acme, she holds 18% but decides how the whole 30% votes.
`--control` finds such owners too:

    Owner  Verdict     Holding      Controls
    Bob    definitely  exactly 70%  exactly 70%
    Ann    definitely  exactly 18%  exactly 30%
    Cy     never       exactly 12%  exactly 0%

    Control
    - Bob controls Acme.
    - Ann controls Hold.

An owner controls a company if its own shares there, with those of the companies that it controls,
total more than half. Exactly half isn't enough. Control builds up from the owner, so shares that it
would only command by controlling a company don't help it to control that company. "Controls" means
in every split that the declarations allow, and "may control" in only some.

The last column is the owner's own share of the company asked about, plus the whole share of each
company that it controls. An owner is "definitely" if either column definitely crosses the
threshold, "never" if both are cleared, and otherwise "possibly". Requests go by those verdicts.
Unlisted holders could be one person, so they're judged as one owner, by both measures.

**Each share is taken to carry one vote, and control by agreement or board seats isn't seen.**

## Small owners

`--hide-under PERCENT` takes small owners out of the owners' table and from under `Control`, and
counts them in one line:

    Owner  Verdict     Holding
    Ann    definitely  exactly 60%
    Bob    possibly    20% to 30%
    Cy     never       exactly 8%
    Cleared and not shown: 3 owners with under 5% each.

An owner is small if the upper bound of its holding, by all paths together, is below PERCENT or is
"under" it. At 5, "under 5%" is small, but exactly 5% isn't, and nor is a rounded `5%`. PERCENT is
written like the threshold, and has to be above 0 and at most 100.

**A small owner keeps its row unless its verdict is "never".** It may cross the threshold by
control, or because PERCENT is above the threshold. It also keeps its row if it's marked for an
[alike name](#names), since it may really hold more. The rest of the report doesn't change, so the
table of declarations stays whole, and unlisted holders keep their sentence.

## Names

Names match whatever their case, spaces and invisible characters. The report points out two cases
that the file can't settle, and neither changes a range, a verdict or a request.

Parties whose names differ only in accents or punctuation are counted apart, and listed for review.
An owner is marked "(see review)" if it's one of them, or if rows lead from it to one of them.

    - Names alike: "Jose Ruiz" and "José Ruiz" were counted apart, but may be one party.

Names that match, but are split into words at different places, are shown at the end of the report.
That marks nobody, and leaves the exit code alone.

    Read as one party: "Li Na" and "Lina"

Other differences, such as "Ltd" and "Limited" or ø and o, aren't noticed. Two real parties with
alike or matching names need something added to tell them apart, as in "Lina (born 1980)".

## How sure it is

The proofs hold for any number of companies and shares, whenever the program gives an answer. They
cover every *split*: a way that a company's shares could really be divided, within its declarations.
If those conflict, any division counts. The proofs have four limits:
- They start from the rows, figures and names as they were read. Reading them is only tested, and
  one party under two different [names](#names) counts as two.
- They end at the results that go into the report. Apart from the lines for review, the printed text
  is only tested.
- They assume that a named owner has none of the unlisted shares, even through another company.
- They compare each range with a definition of the true holding. That the definition always gives an
  answer is proved for companies in layers. Round a circle, it's only tested, on one example.

Proved:
- **An owner's range includes what it really holds,** by all paths together, in every split. So
  nobody who could reach the threshold is cleared, and without `--control` nobody who could be below
  it is "definitely". Every ultimate owner gets such a verdict, and so do the unlisted holders.
- An owner's range is cleared exactly when its upper bound is below the threshold, or is "under" it.
- **With `--control`, the controlled share is within its range too.** Nobody is cleared who could
  hold or control the threshold share, and nobody is "definitely" who could do neither.
- An owner "controls" a company only if it does in every split. If it controls one in just some
  splits, it "may control" it.
- `--control` never changes a holding, and never lowers a verdict.
- **`--hide-under` never hides an owner who could hold PERCENT or more.** Nor does it hide one who
  could hold the threshold share, or with `--control` control it, or one marked for an alike name.
  It hides every other small owner who is cleared.
- Every owner is either kept for the table or counted as hidden, and never both. Those kept have the
  same ranges, verdicts and order. Requests and the exit code are worked out with nobody hidden.
- A rounded figure stands for just the shares from 0% to 100% that round to it, with ties going
  either way.
- Each row that was read for the company, or for a company above it, counts exactly once. No holding
  is added, except for unlisted holders.
- A file is refused if reading its CSV or a share's wording fails. Refusing a row for a missing
  cell, a blank cell or a repeat, instead of skipping it, is only tested.
- Tightening rules out no split. A company is in conflict exactly when its declarations can't total
  one whole.
- Every circle is found. A row of `none` isn't part of one, unless its company is in conflict.
- Any two alike parties in the file are put in a group. An owner is marked if it's in such a group,
  or if a chain of rows leads from it to a company that is.
- The report has a line for each conflict, circle and group of alike parties in the whole file. Once
  the report is written, the exit code is 1 if any of those was found, and otherwise 0.
- Adding, subtracting and multiplying shares is exact. Rounding a range for print only widens it,
  and doesn't change an owner's verdict.

[src/ownership.stet](src/ownership.stet) defines what an owner really holds,
[src/real_control.stet](src/real_control.stet) what it really controls, and
[src/rules/register.stet](src/rules/register.stet) what it means to follow the rows.

Checked on every call, since the libraries don't prove them. The proofs above rest on these checks,
and the program would stop with no report if one failed:
- Reducing a fraction leaves no remainder.
- The search from the company lists each party once, and that company last.
- The groups in which circles are looked for are ordered so that no circle can pass through two.

Only tested:
- Splitting the file into rows and cells, matching names, and working out from a share's words which
  figure or band it is.
- That a split such as 50/50 is refused, which is tried for all 99 in a dozen wordings. That each
  line of an accepted file is blank or a declaration of its own, which is tried with stray quotes in
  any cell.
- Taking a name's accents and punctuation out, and splitting it into words.
- That no names are called alike that aren't, the order of their lines, and the lines "Read as one
  party". These are compared with a [model](src/name_model.tests) of small files. Those files also
  test that pointing out names changes no range, verdict or request, and that an unmarked owner
  would hold the same if alike parties were one.
- That a good file is accepted, with every row that isn't blank.
- That ranges are no wider than they have to be where nothing is under review, and that no circle is
  reported that isn't there. This is compared with a [model](src/model.tests) of small webs that
  have open ends, rounded figures, `(others)` rows, conflicts and circles.
- That a controlled share is no wider than it has to be, and that "may control" means in some splits
  but not all. This is compared with the same model, circles and conflicts included.
- That an owner is "never" whenever both its ranges are cleared, and "definitely" whenever its
  controlled share definitely crosses the threshold.
- Writing the verdicts, the ranges and who controls what into the report, and the sentence on
  unlisted holders. The printed verdicts, the lines under `Control`, that sentence's verdict, the
  lines for review and the exit code are compared with the same model.
- Leaving hidden owners' rows and lines out of the text, and writing their count. A report with
  `--hide-under` is compared with the one without it, and its hidden owners with the same model.
- That where nothing is under review, a "possibly" brings a request, and truthful answers settle
  every owner.
- Whom a request bears on or could settle. This is compared with assessing the whole web afresh, for
  small webs and for more than 100 undecided owners.
- Marking the owners behind a conflict or a circle, that nobody is marked without cause, and printing
  the marks.
- Reading the two percentages, choosing what to request, and the rest of the text.
- That the program finishes, and doesn't crash. Staff schemes and groups with cross-holdings are
  [timed](test/speed.sh).

A tree of 10,000 declarations takes a second or two, with or without `--control`, and so does a
chain of 1,000 rounded figures. So does a staff scheme in which 5,000 undecided people each hold one
company by two routes. Fifty companies with cross-holdings, in 1,000 rows, take five to ten seconds
on four cores, and up to twenty on one. Twice as many take four times as long. Thousands of
fractions of one company, each with its own bottom number, are slower: 5,000 take twenty seconds.
