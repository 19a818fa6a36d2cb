# Ownership Percentage Bounds

`owners` reads rounded and banded shareholdings for a web of companies, and says who definitely,
possibly or never holds a threshold share of one of them. It also says which exact figure to request
next, and lists circular holdings and impossible declarations for review.

    stet build -o tmp/owners
    tmp/owners examples/acme.csv "Acme Ltd"
    tmp/owners examples/acme.csv "Acme Ltd" --threshold 10

The threshold is 25% unless you choose another. The first report ([in full](examples/acme.txt)) has:

    Owner      Verdict     Holding
    Ann Lee    definitely  over 29.4416% to 44.0421%
    Dana Cole  possibly    20% to 30%
    Cy Park    never       22.1666% to 22.2334%
    Bob Ray    never       10.8117% to 14.2588%

    What to request next
    - Ask Acme Ltd for the exact share held by Dana Cole. That could settle Dana Cole.

It exits with 0 for a report, 1 for a report with something to review, 2 for input that's refused,
and 3 if the report couldn't be written.

## Declarations

The file is UTF-8 CSV with the columns `owner`, `company` and `share`, or `-` for standard input.

| Share | Read as |
|-|-|
| `33.3%`, `33.3 percent` | rounded, so 33.25% to 33.35%. Likewise `25%` is 24.5% to 25.5% |
| `exactly 25%`, `a quarter`, `two thirds`, `1/3`, `250 of 1000`, `all`, `none` | exact |
| `between a quarter and a half`, `25-50%`, `25% to 50%` | a band that includes its ends |
| `at least 75%`, `75% or more`, `at most 10%`, `up to 10%` | the same, with one end |
| `under 25%`, `over half`, `more than 25% but less than 50%` | a band that leaves those ends out |
| `unknown` | 0% to 100% |

A company's list of holders may be incomplete, and the owner `(others)` stands for whoever isn't on
it. Write `(others),Acme Ltd,none` to say that a list is complete, which lets lower bounds rise too.

Any name with no holders of its own counts as an ultimate owner. To mark one as a company whose
owners you don't know yet, write `(others),Opaque Ltd,unknown`. **Verdicts count declared holdings
only,** and the report says separately how much is with unlisted holders.

## How sure it is

Proved, for every input:
- Adding, subtracting and multiplying shares is exact. (That reducing a fraction leaves no remainder
  is checked on every call.)
- Tightening a company's ranges keeps every split of its shares that fits them and totals one whole,
  for any 64-bit number of shares. A company that has such a split is never found to be in conflict.
- The range through one layer of holders includes what the owner really has by all routes together,
  provided that the ranges it's given include the real figures.
- An owner's range is cleared exactly when its upper bound is below the threshold, or is "under" it.
  No range that allows the threshold or more is cleared, and none that allows less is "definitely".
- Rounding a range for print only widens it.

Only tested:
- Chaining the layers, and choosing the routes for each. This is compared with a model that tries
  every split of small webs, circular ones included.
- That ranges are no wider than they have to be where nothing is under review, and that every
  conflict and circle is found.
- Reading the file and the wording, choosing what to request, and the report's text.

A tree of 10,000 declarations takes under a second. Ten layers of ten companies that all hold those
below take a few seconds, and so does a chain of 300 rounded figures. Exact fractions grow with each
layer, so a chain of 1,000 takes over a minute.
