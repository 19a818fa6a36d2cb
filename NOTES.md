# Notes

## Open questions about the spec
- **Can a named owner also hold shares that nobody declared?** The spec doesn't say what a list of
  holders that adds up to less than the whole means. We don't share the gap out among the named
  owners, and we don't add it to their upper bounds, which would clear almost nobody once bands are
  used. The report shows it separately, and says that the verdicts cover declared holdings only.
  So an owner of 20% is cleared even if another 10% is unlisted.
- **When are two names one party?** We ignore case and spaces, so "J.P. Lee" is "J. P. Lee", but "Li
  Na" is also "Lina". "José" and "Jose", or "JP Lee" and "J.P. Lee", are two parties, and each may
  be cleared with no warning. The report could point out names that are nearly alike.
- **Is a wide range good enough behind a circle?** We say yes, since the circle has to be reviewed
  anyway. The names decide which holding closes it, so renaming a company can change "never" to
  "possibly". Solving the circle exactly would decide more owners.
- **Is "under 25%" below a threshold of 25%?** We say yes, since the bound itself is ruled out. A
  range that includes 25% isn't cleared.
- **Does exactly 25% cross a threshold of 25%?** We say yes, since the spec doesn't let it be cleared.
- **Should a circle or a conflict be reported if it's in a company with no stake in the one asked
  about?** We say yes, since the spec makes no exception. It can't change a verdict, but it does make
  the exit code 1, for every company that's asked about from that file.

## Rules that must always hold
1. Nobody is cleared whose declared holdings could reach the threshold.
2. Nobody is said to definitely cross the threshold who could be below it.
3. Tightening never rules out a share that the declarations allow.
4. Every path counts, and nothing is rounded until it's printed. A printed range holds the exact one.
5. Circular holdings, and declarations that must exceed the whole, are always reported for review.
6. A declaration that can't be understood is refused, and never guessed at or skipped.

## Other rules
- A percentage is taken as rounded to the nearest of its last digit, with ties going either way. The
  ends of a band are exact.
- A share with no percent sign, such as 0.25, is refused, since it may or may not be a percentage.
- A figure with a comma in it is refused. So are two figures that may not be a band's ends, as in
  "1% under half" or "10% and 20% or less".
- A second row for the same owner and company is refused. Write one row with the total.
- Names match whatever their case, spaces and invisible characters, and i matches the Turkish ı. Any
  other difference makes another party. A party is printed as its name was first written.
- Extra columns and blank rows are ignored. The order of the rows doesn't affect the result.
- Companies with no stake in the one asked about are named at the end of the report. Their rows are
  checked like any others.
- A list with an `(others)` row that can't add up to the whole is reported for review too.
- In a company whose declarations conflict, each listed holder may have anything from 0% to 100%.
- A row that declares no holding, such as "none", isn't part of a circle, unless its company is in
  conflict. One that allows a holding, such as "0%" or "unknown", is.
- A circle is followed until it closes. An owner with a stake in it may have none or all of the
  holding that closes it, so that owner's range is safe, but may be wider than it has to be.
- An owner behind a conflict or a circle is marked "(see review)", and is still cleared if even that
  wider range is below the threshold.
- The figure to request is the best of the 20 that look most promising, each tried at three answers:
  the one that settles most owners, and then the one that narrows their ranges most.
- A company is asked for its missing holders only if unlisted holders could reach the threshold.
- Bounds are printed to four places, or more if four would seem to give another verdict.
