# Notes

## Open questions about the spec
None.

## Rules that must always hold
1. Nobody is cleared whose declared holdings could reach the threshold, and nobody is "definitely"
   who could be below it. With `--control`, an owner reaches it by holding or by controlling that
   share.
2. Every path counts, tightening rules out no share that the declarations allow, and nothing is
   rounded until it's printed. A printed range holds the exact one.
3. An owner is said to control a company only if it does in every split that the declarations allow.
4. Circular holdings, declarations that must exceed the whole and alike names are always reported
   for review. Every listed owner whose holding could change if alike parties were one is marked.
5. A declaration that can't be understood is refused, and never guessed at or skipped. So a split
   such as 50/50 is never taken as a fraction, and in a file that's accepted, every line below the
   headings is a blank row or a declaration of its own.
6. Pointing out names, hiding owners and `--control` never change a holding. The first two change no
   other range, verdict or request, hiding changes no exit code, and `--control` never lowers a
   verdict.
7. Every owner is either in the table or counted as hidden, and never both. One who could hold the
   `--hide-under` percentage or more is never hidden.

## Other rules

### Reading the file
- The ends of a band are exact, and not rounded figures. Between any two, "up to" means "to".
- A share with no percent sign, such as 0.25, is refused, and so is a figure with a comma in it. So
  are two figures that may not be a band's ends, as in "1% under half" or "10% and 20% or less".
- A second row for the same owner and company is refused. Write one row with the total.
- Extra columns and blank rows are ignored. The order of the rows doesn't affect the result.
- A quote that's never closed is refused as a cell that spans lines, even on the last line. So is a
  line break in a row that's otherwise blank.

### Names
- The letter i matches the Turkish ı. A party is printed as its name was first written.
- Accents are the marks U+0300 to U+036F, also within a letter such as é, and punctuation is
  Unicode's category P. `(others)` is alike to nothing.
- The rows that lead from a marked owner to an alike company may say "none", and that company
  needn't have a stake in the one asked about.
- "Read as one party" shows each way of splitting a name into words once, as first written. Case,
  invisible characters and doubled spaces earn no line, and nor does the name on the command line.
- On those lines and the lines "Names alike", names come in order of their printed code points.
  Lines come in order of their first names, and "Names alike" follows the conflicts and circles.

### Conflicts and circles
- A list with an `(others)` row that can't add up to the whole is a conflict too.
- In a company whose declarations conflict, each listed holder may have anything from 0% to 100%.
- A row that allows a holding, such as "0%" or "unknown", can be part of a circle.
- A circle is followed until it closes. An owner with a stake in it may have none or all of the
  holding that closes it.
- An owner behind a conflict or a circle is marked "(see review)". It's still cleared, or hidden, if
  even its wider range is low enough.

### Requests
- The figure to request is the best of the 20 that look most promising, each tried at three answers:
  the one that settles most owners, and then the one that narrows their ranges most. With
  `--control`, only a holding or a controlled share that's still undecided counts.
- Where figures are compared on a sample, each is judged on up to 20 owners, so a better one may be
  passed over.
- A company is asked for its missing holders only if unlisted holders could reach the threshold, by
  holding or, with `--control`, by control. If only by control, it's the company where most of their
  controlled share is at stake.

### The report
- Bounds are printed to four places, or more if four would seem to give another verdict.
- An owner who controls the company asked about also commands the shares that this company holds in
  itself.
- `Control` has a line for each named owner who controls or may control a company, in the table's
  order. It names any company that isn't "Left out", even one linked only by a row of "none".
- Companies with no stake in the one asked about are named at the end, as "Left out". Their rows are
  checked like any others.
