# Notes

## Open questions about the spec
None.

## Rules that must always hold
1. Nobody is cleared whose declared holdings could reach the threshold.
2. Without `--control`, nobody is said to definitely cross the threshold who could be below it.
3. Tightening never rules out a share that the declarations allow.
4. Every path counts, and nothing is rounded until it's printed. A printed range holds the exact one.
5. Circular holdings, and declarations that must exceed the whole, are always reported for review.
6. A declaration that can't be understood is refused, and never guessed at or skipped.
7. Alike names are always reported for review, and every listed owner whose holding could change
   if they were one party is marked.
8. Pointing out names never changes a range or a verdict.
9. With `--control`, nobody is cleared who could hold or control the threshold share, and nobody is
   "definitely" who could do neither.
10. An owner is said to control a company only if it does in every split that the declarations
    allow.
11. `--control` never changes a holding, and never lowers a verdict.
12. An owner who could hold the `--hide-under` percentage or more is never hidden.
13. Every owner is either in the table or counted as hidden, and never both.
14. Hiding changes no holding, verdict, request or exit code.
15. A split such as 50/50 or 49/51 is never taken as a fraction.
16. In a file that's accepted, every line below the headings is a blank row or a declaration of its
    own.

## Other rules
- A percentage is taken as rounded to the nearest of its last digit, with ties going either way. The
  ends of a band are exact.
- A share with no percent sign, such as 0.25, is refused, since it may or may not be a percentage.
- A figure with a comma in it is refused. So are two figures that may not be a band's ends, as in
  "1% under half" or "10% and 20% or less".
- "up to" between a band's two ends means what "to" does.
- A second row for the same owner and company is refused. Write one row with the total.
- Names match whatever their case, spaces and invisible characters, and i matches the Turkish ı. Any
  other difference makes another party. A party is printed as its name was first written.
- Accents are the marks U+0300 to U+036F, also within a letter such as é, and punctuation is
  Unicode's category P. `(others)` is alike to nothing.
- Lines on alike names follow the conflicts and circles. An owner is marked if it's in such a group,
  or if a chain of rows, even of "none", leads from it to a company that is. That company needn't
  have a stake in the one asked about.
- An owner whose only path is cut by an alike name isn't listed.
- Rows of alike names aren't treated as repeats, so the company's other holders aren't marked.
- "Read as one party" shows each way of splitting a name into words once, as first written. Case,
  invisible characters and doubled spaces earn no line, and nor does the name on the command line.
- On both kinds of line, names come in order of their printed code points. Lines come in order of
  their first names.
- Extra columns and blank rows are ignored. The order of the rows doesn't affect the result.
- A quote that's never closed is refused as a cell that spans lines, even on the last line. So is a
  line break in a row that's otherwise blank.
- Companies with no stake in the one asked about are named at the end of the report. Their rows are
  checked like any others.
- A list with an `(others)` row that can't add up to the whole is reported for review too.
- In a company whose declarations conflict, each listed holder may have anything from 0% to 100%.
- A row that declares no holding, such as "none", isn't part of a circle, unless its company is in
  conflict. One that allows a holding, such as "0%" or "unknown", is.
- A circle is followed until it closes. An owner with a stake in it may have none or all of the
  holding that closes it, so that owner's range is safe, but may be wider than it has to be.
- An owner behind a conflict or a circle is marked "(see review)", and is still cleared if even that
  wider range is below the threshold.
- The figure to request is the best of the 20 that look most promising, each tried at three answers:
  the one that settles most owners, and then the one that narrows their ranges most.
  With `--control`, only a holding or a controlled share that's still undecided counts.
- With more than 100 undecided owners, each figure is judged on up to 20 of them, so a better one
  may be passed over. The request still names all the owners that it bears on or could settle.
- If nothing is under review, a "possibly" always brings a request, and truthful answers, one after
  another, settle every owner.
- If an owner is "possibly" and the search has no figure to request, the report says only that none
  was found. One may still exist, such as an answer of "none" in a circle.
- A company is asked for its missing holders only if unlisted holders could reach the threshold, by
  holding or, with `--control`, by control. If only by control, it's the company where most of their
  controlled share is at stake.
- A controlled share is the narrowest range that covers every split, round circles too. An owner who
  controls the company asked about also commands the shares that this company holds in itself.
- `Control` has a line for each named owner who controls or may control a company, in the table's
  order. It names any company that isn't "Left out", even one linked only by a row of "none".
- Bounds are printed to four places, or more if four would seem to give another verdict.
- `--hide-under` hides an owner just if it's small, its verdict is "never", and it isn't marked for
  an alike name. Small goes by the exact upper bound of its holding, not by its controlled share.
- A mark for a conflict or a circle doesn't keep a small owner's row, as its range allows for both.
- A request can still name a hidden owner, whose figure may settle someone else.
- With no named owner at all, the report says "No ultimate owner is named." with `--hide-under` too.
