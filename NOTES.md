# Notes

## Open questions about the spec
- **Can a named owner also hold shares that nobody declared?** The spec doesn't say what a list of
  holders that adds up to less than the whole means. We don't share the gap out among the named
  owners, and we don't add it to their upper bounds, which would clear almost nobody once bands are
  used. The report shows it separately, and says that the verdicts cover declared holdings only.
- **Is "under 25%" below a threshold of 25%?** We say yes, since the bound itself is ruled out. A
  range that includes 25% isn't cleared.
- **Does exactly 25% cross a threshold of 25%?** We say yes, since the spec doesn't let it be cleared.

## Rules that must always hold
1. Nobody is cleared whose declared holdings could reach the threshold.
2. Nobody is said to definitely cross the threshold who could be below it.
3. Tightening never rules out a share that the declarations allow.
4. Every path counts, and nothing is rounded until it's printed. A printed range holds the exact one.
5. Circular holdings, and declarations that must exceed the whole, are always reported for review.
6. A declaration that can't be understood is refused, and never guessed at or skipped.
