# Notes

## Open questions
- **Which correction do the follow-up comparisons use?** SPEC.md doesn't say. It's Holm's, over all
  pairs of groups, since that needs no assumptions and never finds less than Bonferroni's.
- **What are the "results" that could ever be significant?** Both readings are served. The report
  says whether the overall test and each pair could be, and an option lists every p-value that the
  totals allow.
- **Should a table that's far too large be refused?** SPEC.md speaks of a few dozen answers but sets
  no limit, so there's none. A large table takes as much time and memory as it needs.

## Rules that must always hold
1. My p-value is exactly the probability of the tables with my totals that are no more likely than
   mine.
2. A table that's exactly as likely as mine is always in the tail.
3. Reordering my rows or columns never changes the answer.
4. My result is called significant exactly when its p-value is at most my level. Rounding never
   decides it.
5. I'm told that no table with my totals could be significant when that's true, and only then.
6. Correcting a pair's p-value never makes it look stronger than it was.
7. Each of my answers is counted once, or I'm told that it was left out.
