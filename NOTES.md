# Notes

## Open questions
- SPEC.md doesn't say what "within tolerance" is. We take it to cover floating-point rounding, and
  not figures that a person has rounded. So 33.33, 33.33 and 33.33 contradict a total of 100.
- The tolerance grows with the starting means and spreads, which may be far larger than a total. If a
  has a spread of 1e15 to mean "unknown", draws miss a + b = 100 by b's whole spread, and a + b = 900
  is accepted too. With timestamps of 1.8e12, so are both end - start = 5 and end - start = 8.
  Should a caller be able to set the tolerance, and be refused where it can't be met?
- A singular covariance that was printed to a few digits is often slightly impossible. It's refused
  like any other, and isn't repaired. Should a caller be able to ask for a repair?
- A covariance whose flaw has a variance too small for a float, such as [[0, 1e-200], [1e-200, 1]],
  is refused with no combination, though SPEC.md promises one. Should weights over 1 be allowed there?
- A covariance in floats can't tell an exact relation from one that's off by 1e-8 of a spread, and
  evidence can magnify that. So rules 4, 6 and 7 hold only to the limit in README.md's Tolerances,
  which can be large beside a small variable's spread. With spreads 1e5 apart, a variable with no
  freedom has been given 15% of its starting spread, and one with 1% left has been called determined.
  Should a caller be told that limit, or be refused when it's large?
- Later evidence can take a variable off the determined list. With spreads 1e7 apart, even evidence
  about unrelated variables can. Should the list only grow, though it would then depend on the order?

## Rules that must always hold
1. A variable that I observed comes back exactly as I gave it, in its average and in every draw.
2. A total that I stated holds in every draw, within the tolerance, whatever I state later.
3. An impossible covariance is refused, with a combination whose variance really is negative.
4. Evidence that contradicts what's known is refused, and evidence that agrees with it is accepted.
5. Evidence that's refused changes nothing.
6. Averages, spreads and draws are those of the normal distribution given my evidence, whatever
   units I use and whatever order I state it in.
7. The variables that are listed as determined are those with no freedom left, and they never vary.

## Other rules
- Observing a variable again with the same value does nothing (0 and -0 are the same, and the first
  is kept). Any other value is a contradiction, however close.
- Evidence that's merely unlikely is accepted, however many spreads away it is. But a spread that's
  within a relation's slack doesn't count as freedom here.
- Evidence that agrees within the tolerance may move the means of unobserved variables by that much,
  even determined ones.
- Evidence that was accepted with a slight miss is never held against later evidence: what's free
  is still accepted, and so is any variable's own mean. But another slight miss may be refused.
- Stating a total again with the same weights and value does nothing.
- If a total already holds, and what's still free in it is too small to show in its rounding (2e-16
  of its size), it says nothing about those variables. If it doesn't hold, they make up the
  difference, however unlikely that is.
- A total can't name a variable twice, and a total of no variables is 0.
- A variable whose variance is 0 is a constant, and any covariance with it but 0 is impossible.
- The two halves of a covariance may differ by 1e-12 in a correlation, and are then averaged.
- An impossible covariance's combination has 1 or -1 as its largest weight, and no zero weights. If
  its variance is too small for a float, the refusal is `:beyond_precision`.
- If calling some variables determined would break a total in the draws or distort other spreads,
  only those within 1e-13 of their starting spread are listed. So later evidence can shorten the list.
- A seed gives the same draws whether they're made in one call or in several.
