# Notes

## Open questions
- Rule 6 has one known gap, which is under "A surprise" in README.md's Tolerances. With margins of
  1e-12 of the starting spreads or less, a long chain of readings can leave a surprise wrong, though
  the estimates are right. Such readings are accepted, since they're how an unknown is read. Should
  they be refused instead?

## Rules that must always hold
1. A variable that I observed comes back exactly as I gave it, in its average and in every draw.
2. A total that I stated holds in every draw, within the tolerance, whatever I state later.
3. An impossible covariance is refused, with a combination whose variance really is negative.
4. Exact evidence that contradicts what's known is refused, and what agrees with it is accepted.
5. Evidence, a reading or a withdrawal that's refused changes nothing.
6. Averages, spreads, draws and surprises are those of the normal distribution given my exact
   evidence and readings, whatever units I use and whatever order I state them in.
7. The variables that are listed as determined are those with no freedom left, and they never vary.
8. Totals that disagree by more than their tolerances are never both accepted, whatever I state
   between them.
9. Figures that really add up, and evidence about something that's still free, are never called a
   contradiction.
10. Later evidence never makes an accepted total's tolerance wider than its own figures warrant.
11. Once a reading is withdrawn or replaced, every answer is what it would be if I had never given it.
12. Readings never override exact evidence: rules 1 and 2 hold whatever they say.
13. Readings are never called a contradiction, never cause one, and never make a variable determined.
14. No value in a rounded draw has more decimals than I asked for, or is more than one unit of that
    last place from the plain draw's value.
15. Rounding changes nothing else: not the model, its estimates, its report or its plain draws. It
    uses up the generator just as plain draws do, and not at all if it's refused.
16. Within README.md's limit, a rounded row that I'm given adds up exactly to every simple total.
17. A determined variable's rounded figure depends on neither the seed nor the readings.

Rules 4 and 6 to 9 hold to the limits in README.md's Tolerances. Rules 1, 2 and 7 hold in rounded
draws too.

## Other rules
- Observing a variable again with the same value does nothing (0 and -0 are the same, and the first
  is kept). Any other value is a contradiction, however close.
- Evidence that's merely unlikely is accepted, however many spreads away it is. But a spread that's
  within a relation's slack doesn't count as freedom here.
- Evidence that agrees within the tolerance may move the means of unobserved variables by that much,
  even determined ones.
- Evidence that was accepted with a slight miss is never held against later evidence: what's free
  is still accepted, and so is any variable's own mean. But another slight miss may be refused.
- Stating a total again with the same weights and value does nothing.
- If a total already holds, and what's still free in it is too small to show in its rounding (2e-16
  of its figures), it says nothing about those variables. If it doesn't hold, they make up the
  difference, however unlikely that is.
- A total can't name a variable twice, and a total of no variables is 0.
- A variable whose variance is 0 is a constant, and any covariance with it but 0 is impossible.
- A covariance that rounding has made impossible is refused, and never silently repaired.
- The two halves of a covariance may differ by 1e-12 in a correlation, and are then averaged.
- An impossible covariance's combination has 1 or -1 as its largest weight, and no zero weights. If
  its variance is too small for a float, the refusal is `:beyond_precision`, with no combination.
- If calling some variables determined would break a total in the draws or distort other spreads,
  only those within 1e-13 of their starting spread are listed. So later evidence can shorten the list.
- A seed gives the same draws, plain or rounded, whether they're made in one call or in several.
- A reading that's given again, even unchanged, becomes the newest in the report.
- The report gives a reading's terms as I gave them, in that order and with any zero weights.
- A sum whose spread is within a relation's slack counts as fixed for a reading too, so reading it
  changes no estimate.
- Labels are compared exactly, and may be empty.
- A margin that's NaN or infinite, even below 0, is `:not_finite`.
- A count of 0 gives an empty table even if no draw could be rounded. But decimals outside -12 to 12
  are refused whatever the count.
- A value that's already a figure is never moved to keep a total.
- A simple total is held to its tolerance in rounded draws too, so a value that's off by more than
  that is refused even if float rounding caused it.
- Weights count as simple if they're within 2e-15 of such a ratio, as 0.1 + 0.2 and 1 are.
- For a determined variable's figure, a difference or an average counts as a plain sum. If several
  are equally close to a tie, the first in the model's order moves.
- If several observed values have too many decimals, the refusal names the first in the model's order.
