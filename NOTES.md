# Notes

## Rules that must always hold
1. A variable that I observed comes back exactly as I gave it, in its average and in every draw,
   plain or rounded, whatever the readings say.
2. A total that I stated holds to its tolerance in every draw, plain or rounded, whatever I state or
   read later. A rounded row adds up exactly to every simple total.
3. Later evidence never makes a total's tolerance wider than its own numbers warrant. So totals that
   disagree by more than their tolerances are never both accepted, whatever I state between them.
4. An impossible covariance is refused, with a combination whose variance really is negative.
5. Exact evidence that contradicts what's known is refused, and what agrees with it is accepted.
   Numbers that really add up, and evidence about something that's still free, are never called a
   contradiction. A reading never is one, and never causes one.
6. A call that's refused changes nothing, in the model or in the generator.
7. Averages, spreads, draws and surprises are those of the normal distribution given my exact
   evidence and the readings in force, whatever units I use and whatever order I state them in. A
   reading that was withdrawn or replaced leaves no trace in any answer.
8. The variables that are listed as determined are those that the covariance and the exact evidence
   leave no freedom. Each has one value and one rounded figure, whatever the seed or the readings.
9. No value in a rounded draw has more decimals than I asked for, or is more than one unit of that
   last place from the plain draw's value. Rounded draws use up the generator just as plain ones do.

Rules 3, 5, 7 and 8, and the exact sums in rule 2, hold within the limits that README.md gives.

## Other rules

### The covariance
- A variable whose variance is 0 is a constant, and any covariance with it but 0 is impossible.
- The two halves of a covariance may differ by 1e-12 in a correlation, and are then averaged. One
  that rounding has made impossible is never silently repaired.
- An impossible covariance's combination has 1 or -1 as its largest weight, and no zero weights. If
  its variance is too small for a float, the refusal is `:beyond_precision`, with no combination.

### Exact evidence
- Repeating an observation, or a total with the same weights and value, does nothing. Here 0 and -0
  are the same, and the first is kept. Any other observed value is a contradiction, however close.
- A total can't name a variable twice, and a total of no variables is 0.
- Evidence that's merely unlikely is accepted, however many spreads away it is. But a spread that's
  within a relation's slack doesn't count as freedom, for exact evidence or for a reading.
- Evidence that's accepted with a slight miss may move the means of unobserved variables by that
  much, even determined ones. It's never held against later evidence: what's free is still accepted,
  and so is any variable's own mean. But another slight miss may be refused.
- If a total already holds, and what's still free in it is too small to show in its float rounding
  (2e-16 of its magnitude), it says nothing about those variables. If it doesn't hold, they make up
  the difference, however unlikely that is.
- If calling some variables determined would break a total in the draws or distort other spreads,
  only those within 1e-13 of their starting spread are listed. So later evidence can shorten the list.

### Readings
- Labels are compared exactly, and may be empty.
- The report gives a reading's terms in the order that I gave them, with any zero weights.
- A margin that's NaN or infinite, even below 0, is `:not_finite`.

### Draws
- A seed gives the same draws, plain or rounded, whether they're made in one call or in several.
- A value that's already a figure is never moved to keep a total.
- Weights count as simple if they're within 2e-15 of such a ratio, as 0.1 + 0.2 and 1 are.
- A simple total is held to its tolerance in rounded draws too, so a value that's off by more than
  that is refused even if float rounding caused it.
- For a determined variable's figure, a difference or an average counts as a plain sum. If several
  are equally close to a tie, the first in the model's order moves.
- If several observed values have too many decimals, the refusal names the first in the model's order.
