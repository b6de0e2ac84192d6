# Reviews

## 2027-01-08, at cb07c17
I called the package from a separate program, built with `stet build`. Variables are independent
unless a covariance is given.

What I tried, with nothing wrong beyond what's listed below:
- 56,000 random mixes of exact evidence, readings and withdrawals, against exact fractions. Three,
  all with means of 1e10, differed in the last few digits of those means.
- 900,000 small singular problems with only true evidence and spreads up to 1e7 apart, and 1,500
  covariances from data, shares and smooth curves. None was refused.
- 60,000 values rounded to every number of decimals, most beside a figure or a tie, against exact
  fractions.
- 6,000 rounded problems with sums, differences, averages, nested totals and tables. Also three-way
  tables, rolling sums and weighted totals, and an empty model.
- 30,000 models of extreme numbers. There was no panic, and no draw or report that wasn't finite.

### Bugs, worst first
**1. A total with two ordinary weights is refused, though it's easy to round.**
- Input: x0 to x59 have means of 100 and variances of 100. State x0 + 1.2 x1 + x2 + 1.2 x3 + … = 6600,
  as if every other item were taxed. With seed 3, ask for one draw to 2 decimals.
- Right answer: a row. Take the nearest figures, with x28 and x30 a cent up and x31 and x33 a cent
  down. Those add up exactly, and each is within a cent of the plain draw. The ticket refuses only a
  request that can't be met.
- What it did: `:totals_not_roundable`. One draw is refused for 38 of the seeds from 1 to 100, so a
  table of any useful size is refused. With seed 1, so are 32 draws of 36 such variables, and 5 draws
  of 60 with weights of 5 and 7. An exact count of the reachable sums found an answer for each of
  the first 1,000 draws of seed 1, in all three problems. README.md says that the search may give
  up, but it also offers whole weights up to 10 as a case that works in about a second.

**2. The same kind of total takes over a minute, where the ticket allows two seconds.**
- Input: x0 to x23, as above, with x0 + 1.2 x1 + x2 + 1.2 x3 + … = 2640. With seed 1, ask for 100,000
  draws to 2 decimals.
- Right answer: the table in under two seconds, which the ticket asks even for 60 variables.
  README.md gives about 1 s for whole weights up to 10, and these are in the ratio of 5 to 6.
- What it did: it took 67 to 71 s, in three runs. With weights of 1 it took 0.24 s. Sixty variables with
  weights of 2 and 3 took 9.7 s. This machine is about 2.5 times slower than README.md's figures.

**3. A constant goes to the wrong figure though no total needs that, and a reading can change it.**
- Input: a, b and c have means of 12.5, 50 and 40, and variances of 0, 1 and 1. State a + b + c = 100.
  With seed 1, ask for one draw to 0 decimals. The plain draw is (12.5, 48.95, 38.55).
- Right answer: (13, 49, 38). A tie goes away from zero, and README.md says that a determined variable
  gets the nearest figure "unless a total needs the other". Here b and c can make up the total in any
  draw.
- What it did: (12, 49, 39), and a is 12 in every draw. After a reading of b as 50 with margin 1, a is
  13, so a reading of another variable has changed a constant's figure.
- It also happens beside a tie. With means of 2.675, 50.004 and 47.321, the same variances and total,
  and 2 decimals, a is 2.68. The ticket's case 5 has 2.67. Likewise 0.125, 50.006 and 49.869 give 0.12.

### For the owner to decide
README.md or NOTES.md allows each of these, but each could hurt a user.
1. **Billions don't add up in cents.** Three variables have means of 3e9, 2e9 and 1e9, spreads of 5e8
   and a total of 6e9. With seed 1, 2,495 of 10,000 draws to 2 decimals miss it, as the second does at
   6,000,000,000.01. That's within the tolerance, but README.md warns only of very fine decimals and
   unknowns.
2. **With an unknown, whole units don't add up either.** The means are 0, 5,000 and 3,000, the spreads
   1e15, 1,000 and 1,000, and the total 10,000. With seed 1, 2,478 of 10,000 draws to 0 decimals miss
   it. A total of 10,004 isn't refused at -1 decimals, and its first row adds up to 10,010. Yet stating
   10,005 beside it is a contradiction. This is NOTES.md's open question.
3. **A true value of a free variable can be called a contradiction,** where spreads are 1e7 apart. The
   means of a to f are 174, 0, -955, 30, -530 and 581, and the covariance's lower half is:
   ```
   4700000000000000
          600000000       3100
   4700000500000000  600002990  4700001000002911
       280000000000    -110000      279999887000      47000000
         -500000000      -2990        -500002911        113000        2911
   4700001000000000  600005980  4700001500005822  279999774000  -500005822  4700002000011644
   ```
   State -a - 2c + 2d = 179991932 and 2a - b - 2d = -119989672, and observe f = -59999555. The model
   rightly gives e as -492.5 ± 5.06, and then refuses e = -462 as a contradiction. All four are true of
   one outcome. NOTES.md says that a spread within a relation's slack isn't freedom, but rule 9 reads
   as if this couldn't happen.
4. **A small table with constants is refused though it has an answer.** Its means by rows are
   (33, 25, 94.8), (67.5, 52, 40) and (35, 72.5, 90). The three with decimals are constants, and the rest
   have spreads of 5. The rows add up to 152, 159 and 197, and the columns to 135, 149 and 224. With seed
   1, 20 draws to 0 decimals are refused. All 20 can be rounded with the constants at 95, 68 and 73.
5. **Two unknowns accept totals that plainly disagree.** With spreads of 1e15, a + c = 100 and
   a + c = 900 are both accepted, and the second is ignored without a word.
6. **A relation that only the covariance implies doesn't add up when it's rounded.** With c = a + b,
   means of 100 and 50 and variances of 16 and 25, seed 1's second draw is (102, 49, 150).
7. **A determined value can be overwritten.** In README.md's example of a to e, with means of 0 and
   both statements 0, d is 0 with no spread. Observing d = 0.07 is accepted, and moves a to -0.008.
8. **Ordinary rounding of the input is refused.** Observing 0.1 + 0.2 rules out rounded draws at any
   decimals. Correlations of 0.5, 0.87 and 0.87, where 0.87 stands for 0.866, are impossible.

### What's called proved
- No claim says that exact evidence keeps the readings in force. In a copy whose accepted evidence
  threw them all away, all 93 claims were still proved.
- "Readings don't change which variables are determined, or their values" isn't true of rounded
  figures (bug 3).
- The bound on the tolerance that a total keeps leaves out what it keeps when there are readings.

README.md now says each of these.

## 2027-01-08, at bc71f6f
A second review of the same code, so the bugs above still stand. I looked at larger problems with a
regular structure, at unknowns, and at constants in nested totals. I called the package from a
separate program, and compared it with the textbook formulas in 160 digits. Variables are
independent unless a covariance is given.

What I tried, with nothing wrong beyond what's listed below:
- 4,000 problems of 36 to 60 variables with overlapping sums, and 19 rolling patterns, as readings
  and as exact totals. Only readings in a repeating pattern went wrong (bug 1).
- 6,000 mixes of unknowns, singular covariances, readings and withdrawals, with their surprises, and
  20,000 networks of unknown flows that balance (gaps 1 and 2).
- 150,000 small problems full of zeros and ties, with decimal weights.
- 8,000 smooth curves with true evidence and readings. None was refused (but see gap 4).
- 1,500 covariances from too little data with a strong common factor, and valid ones that are badly
  conditioned. None was refused. Impossible ones of up to 400 variables were refused at once.
- Nearly 20,000 rounded problems with constants in nested totals, and tables made wholly of ties.
  100,000 rounded draws with rolling sums, running totals, trees or tables took under 1.5 s.
- 200 readings beside up to 50 totals, which took under half a second. README.md's examples, and
  odd labels.

### Bugs, worst first
**1. Readings of a rolling sum give wrong answers without warning, or are refused.**
- Input: x0 to x50 have means of 100 and variances of 100. For each t from 0 to 47, in that order,
  read x[t] + x[t+1] + x[t+3] as 305 with margin 1, under a label of its own.
- Right answer: x50 is 101.13 ± 7.33, and every surprise is under 0.2. Exact fractions give that
  estimate, and the program gives both if the same readings come in reverse. Rule 6 says that order
  doesn't matter. The margins are a tenth of the spreads, far from any limit in README.md.
- What it did: every reading is accepted, and x50 is 112.90 ± 10, in its draws too. In the report, the
  surprises for t = 44 and 47 are NaN, and for t = 46 it's -Infinity.
- With 60 variables, the reading for t = 48 is `:beyond_precision`, though all 57 work in reverse. If
  x30 is first read as 100 with margin 0.1, all 57 are accepted, and withdrawing that first reading is
  then `:beyond_precision`. No reading there is wild: the largest surprise is 2.
- The error grows with the length of the run. With 42 variables a spread is off by 0.002. It isn't
  only this pattern, or equal spreads: 22 of the 4,000 problems above were refused or off by over
  0.001. Readings of x[t] - x[t+1] - x[t+2] are refused from the 39th, and those of
  x[t] - x[t+1] - x[t+2] - x[t+3] from the 31st.

**2. A grand total that says nothing new sends a constant of 10.25 to 11.**
- Input: four departments each have a constant fee of 10.25, and then two lines with means of 50 and
  variances of 25. State that each department adds up to 110, and that all 12 variables add up to
  440. With seed 1, ask for one draw to 0 decimals.
- Right answer: (10, 51, 49, 10, 52, 48, 10, 56, 44, 10, 49, 51), which is what it gives without the
  grand total, and which adds up to 440. README.md says that a determined variable gets the nearest
  figure "unless a total needs the other".
- What it did: the row begins (11, 51, 48), and the first fee is 11 in every draw. Three fees of 10.4,
  or five of 10.2, do the same. Unlike the first review's bug 3, these are nowhere near a tie.

**3. Such a grand total can also get nested sums refused.**
- Input: nine departments as above, with fees of 9.9, each add up to 110. A tenth has four constants
  of 0.48 and then two such lines, and adds up to 102. State that all 33 variables add up to 1,092.
  With seed 1, ask for one draw to 0 decimals.
- Right answer: a row. Without the grand total it gives 10,000 rows, and each adds up to 1,092.
  README.md says that nested sums can be kept, and excepts only totals that cross or that have
  unequal weights.
- What it did: `:totals_not_roundable`, as for 91 of the seeds from 1 to 100. I built this case by
  hand, and none of my random nested problems was refused.

### For the owner to decide
README.md allows each of these, but each could hurt a user.
1. **Balances of unknown flows give wrong answers, and are never refused,** since a total of 0 is let
   through. Let a, b and c be unknown (0 ± 1e15), with d at 50 ± 10 and e at 40 ± 10. State
   a - b - c = 0 and b + c - d - e = 0. Then a is listed as determined, at 90 ± 0, where it's
   90 ± 14.1. Observing a = 100 is accepted, and leaves d + e at 90. With four unknowns stated to be
   equal in a chain, the first can be observed as 100 and the last as 900. With spreads of 1e9, both
   come out right. You've settled that two unknowns keep their limit, but README.md also suggests
   1e15 for "unknown", and a balance is a likely place for several.
2. **One unknown is enough to get an ordinary total refused.** With means of 0 and spreads of 1e15,
   1,000 and 10, a total of 50 is `:beyond_precision`. With 1e9 for the unknown, it works. That follows
   from the limit in README.md, which is given only under "Two unknowns in one total".
3. **Thousands of readings are slow to give.** With 60 variables, 1,000 take 6 s and 3,000 take 56 s,
   though one withdrawal among those 3,000 takes 0.04 s. There's no way to give several at once.
4. **A variable can have two spreads.** On 12 of the smooth curves, `spread(x)` and
   `estimate_total([x])` differed by over 1e-4 of the starting spread. In one, they were 0.158 and
   0.133, where the true spread was 0.0009 and the starting one 10. README.md warns that extrapolating
   on such a curve magnifies errors, but not that these two can disagree.
