# A map of core/
normals.stet checks what a caller gives it, and then leaves the work to four stages. Each stage uses only those before it, and rounding sees nothing of the readings but the variables that they leave.

| Folder | What it does | Where to start |
|-|-|-|
| prior/ | Checks and factors the covariance. | `checked_factor` in covariance.stet |
| exact/ | Solves the observed values and stated totals, or refuses them. | `Evidence.learn` in evidence.stet |
| readings/ | Weighs the readings against what the exact evidence leaves free. | `weigh` in weighing.stet |
| rounding/ | Rounds draws, so that the exact evidence still holds in them. | `rounding_for_draws` in draws.stet |

## Words
- A **shock** is an independent standard normal number. A draw picks a value for each shock, and all the variables share them.
- A variable's **loadings** are its weights on the shocks. Its value is its mean plus that weighted sum, and its spread is the length of its loadings. A **determined** variable has none.
- A **doubt** is a small shock that a variable may have of its own. The factoring calls a variable a combination of others once next to nothing is left of its variance, and the doubt is a bound on what it left out. Doubts are never drawn, but they're followed like loadings, so that rounding error isn't taken for freedom. They give a relation that only the covariance implies its **slack**.
- An **exposure** is the loadings and doubts of a variable or a sum, while exact evidence is solved. A **row** of the readings' tableau says the same in terms of the tableau's columns.
- An **equation** is a weighted sum and its value. A **total** is one that was stated, and a **constraint** is what an observation or a total asks of the variables. Only a constraint has a **tolerance**, which is 1e-12 of its **size**. A sum's **magnitude** is its terms added up without signs.
- A **figure** is a value that has no more decimals than were asked for, and a **unit** is 1 in that last place. A **move** takes a value from its nearest figure to the one on its other side. To **settle** is to choose the determined variables' figures, once for all the draws.

## Files
| File | What it has |
|-|-|
| equation.stet, variable.stet, vector.stet | The types and arithmetic that the stages share. |
| refusal.stet, samples.stet | The types that a caller gets back. |
| **prior/** | |
| covariance.stet | The checks on a covariance, and the combination that shows it's impossible. |
| cholesky.stet | The factoring, with pivoting. |
| prior.stet | The starting means, spreads, loadings and doubts. |
| **exact/** | |
| evidence.stet | What was stated, and how a new fact is taken in, even after a near miss. |
| tolerance.stet | Totals and constraints, and all that decides a tolerance. |
| posterior.stet | The means given some constraints, and which variables are determined. |
| elimination.stet | The loadings given those constraints. |
| **readings/** | |
| weighing.stet | The variables given the readings, worked out afresh after each change. |
| reading.stet | One reading, and the limits on its margin. |
| tableau.stet, row.stet | A change of columns that makes the problem well conditioned. |
| fit.stet | Least squares on those columns, which gives the means, spreads and surprises. |
| mending.stet | The repair of totals that float rounding broke. |
| **rounding/** | |
| draws.stet | What a model's evidence asks of its rounded draws. |
| settling.stet, nesting.stet | The determined variables' figures, and how totals nest. |
| target.stet, simple.stet | Whether figures meet a sum, and exactly if it's a simple total. |
| rounding.stet | The rounding of a row, and the method that each target gets. |
| moves.stet | The moves that a row could make, and the goal that a target sets them. |
| listing.stet, search.stet | The two ways to choose moves that meet goals. |
| grid.stet | The figures on either side of one value. |

In rounding, a stated total is a `Target`, which judges a row's figures. Its `Plan` names the method once for all the rows. If a row's nearest figures miss, each plan sets that row's moves a `Goal`.

## Tests
A module's own tests are beside it. Those that call the package as a user would are in test/, where each file begins by saying what it tests.

| Where | What's there |
|-|-|
| test/model/ | New models, plain draws, estimates of sums, extreme numbers and README.md's examples. |
| test/exact/, test/readings/, test/rounding/ | The rules of each stage. |
| test/support/ | The shared helpers, random problems, and the slow model in exact fractions. It has no tests, and no other test file is imported. |
| test/*.sh | Scripts that run the benchmarks in bench/, and README.md's first example. |

Some tests name seeds that once went wrong. So a helper that draws a random problem has to keep making the same calls on its generator, in the same order.
