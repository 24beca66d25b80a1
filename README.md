# crosstab
Does the choice that people make depend on the group that they belong to? This Stet package counts your records into a table, with the groups as rows and the choices as columns. It picks a chi-square or an exact test, and tells you the verdict and the cells most responsible.

A difference between groups can really come from a third category, such as the site where each record was collected. The records that share one are a *stratum*. If you give the strata, the package also compares the groups within them, and warns you when they reverse, explain or hide an effect.

## Analyze your records
These commands start a program and add the package to it. Run them in the folder that holds this one, which they take to be named crosstab.

    stet new stones tool empty
    cd stones
    stet add ../crosstab stats/crosstab

Replace src/main.stet with this program, which compares two treatments for kidney stones. It passes `analyze_by_stratum` the records, and three functions that give each record's row, column and stratum.

    import stats/crosstab

    type Treatment = open_surgery | keyhole
    type Outcome = cured | not_cured
    type Stone = small | large
    data Patient { treatment: Treatment, outcome: Outcome, stone: Stone }

    fn patients(treatment: Treatment, stone: Stone, cured: Size, treated: Size) -> List<Patient> {
      List.filled(cured, Patient { treatment, outcome: :cured, stone })
        + List.filled(treated - cured, Patient { treatment, outcome: :not_cured, stone })
    }

    fn main() {
      study = patients(:open_surgery, :small, cured: 81, treated: 87)
        + patients(:open_surgery, :large, cured: 192, treated: 263)
        + patients(:keyhole, :small, cured: 234, treated: 270)
        + patients(:keyhole, :large, cured: 55, treated: 80)

      report = crosstab.analyze_by_stratum(
        study,
        row: patient => patient.treatment,
        column: patient => patient.outcome,
        stratum: patient => patient.stone,
      )

      Console.print("{report}")
    }

Then `stet run` prints the report:

                  cured  not_cured  total
    keyhole         289         61    350
    open_surgery    273         77    350
    total           562        138    700

    Verdict: no evidence of an association (chi-square = 2.31, df = 1, p = 0.128)
    Warning: overall, cured is more common for keyhole than for open_surgery, but the strata show the opposite
    Odds ratio of cured, for keyhole against open_surgery: 1.34 (0.919 to 1.94)
      in large: 0.814 (0.471 to 1.40)
      in small: 0.481 (0.196 to 1.18)
      pooled across strata: 0.691 (0.437 to 1.09)
      no evidence that the strata differ (chi-square = 0.97, df = 1, p = 0.326)
    Within strata: no evidence of an association (chi-square = 2.43, df = 1, p = 0.119)

Overall, the keyhole treatment cured more of its patients, with an odds ratio of 1.34. But its odds ratio is below 1 for each size of stone, and it only looks better because it was given more of the small ones. The warning says so. Neither test finds enough evidence that the treatments differ.

A category can be a text, a whole number, a Decimal, a Bool or a variant. It can't be a float, so put measurements into bands first. A function may return none, and then that record is skipped, even if it only lacks its stratum.

If you have no strata, call `analyze` with just the first two functions. You can add these lines to the end of `main` to try it, and to read a report's fields:

      by_size = crosstab.analyze(study, patient => patient.stone, patient => patient.outcome)
      for warning in by_size.warnings { Console.print("Careful: {warning}") }
      if by_size.verdict == :associated {
        for cell in by_size.most_responsible {
          Console.print("{cell.row}, {cell.column}: {cell.observed}, not {cell.expected.round()}")
        }
      }

They print `large, not_cured: 96, not 68` and `small, not_cured: 42, not 70`.

## What a report holds
A report with strata answers three questions. **Always look at its `warnings` too,** since they don't change any verdict.

| Your question | Where the answer is |
|-|-|
| Do the groups choose differently overall, for whatever reason? | `report.verdict`, which ignores the strata |
| Do they choose differently within the same stratum? | `report.pooled?.verdict` |
| In a two-by-two table, do the strata share one odds ratio? Ask this before you quote the pooled one. | `report.pooled?.homogeneity` |

A verdict is `:associated`, `:no_evidence`, or `:untestable` if there aren't two rows and two columns. No evidence of a difference doesn't show that there's none, since there may be too few records to tell.

| Field | What it holds |
|-|-|
| `rows`, `columns`, `counts` | These are the whole table's categories, and its counts with their margins. |
| `skipped` | This is the number of records that lacked a category. |
| `verdict`, `test` | These are about the whole table. A test has a method, a two-sided p-value, a statistic and its degrees of freedom. |
| `most_responsible` | These are the fewest cells that make up half of the chi-square statistic, and any that tie with them. `report.cell(row, column)` looks up any cell. |
| `odds_ratio` | For a two-by-two table, this is the odds of the first column in the first row over those in the second, with an interval. |
| `strata` | Each stratum has its own table and odds ratio here. |
| `pooled` | This has a `verdict`, a `test` and the cells `most_responsible` within strata. For a two-by-two table, it also has the pooled `odds_ratio` and the test of `homogeneity`. |
| `warnings` | These come from the table below, in its order. |

| Warning | What it means |
|-|-|
| `:over_budget` | Expected counts are small and the exact test exceeded its budget, so the whole table's p-value is a rough one. Raise the budget, or merge rare categories. |
| `:reversed(effect)` | Overall, one row falls in a column more or less often than another row, or than all the rest. Yet some stratum shows the opposite, and none agrees. |
| `:reversed_on_balance` | There's no `:reversed` warning, but the pooled odds ratio is on the other side of 1 from the whole table's. |
| `:pooled_over_budget` | This is the same as `:over_budget`, for the test within strata. |
| `:strata_disagree` | The test of homogeneity shows that the strata's odds ratios differ, so the pooled one may mislead. |
| `:strata_may_disagree` | That test's p-value is just as small, but the test is too rough to tell. |
| `:explained_by_strata` | The whole table is `:associated`, but there's no evidence of that within strata, so they may explain it. |
| `:hidden_by_strata` | There's an association within strata, but no evidence of one in the whole table. |
| `:untested_within_strata` | You gave strata and the whole table has a test, but `pooled` is none, so the verdict ignores them. |

Both functions take options last, as in `crosstab.Options { significance: 0.01 }`.

| Option | Default | What it sets |
|-|-|-|
| `significance` | 0.05 | This is the largest p-value that shows an association, or that the strata differ. Intervals have a confidence of 1 minus this. |
| `min_expected` | 5 | An expected count below this is small, and calls for an exact test. A fitted count below it makes the test of homogeneity rough. |
| `exact_budget` | 20,000,000 | This is the number of steps that each exact test may take. |

## Limits to keep in mind
- **Only a table of up to 400 cells (rows × columns) is tested within strata,** and only if some stratum is *informative*, which means that it has records in at least two rows and two columns. Otherwise `pooled` is none.
- **Opposite effects in the strata can cancel,** since the test within strata adds them up. In a two-by-two table, the test of homogeneity looks for that. A larger table has no such test, so it can get p = 1 and no warning while each stratum has a strong effect.
- **Reversals compare rows, so put the groups in the rows.** One between two of three or more columns gets no warning unless you swap the rows and columns.
- **Reversals go by direction alone.** Two records can decide one if the other strata point neither way, and a large, sparse table will have many by chance.
- **An interval can disagree with an exact test,** which is the one to trust, since intervals are meant for large samples. The table [[5, 1], [1, 5]] gets `:no_evidence`, with p = 0.0801, beside an interval of 1.20 to 521.
- **A rough test of homogeneity often brings false alarms,** so don't throw away a pooled ratio for `:strata_may_disagree` alone. Ten matched pairs, five each way, get p = 0.0179.
- **Don't use an id as a row.** The budget only limits the exact tests, and the rest of the work grows with the table, as [Time and memory](#time-and-memory) says.

## What's proved
The compiler proves these rules for every call that returns. It does so with Ints as the records and categories, for any functions that you pass.

- **Every record is counted once.** Each cell holds exactly the number of records with its categories. The cells add up to the margins and to the number of records used, the strata add up to the whole table, and the records used and skipped add up to all of them.
- **Each row, column and stratum is listed once,** and has a record.
- **A test of association never gives small counts a chi-square p-value without a warning.** The whole table and the strata each get a test just when this page says that they do, by the method that [The choice of test](#the-choice-of-test) gives, and its rule for a single stratum holds. There's a warning about a budget just if that exact test gave up on your budget.
- **Each verdict follows from its own p-value.** It's `:associated` just if that's at or below `significance`.
- **A verdict that the strata don't confirm has the one warning that says why.** `:explained_by_strata`, `:hidden_by_strata` and `:untested_within_strata` are each given just in the case that's listed above, once, and after any other warning. So a tested table with no warnings has the same verdict within its strata.
- **Every reversal between rows is flagged, and nothing else is.** `:reversed` and `:reversed_on_balance` are each given just in the case that's listed above. A warning may put its effect the other way round, as in "less common for b than for a".
- **Each odds ratio comes from the right tables,** with your `significance`. The whole table's and each stratum's come from their own, and the pooled one from the informative strata.
- **The test of homogeneity is made and marked by its rules.** There is one just if there's a pooled odds ratio and at least two informative strata, and it's worked out from those. Its degrees of freedom, and whether it's rough, are as [The test of homogeneity](#the-test-of-homogeneity) says. Fitting the counts is only tested.
- **Strata that disagree get one warning,** just if that test's p-value is at or below `significance`. It's `:strata_may_disagree` if the test is rough, and `:strata_disagree` if not. It comes after any warning of a reversal or a budget.
- **The strata's names don't affect what's pooled.** The pooled odds ratio, the test of homogeneity and, with several strata, the pooled test are worked out from one list of the informative strata, which is the same whatever order the strata are listed in.
- **`analyze` gives no warning but `:over_budget`,** and nothing pooled.
- **An exact test keeps to its budget.** It works through no more partial tables, or sums of tables, than `exact_budget`. That limits a count of steps, and not the time or memory that a report takes.

Where these rules compare a float with a limit, they allow for rounding, as NOTES.md says.

It isn't proved that a call never panics. Indexes and integer arithmetic that the compiler couldn't prove safe are checked as they run, so nothing overflows silently.

## What's only tested
**No p-value, statistic or odds ratio is proved to be right.** The proofs say which calculation each one comes from, and what follows from its answer. Tests cover the rest:

- P-values, statistics, residuals, odds ratios and intervals are compared with published examples and high-precision values. The exact tests are also compared with listing every table.
- The pooled degrees of freedom, which are worked out in whole numbers, are the rank of the summed covariance.
- The statistic of homogeneity and its fitted counts are compared with counts that are fitted by bisection. Strata that share an odds ratio seldom get `:strata_disagree`.
- A two-by-two table with an informative stratum always has a pooled odds ratio, and no number in a report is NaN.
- The cells most responsible are compared with whole-number arithmetic on every small table. Those within strata, and what `report.cell` returns, are compared with the records.
- An exact test finishes when its budget is enough, and its other work, such as sorting paths, doesn't keep it running on a hard table. Very many small strata take seconds.
- The warnings of reversals and budgets come in order, and none is given twice.
- The order of the records doesn't matter, and renaming the strata leaves the rest of a report's findings alone.
- Categories are sorted, and reports are printed, as this page says.

## Fine points
### The choice of test
A test's method is `:chi_square` if no expected count is small, and otherwise `:exact`. If the exact test exceeds its budget, the p-value is the chi-square one after all, and the method is `:rough_chi_square`. No test has a continuity correction.

The whole table gets Pearson's chi-square test, or Fisher's exact test, whatever its size. Within strata, it gets the generalized Cochran-Mantel-Haenszel test or its exact form, and the pooled odds ratio is Mantel and Haenszel's. Strata that lack categories can leave that test fewer degrees of freedom than the whole table has.

Small counts have their own rule within strata, so that many tiny strata can still get the chi-square test. Take any two rows and two columns that some stratum has all of, and add up the smallest of their four expected counts in each such stratum. Counts are small if any of those sums is below `min_expected`. This is stricter than Mantel and Fleiss's criterion.

With only one stratum, the pooled test is the whole table's in every field, so the verdicts agree, and a rough one gives both budget warnings. If there's a second stratum, even one that isn't informative, the pooled test is its own.

### The cells within strata
In `pooled.most_responsible`, a cell's expected count is the sum of those in each stratum. The cells make up half of all the contributions, which don't add up to the pooled statistic.

### The test of homogeneity
This is Breslow and Day's chi-square test with Tarone's correction. It uses the informative strata, and has one degree of freedom (df) fewer than their number. It's none if the table isn't two by two, or fewer than two strata are informative.

It has no exact form here. Its method is `:rough_chi_square`, and it prints as "rough chi-square" with no warning about a budget, just if either of these holds:
- **A fitted count is small.** The test fits four counts to each stratum's margins and the pooled odds ratio, and one of those is below `min_expected`.
- **The strata are too many for their size,** whatever `min_expected` is. That's when the sum of 1/n over the informative strata exceeds √df / 4, where n is a stratum's number of records. It takes 24 strata of 20 records, or 624 of 100.

### Sorting and printing
Rows, columns and strata are sorted by how their categories print, with numbers first and by value, so "9" comes before "10". A category that only skipped records have isn't listed.

P-values, odds ratios and expected counts print with three digits, as in 0.100 or 10.0, or as whole numbers from 1000. One that's above 0 and below a millionth, or is at least a billion, has an exponent, as in 4.32e-131.

### Time and memory
**These times are for native builds, with the records spread evenly over the categories.** A JavaScript build, or a skewed table in which one row and one column have most of the records, can be several times slower.

Counting takes one pass, at millions of records a second. An exact test that spends the default budget takes up to a few seconds, and some hundreds of megabytes. Memory also grows with rows × columns × strata, and the search for reversals with rows² × columns, and at worst with rows × records.

| Records and strata | Table | A report takes, besides any exact test |
|-|-|-|
| A million records in 1,000 strata | 10 by 10 | well under a second |
| | 20 by 20 | about a second |
| A million records in 50,000 strata | 20 by 20 | about 7 seconds and 500 megabytes |
| | 50 by 50 | a gigabyte and a second, or up to 6 seconds if each stratum lies in one row or one column |
| 50,000 matched pairs or households of three | 50 by 50, 200 by 2 or 20 by 20 | one or two seconds, and up to about a gigabyte |
