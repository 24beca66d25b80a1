# crosstab
Does the choice that people make depend on the group that they belong to? This package counts your records into a table, picks a chi-square or an exact test, and tells you the verdict and the cells most responsible. Give it a third category, such as the site, and it tests within that too, and warns you when it reverses, explains or hides an effect.

Add it with `stet add PATH/TO/crosstab stats/crosstab`, and then:

    import stats/crosstab

    data Order { city: Text, drink: Text? }

    fn main() {
      orders = List.filled(9, Order { city: "York", drink: "tea" })
        + List.filled(6, Order { city: "Rome", drink: "coffee" })
        + [Order { city: "Rome", drink: "tea" }, Order { city: "York", drink: none }]

      report = crosstab.analyze(orders, order => order.city, order => order.drink)
      for warning in report.warnings { Console.print("Careful: {warning}") }
      if report.verdict == :associated {
        for cell in report.most_responsible {
          Console.print("{cell.row}, {cell.column}: {cell.observed}, not {cell.expected}")
        }
      }
    }

That prints `Rome, coffee: 6, not 2.625` and `York, coffee: 0, not 3.375`. A category can be a text, a number, a Bool or a variant. A record whose function returns none is skipped. **Always look at `warnings`,** since they don't change the verdict.

`analyze_by_stratum` takes a third function. demo/main.stet uses it on a study of kidney stones, and prints its report with `"{report}"`:

                  cured  not_cured  total
    keyhole         289         61    350
    open_surgery    273         77    350
    total           562        138    700

    Verdict: no evidence of an association (chi-square = 2.31, df = 1, p = 0.128)
    Warning: overall, cured is more common for keyhole than for open_surgery, but the strata show the opposite
    Odds ratio of cured, for keyhole against open_surgery: 1.34 (0.919 to 1.94)
      in large: 0.814 (0.471 to 1.40)
      in small: 0.481 (0.196 to 1.18)
      pooled across strata: 0.691 (0.437 to 1.09)
      no evidence that the strata differ (chi-square = 0.97, df = 1, p = 0.326)
    Within strata: no evidence of an association (chi-square = 2.43, df = 1, p = 0.119)

P-values, odds ratios and expected counts print with three digits, as in 0.100 or 10.0, or as whole numbers from 1000. One that's above 0 and below a millionth, or is at least a billion, has an exponent, as in 4.32e-131.

## Which verdict answers which question
| Your question | The verdict |
|-|-|
| Do the groups choose differently overall, for whatever reason? | `report.verdict`, which ignores the strata |
| Do they choose differently within the same stratum, such as at the same site? | `report.pooled?.verdict` |

If you give strata and the second doesn't confirm the first, a warning says why. **Only a table of up to 400 cells** (rows × columns) is tested within strata, and only if some stratum has records in at least two rows and two columns. That test adds up the strata's effects, so opposite ones can cancel.

## Do the strata share one odds ratio?
Ask that before you quote the pooled one. `report.pooled?.homogeneity` answers it, by Breslow and Day's chi-square test with Tarone's correction, and you get a warning if its p-value is at or below `significance`. That's `:strata_disagree`, or `:strata_may_disagree` if the test is rough. It uses the informative strata, which have records in both rows and both columns. **It's none if the table isn't two by two, or fewer than two strata are informative.** No evidence that the strata differ doesn't show that they agree, since there may be too few records to tell.

**The test has no exact form here.** Its method is `:rough_chi_square`, and it prints as "rough chi-square" with no warning about a budget, for either of two reasons:
- **A fitted count is small.** The test fits four counts to each stratum's margins and the pooled odds ratio, and one of those is below `min_expected`.
- **The strata are too many for their size,** whatever `min_expected` is. That's when the sum of 1/n over the informative strata exceeds √df / 4, where n is a stratum's number of records. It takes 24 strata of 20 records, or 624 of 100.

**A rough test often brings false alarms,** so don't throw away a pooled ratio for `:strata_may_disagree` alone. Ten matched pairs, five each way, get p = 0.0179.

## The report
| Field | What it holds |
|-|-|
| `rows`, `columns`, `counts`, `skipped` | The whole table and its margins. Categories are sorted by how they print, with numbers first and by value. |
| `verdict` | `:associated`, `:no_evidence`, or `:untestable` if there aren't two rows and two columns. It's about the whole table. |
| `test` | The method and its two-sided p-value. It's Pearson's chi-square with no continuity correction, or Fisher's exact test, for a table of any size, if an expected count is small. |
| `most_responsible` | The fewest cells that make up half of the chi-square statistic, and any that tie with them. `report.cell(row, column)` looks up any cell. |
| `odds_ratio` | For a two-by-two table, the odds of the first column in the first row over those in the second. |
| `strata` | Each stratum's own table and odds ratio. Their names decide only how they're listed. |
| `pooled` | The `verdict` and `test` within strata, by the generalized Cochran-Mantel-Haenszel test with no continuity correction, or its exact form. Strata that lack categories can leave it fewer degrees of freedom than the whole table has. With only one stratum, it's the whole table's test, so the verdicts agree, and a rough one gives both budget warnings. |
| `pooled.most_responsible` | The same kind of list within strata, where a cell's expected count is the sum of those in each stratum. The cells make up half of all the contributions, which don't add up to the pooled statistic. |
| `pooled.odds_ratio` | The Mantel-Haenszel odds ratio, which is none unless the table is two by two. |
| `pooled.homogeneity` | The test of whether the strata share that ratio, with one degree of freedom fewer than the informative strata. |
| `warnings` | See below. |

| Warning | What it means |
|-|-|
| `:over_budget`, `:pooled_over_budget` | Expected counts are small and the exact test exceeded its budget, so that p-value is a rough chi-square one. Raise the budget, or merge rare categories. |
| `:reversed(effect)` | Overall, one row falls in a column more or less often than another row, or than all the rest. Yet some stratum shows the opposite, and none agrees. Effects compare rows, so put the groups in the rows. |
| `:reversed_on_balance` | Some strata agree with the overall odds ratio, but the pooled one is on the other side of 1. |
| `:strata_disagree` | The odds ratios differ between strata, by `pooled.homogeneity`, so the pooled one may mislead. |
| `:strata_may_disagree` | That test's p-value is just as small, but the test is too rough to tell. |
| `:explained_by_strata` | The whole table is `:associated`, but there's no evidence of that within strata, so they may explain it. |
| `:hidden_by_strata` | There's an association within strata, but no evidence of one in the whole table. |
| `:untested_within_strata` | You gave strata and the whole table has a test, but `pooled` is none, so the verdict ignores them. |

Reversals go by direction alone, so a large, sparse table will have many by chance. Intervals are large-sample ones, and with small counts they can disagree with the exact test, which is the one to trust.

Both functions take options last, as in `crosstab.Options { significance: 0.01 }`.

| Option | Default | What it sets |
|-|-|-|
| `significance` | 0.05 | The largest p-value that shows an association, or that the strata differ. Intervals have a confidence of 1 minus this. |
| `min_expected` | 5 | The expected count below which a test is exact, or the test of homogeneity is rough. |
| `exact_budget` | 20,000,000 | The steps that each exact test may take. The default is up to a few seconds, and some hundreds of megabytes. |

Counting takes one pass, at millions of records a second. Memory grows with rows × columns × strata, and the search for reversals with rows² × columns and at worst with rows × records, which no budget limits. So don't use an id as a row. In 50,000 matched pairs or households of three, a table of 50 by 50, 200 by 2 or 20 by 20 takes one or two seconds, and up to about a gigabyte.

With a million records in 1,000 strata, a report on a 10 by 10 table takes well under a second, and one on 20 by 20 about a second, plus any exact test. In 50,000 strata, the 20 by 20 table takes about 7 seconds and 500 megabytes. One of 50 by 50 takes a gigabyte and a second, or up to 6 seconds if each stratum lies in one row or one column.

## What's proved
- **Counts.** Each cell holds exactly the number of records with its categories. The cells add up to the margins and to the number of records used, the strata add up to the whole table, and the records used and skipped add up to all of them.
- **Categories.** Each row, column and stratum is listed once, and has a record.
- **The choice of test.** A table gets a test just if it has two rows and two columns. The method is `:chi_square` just if no expected count is below `min_expected`. Otherwise the p-value is the exact test's, or else that test gives up on your budget and the method is `:rough_chi_square`. There's an `:over_budget` warning in that case, and in no other.
- **The pooled test.** A table gets one just if it has up to 400 cells, and some stratum has records in two rows and two columns. With only one stratum, it's the whole table's test in every field, and has the same verdict. Its method and `:pooled_over_budget` follow the rule above, except, with more strata, in what counts as small. Take any two rows and two columns that some stratum has all of, and add up the smallest of their four expected counts in each such stratum. Counts are small if any of those sums is below `min_expected`.
- **Verdicts.** The whole table's verdict and the pooled one are each `:associated` just if their own p-value is at or below `significance`, with one part in a billion allowed for rounding.
- **Unconfirmed verdicts.** With strata, `:explained_by_strata`, `:hidden_by_strata` and `:untested_within_strata` are each given just in the case that's listed above, once, and after any other warning. So a tested table with no warnings has the same verdict within its strata.
- **Odds ratios.** The whole table's and each stratum's are worked out from their own tables, and the pooled one from the informative strata, all with your `significance`.
- **The test of homogeneity.** There is one just if there's a pooled odds ratio and at least two informative strata. It's worked out from those strata and that ratio, with one degree of freedom fewer than their number, and it's rough just if some stratum's smallest fitted count is below `min_expected`, or the sum of 1/n is above √df / 4, by more than one part in a billion. Fitting the counts is only tested.
- **Strata that disagree.** There's a warning just if that test's p-value is at or below `significance`, with a verdict's allowance for rounding. It's `:strata_may_disagree` if the test is rough, and `:strata_disagree` if not. It's given once, after any warning of a reversal or a budget, and it replaces no other warning.
- **The strata's names.** The pooled test, the pooled odds ratio and the test of homogeneity are worked out from one list of the informative strata, which is the same whatever order the strata are listed in. That renaming them leaves the rest of a report alone is only tested.
- **Reversals.** An effect gets `:reversed` just if some stratum points against it and none agrees. An effect compares a row with another row, or with all the rest, so one between two of three or more columns isn't covered. The warning may put it the other way round, as in "less common for b than for a".
- **Reversals on balance.** `:reversed_on_balance` is given just if there's no `:reversed` warning, and the pooled odds ratio is on the other side of 1 from the whole table's, by more than one part in a billion.
- **Without strata.** `analyze` gives no warning but `:over_budget`, and nothing pooled.
- **The budget.** An exact test works through no more partial tables, or sums of tables, than `exact_budget`. That limits a count of steps, and not the time or memory that a report takes.

**No p-value, statistic or odds ratio is proved to be right.** The proofs say which calculation each one comes from, and what follows from its answer. The calculations themselves are only tested, and so is that an exact test gives up only when it has to.

The proofs cover calls that return. They're checked with Ints as the records and categories, for any functions that you pass.

## What's only tested
- The values of p-values, statistics, residuals, odds ratios and intervals, against published examples and high-precision values. The exact tests are also compared with listing every table.
- That the pooled degrees of freedom, which are worked out in whole numbers, are the rank of the summed covariance.
- The statistic of homogeneity and its fitted counts, against counts that are fitted by bisection, and that a two-by-two table with an informative stratum always has a pooled odds ratio.
- That no number in a report is NaN.
- The cells most responsible, against whole-number arithmetic on every small table, those within strata against the records, and what `report.cell` returns.
- That an exact test finishes when its budget is enough. That its other work, such as sorting paths, doesn't keep it running on a hard table.
- That no warning of a reversal or a budget is given twice, and the order of the reversals.
- That strata that share an odds ratio seldom get `:strata_disagree`, and that very many small strata take seconds.
- The order of the categories, that the order of the records and the names of the strata don't matter, and how a report prints.

## What's checked at run time
It isn't proved that a call never panics. Indexes and integer arithmetic that the compiler couldn't prove safe are checked as they run, so nothing overflows silently.
