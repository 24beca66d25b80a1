# Notes

## Open questions
None.

## Rules that must always hold
1. Every record is counted once, in its own cell, or is reported as skipped. The cells add up exactly to the margins and to the number of records used.
2. Each row, column and stratum is listed once, and has a record.
3. I'm never given a chi-square p-value for small expected counts without being told, for the whole table or within strata. I get an exact test, or a warning that it exceeded the budget.
4. An exact test, of the whole table or within strata, stops when its budget is spent, however hard the table is.
5. A p-value or an odds ratio is the one that the textbook method gives, and is never NaN.
6. Every verdict follows from its own p-value, and every verdict and interval uses my significance level.
7. A pooled effect that points against every stratum's effect is always flagged, and no effect that a stratum agrees with is flagged as such.
8. When I give strata, a verdict of `:associated` or `:no_evidence` that the test within them doesn't confirm always has the one warning that says why: `:explained_by_strata`, `:hidden_by_strata` or `:untested_within_strata`. A confirmed verdict has none of the three.
9. I'm told when the test of homogeneity is rough, by its method and in print. That's just if a fitted count is small or the strata are too many for their size, as README.md defines those. If its own p-value calls for a warning at my significance level, I get just one, beside any others: `:strata_may_disagree` if it's rough, and `:strata_disagree` if not. Otherwise I get neither.
10. With only one stratum, the pooled test is the whole table's, in every field, so the verdicts agree. If it's rough, I get both budget warnings.
11. The order of my records changes nothing, unless two categories print alike. The strata's names decide only how they're listed, so renaming them changes no method, verdict or warning, and no number beyond rounding.

## Other rules
- Amounts within one part in a billion count as equal. That goes for a p-value and the significance level, a pooled odds ratio and 1, a fitted count and `min_expected`, the sum of 1/n and its limit, and the contributions that decide the cells most responsible. Rounding may decide the order of cells that tie.
- An exact p-value adds up the outcomes that are no more likely than the observed one. Chances within one part in ten million count as tied.
- The outcomes of the exact test within strata are summed tables. It adds the strata with the most records first, and goes over budget if that order does, even where another would fit.
- Within strata, a cell's expected count includes the strata that aren't informative. A cell whose excesses cancel exactly is never listed.
- Nothing is added to empty cells, so an odds ratio may be 0 or infinite, and then has no interval. A stratum with an empty row or column has no odds ratio at all.
- Strata that all have the same odds ratio have a homogeneity statistic of exactly 0, and a p-value of 1. That includes a ratio of 0 or infinity, where the formula would divide 0 by 0.
- A printed report lists the cells most responsible only if their own verdict, the whole table's or the pooled one, is `:associated`.
- A printed number that's just halfway rounds up. Its size before rounding decides whether it has an exponent, so 0.0000009999 is 1.00e-6. A statistic always has two decimal places, and a p-value below 0.0001 is "p < 0.0001".
- A printed report or warning shows each control character in a category, such as a line break, as U+FFFD. The report's fields keep the category as it is.
- Texts that spell numbers are sorted by value to at least 15 digits.
