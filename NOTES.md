# Notes

## Open questions
None.

## Rules that must always hold
1. Every record is counted once, in its own cell, or is reported as skipped. The cells add up exactly to the margins and to the number of records used.
2. I'm never given a chi-square p-value for small expected counts without being told, for the whole table or within strata. I get an exact test, or a warning that it exceeded the budget.
3. A pooled effect that points against every stratum's effect is always flagged, and no effect that a stratum agrees with is flagged as such.
4. A p-value or an odds ratio is the one that the textbook method gives, and is never NaN.
5. The answer doesn't depend on the order of my records, unless two categories print alike.
6. An exact test, of the whole table or within strata, stops when its budget is spent, however hard the table is.
7. Each row, column and stratum is listed once, and has a record.
8. Every verdict follows from its own p-value, and every verdict and interval uses my significance level.
9. When I give strata, a verdict of `:associated` or `:no_evidence` that the test within them doesn't confirm always has the one warning that says why: `:explained_by_strata`, `:hidden_by_strata` or `:untested_within_strata`. A confirmed verdict has none of the three.
10. When the homogeneity test's own p-value calls for a warning at my significance level, I get just one: `:strata_disagree` if the test isn't rough, and `:strata_may_disagree` if it is. Otherwise I get neither. It replaces no other warning.
11. I'm told when the homogeneity test is rough, and it has no exact form. Its method is `:rough_chi_square`, and it prints as rough, just if a fitted count in an informative stratum is below `min_expected`, or the sum of 1/n over the informative strata exceeds √df / 4 by more than one part in a billion, where n is a stratum's number of records.
12. With only one stratum, the pooled test is the whole table's, in every field, so the verdicts agree. If it's rough, I get both budget warnings.
13. The strata's names decide only how they're listed. Renaming them changes no method, verdict or warning, and no number beyond rounding.

## Other rules
- A record without a stratum is left out of the whole table too. A category that only skipped records have gets no row or column.
- An exact p-value adds up the outcomes that are no more likely than the observed one. Chances within one part in ten million count as tied.
- In choosing the cells most responsible, amounts within one part in a billion count as equal, and rounding may decide the order of cells that tie. A pooled odds ratio that close to 1 points neither way.
- `:reversed_on_balance` is left out when there's a `:reversed` warning.
- A table of up to 400 cells is tested within strata just if some stratum has records in two rows and two columns. The degrees of freedom are the true rank of the summed covariance, which rounding never decides.
- For each two rows and two columns, the pooled test adds up the smallest of their four expected counts in each stratum that has them all, so many tiny strata can still get the chi-square test. A total that equals `min_expected` isn't small. This is stricter than Mantel and Fleiss's criterion.
- The outcomes of the exact test within strata are summed tables. It adds the strata with the most records first, and goes over budget if that order does, even where another would fit.
- Within strata, a cell's expected count includes the strata that can't be tested. A cell whose excesses cancel exactly is never listed.
- A stratum with an empty row or column has no odds ratio, and adds nothing to the pooled one.
- Nothing is added to empty cells. An odds ratio may be 0 or infinite, and then has no interval.
- Strata that all have the same odds ratio have a homogeneity statistic of exactly 0, and a p-value of 1. That includes a ratio of 0 or infinity, where the formula would divide 0 by 0.
- A fitted count within one part in a billion of `min_expected` isn't small.
- A printed report lists the cells most responsible only if their own verdict, the whole table's or the pooled one, is `:associated`.
- A printed number that's just halfway rounds up. Its size before rounding decides whether it has an exponent, so 0.0000009999 is 1.00e-6. A statistic always has two decimal places, and a p-value below 0.0001 is "p < 0.0001".
- A printed report or warning shows each control character in a category, such as a line break, as U+FFFD. The report's fields keep the category as it is.
- A text that spells a number is sorted as that number, to at least 15 digits.
