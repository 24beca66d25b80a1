# Notes

## Open questions
- **What is an "effect" in a table that's larger than two by two?** The spec doesn't say. We take it to be that one row falls in some column more often than another row does, or than all the other rows together do. Each such comparison is checked for a reversal. One column against one other isn't, so swapping rows and columns can lose a warning. Checking those too would give more chance warnings.
- **Does a stratum with no effect stop a reversal from being flagged?** We say no, since a missed warning is the worse mistake. A reversal is flagged when at least one stratum points against the pooled effect and none points with it.
- **With strata, what is the verdict about?** We keep it about the whole table. A two-by-two table also gets a test within the strata, beside its pooled odds ratio.
- **Should two different categories that print alike be refused?** We keep them apart, in the order that they were first seen, so reordering the records can swap them and invert an odds ratio. It takes a type with its own `Shown`. Refusing them would make both functions able to fail.
- **Do large, sparse tables matter?** We keep a full table for each stratum, and check every pair of rows in it, with no budget. README.md gives the cost. Sparse tables would be much cheaper, but would change the report's types.
- **Should small counts get exact intervals?** We give large-sample ones, which can disagree with the exact test.

## Rules that must always hold
1. Every record is counted once, in its own cell, or is reported as skipped. The cells add up exactly to the margins and to the number of records used.
2. I'm never given a chi-square p-value for small expected counts without being told. I get an exact test, or a warning that it exceeded the budget.
3. A pooled effect that points against every stratum's effect is always flagged, and no effect that a stratum agrees with is flagged as such.
4. A p-value or an odds ratio is the one that the textbook method gives, and is never NaN.
5. The answer doesn't depend on the order of my records, unless two categories print alike.
6. An exact test stops when its budget is spent, however hard the table is.
7. Each row, column and stratum is listed once, and has a record.
8. Every verdict follows from its own p-value, and every verdict and interval uses my significance level.

## Other rules
- A record without a stratum is left out of the whole table too. A category that only skipped records have gets no row or column.
- An exact p-value adds up the outcomes that are no more likely than the observed one. Chances within one part in ten million count as tied.
- In choosing the cells most responsible, amounts within one part in a billion count as equal. A pooled odds ratio that close to 1 points neither way.
- `:reversed_on_balance` is left out when there's a `:reversed` warning.
- The pooled test adds up each stratum's smallest expected count, so many tiny strata can still get the chi-square test. A total that equals `min_expected` isn't small. This is stricter than Mantel and Fleiss's criterion.
- A stratum with an empty row or column has no odds ratio, and adds nothing to the pooled one.
- Nothing is added to empty cells. An odds ratio may be 0 or infinite, and then has no interval.
- A printed report lists the cells most responsible only if the verdict is `:associated`.
- A printed report or warning shows each control character in a category, such as a line break, as U+FFFD. The report's fields keep the category as it is.
- A text that spells a number is sorted as that number, to at least 15 digits.
