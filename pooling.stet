// Pools the strata, for the tests and the odds ratio that draw on all of them.

part of crosstab

// The work of the test within strata grows with the fourth power of the number of cells.
const max_pooled_cells = 400

fn pool<Row: Key + Copy, Column: Key + Copy, Stratum: Key>(
  counted: Tabulation<Row, Column, Stratum>,
  whole_test: Test?,
  options: Options,
) -> Pooled<Row, Column>? {
  Tabulation { whole, tables, .. } = counted
  if whole.height() * whole.width() > max_pooled_cells { return none }
  informative = strata_order.informative_in_order(tables)
  if informative.is_empty() { return none }

  // A single stratum is the whole table, and a second test of it could give another verdict.
  test = if tables.size == 1 { try whole_test } else { pooled.test_strata(informative, options) }
  spread = odds.normal_spread(options.significance)
  odds_ratio = if whole.is_two_by_two() { odds.odds_ratio(informative, spread) } else { none }
  Pooled {
    odds_ratio,
    homogeneity: if odds_ratio is some(ratio) {
      homogeneity.test_ratios(informative, ratio.estimate, options.min_expected)
    } else {
      none
    },
    test,
    verdict: association.verdict(test, options),
    most_responsible: responsible_within_strata(counted),
  }
}
