// The public types, which a report is made of.

part of crosstab

// The verdict, test, cells and odds ratio are about the whole table, with any strata added
// together.
pub data Report<Row: Key, Column: Key, Stratum: Key = Unstratified> {
  // The categories of the rows and columns of `counts`. Each has at least one record.
  rows: List<Row>,
  columns: List<Column>,
  counts: Counts,
  // The number of records that were left out because they lacked a category.
  skipped: Size,
  verdict: Verdict,
  // This is none if the verdict is `untestable`.
  test: Test?,
  // The fewest cells that make up half of the chi-square statistic, with any ties, largest first.
  most_responsible: List<Cell<Row, Column>>,
  // This is none unless the table is two by two.
  odds_ratio: OddsRatio?,
  // This is empty unless the records were given strata.
  strata: List<Layer<Stratum>>,
  // This is none if the table has over 400 cells, or no stratum has two rows and two columns.
  pooled: Pooled<Row, Column>?,
  // Reasons not to take the verdict at face value.
  warnings: List<Warning<Row, Column>>,
}

// The stratum of a report that has none.
pub data Unstratified {}

// One stratum's records. `counts` has all the report's rows and columns, so some may be empty here.
// There's an odds ratio if it's two by two and none is empty.
pub data Layer<Stratum: Key> { stratum: Stratum, counts: Counts, odds_ratio: OddsRatio? }

// What the strata show together, with the rows compared only within each stratum. There's a test of
// association, and for a two-by-two table an odds ratio and a test of whether the strata share it.
pub data Pooled<Row: Key, Column: Key> {
  // The Mantel-Haenszel odds ratio, which is none unless the table is two by two.
  odds_ratio: OddsRatio?,
  // Breslow and Day's test of whether the strata share that ratio. This is none unless the table is
  // two by two, and at least two strata have records in both rows and both columns.
  homogeneity: Test?,
  // The Cochran-Mantel-Haenszel test, or its exact form. With only one stratum, this is the whole
  // table's test.
  test: Test,
  verdict: Verdict,
  // The fewest cells that make up half of all the contributions, with any ties, largest first. A
  // cell's expected count is the sum of those in each stratum.
  most_responsible: List<Cell<Row, Column>>,
}

// One cell, compared with what independence would predict.
pub data Cell<Row: Key, Column: Key> {
  row: Row,
  column: Column,
  observed: Size,
  expected: F64,
  // The excess over `expected` in standard errors. In a large table, one beyond ±2 is unusual.
  residual: F64,
  // The excess squared, over `expected`. The whole table's add up to its chi-square statistic, but
  // those within strata don't add up to the pooled one.
  contribution: F64,
}

pub type Warning<Row: Key, Column: Key> =
  // Expected counts are small and the exact test exceeded its budget, so the p-value is rough.
  | over_budget
  // The same, for the pooled test.
  | pooled_over_budget
  // Simpson's paradox: some stratum points against this effect, and no stratum points with it.
  | reversed(Effect<Row, Column>)
  // Some strata agree with the whole table's odds ratio, but the pooled one is on the other side
  // of 1.
  | reversed_on_balance
  // The test of homogeneity shows that the strata don't share one odds ratio.
  | strata_disagree
  // That test's p-value is just as small, but the test is rough, so it may be a false alarm.
  | strata_may_disagree
  // The whole table is associated, but there's no evidence of that within strata.
  | explained_by_strata
  // There's an association within strata, but no evidence of one in the whole table.
  | hidden_by_strata
  // The whole table has a test, but there's none within strata to confirm its verdict.
  | untested_within_strata

// In the whole table, `row` falls in `column` more often, or less often, than `other_row` does. If
// that's none, it's compared with all the other rows together.
pub data Effect<Row: Key, Column: Key> {
  row: Row,
  other_row: Row?,
  column: Column,
  is_more_often: Bool,
}
