// Cross-tabulates records by two categories, and tests whether the categories are associated.
//
// A category is a value such as a Text, a number, a Bool or a variant. Rows, columns and strata are
// sorted by how their categories print, with numbers first and in order of value.

pub module

import ./core/association
import ./core/chi_square
import ./core/counts
import ./core/odds
import ./core/tabulate { Tabulation, tabulate }

pub type Counts = counts.Counts
pub type Interval = odds.Interval
pub type Method = association.Method
pub type OddsRatio = odds.OddsRatio
pub type Options = association.Options
pub type Significance = association.Significance
pub type Test = association.Test
pub type Verdict = association.Verdict

pub data Report<Row: Key, Column: Key> {
  // The categories of the rows and columns of `counts`. Each has at least one record.
  rows: List<Row>,
  columns: List<Column>,
  counts: Counts,
  // The number of records that were left out because they lacked a category.
  skipped: Size,
  verdict: Verdict,
  // This is none if the verdict is `untestable`.
  test: Test?,
  // The fewest cells that make up half of the chi-square statistic, with any ties, largest first.
  most_responsible: List<Cell<Row, Column>>,
  // This is none unless the table is two by two.
  odds_ratio: OddsRatio?,
  // Reasons not to take the verdict at face value.
  warnings: List<Warning>,
}

// One cell, compared with what independence would predict.
pub data Cell<Row: Key, Column: Key> {
  row: Row,
  column: Column,
  observed: Size,
  expected: F64,
  // The excess over `expected` in standard errors. In a large table, one beyond ±2 is unusual.
  residual: F64,
  // The cell's part of the chi-square statistic.
  contribution: F64,
}

pub type Warning =
  // Expected counts are small and the exact test exceeded its budget, so the p-value is rough.
  | over_budget

// Counts the records by row and column, and tests whether the column depends on the row. A function
// may return none for a record that lacks its category, which is then skipped.
pub fn analyze<Record: Any, Row: Key + Copy + Shown, Column: Key + Copy + Shown>(
  records: [Record],
  row: pure fn(Record) -> Row?,
  column: pure fn(Record) -> Column?,
  options: Options = Options {},
) -> Report<Row, Column> {
  counted = tabulate(records, record => (try row(record), try column(record), true))
  report_on(counted, records.size, options)
}

fn report_on<Row: Key + Copy, Column: Key + Copy, Stratum: Key>(
  take counted: Tabulation<Row, Column, Stratum>,
  record_count: Size,
  options: Options,
) -> Report<Row, Column> {
  Tabulation { rows, columns, whole, .. } = take counted
  test = association.test_table(whole, options)
  most_responsible =
    chi_square.most_responsible(whole).map(((r, c)) => cell_at(rows, columns, whole, r, c))
  odds_ratio = odds_ratio_of(whole, odds.normal_spread(options.significance))
  var warnings = List<Warning>()
  if test?.method == :rough_chi_square { warnings.push(:over_budget) }

  Report {
    skipped: record_count - whole.total,
    rows,
    columns,
    counts: whole,
    verdict: association.verdict(test, options),
    test,
    most_responsible,
    odds_ratio,
    warnings,
  }
}

fn odds_ratio_of(layer: Counts, spread: F64) -> OddsRatio? {
  if layer.is_two_by_two() { odds.odds_ratio([layer], spread) } else { none }
}

// Looks up any cell. This is none if no record that was used has that row, or none has that column.
pub fn Report.cell<Row: Key + Copy, Column: Key + Copy>(
  self,
  row: Row,
  column: Column,
) -> Cell<Row, Column>? {
  cell_at(@rows, @columns, @counts, try @rows.find(row), try @columns.find(column))
}

fn cell_at<Row: Key + Copy, Column: Key + Copy>(
  rows: [Row],
  columns: [Column],
  whole: Counts,
  r: Size,
  c: Size,
) -> Cell<Row, Column> {
  Cell {
    row: rows[r],
    column: columns[c],
    observed: whole.cells[r][c],
    expected: whole.expected(r, c),
    residual: chi_square.residual(whole, r, c),
    contribution: chi_square.contribution(whole, r, c),
  }
}
