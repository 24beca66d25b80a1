// Cross-tabulates records by two categories, and tests whether the categories are associated.
//
// A category is a value such as a Text, a number, a Bool or a variant. Rows, columns and strata are
// sorted by how their categories print, with numbers first and in order of value.

pub module

part printing, rules

import ./core/association
import ./core/chi_square
import ./core/counts
import ./core/departure { Departure }
import ./core/homogeneity
import ./core/odds
import ./core/pooled
import ./core/reversal { Comparison }
import ./core/tabulate { Tabulation, has_no_repeats, tabulate }

pub type Counts = counts.Counts
pub type Interval = odds.Interval
pub type Method = association.Method
pub type OddsRatio = odds.OddsRatio
pub type Options = association.Options
pub type Significance = association.Significance
pub type Test = association.Test
pub type Verdict = association.Verdict

// The verdict, test, cells and odds ratio are about the whole table, with any strata added
// together.
pub data Report<Row: Key, Column: Key, Stratum: Key = Unstratified> {
  // The categories of the rows and columns of `counts`. Each has at least one record.
  rows: List<Row>,
  columns: List<Column>,
  counts: Counts,
  // The number of records that were left out because they lacked a category.
  skipped: Size,
  verdict: Verdict,
  // This is none if the verdict is `untestable`.
  test: Test?,
  // The fewest cells that make up half of the chi-square statistic, with any ties, largest first.
  most_responsible: List<Cell<Row, Column>>,
  // This is none unless the table is two by two.
  odds_ratio: OddsRatio?,
  // This is empty unless the records were given strata.
  strata: List<Layer<Stratum>>,
  // This is none if the table has over 400 cells, or no stratum has two rows and two columns.
  pooled: Pooled<Row, Column>?,
  // Reasons not to take the verdict at face value.
  warnings: List<Warning<Row, Column>>,
}

// The stratum of a report that has none.
pub data Unstratified {}

// One stratum's records. `counts` has all the report's rows and columns, so some may be empty here.
// There's an odds ratio if it's two by two and none is empty.
pub data Layer<Stratum: Key> { stratum: Stratum, counts: Counts, odds_ratio: OddsRatio? }

// The Cochran-Mantel-Haenszel test, which compares the rows only within each stratum.
pub data Pooled<Row: Key, Column: Key> {
  // The Mantel-Haenszel odds ratio, which is none unless the table is two by two.
  odds_ratio: OddsRatio?,
  // Breslow and Day's test of whether the strata share that ratio. This is none unless the table is
  // two by two, and at least two strata have records in both rows and both columns.
  homogeneity: Test?,
  // With only one stratum, this is the whole table's test.
  test: Test,
  verdict: Verdict,
  // The fewest cells that make up half of all the contributions, with any ties, largest first. A
  // cell's expected count is the sum of those in each stratum.
  most_responsible: List<Cell<Row, Column>>,
}

// One cell, compared with what independence would predict.
pub data Cell<Row: Key, Column: Key> {
  row: Row,
  column: Column,
  observed: Size,
  expected: F64,
  // The excess over `expected` in standard errors. In a large table, one beyond ±2 is unusual.
  residual: F64,
  // The excess squared, over `expected`. The whole table's add up to its chi-square statistic, but
  // those within strata don't add up to the pooled one.
  contribution: F64,
}

pub type Warning<Row: Key, Column: Key> =
  // Expected counts are small and the exact test exceeded its budget, so the p-value is rough.
  | over_budget
  // The same, for the pooled test.
  | pooled_over_budget
  // Simpson's paradox: some stratum points against this effect, and no stratum points with it.
  | reversed(Effect<Row, Column>)
  // Some strata agree with the whole table's odds ratio, but the pooled one is on the other side
  // of 1.
  | reversed_on_balance
  // The test of homogeneity shows that the strata don't share one odds ratio.
  | strata_disagree
  // That test's p-value is just as small, but the test is rough, so it may be a false alarm.
  | strata_may_disagree
  // The whole table is associated, but there's no evidence of that within strata.
  | explained_by_strata
  // There's an association within strata, but no evidence of one in the whole table.
  | hidden_by_strata
  // The whole table has a test, but there's none within strata to confirm its verdict.
  | untested_within_strata

// In the whole table, `row` falls in `column` more often, or less often, than `other_row` does. If
// that's none, it's compared with all the other rows together.
pub data Effect<Row: Key, Column: Key> {
  row: Row,
  other_row: Row?,
  column: Column,
  is_more_often: Bool,
}

// Counts the records by row and column, and tests whether the column depends on the row. A function
// may return none for a record that lacks its category, which is then skipped.
pub fn analyze<Record: Any, Row: Key + Copy + Shown, Column: Key + Copy + Shown>(
  records: [Record],
  row: pure fn(Record) -> Row?,
  column: pure fn(Record) -> Column?,
  options: Options = Options {},
) -> Report<Row, Column> {
  claim result.counts.total
    == records.count(record => row(record) is not none and column(record) is not none)
  claim result.counts.total + result.skipped == records.size
  claim result.counts.has_shape(result.rows.size, result.columns.size)
  claim result.lists_each_category_once()
  claim every r, in_row in result.rows {
    every c, in_column in result.columns {
      result.counts.cells[r][c]
        == records.count(record => row(record) == in_row and column(record) == in_column)
    }
  }

  claim result.heeds_small_counts(options)
  claim follows_from(result.verdict, result.test, options.significance)
  claim result.has_its_odds_ratios(options.significance)
  claim result.strata.is_empty() and result.pooled is none
  claim every warning in result.warnings { warning is :over_budget }

  counted = tabulate(records, record => (try row(record), try column(record), Unstratified {}))

  // There's one stratum, which is the whole table, unless no record was used.
  prove every r, in_row in counted.rows {
    every c, in_column in counted.columns {
      counted.whole.cells[r][c]
        == records.count(record => row(record) == in_row and column(record) == in_column)
    }
  } by {
    if counted.strata.size == 0 {
      // Every record was skipped, so every count is 0.
      prove every record in records { row(record) is none or column(record) is none }
    } else {
      prove counted.whole.count_at(r, c) == counted.layers[0].count_at(r, c)
    }
  }

  report_on_whole(counted, records.size, options)
}

// Does what `analyze` does, and also tests within the strata, warns of effects that they reverse,
// explain or hide, and pools and compares the odds ratios of a two-by-two table. Effects compare
// rows, so put the groups in the rows.
pub fn analyze_by_stratum<Record: Any, Row: Key + Copy + Shown, Column: Key + Copy + Shown, Stratum: Key + Copy + Shown>(
  records: [Record],
  row: pure fn(Record) -> Row?,
  column: pure fn(Record) -> Column?,
  stratum: pure fn(Record) -> Stratum?,
  options: Options = Options {},
) -> Report<Row, Column, Stratum> {
  claim result.counts.total == records.count(
    record => row(record) is not none and column(record) is not none and stratum(record) is not none
  )
  claim result.counts.total + result.skipped == records.size
  claim result.strata_add_up()
  claim result.lists_each_category_once()
  claim every layer in result.strata {
    every r, in_row in result.rows {
      every c, in_column in result.columns {
        layer.counts.cells[r][c] == records.count(
          record => row(record) == in_row
            and column(record) == in_column
            and stratum(record) == layer.stratum
        )
      }
    }
  }

  claim result.heeds_small_counts(options)
  claim follows_from(result.verdict, result.test, options.significance)
  claim result.has_its_odds_ratios(options.significance)
  claim result.pooled_heeds_small_counts(options)
  claim result.has_its_homogeneity_test(options.min_expected)
  claim if result.pooled is some(across) {
    follows_from(across.verdict, across.test, options.significance)
  }

  claim flags_the_reversals(
    result.warnings,
    result.rows,
    result.columns,
    result.counts,
    result.tables(),
  )
  claim flags_the_balance(result.warnings, result.pooled, result.counts)
  claim result.flags_disagreement(options.significance)
  claim result.explains_an_unconfirmed_verdict()
  claim if result.warnings.is_empty() and result.test is not none {
    result.pooled?.verdict == result.verdict
  }

  // A single stratum is the whole table, so it can't explain or hide anything.
  claim if result.strata.size == 1 and result.pooled is some(across) {
    across.verdict == result.verdict
  }

  claim if result.is_textbook_paradox() {
    any warning in result.warnings { warning is :reversed(_) }
  }

  counted = tabulate(records, record => (try row(record), try column(record), try stratum(record)))
  var report = report_on_whole(counted, records.size, options)
  report.pooled = pool(counted, report.test, options)
  report.warnings.append(warnings_from_strata(counted, report.pooled))
  if association.verdict(report.pooled?.homogeneity, options) == :associated {
    is_rough = report.pooled?.homogeneity?.method == :rough_chi_square
    report.warnings.push(if is_rough { :strata_may_disagree } else { :strata_disagree })
  }

  if doubt_about<Row, Column>(report.verdict, report.pooled?.verdict) is some(doubt) {
    report.warnings.push(doubt)
  }

  report.strata = layers_of(counted.strata, take counted.layers, options)
  proof textbook_is_paradox(report.counts, report.tables())
  report
}

fn report_on_whole<Row: Key + Copy, Column: Key + Copy, Stratum: Key>(
  counted: Tabulation<Row, Column, Stratum>,
  record_count: Size,
  options: Options,
) -> Report<Row, Column, Stratum> {
  claim identical(result.rows, counted.rows) and identical(result.columns, counted.columns)
  claim identical(result.counts, counted.whole)
    and result.skipped == record_count - counted.whole.total
  claim result.strata.is_empty() and result.pooled is none
  claim every warning in result.warnings { warning is :over_budget }
  claim if counted.adds_up() { result.heeds_small_counts(options) }
  claim follows_from(result.verdict, result.test, options.significance)
  claim result.has_its_odds_ratios(options.significance)

  Tabulation { rows, columns, whole, .. } = counted
  test = association.test_table(whole, options)
  responsible = chi_square.most_responsible(whole)
  Report {
    rows,
    columns,
    counts: whole,
    skipped: record_count - whole.total,
    verdict: association.verdict(test, options),
    test,
    most_responsible: responsible.map(((r, c)) => cell_at(rows, columns, whole, r, c)),
    odds_ratio: odds_ratio_of(whole, odds.normal_spread(options.significance)),
    strata: [],
    pooled: none,
    warnings: if test?.method == :rough_chi_square { [:over_budget] } else { [] },
  }
}

// The work of the test within strata grows with the fourth power of the number of cells.
const max_pooled_cells = 400

fn pool<Row: Key + Copy, Column: Key + Copy, Stratum: Key>(
  counted: Tabulation<Row, Column, Stratum>,
  whole_test: Test?,
  options: Options,
) -> Pooled<Row, Column>? {
  Tabulation { whole, layers, .. } = counted
  if whole.height() * whole.width() > max_pooled_cells { return none }
  tables = pooled.tables_to_pool(layers)
  if tables.is_empty() { return none }

  // A single stratum is the whole table, and a second test of it could give another verdict.
  test = if layers.size == 1 { try whole_test } else { pooled.test_strata(tables, options) }
  spread = odds.normal_spread(options.significance)
  odds_ratio = if whole.is_two_by_two() { odds.odds_ratio(tables, spread) } else { none }
  Pooled {
    odds_ratio,
    homogeneity: if odds_ratio is some(ratio) {
      homogeneity.test_ratios(tables, ratio.estimate, options.min_expected)
    } else {
      none
    },
    test,
    verdict: association.verdict(test, options),
    most_responsible: responsible_within_strata(counted),
  }
}

fn responsible_within_strata<Row: Key + Copy, Column: Key + Copy, Stratum: Key>(
  counted: Tabulation<Row, Column, Stratum>,
) -> List<Cell<Row, Column>> {
  Tabulation { rows, columns, whole, layers, .. } = counted
  departures =
    List.filled_by(rows.size, r => List.filled_by(columns.size, c => Departure.of(layers, r, c)))
  responsible =
    chi_square.largest_half(rows.size, columns.size, (r, c) => departures[r][c].contribution())
  responsible.map(((r, c)) => Cell {
    row: rows[r],
    column: columns[c],
    observed: whole.cells[r][c],
    expected: departures[r][c].expected,
    residual: departures[r][c].residual(),
    contribution: departures[r][c].contribution(),
  })
}

fn warnings_from_strata<Row: Key + Copy, Column: Key + Copy, Stratum: Key>(
  counted: Tabulation<Row, Column, Stratum>,
  across: Pooled<Row, Column>?,
) -> List<Warning<Row, Column>> {
  claim flags_the_reversals(result, counted.rows, counted.columns, counted.whole, counted.layers)
  claim if counted.whole.has_shape(2, 2) or across?.odds_ratio is none {
    flags_the_balance(result, across, counted.whole)
  }

  claim not result.has(:over_budget)
  claim not result.has(:strata_disagree) and not result.has(:strata_may_disagree)
  claim result.has(:pooled_over_budget) == (across?.test.method == :rough_chi_square)

  Tabulation { rows, columns, whole, layers, .. } = counted
  var warnings = reversal.reversals(whole, layers)
    .map(found => Warning<Row, Column>.reversed(effect_of(found, rows, columns, whole)))
  prove warnings.is_empty() or warnings[0] is :reversed(_)
  if across is some(Pooled { odds_ratio, test, .. }) {
    if warnings.is_empty() and odds_ratio is some(ratio) and points_against(ratio, whole) {
      warnings.push(:reversed_on_balance)
    }

    if test.method == :rough_chi_square { warnings.push(:pooled_over_budget) }
  }

  warnings
}

// Says why the test within strata doesn't confirm the whole table's verdict, if it doesn't.
fn doubt_about<Row: Key, Column: Key>(whole: Verdict, within: Verdict?) -> Warning<Row, Column>? {
  match (whole, within) {
    (:associated, some(:no_evidence)) => :explained_by_strata
    (:no_evidence, some(:associated)) => :hidden_by_strata
    (:associated | :no_evidence, none) => :untested_within_strata
    else => none
  }
}

fn effect_of<Row: Key + Copy, Column: Key + Copy>(
  comparison: Comparison,
  rows: [Row],
  columns: [Column],
  whole: Counts,
) -> Effect<Row, Column> {
  Effect {
    row: rows[comparison.row],
    other_row: comparison.other_row.map(other => rows[other]),
    column: columns[comparison.column],
    is_more_often: reversal.direction(comparison, whole) > 0,
  }
}

// A pooled odds ratio is a ratio of rounded sums, so one that's this close to 1 has no direction.
const rounding_allowance = 1e-9

fn points_against(ratio: OddsRatio, whole: Counts) -> Bool {
  claim if whole.has_shape(2, 2) { result == is_across_one(ratio.estimate, whole) }

  proof lean_is_effect(whole)
  overall = reversal.direction(Comparison { row: 0, other_row: 1, column: 0 }, whole)
  (overall > 0 and ratio.estimate < 1.0 - rounding_allowance)
    or (overall < 0 and ratio.estimate > 1.0 + rounding_allowance)
}

fn layers_of<Stratum: Key + Copy>(
  strata: [Stratum],
  take tables: List<Counts>,
  options: Options,
) -> List<Layer<Stratum>> {
  claim identical(result.map(layer => layer.counts), old tables)
  claim every at, layer in result { identical(layer.stratum, strata[at]) }
  claim every layer in result {
    is_ratio_of(layer.odds_ratio, [layer.counts], options.significance)
  }

  spread = odds.normal_spread(options.significance)
  var layers = List<Layer<Stratum>>()
  for at, layer in take tables {
    layers.push(Layer {
      stratum: strata[at],
      odds_ratio: odds_ratio_of(layer, spread),
      counts: layer,
    })
  }

  layers
}

fn odds_ratio_of(layer: Counts, spread: F64) -> OddsRatio? {
  if layer.is_two_by_two() { odds.odds_ratio([layer], spread) } else { none }
}

// Looks up any cell. This is none if no record that was used has that row, or none has that column.
pub fn Report.cell<Row: Key + Copy, Column: Key + Copy, Stratum: Key>(
  self,
  row: Row,
  column: Column,
) -> Cell<Row, Column>? {
  cell_at(@rows, @columns, @counts, try @rows.find(row), try @columns.find(column))
}

fn cell_at<Row: Key + Copy, Column: Key + Copy>(
  rows: [Row],
  columns: [Column],
  whole: Counts,
  r: Size,
  c: Size,
) -> Cell<Row, Column> {
  Cell {
    row: rows[r],
    column: columns[c],
    observed: whole.cells[r][c],
    expected: whole.expected(r, c),
    residual: chi_square.residual(whole, r, c),
    contribution: chi_square.contribution(whole, r, c),
  }
}
