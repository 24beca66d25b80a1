// Cross-tabulates records by two categories, and tests whether the categories are associated.
//
// A category is a value such as a Text, an Int, a Decimal, a Bool or a variant, but not a float.
// Rows, columns and strata are sorted by how their categories print, with numbers first and in
// order of value.

pub module

part cells, pooling, printing, report, rules, warnings

import ./core/association
import ./core/chi_square
import ./core/counts
import ./core/departure { Departure }
import ./core/homogeneity
import ./core/odds
import ./core/pooled
import ./core/reversal { Comparison }
import ./core/rounding
import ./core/strata_order
import ./core/tabulate { Tabulation, has_no_repeats, tabulate }

// These stay out of report.stet, since `stet doc` only shows what they stand for if they're here.

pub type Counts = counts.Counts
pub type Interval = odds.Interval
pub type Method = association.Method
pub type OddsRatio = odds.OddsRatio
pub type Options = association.Options
pub type Significance = association.Significance
pub type Test = association.Test
pub type Verdict = association.Verdict

// Counts the records by row and column, and tests whether the column depends on the row. A function
// may return none for a record that lacks its category, which is then skipped.
pub fn analyze<Record: Any, Row: Key + Copy + Shown, Column: Key + Copy + Shown>(
  records: [Record],
  row: pure fn(Record) -> Row?,
  column: pure fn(Record) -> Column?,
  options: Options = Options {},
) -> Report<Row, Column> {
  claim result.counts.total
    == records.count(record => row(record) is not none and column(record) is not none)
  claim result.counts.total + result.skipped == records.size
  claim result.counts.has_shape(result.rows.size, result.columns.size)
  claim result.lists_each_category_once()
  claim every r, in_row in result.rows {
    every c, in_column in result.columns {
      result.counts.cells[r][c]
        == records.count(record => row(record) == in_row and column(record) == in_column)
    }
  }

  claim result.heeds_small_counts(options)
  claim follows_from(result.verdict, result.test, options.significance)
  claim result.has_its_odds_ratios(options.significance)
  claim result.strata.is_empty() and result.pooled is none
  claim every warning in result.warnings { warning is :over_budget }

  counted = tabulate(records, record => (try row(record), try column(record), Unstratified {}))

  // There's one stratum, which is the whole table, unless no record was used.
  prove every r, in_row in counted.rows {
    every c, in_column in counted.columns {
      counted.whole.cells[r][c]
        == records.count(record => row(record) == in_row and column(record) == in_column)
    }
  } by {
    if counted.strata.size == 0 {
      // Every record was skipped, so every count is 0.
      prove every record in records { row(record) is none or column(record) is none }
    } else {
      prove counted.whole.count_at(r, c) == counted.tables[0].count_at(r, c)
    }
  }

  report_on_whole(counted, records.size, options)
}

// Does what `analyze` does, and also tests within the strata, warns of effects that they reverse,
// explain or hide, and pools and compares the odds ratios of a two-by-two table. Effects compare
// rows, so put the groups in the rows.
pub fn analyze_by_stratum<Record: Any, Row: Key + Copy + Shown, Column: Key + Copy + Shown, Stratum: Key + Copy + Shown>(
  records: [Record],
  row: pure fn(Record) -> Row?,
  column: pure fn(Record) -> Column?,
  stratum: pure fn(Record) -> Stratum?,
  options: Options = Options {},
) -> Report<Row, Column, Stratum> {
  claim result.counts.total == records.count(
    record => row(record) is not none and column(record) is not none and stratum(record) is not none
  )
  claim result.counts.total + result.skipped == records.size
  claim result.strata_add_up()
  claim result.lists_each_category_once()
  claim every layer in result.strata {
    every r, in_row in result.rows {
      every c, in_column in result.columns {
        layer.counts.cells[r][c] == records.count(
          record => row(record) == in_row
            and column(record) == in_column
            and stratum(record) == layer.stratum
        )
      }
    }
  }

  claim result.heeds_small_counts(options)
  claim follows_from(result.verdict, result.test, options.significance)
  claim result.has_its_odds_ratios(options.significance)
  claim result.pooled_heeds_small_counts(options)
  claim result.has_its_homogeneity_test(options.min_expected)
  claim if result.pooled is some(across) {
    follows_from(across.verdict, across.test, options.significance)
  }

  claim flags_the_reversals(
    result.warnings,
    result.rows,
    result.columns,
    result.counts,
    result.tables(),
  )
  claim flags_the_balance(result.warnings, result.pooled, result.counts)
  claim result.flags_disagreement(options.significance)
  claim result.explains_an_unconfirmed_verdict()
  claim if result.warnings.is_empty() and result.test is not none {
    result.pooled?.verdict == result.verdict
  }

  // A single stratum is the whole table, so it can't explain or hide anything.
  claim if result.strata.size == 1 and result.pooled is some(across) {
    across.verdict == result.verdict
  }

  claim if result.is_textbook_paradox() {
    any warning in result.warnings { warning is :reversed(_) }
  }

  counted = tabulate(records, record => (try row(record), try column(record), try stratum(record)))
  var report = report_on_whole(counted, records.size, options)
  report.pooled = pool(counted, report.test, options)
  report.warnings = warnings_with_strata(counted, report.test, report.pooled, options)
  report.strata = layers_of(counted.strata, take counted.tables, options)
  proof textbook_is_paradox(report.counts, report.tables())
  report
}

fn report_on_whole<Row: Key + Copy, Column: Key + Copy, Stratum: Key>(
  counted: Tabulation<Row, Column, Stratum>,
  record_count: Size,
  options: Options,
) -> Report<Row, Column, Stratum> {
  claim identical(result.rows, counted.rows) and identical(result.columns, counted.columns)
  claim identical(result.counts, counted.whole)
    and result.skipped == record_count - counted.whole.total
  claim result.strata.is_empty() and result.pooled is none
  claim every warning in result.warnings { warning is :over_budget }
  claim if counted.adds_up() { result.heeds_small_counts(options) }
  claim follows_from(result.verdict, result.test, options.significance)
  claim result.has_its_odds_ratios(options.significance)

  Tabulation { rows, columns, whole, .. } = counted
  test = association.test_table(whole, options)
  responsible = chi_square.most_responsible(whole)
  Report {
    rows,
    columns,
    counts: whole,
    skipped: record_count - whole.total,
    verdict: association.verdict(test, options),
    test,
    most_responsible: responsible.map(((r, c)) => cell_at(rows, columns, whole, r, c)),
    odds_ratio: odds_ratio_of(whole, odds.normal_spread(options.significance)),
    strata: [],
    pooled: none,
    warnings: warnings_without_strata(test),
  }
}

fn layers_of<Stratum: Key + Copy>(
  strata: [Stratum],
  take tables: List<Counts>,
  options: Options,
) -> List<Layer<Stratum>> {
  claim identical(result.map(layer => layer.counts), old tables)
  claim every at, layer in result { identical(layer.stratum, strata[at]) }
  claim every layer in result {
    is_ratio_of(layer.odds_ratio, [layer.counts], options.significance)
  }

  spread = odds.normal_spread(options.significance)
  var layers = List<Layer<Stratum>>()
  for at, counts in take tables {
    layers.push(Layer { stratum: strata[at], odds_ratio: odds_ratio_of(counts, spread), counts })
  }

  layers
}

fn odds_ratio_of(counts: Counts, spread: F64) -> OddsRatio? {
  if counts.is_two_by_two() { odds.odds_ratio([counts], spread) } else { none }
}
