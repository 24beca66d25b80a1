// Decides which warnings a report gets.

part of crosstab

// Returns all the warnings of a report that has strata, in the order that it gives them.
fn warnings_with_strata<Row: Key + Copy, Column: Key + Copy, Stratum: Key>(
  counted: Tabulation<Row, Column, Stratum>,
  whole_test: Test?,
  across: Pooled<Row, Column>?,
  options: Options,
) -> List<Warning<Row, Column>> {
  var warnings = warnings_without_strata<Row, Column>(whole_test)
  warnings.append(reversal_warnings(counted, across))
  if is_rough(across?.test) { warnings.push(:pooled_over_budget) }
  if across?.homogeneity is some(test) and association.is_significant(test, options) {
    warnings.push(if is_rough(test) { :strata_may_disagree } else { :strata_disagree })
  }

  whole_verdict = association.verdict(whole_test, options)
  if doubt_about<Row, Column>(whole_verdict, across?.verdict) is some(doubt) {
    warnings.push(doubt)
  }

  warnings
}

fn warnings_without_strata<Row: Key, Column: Key>(whole_test: Test?) -> List<Warning<Row, Column>> {
  if is_rough(whole_test) { [:over_budget] } else { [] }
}

fn is_rough(test: Test?) -> Bool { test?.method == :rough_chi_square }

// Warns of each effect that the strata reverse. If there are none, it looks for one on balance.
fn reversal_warnings<Row: Key + Copy, Column: Key + Copy, Stratum: Key>(
  counted: Tabulation<Row, Column, Stratum>,
  across: Pooled<Row, Column>?,
) -> List<Warning<Row, Column>> {
  claim flags_the_reversals(result, counted.rows, counted.columns, counted.whole, counted.tables)
  claim if counted.whole.has_shape(2, 2) or across?.odds_ratio is none {
    flags_the_balance(result, across, counted.whole)
  }

  claim every warning in result { warning is :reversed(_) | :reversed_on_balance }

  Tabulation { rows, columns, whole, tables, .. } = counted
  var warnings = reversal.reversals(whole, tables)
    .map(found => Warning<Row, Column>.reversed(effect_of(found, rows, columns, whole)))
  prove warnings.is_empty() or warnings[0] is :reversed(_)
  if warnings.is_empty() and across?.odds_ratio is some(ratio) and points_against(ratio, whole) {
    warnings.push(:reversed_on_balance)
  }

  warnings
}

fn effect_of<Row: Key + Copy, Column: Key + Copy>(
  comparison: Comparison,
  rows: [Row],
  columns: [Column],
  whole: Counts,
) -> Effect<Row, Column> {
  Effect {
    row: rows[comparison.row],
    other_row: comparison.other_row.map(other => rows[other]),
    column: columns[comparison.column],
    is_more_often: reversal.direction(comparison, whole) > 0,
  }
}

// A pooled odds ratio is a ratio of rounded sums, so one that's very close to 1 has no direction.
fn points_against(ratio: OddsRatio, whole: Counts) -> Bool {
  claim if whole.has_shape(2, 2) { result == is_across_one(ratio.estimate, whole) }

  proof lean_is_effect(whole)
  overall = reversal.direction(Comparison { row: 0, other_row: 1, column: 0 }, whole)
  (overall > 0 and rounding.is_clearly_below(ratio.estimate, 1.0))
    or (overall < 0 and rounding.is_clearly_above(ratio.estimate, 1.0))
}

// Says why the test within strata doesn't confirm the whole table's verdict, if it doesn't.
fn doubt_about<Row: Key, Column: Key>(whole: Verdict, within: Verdict?) -> Warning<Row, Column>? {
  match (whole, within) {
    (:associated, some(:no_evidence)) => :explained_by_strata
    (:no_evidence, some(:associated)) => :hidden_by_strata
    (:associated | :no_evidence, none) => :untested_within_strata
    else => none
  }
}
