import crosstab { Effect, OddsRatio, Options, Warning }
import ./samples { by_site, lettered }
import ./studies { Grid, berkeley, hidden_gap, kidney_stones }

test "kidney stones: the treatment that looks worse is better for each size of stone" {
  report = by_site(kidney_stones)
  expect report.counts.cells == [[273, 77], [289, 61]]
  expect report.warnings
    == [:reversed(Effect { row: 0, other_row: 1, column: 0, is_more_often: false })]
  expect report.odds_ratio?.estimate.to_fixed(3) == "0.748"
  expect report.strata.filter_map(layer => layer.odds_ratio?.estimate.to_fixed(3))
    == ["2.077", "1.229"]
  expect report.pooled?.odds_ratio?.estimate.to_fixed(3) == "1.447"
}

fn ends_of(ratio: OddsRatio?) -> Text {
  range = ratio?.interval else return "none"
  "{range.low.to_fixed(4)} to {range.high.to_fixed(4)}"
}

// The references were worked out with mpmath.
test "every interval follows the significance" {
  report = by_site(kidney_stones, Options { significance: 0.01 })
  expect ends_of(report.odds_ratio) == "0.4575 to 1.2242"
  expect report.strata.map(layer => ends_of(layer.odds_ratio))
    == ["0.6360 to 6.7820", "0.6001 to 2.5176"]
  expect ends_of(report.pooled?.odds_ratio) == "0.7932 to 2.6391"
}

test "Berkeley: two departments agree with the whole table, but on balance it's reversed" {
  // Swapping the rows takes the overall odds ratio from above 1 to below it.
  report = by_site(each(berkeley, berkeley.map(rows => rows.reversed())))
  expect report.warnings == [:reversed_on_balance, :strata_disagree, :explained_by_strata]
  expect report.verdict == :associated and report.pooled?.verdict == :no_evidence
}

test "an effect that the strata explain away isn't reversed, but has no pooled evidence" {
  report = by_site([[[90, 10], [9, 1]], [[1, 9], [10, 90]]])
  expect report.verdict == :associated and report.warnings == [:explained_by_strata]
  expect report.pooled?.odds_ratio?.estimate == 1.0 and report.pooled?.verdict == :no_evidence
}

test "a pooled odds ratio that only rounding takes off 1 isn't a reversal" {
  sites: List<Grid> = [[[4, 4], [3, 5]], [[3, 4], [6, 5]]]
  report = by_site(each(sites, sites.map(rows => rows.reversed())))
  estimate = report.pooled?.odds_ratio?.estimate else panic("the table is two by two")
  expect estimate != 1.0 and estimate.is_near(1.0, 1e-15) and report.warnings.is_empty()
}

test "a larger table is checked for reversals, and has no odds ratios" {
  report =
    by_site([[[1, 1, 98], [2, 4, 81], [20, 16, 234]], [[1, 1, 98], [30, 41, 192], [10, 15, 55]]])
  expect report.warnings.has(:reversed(Effect {
    row: 1,
    other_row: 2,
    column: 2,
    is_more_often: false,
  }))

  expect report.pooled is some(pooled) and pooled.odds_ratio is none
  expect report.strata.all(layer => layer.odds_ratio is none)
}

test "nothing is pooled when each stratum has only one row" {
  report = by_site([[[30, 10], [0, 0]], [[0, 0], [10, 30]]])
  expect report.verdict == :associated and report.pooled is none and report.strata.size == 2
}

test "a pooled test that exceeds its budget leaves its own warning" {
  report =
    by_site([[[2, 1], [1, 2]], [[20, 0], [0, 0]], [[0, 0], [0, 20]]], Options { exact_budget: 1 })
  expect report.test?.method == :chi_square
    and report.warnings == [:pooled_over_budget, :explained_by_strata]
}

test "a warning of reversal doesn't crowd out the warnings of rough p-values" {
  sites: List<Grid> = [[[1, 0], [3, 1]], [[1, 3], [0, 1]], [[1, 2], [1, 1]]]
  no_budget = Options { exact_budget: 0 }
  expect by_site(sites[..2], no_budget).warnings
    is [:over_budget, :reversed(_), :pooled_over_budget]
  expect by_site(sites, no_budget).warnings
    == [:over_budget, :reversed_on_balance, :pooled_over_budget]
}

test "the pooled test and its verdict follow the options" {
  sites: List<Grid> = [[[7, 3], [3, 7]], [[3, 1], [1, 3]]]
  expect by_site(sites).pooled?.test.method == :chi_square
  expect by_site(sites, Options { min_expected: 8 }).pooled?.test.method == :exact
  expect by_site(sites).pooled?.verdict == :associated
  expect by_site(sites, Options { significance: 0.01 }).pooled?.verdict == :no_evidence
}

test "a record without a stratum is left out of the whole table too" {
  report = crosstab.analyze_by_stratum(
    [1, 2, 3, 4],
    n => n % 2,
    n => n > 2,
    n => if n < 4 { some("a") } else { none },
  )
  expect report.skipped == 1 and report.counts.cells == [[1, 0], [1, 1]]
}

// The reference was worked out with exact fractions. Chi-square would give 0.013.
test "two strata that each expect 0.08 of a record in some cell get the exact test" {
  report = by_site([[[1, 4], [4, 291]], [[5, 0], [290, 5]]])
  expect report.pooled?.test.method == :exact
  expect report.pooled?.test.p_value.to_fixed(6) == "0.149434"
  expect report.pooled?.verdict == :no_evidence
}

test "no cell is responsible within strata whose excesses cancel" {
  tenth: Grid = [[1, 0], [8, 1]]
  expect by_site([tenth, tenth, tenth, [[0, 1], [3, 6]]]).pooled?.most_responsible.size == 0
}

fn reversal_in_w(row: Char, other_row: Char?, is_more_often: Bool) -> Warning<Char, Char> {
  :reversed(Effect { row, other_row, column: 'w', is_more_often })
}

test "reversals come row by row, and each row's comparison with the rest is its last" {
  report = lettered(hidden_gap)
  expect report.warnings == [
    reversal_in_w('a', 'b', is_more_often: false),
    reversal_in_w('a', 'c', is_more_often: false),
    reversal_in_w('a', none, is_more_often: false),
    reversal_in_w('b', 'c', is_more_often: true),
    reversal_in_w('b', none, is_more_often: true),
    :hidden_by_strata,
  ]
  expect "{report}".contains(
    "\nWarning: overall, w is less common for a than for the rest, but the strata show the opposite\n"
  )
}

test "effects compare rows, so one between two of three columns isn't flagged" {
  wide = lettered([[[30, 10, 80], [40, 30, 60]], [[30, 60, 40], [10, 20, 40]]])
  tall = lettered([[[30, 40], [10, 30], [80, 60]], [[30, 10], [60, 20], [40, 40]]])
  expect wide.warnings.is_empty()
  expect tall.warnings == [reversal_in_w('a', 'b', is_more_often: false)]
  report = each(wide, tall)
  expect report.test?.p_value.to_fixed(6) == "0.774388"
  expect report.pooled?.test.p_value.to_fixed(6) == "0.963558"
}

test "two records decide the strata's direction if the other strata have none" {
  report = lettered([[[80, 20], [8, 2]], [[2, 8], [20, 80]], [[0, 1], [1, 0]]])
  expect report.warnings == [reversal_in_w('a', 'b', is_more_often: true), :explained_by_strata]
  expect "{report}".contains("\n  pooled across strata: 0.853 (0.278 to 2.62)\n")
}
