// The warnings that the strata reverse an effect, either outright or on balance.

import crosstab { Effect, Options, Warning }
import ./samples { by_site, lettered }
import ./studies { Grid, berkeley, hidden_gap, kidney_stones }

test "kidney stones: the treatment that looks worse is better for each size of stone" {
  report = by_site(kidney_stones)
  expect report.counts.cells == [[273, 77], [289, 61]]
  expect report.warnings
    == [:reversed(Effect { row: 0, other_row: 1, column: 0, is_more_often: false })]
  expect report.odds_ratio?.estimate.to_fixed(3) == "0.748"
  expect report.strata.filter_map(layer => layer.odds_ratio?.estimate.to_fixed(3))
    == ["2.077", "1.229"]
  expect report.pooled?.odds_ratio?.estimate.to_fixed(3) == "1.447"
}

test "Berkeley: two departments agree with the whole table, but on balance it's reversed" {
  // Swapping the rows takes the overall odds ratio from above 1 to below it.
  report = by_site(each(berkeley, berkeley.map(rows => rows.reversed())))
  expect report.warnings == [:reversed_on_balance, :strata_disagree, :explained_by_strata]
  expect report.verdict == :associated and report.pooled?.verdict == :no_evidence
}

test "an effect that the strata explain away isn't reversed, but has no pooled evidence" {
  report = by_site([[[90, 10], [9, 1]], [[1, 9], [10, 90]]])
  expect report.verdict == :associated and report.warnings == [:explained_by_strata]
  expect report.pooled?.odds_ratio?.estimate == 1.0 and report.pooled?.verdict == :no_evidence
}

test "a pooled odds ratio that only rounding takes off 1 isn't a reversal" {
  sites: List<Grid> = [[[4, 4], [3, 5]], [[3, 4], [6, 5]]]
  report = by_site(each(sites, sites.map(rows => rows.reversed())))
  estimate = report.pooled?.odds_ratio?.estimate else panic("the table is two by two")
  expect estimate != 1.0 and estimate.is_near(1.0, 1e-15) and report.warnings.is_empty()
}

test "a larger table is checked for reversals, and has no odds ratios" {
  report =
    by_site([[[1, 1, 98], [2, 4, 81], [20, 16, 234]], [[1, 1, 98], [30, 41, 192], [10, 15, 55]]])
  expect report.warnings.has(:reversed(Effect {
    row: 1,
    other_row: 2,
    column: 2,
    is_more_often: false,
  }))

  expect report.pooled is some(pooled) and pooled.odds_ratio is none
  expect report.strata.all(layer => layer.odds_ratio is none)
}

test "a warning of reversal doesn't crowd out the warnings of rough p-values" {
  sites: List<Grid> = [[[1, 0], [3, 1]], [[1, 3], [0, 1]], [[1, 2], [1, 1]]]
  no_budget = Options { exact_budget: 0 }
  expect by_site(sites[..2], no_budget).warnings
    is [:over_budget, :reversed(_), :pooled_over_budget]
  expect by_site(sites, no_budget).warnings
    == [:over_budget, :reversed_on_balance, :pooled_over_budget]
}

fn reversal_in_w(row: Char, other_row: Char?, is_more_often: Bool) -> Warning<Char, Char> {
  :reversed(Effect { row, other_row, column: 'w', is_more_often })
}

test "reversals come row by row, and each row's comparison with the rest is its last" {
  report = lettered(hidden_gap)
  expect report.warnings == [
    reversal_in_w('a', 'b', is_more_often: false),
    reversal_in_w('a', 'c', is_more_often: false),
    reversal_in_w('a', none, is_more_often: false),
    reversal_in_w('b', 'c', is_more_often: true),
    reversal_in_w('b', none, is_more_often: true),
    :hidden_by_strata,
  ]
  expect "{report}".contains(
    "\nWarning: overall, w is less common for a than for the rest, but the strata show the opposite\n"
  )
}

test "effects compare rows, so one between two of three columns isn't flagged" {
  wide = lettered([[[30, 10, 80], [40, 30, 60]], [[30, 60, 40], [10, 20, 40]]])
  tall = lettered([[[30, 40], [10, 30], [80, 60]], [[30, 10], [60, 20], [40, 40]]])
  expect wide.warnings.is_empty()
  expect tall.warnings == [reversal_in_w('a', 'b', is_more_often: false)]
  report = each(wide, tall)
  expect report.test?.p_value.to_fixed(6) == "0.774388"
  expect report.pooled?.test.p_value.to_fixed(6) == "0.963558"
}

test "two records decide the strata's direction if the other strata have none" {
  report = lettered([[[80, 20], [8, 2]], [[2, 8], [20, 80]], [[0, 1], [1, 0]]])
  expect report.warnings == [reversal_in_w('a', 'b', is_more_often: true), :explained_by_strata]
  expect "{report}".contains("\n  pooled across strata: 0.853 (0.278 to 2.62)\n")
}
