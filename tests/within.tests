// The test of association within strata, for tables of any size. That includes its cells, its
// budget, and the warnings when it doesn't confirm the whole table's verdict.

import crosstab { Options, Pooled, Report, Test }
import ../core/helpers { agree }
import ./samples { by_site }
import ./studies { Grid, hidden_gap, three_by_three }

fn pooled_of(report: Report<Int, Int, Int>) -> Pooled<Int, Int> {
  report.pooled else panic("some stratum is informative")
}

// The pooled test's method, statistic and degrees of freedom, and its p-value to `places` places.
fn pooled_text(report: Report<Int, Int, Int>, places: u8) -> Text {
  test = pooled_of(report).test
  "{test.method} {test.statistic.to_fixed(6)}, df {test.degrees_of_freedom}, p {test.p_value.to_fixed(places)}"
}

fn cells(report: Report<Int, Int, Int>) -> List<Text> {
  pooled_of(report).most_responsible.map(cell => {
    amounts = [cell.expected, cell.residual, cell.contribution].map(amount => amount.to_fixed(4))
    "{cell.row}, {cell.column}: {cell.observed} {amounts.join(" ")}"
  })
}

test "the pooled test and its verdict follow the options" {
  sites: List<Grid> = [[[7, 3], [3, 7]], [[3, 1], [1, 3]]]
  expect by_site(sites).pooled?.test.method == :chi_square
  expect by_site(sites, Options { min_expected: 8 }).pooled?.test.method == :exact
  expect by_site(sites).pooled?.verdict == :associated
  expect by_site(sites, Options { significance: 0.01 }).pooled?.verdict == :no_evidence
}

test "three groups whose whole gap comes from the site" {
  sites: List<Grid> = [[[80, 20], [8, 2], [40, 10]], [[2, 8], [20, 80], [10, 40]]]
  report = by_site(sites)
  expect report.verdict == :associated and pooled_of(report).verdict == :no_evidence
  expect pooled_text(report, 9) == "exact 0.000000, df 2, p 1.000000000"
  expect pooled_of(report).odds_ratio is none and cells(report).is_empty()
  expect report.warnings == [:explained_by_strata]
  expect by_site(sites, Options { min_expected: 4 }).pooled?.test.method == :chi_square
}

test "three groups whose gap the whole table hides" {
  report = by_site(hidden_gap)
  expect report.verdict == :no_evidence
  expect pooled_text(report, 8) == "chi_square 13.531395, df 2, p 0.00115264"
  expect cells(report) == ["0, 0: 58 46.8235 3.0777 2.6678", "1, 1: 58 46.8235 3.0777 2.6678"]
  expect report.warnings
    is [:reversed(_), :reversed(_), :reversed(_), :reversed(_), :reversed(_), :hidden_by_strata]
}

test "three groups and three choices that are associated either way" {
  report = by_site(three_by_three)
  expect pooled_text(report, 10) == "chi_square 27.256942, df 4, p 0.0000176372"
  expect report.warnings.is_empty()
}

test "small strata get the exact test or a warning, and a lone record changes neither" {
  sites: List<Grid> = [[[3, 0], [1, 2], [0, 3]], [[2, 0], [1, 1], [0, 2]], [[0, 1], [0, 0], [0, 0]]]
  exact = by_site(sites[..each(2, 3)])
  expect pooled_text(exact, 4) == "exact 8.837209, df 2, p 0.0143"
  expect agree(pooled_of(exact).test.p_value, 1.0 / 70.0)
    and pooled_of(exact).verdict == :associated
  rough = by_site(sites[..2], Options { exact_budget: 0 })
  expect pooled_text(rough, 7) == "rough_chi_square 8.837209, df 2, p 0.0120510"
  expect rough.warnings == [:over_budget, :pooled_over_budget]
}

test "a pooled test that exceeds its budget leaves its own warning" {
  report =
    by_site([[[2, 1], [1, 2]], [[20, 0], [0, 0]], [[0, 0], [0, 20]]], Options { exact_budget: 1 })
  expect report.test?.method == :chi_square
    and report.warnings == [:pooled_over_budget, :explained_by_strata]
}

// The reference was worked out with exact fractions. Chi-square would give 0.013.
test "two strata that each expect 0.08 of a record in some cell get the exact test" {
  report = by_site([[[1, 4], [4, 291]], [[5, 0], [290, 5]]])
  expect report.pooled?.test.method == :exact
  expect report.pooled?.test.p_value.to_fixed(6) == "0.149434"
  expect report.pooled?.verdict == :no_evidence
}

test "groups that never share a site have no degree of freedom between them" {
  report = by_site([[[30, 10], [10, 30], [0, 0], [0, 0]], [[0, 0], [0, 0], [20, 20], [10, 30]]])
  expect report.test?.degrees_of_freedom == 3 and report.warnings.is_empty()
  expect pooled_text(report, 11) == "chi_square 25.016667, df 2, p 0.00000369573"
}

test "one rare group makes the test exact" {
  report = by_site([[[30, 20], [20, 30], [0, 0]], [[1, 18], [0, 0], [1, 0]]])
  expect report.verdict == :no_evidence
  expect pooled_text(report, 8) == "exact 12.960000, df 2, p 0.00940542"
  expect cells(report) == ["2, 0: 1 0.1000 3.0000 8.1000"]
  expect report.warnings == [:hidden_by_strata]
}

test "nothing is pooled when each stratum has only one row" {
  report = by_site([[[30, 10], [0, 0]], [[0, 0], [10, 30]]])
  expect report.verdict == :associated and report.pooled is none and report.strata.size == 2
}

test "a verdict that no stratum can confirm has a warning, and an untestable table has none" {
  sites: List<Grid> = [[[30, 10], [0, 0]], [[0, 0], [10, 30]]]
  (both, first) = (by_site(sites), by_site(sites[..1]))
  expect both.verdict == :associated and both.pooled is none
  expect both.warnings == [:untested_within_strata]
  expect first.verdict == :untestable and first.warnings.is_empty()
}

test "a table of 400 cells is tested within strata, and a larger one isn't" {
  largest = by_site(List.filled(2, List.filled(20, List.filled(20, 5))))
  expect pooled_text(largest, 9) == "chi_square 0.000000, df 361, p 1.000000000"
  expect largest.warnings.is_empty()
  too_large = by_site(List.filled(2, List.filled(21, List.filled(20, 5))))
  expect too_large.pooled is none and too_large.warnings == [:untested_within_strata]
}

test "a single stratum can be tested exactly whenever the whole table can" {
  site: Grid = [[1, 3, 10, 6], [2, 3, 10, 7], [1, 6, 14, 12], [0, 1, 9, 11]]
  report = by_site([site])
  expect report.pooled?.test.method == :exact
    and report.pooled?.test.p_value == report.test?.p_value

  // So can the only one that's informative.
  beside = by_site([site, [[1]]])
  expect beside.pooled?.test.method == :exact
    and beside.pooled?.test.p_value == report.test?.p_value
}

test "a single stratum doesn't explain its own effect" {
  report = by_site([[[10, 5], [5, 11]]])
  expect report.warnings.is_empty()
  expect pooled_text(report, 7) == "chi_square 3.888455, df 1, p 0.0486191"
  expect report.verdict == :associated and pooled_of(report).verdict == :associated
  expect "{report}".contains("\n  pooled across strata: 4.40 (0.975 to 19.9)\n")
}

test "the only informative stratum of two gets a pooled test of its own" {
  report = by_site([[[10, 5], [5, 11]], [[1, 0], [0, 0]]])
  expect report.test is some(test)
    and test.method == :chi_square
    and agree(test.statistic, 4.5)
    and test.p_value.to_fixed(7) == "0.0338949"
  expect pooled_text(report, 7) == "chi_square 3.763021, df 1, p 0.0523978"
  expect pooled_of(report).homogeneity is none and report.warnings == [:explained_by_strata]
}

test "opposite effects in a larger table cancel, with no warning" {
  report = by_site([[[80, 20], [20, 80], [50, 50]], [[20, 80], [80, 20], [50, 50]]])
  nothing = Test { method: :chi_square, p_value: 1.0, statistic: 0.0, degrees_of_freedom: 2 }
  expect report.test == nothing and pooled_of(report).test == nothing
  expect pooled_of(report).homogeneity is none and report.warnings.is_empty()
}

test "no cell is responsible within strata whose excesses cancel" {
  tenth: Grid = [[1, 0], [8, 1]]
  expect by_site([tenth, tenth, tenth, [[0, 1], [3, 6]]]).pooled?.most_responsible.size == 0
}
