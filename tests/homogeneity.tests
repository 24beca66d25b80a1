// The test of whether the strata share one odds ratio.

import crosstab { Options, Report }
import random
import ./samples { by_site }
import ./studies { Grid, berkeley, three_by_three }

// The test's method, statistic and degrees of freedom.
fn homogeneity_text(report: Report<Int, Int, Int>) -> Text {
  test = report.pooled?.homogeneity else return "none"
  "{test.method} {test.statistic.to_fixed(6)}, df {test.degrees_of_freedom}"
}

// Whether the test has this p-value, to six digits.
fn has_p_value(report: Report<Int, Int, Int>, p_value: F64) -> Bool {
  report.pooled?.homogeneity is some(test) and test.p_value.is_near(p_value, p_value * 5e-6)
}

const opposite: List<Grid> = [[[80, 20], [20, 80]], [[20, 80], [80, 20]]]
const unequal: List<Grid> = [[[60, 20], [20, 60]], [[50, 30], [30, 50]]]

test "opposite effects that pool to 1" {
  report = by_site(opposite)
  expect homogeneity_text(report) == "chi_square 144.000000, df 1"
    and has_p_value(report, 3.55296e-33)
  expect report.warnings == [:strata_disagree]
  expect "{report}".ends_with("""

      pooled across strata: 1.00 (0.715 to 1.40)
      the strata differ (chi-square = 144.00, df = 1, p < 0.0001)
    Within strata: no evidence of an association (chi-square = 0.00, df = 1, p = 1.00)
    """)
}

test "Berkeley's six departments differ" {
  report = by_site(berkeley)
  expect homogeneity_text(report) == "chi_square 18.825501, df 5"
    and has_p_value(report, 0.00207140)
  expect report.warnings == [:reversed_on_balance, :strata_disagree, :explained_by_strata]
}

test "without the first department, there's no evidence that they differ" {
  report = by_site(berkeley[1..])
  expect homogeneity_text(report) == "chi_square 2.558207, df 4" and has_p_value(report, 0.634244)
  expect report.warnings == [:explained_by_strata]
  expect "{report}".contains(
    "\n  no evidence that the strata differ (chi-square = 2.56, df = 4, p = 0.634)\n"
  )
}

test "strata can differ while both verdicts are associated" {
  report = by_site([[[90, 10], [30, 70]], [[20, 40], [100, 120]]])
  expect homogeneity_text(report) == "chi_square 56.110810, df 1"
    and has_p_value(report, 6.84995e-14)
  expect report.verdict == :associated and report.pooled?.verdict == :associated
  expect report.warnings == [:strata_disagree]
}

test "effects that point the same way can differ, and an uninformative stratum changes nothing" {
  extra: List<Grid> = each([], [[[25, 15], [0, 0]]], [[[2, 0], [1, 0]]])
  report = by_site(unequal + extra)
  expect homogeneity_text(report) == "chi_square 5.784771, df 1" and has_p_value(report, 0.0161656)
  expect report.warnings == [:strata_disagree]
  expect by_site(unequal + extra, Options { significance: 0.01 }).warnings.is_empty()
}

test "strata whose odds ratios are both 4" {
  report = by_site([[[40, 20], [20, 40]], [[80, 20], [30, 30]]])
  expect homogeneity_text(report) == "chi_square 0.000000, df 1" and has_p_value(report, 1.0)
  expect report.warnings.is_empty()
  expect "{report}".contains(
    "\n  no evidence that the strata differ (chi-square = 0.00, df = 1, p = 1.00)\n"
  )
}

test "there's no test of one informative stratum, or of a larger table" {
  sites: List<Grid> = each([[[30, 10], [10, 30]], [[25, 15], [0, 0]]], three_by_three)

  report = by_site(sites)
  expect report.pooled is some(pooled) and pooled.homogeneity is none
  expect report.warnings.is_empty() and not "{report}".contains("differ")
}

test "a small fitted count in any stratum makes the test rough, and leaves its numbers" {
  sites: List<Grid> = [[[3, 0], [0, 3]], [[0, 3], [3, 0]], [[50, 50], [50, 50]]]
  report = by_site(sites)
  expect homogeneity_text(report) == "rough_chi_square 12.000000, df 2"
    and has_p_value(report, 0.00247875)
  expect homogeneity_text(by_site(sites, Options { min_expected: 1 }))
    == "chi_square 12.000000, df 2"
  expect report.warnings == [:strata_may_disagree]
  expect "{report}".contains(
    "\n  too rough to tell whether the strata differ (rough chi-square = 12.00, df = 2, p = 0.00248)\n"
  )
}

test "the warning turns at the test's own p-value, with a verdict's allowance for rounding" {
  p_value = by_site(unequal).pooled?.homogeneity?.p_value else panic("both strata are informative")
  expect by_site(unequal, Options { significance: p_value * each(1.0, 1.0 - 1e-10) }).warnings
    == [:strata_disagree]
  expect by_site(unequal, Options { significance: p_value * (1.0 - 1e-8) }).warnings.is_empty()
}

test "the warning follows those of reversals and budgets, and crowds none out" {
  sites: List<Grid> = [[[39, 1], [60, 40]], [[30, 70], [11, 29]]]
  expect by_site(sites, Options { min_expected: 100, exact_budget: 0 }).warnings
    is [:over_budget, :reversed(_), :pooled_over_budget, :strata_may_disagree, :hidden_by_strata]
  expect by_site(sites).warnings is [:reversed(_), :strata_disagree, :hidden_by_strata]
}

test "strata whose odds ratios are all 0, or all infinite, don't disagree" {
  sites: List<Grid> = [[[30, 0], [10, 20]], [[15, 15], [0, 30]]]
  report = by_site(each(sites, sites.map(rows => rows.reversed())))
  expect homogeneity_text(report) == "rough_chi_square 0.000000, df 1" and has_p_value(report, 1.0)
  expect report.warnings.is_empty()
}

const one_way: Grid = [[1, 0], [0, 1]]
const other_way: Grid = [[0, 1], [1, 0]]

test "ten matched pairs, five each way, are too rough to tell apart" {
  report = by_site(List.filled(5, one_way) + List.filled(5, other_way))
  expect homogeneity_text(report) == "rough_chi_square 20.000000, df 9"
    and has_p_value(report, 0.0179124)
  expect report.warnings == [:strata_may_disagree]
  expect "{report}".contains(
    "\n  too rough to tell whether the strata differ (rough chi-square = 20.00, df = 9, p = 0.0179)\n"
  )
}

test "thousands of strata that vary as chance would are too many, though no fitted count is small" {
  var sites = List<Grid>()
  for k, count in [0, 2, 33, 234, 716, 1031, 716, 234, 33, 2] {
    sites.grow_by(count, [[k, 10 - k], [10 - k, k]])
  }

  report = by_site(sites)
  expect homogeneity_text(report) == "rough_chi_square 3169.600000, df 3000"
  expect has_p_value(report, 0.0154584)
  expect report.warnings == [:strata_may_disagree]
}

test "the test turns rough just past the limit, which only informative strata count toward" {
  even: Grid = [[5, 5], [5, 5]]
  one_row: Grid = [[1, 1], [0, 0]]
  under = by_site(List.filled(23, even) + List.filled(each(0, 100), one_row))
  expect homogeneity_text(under) == "chi_square 0.000000, df 22" and under.warnings.is_empty()
  over = by_site(List.filled(24, even), Options { min_expected: each(0, 5) })
  expect homogeneity_text(over) == "rough_chi_square 0.000000, df 23" and over.warnings.is_empty()
  expect "{over}".contains(
    "\n  no evidence that the strata differ (rough chi-square = 0.00, df = 23, p = 1.00)\n"
  )
}

test "strata that are just at the limit aren't too many" {
  two = by_site(List.filled(2, [[2, 2], [2, 2]]), Options { min_expected: 2 })
  expect homogeneity_text(two) == "chi_square 0.000000, df 1" and two.warnings.is_empty()

  // Here 2/40 + 24/20 is √25 / 4, though in floats the sum comes out a little larger.
  sites =
    List.filled_by(26, at => List.filled(2, List<Size>.filled(2, if at < 2 { 10 } else { 5 })))
  expect homogeneity_text(by_site(sites)) == "chi_square 0.000000, df 25"
}

test "one tiny stratum makes the warning a doubtful one" {
  expect by_site(opposite + [one_way]).warnings == [:strata_may_disagree]
  report = by_site([[[400, 100], [100, 400]], [[400, 100], [100, 400]], other_way])
  expect report.warnings == [:strata_may_disagree] and has_p_value(report, 0.0189375)
}

// Each row's records fall in the first column by that row's own chance, in tenths.
fn drawn_site(edit rng: random.Rng, row_size: Size, tenths: [Int]) -> Grid {
  tenths.map(chance => {
    hits = List.filled_by(row_size, _ => rng.below(10)).count(drawn => drawn < chance)
    [hits, row_size - hits].map(count => Size(count))
  })
}

// About 5 trials in 100 should get the warning, and chance alone seldom makes that more than 12.
test "strata that share a ratio are seldom said to differ, however many and small they are" {
  set_time_limit(120s)
  (site_count, row_size) = each((40, 1), (100, 2), (100, 5), (300, 8), (20, 10), (5, 50))
  tenths = each([5, 5], [7, 4])
  options = Options { min_expected: each(0, 5) }
  var rng = random.new(1), alarms = 0
  for _ in 0..100 {
    sites = List.filled_by(site_count, _ => drawn_site(edit rng, row_size, tenths))
    if by_site(sites, options).warnings.has(:strata_disagree) { alarms += 1 }
  }

  expect alarms <= 12
}
