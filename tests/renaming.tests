// The strata's names should decide only how they're listed.

import crosstab { Options, Report }
import random
import ./samples { by_site }
import ./studies { Grid, four_sites }

// test/large.stet tries all 24 ways to number them, which would be slow here.
test "four sites get the same exact test, numbered up or down" {
  set_time_limit(120s)
  report = by_site(each(four_sites, four_sites.reversed()))
  expect report.pooled?.test.method == :exact
  expect report.pooled?.test.p_value.to_fixed(7) == "0.0789088"
  expect report.warnings == [:explained_by_strata]
}

// Makes small sites, some of which have the same size or the same margins as another.
fn drawn_sites(edit rng: random.Rng, height: Size, width: Size) -> List<Grid> {
  List.filled_by(2 + rng.below(4), _ => {
    var cells = List.filled(height, List<Size>.filled(width, 0))
    for _ in 0..[2, 4, 4, 9][rng.below(4)] { cells[rng.below(height)][rng.below(width)] += 1 }
    cells
  })
}

// The largest budget that's too small for the exact test within these sites, if they need one.
fn budget_just_short(sites: [Grid]) -> Size {
  var short = 0, enough = 200_000
  while enough - short > 1 {
    middle = (short + enough) / 2
    is_short = by_site(sites, Options { exact_budget: middle }).warnings.has(:pooled_over_budget)
    if is_short { short = middle } else { enough = middle }
  }

  short
}

// Even the last digit of a p-value or a ratio can decide a verdict or a warning, so these have to
// be equal. A residual decides nothing.
fn expect_same_findings(renamed: Report<Int, Int, Int>, report: Report<Int, Int, Int>) {
  expect renamed.warnings == report.warnings
  expect renamed.test == report.test and renamed.verdict == report.verdict
  expect renamed.pooled?.test == report.pooled?.test
  expect renamed.pooled?.verdict == report.pooled?.verdict
  expect renamed.pooled?.odds_ratio == report.pooled?.odds_ratio
  expect renamed.pooled?.homogeneity == report.pooled?.homogeneity
  cells = report.pooled?.most_responsible else return
  others = renamed.pooled?.most_responsible else panic("both have a pooled test")
  expect others.size == cells.size
  for at, cell in cells {
    expect others[at].residual.is_near(cell.residual, 1e-12)
    expect crosstab.Cell { ..others[at], residual: cell.residual } == cell
  }
}

test "no renaming changes a finding, even at the very edge of the budget" {
  set_time_limit(120s)
  (height, width) = each((3, 2), (2, 3), (3, 3), (2, 2))
  var rng = random.new(1), methods = Set<crosstab.Method?>()
  for _ in 0..60 {
    var sites = drawn_sites(edit rng, height, width)
    short = budget_just_short(sites)
    for exact_budget in short..=short + 1 {
      report = by_site(sites, Options { exact_budget })
      methods.add(report.pooled?.test.method)
      for _ in 0..4 {
        rng.shuffle(edit sites)
        expect_same_findings(by_site(sites, Options { exact_budget }), report)
      }
    }
  }

  expect methods.has(:exact) and methods.has(:rough_chi_square)
}

test "no renaming changes a finding in larger strata either" {
  (height, width) = each((2, 2), (3, 4))
  var rng = random.new(2)
  for _ in 0..50 {
    var sites = List.filled_by(3 + rng.below(6), _ => {
      List.filled_by(height, _ => List<Size>.filled_by(width, _ => 5 + rng.below(20)))
    })

    report = by_site(sites)
    rng.shuffle(edit sites)
    expect_same_findings(by_site(sites), report)
  }
}
