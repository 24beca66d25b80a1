// Compares whole reports with slow answers that are worked out straight from the records.

import crosstab { Cell, Options }
import random
import ../core/helpers { choose }
import ./answers { Answer, answers_of, report_of }
import ./samples { by_site }
import ./studies { Grid }

// Makes lopsided tables, in which reversals, ties and empty rows are all common.
fn drawn_answers(edit rng: random.Rng) -> List<Answer> {
  (height, width) = (2 + rng.below(2), 2 + rng.below(2))
  answers_of(List.filled_by(2 + rng.below(2), _ => {
    List.filled_by(height, _ => {
      scale = [1, 3, 12][rng.below(3)]
      List.filled_by(width, _ => rng.below(scale + 1))
    })
  }))
}

// How much larger a share of one group than of another made a choice, or 0 if either is absent.
fn gap(answers: [Answer], group: Int, other: Int, choice: Int) -> F64 {
  ours = answers.filter(one => one.group == group)
  theirs = answers.filter(one => one.group == other)
  if ours.is_empty() or theirs.is_empty() { return 0.0 }
  share(ours, choice) - share(theirs, choice)
}

fn share(answers: [Answer], choice: Int) -> F64 {
  F64(answers.count(one => one.choice == choice)) / F64(answers.size)
}

test "two groups are flagged exactly when the sites reverse the gap between their shares" {
  set_time_limit(120s)
  var rng = random.new(1), flagged = 0
  for _ in 0..500 {
    answers = drawn_answers(edit rng)
    report = report_of(answers)
    sites = List.filled_by(3, site => answers.filter(one => one.site == site))
    for group in report.rows {
      for other in report.rows.filter(row => row > group) {
        for choice in report.columns {
          overall = gap(answers, group, other, choice)
          agreements = sites.map(site => overall * gap(site, group, other, choice))
          is_reversed = agreements.any(x => x < 0.0) and not agreements.any(x => x > 0.0)
          has_warning = report.warnings.any(warning => {
            warning is :reversed(effect)
              and effect.row == group
              and effect.other_row == other
              and (effect.column == choice or report.columns.size == 2)
          })

          expect has_warning == is_reversed
          if has_warning { flagged += 1 }
        }
      }
    }
  }

  expect flagged >= 50
}

test "no warning is given twice" {
  set_time_limit(120s)
  var rng = random.new(5)
  for _ in 0..500 {
    warnings = report_of(drawn_answers(edit rng)).warnings
    expect Set.of(warnings).size == warnings.size
  }
}

test "shuffling the records changes nothing in the report" {
  set_time_limit(120s)
  var rng = random.new(2)
  for _ in 0..200 {
    var answers = drawn_answers(edit rng)
    before = report_of(answers)
    rng.shuffle(edit answers)
    expect report_of(answers) == before
  }
}

test "swapping rows and columns leaves the p-value, which is between 0 and 1" {
  var rng = random.new(3)
  for _ in 0..200 {
    answers = drawn_answers(edit rng)
    test = report_of(answers).test else continue
    swapped = crosstab.analyze(answers, one => one.choice, one => one.group).test
    expect 0.0 < test.p_value <= 1.0
    expect swapped is some(other)
      and other.method == test.method
      and other.p_value.is_near(test.p_value, 1e-12)
  }
}

test "every cell has the textbook's numbers, and they add up to the statistic" {
  var rng = random.new(4)
  for _ in 0..100 {
    answers = drawn_answers(edit rng)
    report = report_of(answers)
    test = report.test else continue
    var statistic = 0.0
    for group in report.rows {
      in_row = F64(answers.count(one => one.group == group)) / F64(answers.size)
      for choice in report.columns {
        in_column = share(answers, choice)
        observed = answers.count(one => one.group == group and one.choice == choice)
        expected = F64(answers.size) * in_row * in_column
        excess = F64(observed) - expected
        cell = report.cell(group, choice) else panic("the report lists this row and column")
        expect cell.row == group and cell.column == choice and cell.observed == observed
        expect cell.expected.is_near(expected, 1e-9)
        expect cell.residual.is_near(
          excess / (expected * (1.0 - in_row) * (1.0 - in_column)).sqrt(),
          1e-9,
        )
        expect cell.contribution.is_near(excess * excess / expected, 1e-9)
        statistic += cell.contribution
      }
    }

    expect test.statistic.is_near(statistic, 1e-9)
    expect report.most_responsible.all(cell => report.cell(cell.row, cell.column) == cell)
    expect report.most_responsible.sum(cell => cell.contribution) >= statistic / 2.0 - 1e-9
    expect report.cell(report.rows[0], 9) is none and report.cell(9, report.columns[0]) is none
  }
}

test "both verdicts turn at the true p-value, in every small two-by-two table" {
  for digits in 0..6.pow(4) {
    (a, b, c, d) = (digits % 6, digits / 6 % 6, digits / 36 % 6, digits / 216)
    ways = List.filled_by(a + c + 1, first => choose(a + b, first) * choose(c + d, a + c - first))
    p_value = F64(ways.filter(count => count <= ways[a]).sum()) / F64(ways.sum())
    if p_value == 1.0 { continue }
    at = by_site([[[a, b], [c, d]]], Options { significance: p_value })
    expect at.verdict == :associated and at.pooled?.verdict == :associated
    below = by_site([[[a, b], [c, d]]], Options { significance: p_value * (1.0 - 1e-8) })
    expect below.verdict == :no_evidence and below.pooled?.verdict == :no_evidence

    // Beside a lone record, the stratum gets a test of its own.
    sites: List<Grid> = [[[a, b], [c, d]], [[1]]]
    expect by_site(sites, Options { significance: p_value }).pooled?.verdict == :associated
    expect by_site(sites, Options { significance: p_value * (1.0 - 1e-8) }).pooled?.verdict
      == :no_evidence
  }
}

test "swapping rows and columns, or renaming the sites, leaves the test within strata" {
  set_time_limit(120s)
  var rng = random.new(6)
  for _ in 0..200 {
    answers = drawn_answers(edit rng)
    test = report_of(answers).pooled?.test else continue
    swapped =
      crosstab.analyze_by_stratum(answers, one => one.choice, one => one.group, one => -one.site)
    expect swapped.pooled?.test is some(other)
      and other.method == test.method
      and other.degrees_of_freedom == test.degrees_of_freedom
      and other.statistic.is_near(test.statistic, 1e-9)
      and other.p_value.is_near(test.p_value, 1e-12)
  }
}

test "the cells most responsible within strata are those that the records give" {
  var rng = random.new(7)
  for _ in 0..200 {
    answers = drawn_answers(edit rng)
    report = report_of(answers)
    listed = report.pooled?.most_responsible else continue
    cells = report.rows.flat_map(
      group => report.columns.map(choice => cell_within_sites(answers, group, choice))
    )
    half = cells.sum(cell => cell.contribution) / 2.0
    for cell in cells {
      larger = cells.filter(other => other.contribution > cell.contribution + 1e-12)
      found = listed.first_where(other => other.row == cell.row and other.column == cell.column)
      expect (found is not none) == (larger.sum(other => other.contribution) < half - 1e-12)
      if found is some(named) {
        expect named.observed == cell.observed and named.expected.is_near(cell.expected, 1e-9)
        expect named.residual.is_near(cell.residual, 1e-9)
        expect named.contribution.is_near(cell.contribution, 1e-9)
      }
    }

    expect listed == listed.sorted_by(cell => -cell.contribution)
  }
}

fn cell_within_sites(answers: [Answer], group: Int, choice: Int) -> Cell<Int, Int> {
  var expected = 0.0, variance = 0.0
  for _, site in answers.group_by(one => one.site) {
    n = F64(site.size)
    (in_row, in_column) = (F64(site.count(one => one.group == group)) / n, share(site, choice))
    expected += n * in_row * in_column
    if n > 1.0 {
      variance += n * n / (n - 1.0) * in_row * (1.0 - in_row) * in_column * (1.0 - in_column)
    }
  }

  observed = answers.count(one => one.group == group and one.choice == choice)
  excess = F64(observed) - expected
  contribution = if expected == 0.0 { 0.0 } else { excess * excess / expected }
  Cell {
    row: group,
    column: choice,
    observed,
    expected,
    residual: excess / variance.sqrt(),
    contribution,
  }
}

test "a single stratum has the whole table's test and verdict, by every method" {
  var rng = random.new(8), methods = Set<crosstab.Method>()
  for _ in 0..200 {
    answers = drawn_answers(edit rng)
    options = Options { min_expected: rng.below(4), exact_budget: 100_000 * rng.below(2) }
    report =
      crosstab.analyze_by_stratum(answers, one => one.group, one => one.choice, _ => 0, options)
    test = report.test else continue
    expect report.pooled?.test == test and report.pooled?.verdict == report.verdict
    expect report.warnings
      == if test.method == :rough_chi_square { [:over_budget, :pooled_over_budget] } else { [] }
    methods.add(test.method)
  }

  expect methods.size == 3
}
