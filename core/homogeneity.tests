import random
import ./helpers { agree, counts_of, drawn_strata, tables_of }
import ./odds
import ../tests/studies { berkeley }

fn pooled_ratio(tables: [Counts]) -> F64 {
  odds.odds_ratio(tables, 2.0)?.estimate else panic("some stratum is informative")
}

fn test_of(tables: [Counts], min_expected: Size = 5) -> Test {
  test_ratios(tables, pooled_ratio(tables), min_expected) else panic("two strata are informative")
}

// The references in this file were worked out with mpmath.
test "Berkeley's departments don't share an odds ratio" {
  test = test_of(tables_of(berkeley))
  expect test.method == :chi_square and test.degrees_of_freedom == 5
  expect agree(test.statistic, 18.82550125205276) and agree(test.p_value, 0.002071401397881249)
}

test "a fitted count keeps its digits, however tiny it is beside its margins" {
  many = 1_000_000
  opposed = [counts_of([[many, 0], [0, many]]), counts_of([[0, 1], [many, 0]])]
  expect agree(test_of(opposed).statistic, 500000000005.5042)
  alike = [counts_of([[many, 1], [1, many]]), counts_of([[many, 0], [many, 1]])]
  expect agree(test_of(alike).statistic, 1.000000999998e-12)
}

test "strata with the same odds ratio agree exactly, even if it's 0 or infinite" {
  (a, b, c, d) = each((7, 3, 11, 13), (0, 2, 3, 4), (0, 2, 3, 0), (1, 0, 3, 4), (1, 0, 0, 1))
  test = test_of([counts_of([[a, b], [c, d]]), counts_of([[3 * a, 3 * b], [7 * c, 7 * d]])])
  expect test.statistic == 0.0 and test.p_value == 1.0 and test.degrees_of_freedom == 1
}

test "a fitted count that equals min_expected isn't small" {
  (least, other) = (each(0..12), each(12..30))
  tables = List.filled(3, counts_of([[least, other], [17, 23]]))
  expect test_of(tables, least).method == :chi_square
  expect test_of(tables, least + 1).method == :rough_chi_square
}

// Finds the four fitted counts by bisection, since their odds ratio grows with the first.
fn slow_fit(counts: Counts, ratio: F64) -> [F64; 4] {
  (row, column, total) =
    (F64(counts.row_totals[0]), F64(counts.column_totals[0]), F64(counts.total))
  var low = max(0.0, row + column - total), high = min(row, column), fitted = [0.0; 4]
  for _ in 0..60 {
    first = (low + high) / 2.0
    fitted = [first, row - first, column - first, total - row - column + first]
    if fitted[0] * fitted[3] < ratio * fitted[1] * fitted[2] { low = first } else { high = first }
  }

  fitted
}

test "the test is the textbook's, with counts that are fitted by bisection" {
  var rng = random.new(1), rough = 0, plain = 0
  for round in 0..1500 {
    tables = drawn_strata(edit rng, 2, 2, if round % 3 == 0 { 6 } else { 60 })
    ratio = pooled_ratio(tables)
    expect (test_ratios(tables, ratio, 2) is none) == (tables.size == 1)
    test = test_ratios(tables, ratio, 2) else continue
    if ratio == 0.0 or ratio == F64.infinity() {
      expect test.statistic == 0.0 and test.method == :rough_chi_square
      continue
    }

    var squares = 0.0, sum_d = 0.0, sum_v = 0.0, is_small = false
    for counts in tables {
      fitted = slow_fit(counts, ratio)
      (d, v) = (F64(counts.cells[0][0]) - fitted[0], 1.0 / fitted.sum(count => 1.0 / count))
      squares += d * d / v
      sum_d += d
      sum_v += v
      if fitted.any(count => count < 2.0 - 1e-9) { is_small = true }
    }

    expect test.statistic.is_near(squares - sum_d * sum_d / sum_v, 1e-9)
    expect test.degrees_of_freedom == tables.size - 1
    bias = tables.sum(counts => 1.0 / F64(counts.total))
    is_rough = is_small or 16.0 * bias * bias > F64(tables.size - 1) + 1e-8
    expect test.method == if is_rough { :rough_chi_square } else { :chi_square }
    if is_rough { rough += 1 } else { plain += 1 }
  }

  expect rough >= 100 and plain >= 100
}
