import random
import ./chi_square
import ./helpers { agree, counts_of, drawn_strata, tables_of }
import ../tests/studies { party_by_gender, three_by_three }

test "two strata of three by three" {
  found = statistic(tables_of(three_by_three))
  expect found.value.to_fixed(6) == "27.256942" and found.degrees_of_freedom == 4
}

test "one stratum gives Pearson's statistic, less one part in its size" {
  counts = counts_of(party_by_gender)
  expect agree(statistic([counts]).value, chi_square.statistic(counts) * 2756.0 / 2757.0)
}

// The references were worked out with exact fractions.
test "a direction with a variance of a billionth survives beside one of a quarter billion" {
  n = 1_000_000_000
  (rare, reference) = each((1, 1000000000.0359999), (0, 0.0359998869913783))
  huge: List<List<Size>> = [[n, n + 5_000], [n + 7_000, n], [0, 0]]
  lopsided: List<List<Size>> = [[1 - rare, n], [0, 0], [rare, 1 - rare]]
  shift = each(0..3)
  found = statistic(
    [huge, lopsided].map(rows => counts_of(List.filled_by(3, r => rows[(r + shift) % 3])))
  )
  expect found.degrees_of_freedom == 2 and agree(found.value, reference)
}

test "excesses that cancel give a statistic of exactly 0" {
  tenth = counts_of([[1, 0], [8, 1], [0, 0]])
  expect statistic([tenth, tenth, tenth, counts_of([[0, 1], [3, 6], [0, 0]])]).value == 0.0
}

test "it agrees with the textbook's formula, in strata that lack categories" {
  var rng = random.new(1), deficient = 0
  for _ in 0..500 {
    (height, width) = (2 + rng.below(4), 2 + rng.below(4))
    tables = drawn_strata(edit rng, height, width, most_records: 12)
    (found, reference) = (statistic(tables), by_covariance(tables))
    expect found.degrees_of_freedom == reference.degrees_of_freedom
    expect found.value.is_near(reference.value, 1e-9)
    if found.degrees_of_freedom < (height - 1) * (width - 1) { deficient += 1 }
  }

  expect deficient >= 100
}

// Eliminates one cell at a time from the summed covariance. With counts this small, a variance
// that's left is either large or a rounding error.
fn by_covariance(tables: [Counts]) -> Statistic {
  width = tables[0].width()
  cells = List<(Size, Size)>.filled_by(tables[0].height() * width, at => (at / width, at % width))
  var excesses = cells.map(((r, c)) => tables.sum(counts => counts.excess(r, c)))
  var matrix = cells.map(a => cells.map(b => tables.sum(counts => covariance(counts, a, b))))
  var found = Statistic { value: 0.0, degrees_of_freedom: 0 }
  for a in 0..cells.size {
    if matrix[a][a] < 1e-9 { continue }
    found.value += excesses[a].powi(2) / matrix[a][a]
    found.degrees_of_freedom += 1
    for b in a + 1..cells.size {
      slope = matrix[b][a] / matrix[a][a]
      excesses[b] -= slope * excesses[a]
      for c in 0..cells.size { matrix[b][c] -= slope * matrix[a][c] }
    }
  }

  found
}

fn covariance(counts: Counts, a: (Size, Size), b: (Size, Size)) -> F64 {
  n = counts.total
  rows = counts.row_totals[a.0] * ((if a.0 == b.0 { n } else { 0 }) - counts.row_totals[b.0])
  columns =
    counts.column_totals[a.1] * ((if a.1 == b.1 { n } else { 0 }) - counts.column_totals[b.1])
  F64(rows * columns) / F64(n * n * (n - 1))
}
