import random
import ./helpers { counts_of, tables_of }
import ../tests/studies { berkeley, kidney_stones }

fn reversals_in(tables: [Counts]) -> List<Comparison> { reversals(sum_of(tables), tables) }

fn sum_of(tables: [Counts]) -> Counts {
  var whole = Counts.new(tables[0].height(), tables[0].width())
  for counts in tables {
    for r, row in counts.cells {
      for c, count in row { whole.add(r, c, count) }
    }
  }

  whole
}

const first_two_rows = Comparison { row: 0, other_row: 1, column: 0 }

test "the kidney stone paradox is found once" {
  expect reversals_in(tables_of(kidney_stones)) == [first_two_rows]
}

test "a stratum with a tie or a missing row doesn't hide a reversal" {
  silent = each(counts_of([[1, 1], [2, 2]]), counts_of([[3, 1], [0, 0]]), Counts.new(2, 2))
  expect reversals_in(tables_of(kidney_stones) + [silent]) == [first_two_rows]
}

test "it's no reversal if a stratum agrees with the whole, or none has an effect" {
  expect reversals_in(tables_of(berkeley)).is_empty()
  expect reversals_in([counts_of([[90, 10], [9, 1]]), counts_of([[1, 9], [10, 90]])]).is_empty()
}

test "a third row doesn't hide a reversal between two others" {
  tables = [counts_of([[81, 6], [234, 36], [1, 99]]), counts_of([[192, 71], [55, 25], [1, 99]])]
  expect reversals_in(tables) == [first_two_rows]
}

test "a row can be reversed against all the others together" {
  tables = [counts_of([[9, 1], [80, 20], [0, 0]]), counts_of([[30, 70], [0, 0], [2, 8]])]
  expect reversals_in(tables).has(Comparison { row: 0, other_row: none, column: 0 })
}

test "a stratum's effect counts even if it's too slight for a float" {
  n = 1_000_000_000_000
  tables = [counts_of([[n, n - 1], [n + 1, n]]), counts_of([[0, n], [0, 0]])]
  expect reversals_in(tables) == [first_two_rows]
}

// Tries each comparison in every stratum, by column, then by row, and with "all the rest" last.
fn slow_reversals(tables: [Counts]) -> List<Comparison> {
  whole = sum_of(tables)
  var listed = List<Comparison>()
  for column in 0..if whole.width() == 2 { 1 } else { whole.width() } {
    for row in 0..whole.height() {
      for other_row in row + 1..whole.height() {
        listed.push(Comparison { row, other_row, column })
      }

      if whole.height() > 2 { listed.push(Comparison { row, other_row: none, column }) }
    }
  }

  listed.filter(comparison => {
    agreements = tables.map(counts => direction(comparison, counts) * direction(comparison, whole))
    agreements.has(-1) and not agreements.has(1)
  })
}

test "sparse strata give the reversals that trying every stratum does, in the same order" {
  var rng = random.new(1), several = 0
  for _ in 0..1_000 {
    (height, width) = (2 + rng.below(4), 2 + rng.below(3))
    tables = List.filled_by(2 + rng.below(12), _ => {
      var counts = Counts.new(height, width)
      for _ in 0..1 + rng.below(3) {
        counts.add(rng.below(height), rng.below(width), 1 + rng.below(5))
      }

      counts
    })

    found = reversals_in(tables)
    expect found == slow_reversals(tables)
    if found.size > 1 { several += 1 }
  }

  expect several >= 100
}
