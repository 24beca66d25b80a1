import ./helpers { agree, counts_of }
import ../tests/studies { party_by_gender }

test "the tail agrees with mpmath's incomplete gamma function" {
  (value, degrees, tail) = each(
    (0.0, 4, 1.0),
    (3.841458820694124, 1, 0.05),
    (0.001, 1, 0.97477287936996),
    (5.0, 2, 0.0820849986238988),
    (7.5, 3, 0.0575584519726364),
    (30.0, 12, 0.00279242933270092),
    (1400.0, 1, 2.10101451626422e-306),
    (100.0, 101, 0.509424503971884),
    (1500.0, 1000, 1.04546403859797e-22),
    (250500.0, 250000, 0.239603499881609),
  )

  expect agree(upper_tail(value, degrees), tail)
}

test "rounding never takes the tail past 1" {
  for degrees in 1..200 {
    expect upper_tail(0.5, degrees) <= 1.0 and upper_tail(7.0, degrees) <= 1.0
  }
}

test "party and gender, from Agresti's Introduction to Categorical Data Analysis" {
  counts = counts_of(party_by_gender)
  expect statistic(counts).to_fixed(3) == "30.070"
  expect [0, 1, 2].map(c => residual(counts, 0, c).to_fixed(3)) == ["4.502", "0.699", "-5.316"]
  expect most_responsible(counts) == [(1, 2), (0, 2)]
}

test "cells that are equally responsible are all named" {
  expect most_responsible(counts_of([[9, 1], [1, 9]])).size == 4
}

test "rounding doesn't split a tie, or add cells to those that make up exactly half" {
  expect most_responsible(counts_of([[0, 0, 6], [2, 3, 4]])).sorted()
    == [(0, 0), (0, 1), (0, 2), (1, 1)]
  expect most_responsible(counts_of([[0, 0, 3], [2, 2, 1]])) == [(0, 2), (1, 2)]
}

test "cells that differ by one part in a million don't tie" {
  n = 1_000_000
  expect most_responsible(counts_of([[n, 0], [0, n + 1]])) == [(0, 0), (0, 1), (1, 0)]
}

test "the cells most responsible are those that whole numbers give, in every small table" {
  (height, width, base) = each((2, 3, 5), (3, 3, 3))
  for digits in 0..base.pow(height * width) {
    counts = counts_of(List.filled_by(height, r => {
      List<Size>.filled_by(width, c => digits / base.pow(r * width + c) % base)
    }))

    if counts.row_totals.has(0) or counts.column_totals.has(0) { continue }
    expect most_responsible(counts).sorted() == responsible_by_definition(counts)
  }
}

// A cell is named if those that contribute more than it does make up less than half.
fn responsible_by_definition(counts: Counts) -> List<(Size, Size)> {
  // Multiplying by every margin clears the contributions' denominators.
  var scale = 1, parts = List<((Size, Size), Int)>()
  for margin in counts.row_totals + counts.column_totals { scale *= margin }
  for r, row in counts.row_totals {
    for c, column in counts.column_totals {
      excess = counts.cells[r][c] * counts.total - row * column
      parts.push(((r, c), excess * excess * scale / (row * column)))
    }
  }

  sum = parts.sum(((_, part)) => part)
  parts
    .filter(
      ((_, part)) => 2 * parts.sum(((_, other)) => if other > part { other } else { 0 }) < sum
    )
    .map(((cell, _)) => cell)
}

test "no cell is responsible in a table that matches independence" {
  counts = each(counts_of([[1, 2], [3, 6]]), counts_of([[3, 7]]))
  expect statistic(counts) == 0.0 and residual(counts, 0, 1) == 0.0
  expect most_responsible(counts).is_empty()
}
