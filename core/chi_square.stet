// Pearson's chi-square statistic and its distribution. The functions on tables expect every row and
// column to have at least one record.

import ./counts { Counts }
import ./rounding { is_clearly_below }

// A cell's part of the statistic.
pub fn contribution(counts: Counts, row: Size, column: Size) -> F64 {
  counts.excess(row, column).powi(2) / counts.expected(row, column)
}

// There's no continuity correction, since tables that would need one get an exact test.
pub fn statistic(counts: Counts) -> F64 {
  var sum = 0.0
  for row in 0..counts.height() {
    for column in 0..counts.width() { sum += contribution(counts, row, column) }
  }

  sum
}

// A cell's excess in standard errors (Haberman's adjusted residual).
pub fn residual(counts: Counts, row: Size, column: Size) -> F64 {
  // A table with one row or column has no variance, and no excess either.
  excess = counts.excess(row, column)
  if excess == 0.0 { return 0.0 }
  outside_row = F64(counts.total - counts.row_totals[row]) / F64(counts.total)
  outside_column = F64(counts.total - counts.column_totals[column]) / F64(counts.total)
  excess / (counts.expected(row, column) * outside_row * outside_column).sqrt()
}

pub fn most_responsible(counts: Counts) -> List<(Size, Size)> {
  largest_half(counts.height(), counts.width(), (row, column) => contribution(counts, row, column))
}

// Returns the row and column of the fewest cells that make up half of all the parts, largest first.
// Cells that tie with the last of them are included too, since none is more to blame than another.
pub fn largest_half(
  height: Size,
  width: Size,
  part_of: pure fn(Size, Size) -> F64,
) -> List<(Size, Size)> {
  var ranked = List<(F64, (Size, Size))>()
  for row in 0..height {
    for column in 0..width { ranked.push((part_of(row, column), (row, column))) }
  }

  half = ranked.sum(((part, _)) => part) / 2.0
  ranked.sort_by(((part, _)) => -part)
  var chosen = List<(Size, Size)>(), covered = 0.0, previous = F64.infinity()
  for (part, cell) in ranked {
    if not is_clearly_below(covered, half) and is_clearly_below(part, previous) { break }
    chosen.push(cell)
    covered += part
    previous = part
  }

  chosen
}

// The chance that a chi-square variable is at least `value`.
pub fn upper_tail(value: F64, degrees_of_freedom: Size) -> F64 {
  if value <= 0.0 { return 1.0 }

  // For whole degrees of freedom the tail is a finite sum (Abramowitz and Stegun 26.4.4 and
  // 26.4.5). Its terms are all positive, so even a tiny tail keeps its digits.
  x = value / 2.0
  is_odd = degrees_of_freedom % 2 == 1
  var tail = if is_odd { x.sqrt().erfc() } else { 0.0 }
  for term in 0..degrees_of_freedom / 2 {
    power = F64(term) + if is_odd { 0.5 } else { 0.0 }
    tail += (power * x.ln() - x - (power + 1.0).ln_gamma()).exp()
  }

  min(tail, 1.0)  // Rounding can take the sum just past 1.
}
