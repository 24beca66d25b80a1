// Compares a cell with what independence within each stratum would predict.

import ./counts { Counts }
import ./fraction { Fraction, ExactSum }

// Each of these is a sum over all the strata.
pub data Departure { expected: F64, excess: F64, variance: F64 }

// The expected counts are added exactly, so excesses that cancel give exactly 0.
pub fn Departure.of(tables: [Counts], row: Size, column: Size) -> Departure {
  var observed: Size = 0, expectations = List<Fraction>(), variance = 0.0
  for counts in tables {
    (in_row, in_column) = (counts.row_totals[row], counts.column_totals[column])
    if in_row == 0 or in_column == 0 { continue }
    observed += counts.cells[row][column]
    expectations.push(Fraction { top: i128(in_row) * in_column, bottom: counts.total })
    variance += cell_variance(counts, row, column)
  }

  expected = ExactSum.of(expectations)
  Departure { expected: expected.to_float(), excess: expected.short_of(observed), variance }
}

// A cell's variance, given its table's margins.
fn cell_variance(counts: Counts, row: Size, column: Size) -> F64 {
  if counts.total < 2 { return 0.0 }
  outside_row = F64(counts.total - counts.row_totals[row]) / F64(counts.total)
  outside_column = F64(counts.total - counts.column_totals[column]) / F64(counts.total - 1)
  counts.expected(row, column) * outside_row * outside_column
}

// A cell with no excess may have no expected count or variance to divide by.
pub fn Departure.contribution(self) -> F64 {
  if @excess == 0.0 { 0.0 } else { @excess.powi(2) / @expected }
}

pub fn Departure.residual(self) -> F64 {
  if @excess == 0.0 { 0.0 } else { @excess / @variance.sqrt() }
}
