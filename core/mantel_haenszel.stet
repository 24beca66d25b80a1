// The generalized Cochran-Mantel-Haenszel statistic, for general association.
//
// Write a block's move as a vector m, with 1 on one diagonal and -1 on the other. The cells' summed
// excesses are then a sum of `excess` × m over the blocks, and their summed covariance is a sum of
// `variance` × m mᵀ. That makes the statistic the explained sum of squares of a regression with a
// row for each block. It's solved that way, since adding up the covariance itself would let a huge
// stratum round away a tiny one.

import ./counts { Counts }
import ./departure { Departure }
import ./rank { Block, free_cells }

pub data Statistic { value: F64, degrees_of_freedom: Size }

// Each table needs records in two rows and two columns.
pub fn statistic(informative: [Counts]) -> Statistic {
  require not informative.is_empty()
  claim if informative[0].has_shape(2, 2) { result.degrees_of_freedom == 1 }

  if informative[0].is_two_by_two() { return of_two_by_two(informative) }
  (height, width) = (informative[0].height(), informative[0].width())
  sums = sums_by_block(informative, height, width)
  free = free_cells(sums.map(sum => sum.block), height * width)

  // Excesses that cancel give exactly 0, where the regression would leave its rounding errors.
  has_excess = free.any(cell => Departure.of(informative, cell / width, cell % width).excess != 0.0)
  Statistic {
    value: if has_excess { explained_squares(sums, free) } else { 0.0 },
    degrees_of_freedom: free.size,
  }
}

// With only one block, there's nothing to solve.
fn of_two_by_two(informative: [Counts]) -> Statistic {
  claim result.degrees_of_freedom == 1

  var excess = 0.0, variance = 0.0
  for counts in informative {
    excess += counts.excess(0, 0)
    variance += counts.expected(0, 0) * counts.expected(1, 1) / F64(counts.total - 1)
  }

  Statistic { value: excess * excess / variance, degrees_of_freedom: 1 }
}

data BlockSum { block: Block, excess: F64, variance: F64 }

// Returns the sums for each block whose rows and columns some table has all of.
fn sums_by_block(informative: [Counts], height: Size, width: Size) -> List<BlockSum> {
  cell_count = height * width
  var sums = List<BlockSum?>.filled(cell_count * cell_count, none)
  for counts in informative {
    n = F64(counts.total)
    column_pairs = pairs_with_records(counts.column_totals)
    for (upper, lower) in pairs_with_records(counts.row_totals) {
      (above, below) = (counts.cells[upper][..], counts.cells[lower][..])
      row_factor =
        F64(counts.row_totals[upper]) * F64(counts.row_totals[lower]) / (n * n * (n - 1.0))
      for (left, right) in column_pairs {
        block = Block.new((upper, lower), (left, right), width)
        excess = (F64(above[left]) * F64(below[right]) - F64(above[right]) * F64(below[left])) / n
        variance = row_factor * F64(counts.column_totals[left]) * F64(counts.column_totals[right])
        at = block.upper_left * cell_count + block.lower_right
        if edit sums[at] is some(sum) {
          sum.excess += excess
          sum.variance += variance
        } else {
          sums[at] = BlockSum { block, excess, variance }
        }
      }
    }
  }

  sums.filter_map(sum => sum)
}

// Returns each two rows, or each two columns, that both have records.
fn pairs_with_records(totals: [Size]) -> List<(Size, Size)> {
  var pairs = List<(Size, Size)>()
  for first in 0..totals.size {
    if totals[first] == 0 { continue }
    for second in first + 1..totals.size {
      if totals[second] > 0 { pairs.push((first, second)) }
    }
  }

  pairs
}

// Reduces the regression to a triangle, whose last column holds the part that the free cells
// explain. Rotations keep each column's length, so the answer is always finite.
fn explained_squares(sums: [BlockSum], free: [Size]) -> F64 {
  var triangle = List.filled_by(free.size, at => List.filled(free.size + 1 - at, 0.0))
  for BlockSum { block, excess, variance } in sums {
    deviation = variance.sqrt()
    var row = free.map(cell => F64(block.move_at(cell)) * deviation)
    row.push(excess / deviation)
    for at in 0..free.size { rotate(edit triangle[at], edit row[at..]) }
  }

  triangle.sum(row => row[row.size - 1].powi(2))
}

// A Givens rotation, which moves all of `added`'s first item into `kept`.
fn rotate(edit kept: [F64], edit added: [F64]) {
  require kept.size == added.size and kept.size > 0

  if added[0] == 0.0 { return }

  // Rounding errors can shrink until they have too few digits to give a true length.
  scale = max(kept[0].abs(), added[0].abs())
  (x, y) = (kept[0] / scale, added[0] / scale)
  length = (x * x + y * y).sqrt()
  (cosine, sine) = (x / length, y / length)
  for at in 0..kept.size {
    (first, second) = (kept[at], added[at])
    kept[at] = cosine * first + sine * second
    added[at] = cosine * second - sine * first
  }
}
