// Finds the degrees of freedom of a sum of tables whose margins are each fixed.
//
// This works in whole numbers. In floats, no tolerance could tell a direction that only a tiny
// stratum varies in from the rounding errors of a huge one.

import big { Integer }

// The four cells where two rows cross two columns, numbered row by row. Moving records from one
// diagonal to the other keeps a table's margins, and every change that does is made of such moves.
pub data Block { upper_left: Size, upper_right: Size, lower_left: Size, lower_right: Size }

pub fn Block.new(rows: (Size, Size), columns: (Size, Size), width: Size) -> Block {
  Block {
    upper_left: rows.0 * width + columns.0,
    upper_right: rows.0 * width + columns.1,
    lower_left: rows.1 * width + columns.0,
    lower_right: rows.1 * width + columns.1,
  }
}

// What a move of one record to the main diagonal adds to a cell.
pub fn Block.move_at(self, cell: Size) -> Int {
  if cell == @upper_left or cell == @lower_right { return 1 }
  if cell == @upper_right or cell == @lower_left { -1 } else { 0 }
}

// A weighted sum of `cell` and the free cells that no move so far changes, so they determine it.
data Constraint { cell: Size, weights: List<Integer> }

fn Constraint.change_by(self, block: Block) -> Integer {
  @weights[block.upper_left].add(@weights[block.lower_right])
    .sub(@weights[block.upper_right])
    .sub(@weights[block.lower_left])
}

// Returns, in order, cells that these blocks' moves vary independently, and that determine all the
// others. Their number is the rank of the moves.
pub fn free_cells(blocks: [Block], cell_count: Size) -> List<Size> {
  var constraints = List.filled_by(cell_count, cell => Constraint {
    cell,
    weights: List.filled_by(
      cell_count,
      other => Integer.from_int(if other == cell { 1 } else { 0 }),
    ),
  })

  var free = List<Size>(), previous_change = Integer.from_int(1)
  for block in blocks {
    // A move that changes some constraints frees one cell, and the rest are mended to allow it.
    // Any would give the same rank, but the largest change keeps later work in floats accurate.
    var changes = constraints.map(constraint => constraint.change_by(block))
    at = find_largest(changes) else continue

    // A move can go either way. If the pivot's change is positive, it's usually the same as before.
    if changes[at].negative { changes = changes.map(change => change.neg()) }
    (pivot, pivot_change) = (constraints.remove(at), changes.remove(at))
    free.push(pivot.cell)

    // This is Bareiss's elimination, whose division is exact and keeps the weights short.
    for which, change in changes {
      if change.is_zero() and pivot_change == previous_change { continue }
      edit constraint = constraints[which]
      constraint.weights[constraint.cell] = pivot_change
      for cell in free {
        scaled = constraint.weights[cell].mul(pivot_change).sub(pivot.weights[cell].mul(change))
        constraint.weights[cell] =
          scaled.div_rem_floor(previous_change)?.quotient else panic("no pivot's change is 0")
      }
    }

    previous_change = pivot_change
  }

  free.sorted()
}

// Returns the position of the number that's furthest from 0, or none if they're all 0.
fn find_largest(numbers: [Integer]) -> Size? {
  var found: Size? = none, largest = Integer.from_int(0)
  for at, number in numbers {
    if number.magnitude.compare(largest.magnitude) > 0 {
      found = at
      largest = number
    }
  }

  found
}
