// Finds Simpson's paradox: effects in the whole table that its strata point against. Directions are
// worked out in integers, so rounding can't hide a reversal or make one up.

import ./counts { Counts }

// Asks whether `row` falls in `column` more often than `other_row` does. If that's none, it's
// compared with all the other rows together.
pub data Comparison { row: Size, other_row: Size?, column: Size }

// Returns each comparison that the strata reverse, leaving out those that only restate another.
pub fn reversals(whole: Counts, tables: [Counts]) -> List<Comparison> {
  require tables.all(
    counts => counts.height() == whole.height() and counts.width() == whole.width()
  )
  claim every found in result { is_listed(found, whole) and is_paradox(found, whole, tables) }
  claim every comparison: Comparison {
    if is_listed(comparison, whole) and is_paradox(comparison, whole, tables) {
      result.has(comparison)
    }
  }

  holders = List.filled_by(whole.height(), row => Holders.of(row, whole.width(), tables))
  var found = List<Comparison>()
  for column in 0..if whole.width() == 2 { 1 } else { whole.width() } {
    for row in 0..whole.height() {
      invariant every done: Comparison {
        is_done = done.column < column or (done.column == column and done.row < row)
        if is_listed(done, whole) and is_done and is_paradox(done, whole, tables) {
          found.has(done)
        }
      }

      found.append(reversals_of(row, column, whole, tables, holders))
    }
  }

  found
}

// The positions of the strata that have records in one row, and in each of its cells. A small
// stratum is in few of these lists, so most comparisons never look at it.
data Holders { of_row: List<Size>, of_cells: List<List<Size>> }

fn Holders.of(row: Size, width: Size, tables: [Counts]) -> Holders {
  claim every at, counts in tables { result.lists(at, counts, row) }

  var holders = Holders { of_row: [], of_cells: List.filled(width, List<Size>()) }
  for at, counts in tables {
    if counts.row_totals[row] > 0 { holders.add(at, counts.cells[row]) }
  }

  holders
}

fn Holders.add(edit self, at: Size, cells: [Size]) {
  claim @of_row == old @of_row + [at] and @of_cells.size == old @of_cells.size
  claim every column, before in old @of_cells {
    @of_cells[column] == if (cells.get(column) else 0) > 0 { before + [at] } else { before }
  }

  @of_row.push(at)
  for column, count in cells {
    if count > 0 { @of_cells[column].push(at) }
  }
}

// The stratum at this position is in each list that it belongs in.
spec fn Holders.lists(self, at: Int, counts: Counts, row: Int) -> Bool {
  if (counts.row_totals.get(row) else 0) > 0 {
    (any held in @of_row { held == at }) and every column, of_cell in @of_cells {
      if counts.count_at(row, column) > 0 {
        any held in of_cell { held == at }
      }
    }
  }
}

spec fn miss_no_stratum(holders: [Holders], tables: [Counts]) -> Bool {
  every row, of_row in holders {
    every at, counts in tables { of_row.lists(at, counts, row) }
  }
}

fn reversals_of(
  row: Size,
  column: Size,
  whole: Counts,
  tables: [Counts],
  holders: [Holders],
) -> List<Comparison> {
  proved require miss_no_stratum(holders, tables)
  claim every found in result {
    found.row == row
      and found.column == column
      and has_listed_rows(found, whole)
      and is_paradox(found, whole, tables)
  }

  claim every wanted: Comparison {
    if wanted.row == row
        and wanted.column == column
        and has_listed_rows(wanted, whole)
        and is_paradox(wanted, whole, tables) {
      result.has(wanted)
    }
  }

  var found = List<Comparison>()
  for other_row in row + 1..whole.height() {
    invariant every done: Size {
      earlier = Comparison { row, other_row: done, column }
      if row < done < other_row and is_paradox(earlier, whole, tables) { found.has(earlier) }
    }

    with_one = Comparison { row, other_row, column }
    if is_reversed(with_one, whole, tables, holders) { found.push(with_one) }
  }

  with_rest = Comparison { row, other_row: none, column }
  if whole.height() > 2 and is_reversed(with_rest, whole, tables, holders) { found.push(with_rest) }
  found
}

fn is_reversed(
  comparison: Comparison,
  whole: Counts,
  tables: [Counts],
  holders: [Holders],
) -> Bool {
  proved require miss_no_stratum(holders, tables)
  claim result == is_paradox(comparison, whole, tables)

  overall = direction(comparison, whole)
  overall != 0
    and not some_stratum_points(overall, comparison, tables, holders)
    and some_stratum_points(-overall, comparison, tables, holders)
}

// Whether the comparison's direction is `way`, which is 1 or -1, in any stratum.
fn some_stratum_points(
  way: Int,
  comparison: Comparison,
  tables: [Counts],
  holders: [Holders],
) -> Bool {
  proved require miss_no_stratum(holders, tables)
  claim if way == 1 {
    result == any counts in tables { effect(comparison, counts) > 0 }
  }

  claim if way == -1 {
    result == any counts in tables { effect(comparison, counts) < 0 }
  }

  // Both sides need records, and the one that falls in the column more often needs one there.
  Comparison { row, other_row, column } = comparison
  candidates = if way == 1 {
    holders[row].of_cells[column][..]
  } else if other_row is some(other) {
    holders[other].of_cells[column][..]
  } else {
    holders[row].of_row[..]
  }

  candidates.any(at => direction(comparison, tables[at]) == way)
}

// Returns 1 if the row falls in the column more often than what it's compared with, and -1 if less
// often. It returns 0 if they tie, or if either has no records.
pub fn direction(comparison: Comparison, counts: Counts) -> Int {
  claim (result == 1) == (effect(comparison, counts) > 0)
  claim (result == -1) == (effect(comparison, counts) < 0)
  claim -1 <= result <= 1

  Comparison { row, other_row, column } = comparison
  (hits, size) = (counts.cells[row][column], counts.row_totals[row])
  (other_hits, other_size) = if other_row is some(other) {
    (counts.cells[other][column], counts.row_totals[other])
  } else {
    (counts.column_totals[column] - hits, counts.total - size)
  }

  Int((i128(hits) * other_size - i128(other_hits) * size).sign())
}

// The effect has a direction in the whole table, some stratum points against it, and none with it.
pub spec fn is_paradox(comparison: Comparison, whole: Counts, tables: [Counts]) -> Bool {
  if effect(comparison, whole) > 0 {
    (every counts in tables { effect(comparison, counts) <= 0 })
      and any counts in tables { effect(comparison, counts) < 0 }
  } else {
    effect(comparison, whole) < 0
      and (every counts in tables { effect(comparison, counts) >= 0 })
      and any counts in tables { effect(comparison, counts) > 0 }
  }
}

// This is ad - bc for the two-by-two table of the two sides, in the column and outside it. So it's
// positive when that table's odds ratio is above 1.
pub spec fn effect(comparison: Comparison, counts: Counts) -> Int {
  a = counts.count_at(comparison.row, comparison.column)
  b = (counts.row_totals.get(comparison.row) else 0) - a
  if comparison.other_row is some(other) {
    c = counts.count_at(other, comparison.column)
    d = (counts.row_totals.get(other) else 0) - c
    a * d - b * c
  } else {
    c = (counts.column_totals.get(comparison.column) else 0) - a
    d = counts.total - a - b - c
    a * d - b * c
  }
}

// With two columns, each effect in the second mirrors one in the first.
pub spec fn is_listed(comparison: Comparison, whole: Counts) -> Bool {
  width = whole.column_totals.size
  comparison.row < whole.row_totals.size
    and comparison.column < (if width == 2 { 1 } else { width })
    and has_listed_rows(comparison, whole)
}

// A pair of rows is listed in one order only, and with two rows "all the others" is just one row.
spec fn has_listed_rows(comparison: Comparison, whole: Counts) -> Bool {
  height = whole.row_totals.size
  if comparison.other_row is some(other) { comparison.row < other < height } else { height > 2 }
}

// Leaving out the mirror images loses nothing, since each is reversed only if its listed form is.
pub proof fn mirror_is_listed(comparison: Comparison, whole: Counts, tables: [Counts]) {
  require every counts in tables {
    counts.has_shape(whole.row_totals.size, whole.column_totals.size)
  }

  require fits(comparison, whole) and is_paradox(comparison, whole, tables)
  claim is_listed(listed_form(comparison, whole), whole)
  claim is_paradox(listed_form(comparison, whole), whole, tables)

  spec listed = listed_form(comparison, whole)
  spec same = keeps_sign(comparison, whole)
  mirror_effect(comparison, whole)
  prove every counts in tables {
    effect(listed, counts)
      == if same { effect(comparison, counts) } else { -effect(comparison, counts) }
  } by {
    mirror_effect(comparison, counts)
  }
}

proof fn mirror_effect(comparison: Comparison, counts: Counts) {
  require fits(comparison, counts)
  claim effect(listed_form(comparison, counts), counts)
    == if keeps_sign(comparison, counts) {
      effect(comparison, counts)
    } else {
      -effect(comparison, counts)
    }

  // The steps turn the effect around once for the column, and once for the rows.
  spec listed = listed_form(comparison, counts)
  spec halfway = Comparison { ..comparison, column: listed.column }
  if listed.column != comparison.column {
    prove every r in 0..counts.row_totals.size {
      counts.row_totals[r] == counts.count_at(r, 0) + counts.count_at(r, 1)
    }

    prove counts.total == counts.column_totals[0] + counts.column_totals[1]
    prove effect(halfway, counts) == -effect(comparison, counts)
  }

  if comparison.other_row is none and counts.row_totals.size == 2 {
    prove counts.total == counts.row_totals[0] + counts.row_totals[1]
    prove counts.column_totals[listed.column]
      == counts.count_at(0, listed.column) + counts.count_at(1, listed.column)
  }
}

// The table has the comparison's rows and column.
pub spec fn fits(comparison: Comparison, counts: Counts) -> Bool {
  comparison.row < counts.row_totals.size
    and (comparison.other_row else 0) < counts.row_totals.size
    and comparison.column < counts.column_totals.size
}

pub spec fn listed_form(comparison: Comparison, counts: Counts) -> Comparison {
  column = if counts.column_totals.size == 2 { 0 } else { comparison.column }
  if comparison.other_row is some(other) {
    Comparison { row: min(comparison.row, other), other_row: max(comparison.row, other), column }
  } else if counts.row_totals.size == 2 {
    Comparison { row: 0, other_row: 1, column }
  } else {
    Comparison { ..comparison, column }
  }
}

// Swapping either the rows or the columns turns an effect around, and swapping both restores it.
spec fn keeps_sign(comparison: Comparison, counts: Counts) -> Bool {
  listed = listed_form(comparison, counts)
  (listed.row == comparison.row) == (listed.column == comparison.column)
}
