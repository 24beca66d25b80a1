// Decides whether strata expect enough records for the chi-square test within them.

import ./counts { Counts }
import ./fraction { Fraction, add_up_to_at_least, sum_of }

// For each two rows and two columns, this adds up the smallest of their four expected counts in
// each table, so many small strata, such as matched pairs, can be enough. Mantel and Fleiss's usual
// criterion is too lax, since it passes two tables whose tiny expected counts are on different
// diagonals.
pub fn has_room_to_vary(tables: [Counts], height: Size, width: Size, min_expected: Size) -> Bool {
  proved require every counts in tables { counts.has_shape(height, width) }
  claim result == together_expect(tables, height, width, min_expected)

  for lower in 0..height {
    for upper in 0..lower {
      if not rows_have_room(tables, upper, lower, width, min_expected) { return false }
    }
  }

  true
}

fn rows_have_room(
  tables: [Counts],
  upper: Size,
  lower: Size,
  width: Size,
  min_expected: Size,
) -> Bool {
  // Most tiny strata lack one of the rows, and leaving them out once saves most of the work.
  var with_rows = List<Size>()
  for at, counts in tables {
    if counts.row_totals[upper] > 0 and counts.row_totals[lower] > 0 { with_rows.push(at) }
  }

  for right in 0..width {
    for left in 0..right {
      smallest =
        with_rows.filter_map(at => smallest_expected(tables[at], upper, lower, left, right))
      if not smallest.is_empty() and not add_up_to_at_least(smallest, min_expected) { return false }
    }
  }

  true
}

// This is none if the table lacks one of the rows or columns.
fn smallest_expected(
  counts: Counts,
  upper: Size,
  lower: Size,
  left: Size,
  right: Size,
) -> Fraction? {
  row = min(counts.row_totals[upper], counts.row_totals[lower])
  column = min(counts.column_totals[left], counts.column_totals[right])
  if row == 0 or column == 0 { return none }
  Fraction { top: i128(row) * column, bottom: counts.total }
}

// Take any two rows and two columns that some table has all of. Across the tables that do, the
// smallest of those four cells' expected counts add up to at least `minimum`.
pub spec fn together_expect(tables: [Counts], height: Int, width: Int, minimum: Int) -> Bool {
  every lower in 0..height {
    every upper in 0..lower { rows_expect(tables, upper, lower, width, minimum) }
  }
}

spec fn rows_expect(tables: [Counts], upper: Int, lower: Int, width: Int, minimum: Int) -> Bool {
  every right in 0..width {
    every left in 0..right {
      is_enough(least_in_each(tables, upper, lower, left, right), minimum)
    }
  }
}

spec fn is_enough(least: [Fraction], minimum: Int) -> Bool {
  least.is_empty() or sum_of(least).is_at_least(minimum)
}

spec fn least_in_each(
  tables: [Counts],
  upper: Int,
  lower: Int,
  left: Int,
  right: Int,
) -> [Fraction] {
  tables.filter_map(counts => least_of_four_cells(counts, upper, lower, left, right))
}

spec fn least_of_four_cells(
  counts: Counts,
  upper: Int,
  lower: Int,
  left: Int,
  right: Int,
) -> Fraction? {
  (a, b) = (try counts.row_totals.get(upper), try counts.row_totals.get(lower))
  (x, y) = (try counts.column_totals.get(left), try counts.column_totals.get(right))
  if a == 0 or b == 0 or x == 0 or y == 0 { return none }
  Fraction { top: min(min(a * x, a * y), min(b * x, b * y)), bottom: counts.total }
}
