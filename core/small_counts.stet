// Decides whether strata expect enough records for the chi-square test within them.

import ./counts { Counts }
import ./fraction { Fraction, add_up_to_at_least, sum_of }

// For each two rows and two columns, this adds up the smallest of their four expected counts in
// each table, so many small strata, such as matched pairs, can be enough. Mantel and Fleiss's usual
// criterion is too lax, since it passes two tables whose tiny expected counts are on different
// diagonals.
pub fn has_room_to_vary(tables: [Counts], height: Size, width: Size, min_expected: Size) -> Bool {
  proved require every counts in tables { counts.has_shape(height, width) }
  claim result == together_expect(tables, height, width, min_expected)

  for lower in 0..height {
    for upper in 0..lower {
      if not rows_have_room(tables, upper, lower, width, min_expected) { return false }
    }
  }

  true
}

fn rows_have_room(
  tables: [Counts],
  upper: Size,
  lower: Size,
  width: Size,
  min_expected: Size,
) -> Bool {
  proved require every counts in tables {
    upper < lower < counts.row_totals.size and counts.column_totals.size == width
  }

  claim result == rows_expect(tables, upper, lower, width, min_expected)

  // Most tiny strata lack one of the rows, and leaving them out once saves most of the work.
  bands = tables.filter_map(counts => Band.of(counts, upper, lower))
  for right in 0..width {
    invariant rows_expect(tables, upper, lower, right, min_expected)

    for left in 0..right {
      invariant every done in 0..left {
        is_enough(least_in_each(tables, upper, lower, done, right), min_expected)
      }

      smallest = bands.filter_map(band => band.smallest_expected(left, right))
      proof bands_lose_nothing(tables, upper, lower, left, right)
      prove smallest == least_in_each(tables, upper, lower, left, right)
      if not smallest.is_empty() and not add_up_to_at_least(smallest, min_expected) { return false }
    }
  }

  true
}

// The margins that decide the smallest expected counts in two rows of a table.
data Band { smaller_row: Size, column_totals: List<Size>, total: Size } where total > 0

// This is none if the table lacks one of the rows.
fn Band.of(counts: Counts, upper: Size, lower: Size) -> Band? {
  smaller_row = min(counts.row_totals[upper], counts.row_totals[lower])
  if smaller_row == 0 { return none }
  Band { smaller_row, column_totals: counts.column_totals, total: counts.total }
}

// This is none if the table lacks one of the columns.
fn Band.smallest_expected(self, left: Size, right: Size) -> Fraction? {
  smaller_column = min(@column_totals[left], @column_totals[right])
  if smaller_column == 0 { return none }
  Fraction { top: i128(@smaller_row) * smaller_column, bottom: @total }
}

// Take any two rows and two columns that some table has all of. Across the tables that do, the
// smallest of those four cells' expected counts add up to at least `minimum`.
pub spec fn together_expect(tables: [Counts], height: Int, width: Int, minimum: Int) -> Bool {
  every lower in 0..height {
    every upper in 0..lower { rows_expect(tables, upper, lower, width, minimum) }
  }
}

spec fn rows_expect(tables: [Counts], upper: Int, lower: Int, width: Int, minimum: Int) -> Bool {
  every right in 0..width {
    every left in 0..right {
      is_enough(least_in_each(tables, upper, lower, left, right), minimum)
    }
  }
}

spec fn is_enough(least: [Fraction], minimum: Int) -> Bool {
  least.is_empty() or sum_of(least).is_at_least(minimum)
}

spec fn least_in_each(
  tables: [Counts],
  upper: Int,
  lower: Int,
  left: Int,
  right: Int,
) -> [Fraction] {
  tables.filter_map(counts => least_of_four_cells(counts, upper, lower, left, right))
}

spec fn least_of_four_cells(
  counts: Counts,
  upper: Int,
  lower: Int,
  left: Int,
  right: Int,
) -> Fraction? {
  (a, b) = (try counts.row_totals.get(upper), try counts.row_totals.get(lower))
  (x, y) = (try counts.column_totals.get(left), try counts.column_totals.get(right))
  if a == 0 or b == 0 or x == 0 or y == 0 { return none }
  Fraction { top: min(min(a * x, a * y), min(b * x, b * y)), bottom: counts.total }
}

proof fn bands_lose_nothing(tables: [Counts], upper: Size, lower: Size, left: Size, right: Size) {
  require every counts in tables {
    upper < lower < counts.row_totals.size and left < right < counts.column_totals.size
  }

  claim tables
      .filter_map(counts => Band.of(counts, upper, lower))
      .filter_map(band => band.smallest_expected(left, right))
    == least_in_each(tables, upper, lower, left, right)

  if tables.last() is some(last) {
    bands_lose_nothing(tables[..tables.size - 1], upper, lower, left, right)
    prove Band.of(last, upper, lower)?.smallest_expected(left, right)
      == least_of_four_cells(last, upper, lower, left, right)
  }
}
