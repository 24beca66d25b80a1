// Decides whether strata expect enough records for the chi-square test within them.

import ./counts { Counts }
import ./fraction { Fraction, add_up_to_at_least, sum_of }

// For each two rows and two columns, this adds up the smallest of their four expected counts in
// each table, so many small strata, such as matched pairs, can be enough. Mantel and Fleiss's usual
// criterion is too lax, since it passes two tables whose tiny expected counts are on different
// diagonals.
pub fn has_room_to_vary(tables: [Counts], height: Size, width: Size, min_expected: Size) -> Bool {
  proved require every counts in tables { counts.has_shape(height, width) }
  claim result == together_expect(tables, height, width, min_expected)

  // Most tiny strata lack a given row or column, and leaving them out once saves most of the work.
  all_margins = tables.map(counts => Margins.of(counts))
  for lower in 0..height {
    invariant together_expect(tables, lower, width, min_expected)

    with_lower = all_margins.filter(margins => margins.rows[lower] > 0)
    for upper in 0..lower {
      invariant every done in 0..upper { rows_expect(tables, done, lower, width, min_expected) }

      bands = with_lower.filter_map(margins => Band.of(margins, upper, lower))
      prove every right in 0..width {
        every left in 0..right {
          smallest_in_each(bands, left, right) == least_in_each(tables, upper, lower, left, right)
        }
      } by {
        bands_lose_nothing(tables, upper, lower, left, right)
      }

      if not bands_have_room(bands, width, min_expected) { return false }
    }
  }

  true
}

fn bands_have_room(bands: [Band], width: Size, min_expected: Size) -> Bool {
  proved require every band in bands { band.column_totals.size == width }
  claim result == bands_expect(bands, width, min_expected)

  for right in 0..width {
    invariant bands_expect(bands, right, min_expected)

    with_right = bands.filter(band => band.column_totals[right] > 0)
    for left in 0..right {
      invariant every done in 0..left {
        is_enough(smallest_in_each(bands, done, right), min_expected)
      }

      proof columns_lose_nothing(bands, left, right)
      if with_right.all(band => band.column_totals[left] == 0) { continue }
      if not add_up_to_at_least(
        with_right,
        band => band.smallest_expected(left, right),
        min_expected,
      ) {
        return false
      }
    }
  }

  true
}

// A table without its cells, which is cheap to keep in many lists.
data Margins { rows: [Size], columns: [Size], total: Size }

fn Margins.of(counts: Counts) -> Margins {
  Margins { rows: counts.row_totals, columns: counts.column_totals, total: counts.total }
}

// The margins that decide the smallest expected counts in two rows of a table.
data Band { smaller_row: Size, column_totals: [Size], total: Size } where total > 0

// This is none if the table lacks one of the rows.
fn Band.of(margins: Margins, upper: Size, lower: Size) -> Band? {
  smaller_row = min(margins.rows[upper], margins.rows[lower])
  if smaller_row == 0 { return none }
  Band { smaller_row, column_totals: margins.columns, total: margins.total }
}

// This is none if the table lacks one of the columns.
fn Band.smallest_expected(self, left: Size, right: Size) -> Fraction? {
  smaller_column = min(@column_totals[left], @column_totals[right])
  if smaller_column == 0 { return none }
  Fraction { top: i128(@smaller_row) * smaller_column, bottom: @total }
}

// Take any two rows and two columns that some table has all of. Across the tables that do, the
// smallest of those four cells' expected counts add up to at least `minimum`.
pub spec fn together_expect(tables: [Counts], height: Int, width: Int, minimum: Int) -> Bool {
  every lower in 0..height {
    every upper in 0..lower { rows_expect(tables, upper, lower, width, minimum) }
  }
}

spec fn rows_expect(tables: [Counts], upper: Int, lower: Int, width: Int, minimum: Int) -> Bool {
  every right in 0..width {
    every left in 0..right {
      is_enough(least_in_each(tables, upper, lower, left, right), minimum)
    }
  }
}

spec fn is_enough(least: [Fraction], minimum: Int) -> Bool {
  least.is_empty() or sum_of(least).is_at_least(minimum)
}

spec fn least_in_each(
  tables: [Counts],
  upper: Int,
  lower: Int,
  left: Int,
  right: Int,
) -> [Fraction] {
  tables.filter_map(counts => least_of_four_cells(counts, upper, lower, left, right))
}

spec fn least_of_four_cells(
  counts: Counts,
  upper: Int,
  lower: Int,
  left: Int,
  right: Int,
) -> Fraction? {
  (a, b) = (try counts.row_totals.get(upper), try counts.row_totals.get(lower))
  (x, y) = (try counts.column_totals.get(left), try counts.column_totals.get(right))
  if a == 0 or b == 0 or x == 0 or y == 0 { return none }
  Fraction { top: min(min(a * x, a * y), min(b * x, b * y)), bottom: counts.total }
}

spec fn bands_expect(bands: [Band], width: Size, minimum: Int) -> Bool {
  every right in 0..width {
    every left in 0..right { is_enough(smallest_in_each(bands, left, right), minimum) }
  }
}

spec fn smallest_in_each(bands: [Band], left: Size, right: Size) -> [Fraction] {
  bands.filter_map(band => band.smallest_expected(left, right))
}

proof fn bands_lose_nothing(tables: [Counts], upper: Size, lower: Size, left: Size, right: Size) {
  require every counts in tables {
    upper < lower < counts.row_totals.size and left < right < counts.column_totals.size
  }

  claim smallest_in_each(
    tables
      .map(counts => Margins.of(counts))
      .filter(margins => margins.rows[lower] > 0)
      .filter_map(margins => Band.of(margins, upper, lower)),
    left,
    right,
  ) == least_in_each(tables, upper, lower, left, right)

  if tables.last() is some(last) {
    bands_lose_nothing(tables[..tables.size - 1], upper, lower, left, right)
    prove Band.of(Margins.of(last), upper, lower)?.smallest_expected(left, right)
      == least_of_four_cells(last, upper, lower, left, right)
  }
}

proof fn columns_lose_nothing(bands: [Band], left: Size, right: Size) {
  require every band in bands { left < right < band.column_totals.size }

  spec with_right = bands.filter(band => band.column_totals[right] > 0)
  claim smallest_in_each(with_right, left, right) == smallest_in_each(bands, left, right)
  claim smallest_in_each(bands, left, right).is_empty()
    == every band in with_right { band.column_totals[left] == 0 }

  if not bands.is_empty() { columns_lose_nothing(bands[..bands.size - 1], left, right) }
}
