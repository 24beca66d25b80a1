// Decides whether strata expect enough records for the chi-square test within them.
//
// A block is the four cells where two rows cross two columns. Take the smallest of its expected
// counts in each table that has those rows and columns. The block expects enough if they add up to
// the minimum, or there are none. So many small strata, such as matched pairs, can be enough.
// Mantel and Fleiss's usual criterion is too lax, since it passes two tables whose tiny expected
// counts are on different diagonals.

import ./counts { Counts }
import ./fraction { Fraction, add_up_to_at_least, sum_of }

// Whether every block expects enough.
pub fn expect_enough(tables: [Counts], height: Size, width: Size, min_expected: Size) -> Bool {
  proved require every counts in tables { counts.has_shape(height, width) }
  claim result == all_blocks_expect_enough(tables, height, width, min_expected)

  // Most tiny strata lack a given row or column, and leaving them out once saves most of the work.
  for lower in 0..height {
    // Each loop's invariant is the rule itself, for the blocks that it has passed.
    invariant all_blocks_expect_enough(tables, lower, width, min_expected)

    with_lower = tables.filter_map(counts => Band.of(counts, lower))
    for upper in 0..lower {
      invariant every done in 0..upper {
        blocks_in_rows_expect_enough(tables, done, lower, width, min_expected)
      }

      with_rows = with_lower.filter_map(band => band.with_row(upper))
      for right in 0..width {
        invariant blocks_in_rows_expect_enough(tables, upper, lower, right, min_expected)

        kept = with_rows.filter(band => band.has_column(right))
        for left in 0..right {
          invariant every done in 0..left {
            is_enough(smallest_in_each(tables, upper, lower, done, right), min_expected)
          }

          proof filters_lose_nothing(tables, upper, lower, left, right)
          spec smallest = smallest_in_each(tables, upper, lower, left, right)
          prove smallest_in_kept(kept, left, right) == smallest
          prove smallest.is_empty() == kept.all(band => not band.has_column(left))
          if kept.all(band => not band.has_column(left)) { continue }
          if not block_expects_enough(kept, left, right, min_expected) { return false }
        }
      }
    }
  }

  true
}

// Each band that's kept has the block's rows and its right column, and some have its left one.
fn block_expects_enough(kept: [Band], left: Size, right: Size, min_expected: Size) -> Bool {
  claim result == sum_of(smallest_in_kept(kept, left, right)).is_at_least(min_expected)

  add_up_to_at_least(kept, band => band.smallest_expected(left, right), min_expected)
}

// One or two rows of a table. It has no cells, so it's cheap to keep in many lists.
data Band { row_totals: [Size], column_totals: [Size], total: Size, smallest_row_total: Size }

// This is none if the table lacks the row.
fn Band.of(counts: Counts, row: Size) -> Band? {
  if counts.row_totals[row] == 0 { return none }
  Band {
    row_totals: counts.row_totals,
    column_totals: counts.column_totals,
    total: counts.total,
    smallest_row_total: counts.row_totals[row],
  }
}

// This is none if the table lacks the added row.
fn Band.with_row(self, row: Size) -> Band? {
  if @row_totals[row] == 0 { return none }
  Band { ..self, smallest_row_total: min(@smallest_row_total, @row_totals[row]) }
}

fn Band.has_column(self, column: Size) -> Bool { @column_totals[column] > 0 }

// The smallest expected count in two of the band's columns. This is none if the table lacks one.
fn Band.smallest_expected(self, left: Size, right: Size) -> Fraction? {
  smaller_column = min(@column_totals[left], @column_totals[right])
  if smaller_column == 0 { return none }
  Fraction { top: i128(@smallest_row_total) * smaller_column, bottom: @total }
}

// The rule itself, which looks at all four cells of every table, with no shortcuts.
pub spec fn all_blocks_expect_enough(
  tables: [Counts],
  height: Int,
  width: Int,
  minimum: Int,
) -> Bool {
  every lower in 0..height {
    every upper in 0..lower {
      blocks_in_rows_expect_enough(tables, upper, lower, width, minimum)
    }
  }
}

spec fn blocks_in_rows_expect_enough(
  tables: [Counts],
  upper: Int,
  lower: Int,
  width: Int,
  minimum: Int,
) -> Bool {
  every right in 0..width {
    every left in 0..right {
      is_enough(smallest_in_each(tables, upper, lower, left, right), minimum)
    }
  }
}

spec fn is_enough(smallest: [Fraction], minimum: Int) -> Bool {
  smallest.is_empty() or sum_of(smallest).is_at_least(minimum)
}

spec fn smallest_in_each(
  tables: [Counts],
  upper: Int,
  lower: Int,
  left: Int,
  right: Int,
) -> [Fraction] {
  tables.filter_map(counts => smallest_of_four_cells(counts, upper, lower, left, right))
}

spec fn smallest_of_four_cells(
  counts: Counts,
  upper: Int,
  lower: Int,
  left: Int,
  right: Int,
) -> Fraction? {
  (a, b) = (try counts.row_totals.get(upper), try counts.row_totals.get(lower))
  (x, y) = (try counts.column_totals.get(left), try counts.column_totals.get(right))
  if a == 0 or b == 0 or x == 0 or y == 0 { return none }
  Fraction { top: min(min(a * x, a * y), min(b * x, b * y)), bottom: counts.total }
}

spec fn smallest_in_kept(kept: [Band], left: Size, right: Size) -> [Fraction] {
  kept.filter_map(band => band.smallest_expected(left, right))
}

// This ties `expect_enough` to the rule. The bands that its filters keep give just the fractions
// that the rule takes from all the tables, and it skips a block just if there are none.
proof fn filters_lose_nothing(tables: [Counts], upper: Size, lower: Size, left: Size, right: Size) {
  require every counts in tables {
    upper < lower < counts.row_totals.size and left < right < counts.column_totals.size
  }

  spec kept = tables
    .filter_map(counts => Band.of(counts, lower))
    .filter_map(band => band.with_row(upper))
    .filter(band => band.has_column(right))
  spec smallest = smallest_in_each(tables, upper, lower, left, right)
  claim smallest_in_kept(kept, left, right) == smallest
  claim smallest.is_empty() == every band in kept { not band.has_column(left) }

  if tables.last() is some(last) {
    filters_lose_nothing(tables[..tables.size - 1], upper, lower, left, right)
    prove Band.of(last, lower)?.with_row(upper)?.smallest_expected(left, right)
      == smallest_of_four_cells(last, upper, lower, left, right)
  }
}
