// Tests whether the strata of a two-by-two table share one odds ratio.

import ./association { Test, chi_square_test }
import ./counts { Counts }
import ./rounding { is_clearly_above, is_clearly_below }

// Runs Breslow and Day's test with Tarone's correction, on informative tables whose pooled odds
// ratio is `ratio`. It has no exact form here, so it's marked as rough if any fitted count is
// small, or the strata are too many for their size.
pub fn test_ratios(informative: [Counts], ratio: F64, min_expected: Size) -> Test? {
  require informative.all(counts => counts.is_two_by_two())
  claim is_test_of(result, informative, ratio, min_expected)

  if informative.size < 2 { return none }
  test = chi_square_test(statistic(informative, ratio), informative.size - 1)
  is_rough = are_too_many(informative) or has_small_fit(informative, ratio, min_expected)
  if is_rough { Test { ..test, method: :rough_chi_square } } else { test }
}

fn has_small_fit(informative: [Counts], ratio: F64, min_expected: Size) -> Bool {
  informative.any(counts => is_clearly_below(Fit.of(counts, ratio).smallest, F64(min_expected)))
}

// A stratum of n records adds about 1/n too much to the statistic, even if its counts are large.
// Over many strata that outgrows the statistic's own spread, which only goes as √df.
fn are_too_many(informative: [Counts]) -> Bool {
  bias = informative.sum(counts => 1.0 / F64(counts.total))
  is_clearly_above(bias, F64(informative.size - 1).sqrt() / 4.0)
}

fn statistic(informative: [Counts], ratio: F64) -> F64 {
  // Tables with the same ratio fit it perfectly. That's always so if the pooled ratio is 0 or
  // infinite, when there's no variance to divide by.
  if informative.all(counts => own_ratio(counts) == own_ratio(informative[0])) { return 0.0 }

  // This is Σ(d²/v) − (Σd)²/Σv as a sum of squares, so that rounding can't take it below 0.
  fits = informative.map(counts => Fit.of(counts, ratio))
  drift = fits.sum(fit => fit.excess) / fits.sum(fit => fit.variance)
  fits.sum(fit => (fit.excess - drift * fit.variance).powi(2) / fit.variance)
}

// With just one division, equal ratios round to the same float.
fn own_ratio(counts: Counts) -> F64 {
  (a, b, c, d) = cells_of(counts)
  (a * d) / (b * c)
}

fn cells_of(counts: Counts) -> (F64, F64, F64, F64) {
  cells = counts.cells
  (F64(cells[0][0]), F64(cells[0][1]), F64(cells[1][0]), F64(cells[1][1]))
}

// What the test needs of the four counts that have a table's margins and the pooled odds ratio.
data Fit {
  // The first cell's observed count minus its fitted count.
  excess: F64,
  variance: F64,
  smallest: F64,
}

fn Fit.of(counts: Counts, ratio: F64) -> Fit {
  // Every table has that ratio then, so it's its own fit, empty cell and all.
  if ratio == 0.0 or ratio == F64.infinity() {
    return Fit { excess: 0.0, variance: 0.0, smallest: 0.0 }
  }

  // Each diagonal is fitted by itself, since subtracting from a margin would lose a tiny count.
  (a, b, c, d) = cells_of(counts)
  low_ad = smaller_fitted((a, d), (b, c), ratio)
  low_bc = smaller_fitted((b, c), (a, d), 1.0 / ratio)
  fitted = [low_ad, low_ad + (a - d).abs(), low_bc, low_bc + (b - c).abs()]
  Fit {
    // Every cell is off by the same amount, and the smallest gives the most digits of it.
    excess: if low_ad < low_bc { min(a, d) - low_ad } else { low_bc - min(b, c) },
    variance: 1.0 / fitted.sum(count => 1.0 / count),
    smallest: min(low_ad, low_bc),
  }
}

// The smaller fitted count on a diagonal, which is the x where
// x (x + gap) = ratio (row − x) (column − x). In this form of the root, no terms cancel.
fn smaller_fitted(diagonal: (F64, F64), others: (F64, F64), ratio: F64) -> F64 {
  (observed, gap) = (min(diagonal.0, diagonal.1), (diagonal.0 - diagonal.1).abs())
  (row, column) = (observed + others.0, observed + others.1)
  discriminant = gap.powi(2)
    + (ratio * (row - column)).powi(2)
    + 2.0 * ratio * (gap * (row + column) + 2.0 * row * column)
  2.0 * ratio * row * column / (gap + ratio * (row + column) + discriminant.sqrt())
}

// There's a test just if there are two tables. Its p-value is the chi-square one, which is marked
// as rough just if a fitted count is small, or the strata are too many for their size.
pub spec fn is_test_of(
  found: Test?,
  informative: [Counts],
  ratio: F64,
  min_expected: Size,
) -> Bool {
  test = found else return informative.size < 2
  has_small_count = any counts in informative {
    Fit.of(counts, ratio).smallest < F64(min_expected) * (1.0 - 1e-9)
  }

  has_too_many = informative.sum(counts => 1.0 / F64(counts.total))
    > F64(test.degrees_of_freedom).sqrt() / 4.0 * (1.0 + 1e-9)

  informative.size >= 2
    and test.degrees_of_freedom == informative.size - 1
    and identical(test.statistic, statistic(informative, ratio))
    and test.is_approximate()
    and test.method == if has_small_count or has_too_many { :rough_chi_square } else { :chi_square }
}
