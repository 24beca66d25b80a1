// Chooses a test that suits a table, and runs it.

import ./budget { OverBudget }
import ./chi_square
import ./counts { Counts }
import ./fisher
import ./rounding

pub type Significance = F64 where 0.0 < it < 1.0

pub data Options {
  // A p-value at or below this shows an association, or that the strata's odds ratios differ.
  // Intervals have a confidence of 1 minus this.
  significance: Significance = 0.05,
  // An expected count below this is small, and calls for an exact test. The test of homogeneity has
  // no exact form, so a fitted count below this makes it rough.
  min_expected: Size = 5,
  // The steps that each exact test may take. The test of homogeneity takes none. The default is up
  // to a few seconds of work in a native build.
  exact_budget: Size = 20_000_000,
}

// Where a p-value came from. `rough_chi_square` means that it may be well off in either direction.
// Either expected counts were small and the exact test exceeded its budget, or it's the test of
// homogeneity, which has no exact form, with small counts or too many strata for their size.
pub type Method = chi_square | exact | rough_chi_square

// The statistic is the chi-square one, whichever method gave the p-value.
pub data Test { method: Method, p_value: F64, statistic: F64, degrees_of_freedom: Size }

// `no_evidence` doesn't show that the categories are independent, since there may be too few
// records to tell. `untestable` means that there weren't two rows and two columns to compare.
pub type Verdict = associated | no_evidence | untestable

// Whether the test rejects what it assumes, which is independence or else a shared odds ratio.
pub fn is_significant(test: Test, options: Options) -> Bool {
  // An exact p-value is a fraction that can equal the significance level, as 1/20 does.
  rounding.is_at_most(test.p_value, options.significance)
}

// The verdict of a test of association.
pub fn verdict(test: Test?, options: Options) -> Verdict {
  found = test else return :untestable
  if is_significant(found, options) { :associated } else { :no_evidence }
}

// Tests a table in which every row and column has a record.
pub fn test_table(counts: Counts, options: Options) -> Test? {
  claim (result is none) == (counts.height() < 2 or counts.width() < 2)
  claim if result is some(test) {
    (test.method == :chi_square) == expects_at_least(counts, options.min_expected)
  }

  claim if result is some(test) { test.comes_from(counts, options.exact_budget) }

  if counts.height() < 2 or counts.width() < 2 { return none }
  degrees_of_freedom = (counts.height() - 1) * (counts.width() - 1)
  approximate = chi_square_test(chi_square.statistic(counts), degrees_of_freedom)
  if not has_small_expected_count(counts, options.min_expected) { return approximate }
  p_value = fisher.p_value(counts, options.exact_budget) catch OverBudget(_) {
    return Test { ..approximate, method: :rough_chi_square }
  }

  Test { ..approximate, method: :exact, p_value }
}

pub fn chi_square_test(statistic: F64, degrees_of_freedom: Size) -> Test {
  p_value = chi_square.upper_tail(statistic, degrees_of_freedom)
  Test { method: :chi_square, p_value, statistic, degrees_of_freedom }
}

// An exact p-value is Fisher's, and a rough one means that Fisher's test can't be done in `steps`.
pub spec fn Test.comes_from(self, counts: Counts, steps: Size) -> Bool {
  height = counts.row_totals.size
  width = counts.column_totals.size
  height >= 2
    and width >= 2
    and @degrees_of_freedom == (height - 1) * (width - 1)
    and identical(@statistic, chi_square.statistic(counts))
    and match @method {
      :exact => fisher.p_value(counts, steps) returns exact and identical(@p_value, exact)
      :rough_chi_square => fisher.p_value(counts, steps) fails _ and @is_approximate()
      :chi_square => @is_approximate()
    }
}

// The p-value is the chi-square distribution's, for the test's own statistic.
pub spec fn Test.is_approximate(self) -> Bool {
  identical(@p_value, chi_square.upper_tail(@statistic, @degrees_of_freedom))
}

// This compares integers, so that rounding can't tip an expected count of exactly 5.
fn has_small_expected_count(counts: Counts, min_expected: Size) -> Bool {
  counts.row_totals.any(row => {
    counts.column_totals.any(column => i128(row) * column < i128(min_expected) * counts.total)
  })
}

// Every cell's expected count, which is its row's total times its column's total over the table's
// total, is at least `minimum`.
pub spec fn expects_at_least(counts: Counts, minimum: Int) -> Bool {
  every r in 0..counts.row_totals.size {
    every c in 0..counts.column_totals.size {
      counts.row_totals[r] * counts.column_totals[c] >= minimum * counts.total
    }
  }
}
