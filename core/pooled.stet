// Chooses a test of association within strata, and runs it.

import ./association { Options, Test, chi_square_test }
import ./budget { OverBudget }
import ./counts { Counts }
import ./fisher
import ./mantel_haenszel { Statistic, statistic }
import ./small_counts { all_blocks_expect_enough, expect_enough }
import ./summed
import ./two_by_two

// Runs the Cochran-Mantel-Haenszel test, or its exact form if expected counts are small. Each table
// has to be informative.
pub fn test_strata(informative: [Counts], options: Options) -> Test {
  require not informative.is_empty()
  require informative.all(
    counts => counts.height() == informative[0].height()
      and counts.width() == informative[0].width()
  )
  claim suits_strata(result, informative, options)

  Statistic { value, degrees_of_freedom } = statistic(informative)
  approximate = chi_square_test(value, degrees_of_freedom)
  if expect_enough(
    informative,
    informative[0].height(),
    informative[0].width(),
    options.min_expected,
  ) {
    return approximate
  }

  p_value = exact_p_value(informative, options.exact_budget) catch OverBudget(_) {
    return Test { ..approximate, method: :rough_chi_square }
  }

  Test { ..approximate, method: :exact, p_value }
}

// Returns the chance, given each table's margins, of a summed table that's no more likely than the
// observed one. The general method would do for the special cases too, but takes far more steps.
fn exact_p_value(informative: [Counts], steps: Size) -> F64 fails OverBudget {
  claim before two_by_two.p_value(_, given) { given == steps }
  claim before fisher.p_value(_, given) { given == steps }
  claim before summed.p_value(_, given) { given == steps }

  if informative[0].is_two_by_two() { return two_by_two.p_value(informative, steps) }
  if informative.size == 1 { return fisher.p_value(informative[0], steps) }
  summed.p_value(informative, steps)
}

// The test is the chi-square one just if expected counts are large enough. Otherwise it's exact, or
// else it's marked as rough and the exact test exceeds its budget.
pub spec fn suits_strata(test: Test, informative: [Counts], options: Options) -> Bool {
  not informative.is_empty()
    and (test.method == :chi_square) == all_blocks_expect_enough(
      informative,
      informative[0].row_totals.size,
      informative[0].column_totals.size,
      options.min_expected,
    )
    and test.degrees_of_freedom == statistic(informative).degrees_of_freedom
    and (if informative[0].has_shape(2, 2) { test.degrees_of_freedom == 1 })
    and identical(test.statistic, statistic(informative).value)
    and match test.method {
      :exact => exact_p_value(informative, options.exact_budget) returns exact
        and identical(test.p_value, exact)
      :rough_chi_square =>
        exact_p_value(informative, options.exact_budget) fails _ and test.is_approximate()
      :chi_square => test.is_approximate()
    }
}
