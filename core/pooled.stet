// Chooses a test of association within strata, and runs it.

import ./association { Options, Test, chi_square_test }
import ./budget { OverBudget }
import ./counts { Counts }
import ./fisher
import ./mantel_haenszel { Statistic, statistic }
import ./small_counts { has_room_to_vary, together_expect }
import ./summed
import ./two_by_two

// Runs the Cochran-Mantel-Haenszel test, or its exact form if expected counts are small. Each table
// has to be informative.
pub fn test_strata(tables: [Counts], options: Options) -> Test {
  require not tables.is_empty()
  require tables.all(
    counts => counts.height() == tables[0].height() and counts.width() == tables[0].width()
  )
  claim suits_strata(result, tables, options)

  Statistic { value, degrees_of_freedom } = statistic(tables)
  approximate = chi_square_test(value, degrees_of_freedom)
  if has_room_to_vary(tables, tables[0].height(), tables[0].width(), options.min_expected) {
    return approximate
  }

  p_value = exact_p_value(tables, options.exact_budget) catch OverBudget(_) {
    return Test { ..approximate, method: :rough_chi_square }
  }

  Test { ..approximate, method: :exact, p_value }
}

// Returns the chance, given each table's margins, of a summed table that's no more likely than the
// observed one. The general method would do for the special cases too, but takes far more steps.
fn exact_p_value(tables: [Counts], steps: Size) -> F64 fails OverBudget {
  claim before two_by_two.p_value(_, given) { given == steps }
  claim before fisher.p_value(_, given) { given == steps }
  claim before summed.p_value(_, given) { given == steps }

  if tables[0].is_two_by_two() { return two_by_two.p_value(tables, steps) }
  if tables.size == 1 { return fisher.p_value(tables[0], steps) }
  summed.p_value(tables, steps)
}

// The test is the chi-square one just if expected counts are large enough. Otherwise it's exact, or
// else it's marked as rough and the exact test exceeds its budget.
pub spec fn suits_strata(test: Test, tables: [Counts], options: Options) -> Bool {
  not tables.is_empty()
    and (test.method == :chi_square) == together_expect(
      tables,
      tables[0].row_totals.size,
      tables[0].column_totals.size,
      options.min_expected,
    )
    and test.degrees_of_freedom == statistic(tables).degrees_of_freedom
    and (if tables[0].has_shape(2, 2) { test.degrees_of_freedom == 1 })
    and identical(test.statistic, statistic(tables).value)
    and match test.method {
      :exact =>
        exact_p_value(tables, options.exact_budget) returns exact and identical(test.p_value, exact)
      :rough_chi_square =>
        exact_p_value(tables, options.exact_budget) fails _ and test.is_approximate()
      :chi_square => test.is_approximate()
    }
}
