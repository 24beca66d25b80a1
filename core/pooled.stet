// Tests whether a table shows an association within its strata.

import ./association { Options, Test, chi_square_test }
import ./budget { Budget, OverBudget }
import ./counts { Counts }
import ./fisher
import ./hypergeometric { Draw }
import ./mantel_haenszel { Statistic, statistic }
import ./outcomes { sum_no_likelier }
import ./small_counts { has_room_to_vary, together_expect }
import ./summed

// Returns the informative strata, in an order that only their counts decide. An exact test's steps
// and the rounding of every sum depend on that order, so the strata's names mustn't set it.
pub fn tables_to_pool(layers: [Counts]) -> List<Counts> {
  claim is_permutation(result, informative(layers))
  claim result.sorted(goes_before)

  // A single row or column leaves only one possible table, which says nothing.
  var tables = layers.filter(layer => is_informative(layer))
  proof can_be_sorted(tables)
  tables.sort_with(goes_before)
  tables
}

// The largest go first, since adding their many outcomes to a sum of others takes more steps.
fn goes_before(first: Counts, second: Counts) -> Bool {
  first.total > second.total or (first.total == second.total and first.cells < second.cells)
}

// Runs the Cochran-Mantel-Haenszel test, or its exact form if expected counts are small. Each table
// has to be informative.
pub fn test_strata(tables: [Counts], options: Options) -> Test {
  require not tables.is_empty()
  require tables.all(
    counts => counts.height() == tables[0].height() and counts.width() == tables[0].width()
  )
  claim suits_strata(result, tables, options)

  Statistic { value, degrees_of_freedom } = statistic(tables)
  approximate = chi_square_test(value, degrees_of_freedom)
  if has_room_to_vary(tables, tables[0].height(), tables[0].width(), options.min_expected) {
    return approximate
  }

  p_value = exact_p_value(tables, options.exact_budget) catch OverBudget(_) {
    return Test { ..approximate, method: :rough_chi_square }
  }

  Test { ..approximate, method: :exact, p_value }
}

fn is_informative(layer: Counts) -> Bool {
  claim result == (has_two(layer.row_totals) and has_two(layer.column_totals))

  layer.row_totals.count(total => total > 0) > 1
    and layer.column_totals.count(total => total > 0) > 1
}

// Returns the chance, given each table's margins, of a summed table that's no more likely than the
// observed one. The general method would do for the special cases too, but takes far more steps.
fn exact_p_value(tables: [Counts], steps: Size) -> F64 fails OverBudget {
  claim before exact_two_by_two(_, given) { given == steps }
  claim before fisher.p_value(_, given) { given == steps }
  claim before summed.p_value(_, given) { given == steps }

  if tables[0].is_two_by_two() { return exact_two_by_two(tables, steps) }
  if tables.size == 1 { return fisher.p_value(tables[0], steps) }
  summed.p_value(tables, steps)
}

// A summed two-by-two table is determined by the total of the first cells.
fn exact_two_by_two(tables: [Counts], steps: Size) -> F64 fails OverBudget {
  // Each pairing of a total so far with a table's outcome is paid for.
  claim if succeeds { chance_of_both.calls.size <= steps }
  claim if fails { chance_of_both.calls.size <= steps }

  // Totals are counted from the least that's possible.
  var budget = Budget { steps }, chances: List<F64> = [1.0], observed = 0
  for counts in tables {
    invariant chance_of_both.calls.size + budget.steps <= steps

    draw = Draw {
      marked: counts.row_totals[0],
      unmarked: counts.row_totals[1],
      drawn: counts.column_totals[0],
    }

    span = draw.most() - draw.fewest()
    budget.spend(i128(chances.size) * (span + 1))
    var combined = List.filled(chances.size + span, 0.0)
    for extra in 0..span + 1 {
      invariant chance_of_both.calls.size + chances.size * (span + 1 - extra) + budget.steps
        <= steps

      extra_chance = draw.ln_chance(draw.fewest() + extra).exp()
      for total, chance in chances {
        combined[total + extra] += chance_of_both(chance, extra_chance)
      }
    }

    chances = combined
    observed += counts.cells[0][0] - draw.fewest()
  }

  sum_no_likelier(chances, chances[observed])
}

// Strata are independent of each other.
fn chance_of_both(first: F64, second: F64) -> F64 { first * second }

// The strata that have records in at least two rows and two columns.
pub spec fn informative(layers: [Counts]) -> [Counts] {
  layers.filter(layer => has_two(layer.row_totals) and has_two(layer.column_totals))
}

spec fn has_two(totals: [Size]) -> Bool { totals.count(total => total > 0) >= 2 }

// The test is the chi-square one just if expected counts are large enough. Otherwise it's exact, or
// else it's marked as rough and the exact test exceeds its budget.
pub spec fn suits_strata(test: Test, tables: [Counts], options: Options) -> Bool {
  not tables.is_empty()
    and (test.method == :chi_square) == together_expect(
      tables,
      tables[0].row_totals.size,
      tables[0].column_totals.size,
      options.min_expected,
    )
    and test.degrees_of_freedom == statistic(tables).degrees_of_freedom
    and (if tables[0].has_shape(2, 2) { test.degrees_of_freedom == 1 })
    and identical(test.statistic, statistic(tables).value)
    and match test.method {
      :exact =>
        exact_p_value(tables, options.exact_budget) returns exact and identical(test.p_value, exact)
      :rough_chi_square =>
        exact_p_value(tables, options.exact_budget) fails _ and test.is_approximate()
      :chi_square => test.is_approximate()
    }
}

// Renaming the strata only reorders them, and that leaves the very same tables to pool.
pub proof fn order_is_ignored(layers: [Counts], reordered: [Counts]) {
  require is_permutation(layers, reordered)
  claim identical(tables_to_pool(layers), tables_to_pool(reordered))

  spec theirs = tables_to_pool(reordered)
  prove every counts in theirs { counts.row_totals.size > 0 }
  prove every at in 1..theirs.size {
    goes_before(theirs[at - 1], theirs[at]) or identical(theirs[at - 1], theirs[at])
  } by {
    only_equals_tie(theirs[at - 1], theirs[at])
  }

  // Both lists are sorted and have the same tables, and without ties there's only one such list.
  permutation_sorted(tables_to_pool(layers), theirs, goes_before)
}

proof fn only_equals_tie(first: Counts, second: Counts) {
  require first.row_totals.size > 0
  claim goes_before(first, second) or goes_before(second, first) or identical(first, second)
}

proof fn ranks_any_third(a: Counts, b: Counts, c: Counts) {
  claim if goes_before(a, c) { goes_before(a, b) or goes_before(b, c) }
}

proof fn can_be_sorted(tables: [Counts]) {
  claim is_strict_weak_order(tables, goes_before)

  prove every a in tables {
    every b in tables { not (goes_before(a, b) and goes_before(b, a)) }
  }

  prove every a in tables {
    every b in tables {
      every c in tables {
        not goes_before(a, c) or goes_before(a, b) or goes_before(b, c)
      }
    }
  } by {
    ranks_any_third(a, b, c)
  }
}
