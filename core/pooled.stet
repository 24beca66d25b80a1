// Tests whether two-by-two tables show an association within their strata.

import ./association { Options, Test, chi_square_test }
import ./budget { Budget, OverBudget }
import ./counts { Counts }
import ./fisher { tie_tolerance }
import ./hypergeometric { Draw }

// Runs the Cochran-Mantel-Haenszel test, or its exact form if expected counts are small. This is
// none if every stratum has an empty row or column.
pub fn test_strata(layers: [Counts], options: Options) -> Test? {
  require layers.all(layer => layer.is_two_by_two())

  // An empty row or column leaves only one possible table, which says nothing.
  tables = layers.filter(layer => not layer.row_totals.has(0) and not layer.column_totals.has(0))
  if tables.is_empty() { return none }
  var excess = 0.0, variance = 0.0
  for counts in tables {
    excess += counts.excess(0, 0)
    variance += counts.expected(0, 0) * counts.expected(1, 1) / F64(counts.total - 1)
  }

  approximate = chi_square_test(excess * excess / variance, 1)
  if pooled_expected_count(tables) >= F64(options.min_expected) { return approximate }
  p_value = exact_p_value(tables, options.exact_budget) catch OverBudget(_) {
    return Test { ..approximate, method: :rough_chi_square }
  }

  Test { ..approximate, method: :exact, p_value }
}

// Mantel and Fleiss's measure of how much room the first cells' total has to vary. For one table
// it's the smallest expected count. Many small strata, such as matched pairs, can add up to enough.
fn pooled_expected_count(tables: [Counts]) -> F64 {
  var below = 0.0, above = 0.0
  for counts in tables {
    below += min(counts.expected(0, 0), counts.expected(1, 1))
    above += min(counts.expected(0, 1), counts.expected(1, 0))
  }

  min(below, above)
}

// Returns the chance, given each table's margins, of a total of the first cells that's no more
// likely than the observed one.
fn exact_p_value(tables: [Counts], steps: Size) -> F64 fails OverBudget {
  // Totals are counted from the least that's possible.
  var budget = Budget { steps }, chances: List<F64> = [1.0], observed = 0
  for counts in tables {
    draw = Draw {
      marked: counts.row_totals[0],
      unmarked: counts.row_totals[1],
      drawn: counts.column_totals[0],
    }

    span = draw.most() - draw.fewest()
    budget.spend(i128(chances.size) * (span + 1))
    var combined = List.filled(chances.size + span, 0.0)
    for extra in 0..=span {
      extra_chance = draw.ln_chance(draw.fewest() + extra).exp()
      for total, chance in chances { combined[total + extra] += chance * extra_chance }
    }

    chances = combined
    observed += counts.cells[0][0] - draw.fewest()
  }

  limit = chances[observed] * (1.0 + tie_tolerance)

  // Rounding can take the sum just past 1.
  min(chances.filter(chance => chance <= limit).sum(), 1.0)
}
