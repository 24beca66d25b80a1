// The exact test within strata for two-by-two tables. Their sum is determined by the total of their
// first cells, so this keeps just the chance of each such total.

import ./budget { Budget, OverBudget }
import ./counts { Counts }
import ./hypergeometric { Draw }
import ./outcomes { sum_no_likelier }

// Returns the chance, given each table's margins, of a summed table that's no more likely than the
// observed one.
pub fn p_value(tables: [Counts], steps: Size) -> F64 fails OverBudget {
  // Each pairing of a total so far with a table's outcome is paid for.
  claim if succeeds { chance_of_both.calls.size <= steps }
  claim if fails { chance_of_both.calls.size <= steps }

  // Totals are counted from the least that's possible.
  var budget = Budget { steps }, chances: List<F64> = [1.0], observed = 0
  for counts in tables {
    invariant chance_of_both.calls.size + budget.steps <= steps

    draw = Draw {
      marked: counts.row_totals[0],
      unmarked: counts.row_totals[1],
      drawn: counts.column_totals[0],
    }

    span = draw.most() - draw.fewest()
    budget.spend(i128(chances.size) * (span + 1))
    var combined = List.filled(chances.size + span, 0.0)
    for extra in 0..span + 1 {
      invariant chance_of_both.calls.size + chances.size * (span + 1 - extra) + budget.steps
        <= steps

      extra_chance = draw.ln_chance(draw.fewest() + extra).exp()
      for total, chance in chances {
        combined[total + extra] += chance_of_both(chance, extra_chance)
      }
    }

    chances = combined
    observed += counts.cells[0][0] - draw.fewest()
  }

  sum_no_likelier(chances, chances[observed])
}

// Strata are independent of each other.
fn chance_of_both(first: F64, second: F64) -> F64 { first * second }
