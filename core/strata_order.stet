// Picks the strata that are worth pooling, and puts them in order.

import ./counts { Counts }

// Returns the informative strata, in an order that only their counts decide. An exact test's steps
// and the rounding of every sum depend on that order, so the strata's names mustn't set it.
pub fn informative_in_order(tables: [Counts]) -> List<Counts> {
  claim is_permutation(result, informative_among(tables))
  claim result.sorted(goes_before)

  var informative = tables.filter(counts => is_informative(counts))
  proof can_be_sorted(informative)
  informative.sort_with(goes_before)
  informative
}

// A single row or column leaves only one possible table, which says nothing.
fn is_informative(counts: Counts) -> Bool {
  claim result == (has_two(counts.row_totals) and has_two(counts.column_totals))

  counts.row_totals.count(total => total > 0) > 1
    and counts.column_totals.count(total => total > 0) > 1
}

// The largest go first, since adding their many outcomes to a sum of others takes more steps.
fn goes_before(first: Counts, second: Counts) -> Bool {
  first.total > second.total or (first.total == second.total and first.cells < second.cells)
}

// The strata that have records in at least two rows and two columns.
pub spec fn informative_among(tables: [Counts]) -> [Counts] {
  tables.filter(counts => has_two(counts.row_totals) and has_two(counts.column_totals))
}

spec fn has_two(totals: [Size]) -> Bool { totals.count(total => total > 0) >= 2 }

// Renaming the strata only reorders them, and that leaves the very same tables to pool.
pub proof fn order_is_ignored(tables: [Counts], reordered: [Counts]) {
  require is_permutation(tables, reordered)
  claim identical(informative_in_order(tables), informative_in_order(reordered))

  spec theirs = informative_in_order(reordered)
  prove every at in 1..theirs.size {
    goes_before(theirs[at - 1], theirs[at]) or identical(theirs[at - 1], theirs[at])
  } by {
    only_equals_tie(theirs[at - 1], theirs[at])
  }

  // Both lists are sorted and have the same tables, and without ties there's only one such list.
  permutation_sorted(informative_in_order(tables), theirs, goes_before)
}

proof fn only_equals_tie(first: Counts, second: Counts) {
  require first.row_totals.size > 0
  claim goes_before(first, second) or goes_before(second, first) or identical(first, second)
}

proof fn ranks_any_third(a: Counts, b: Counts, c: Counts) {
  claim if goes_before(a, c) { goes_before(a, b) or goes_before(b, c) }
}

proof fn can_be_sorted(tables: [Counts]) {
  claim is_strict_weak_order(tables, goes_before)

  prove every a in tables {
    every b in tables { not (goes_before(a, b) and goes_before(b, a)) }
  }

  prove every a in tables {
    every b in tables {
      every c in tables {
        not goes_before(a, c) or goes_before(a, b) or goes_before(b, c)
      }
    }
  } by {
    ranks_any_third(a, b, c)
  }
}
