import ./fisher
import ./helpers { Few, agree, choose, corner_of }

test "the exact test of one stratum is Fisher's" (cells: [[Few; 4]; 4]) {
  counts = corner_of(cells, 2, 2)
  expect agree(p_value([counts], 100), fisher.p_value(counts, 100))
}

test "the exact test agrees with listing every set of tables" (strata: [[[Few; 4]; 4]; 3]) {
  tables = strata.map(cells => corner_of(cells, 2, 2))
  ways = List.filled_by(19, total => ways_to_reach(tables, total))
  observed = ways[tables.sum(counts => counts.cells[0][0])]
  extreme = ways.filter(count => count <= observed).sum()
  expect agree(p_value(tables, 1_000), F64(extreme) / F64(ways.sum()))
}

// The ways to choose each table's first column from its records, so that `total` of them are in
// first rows.
fn ways_to_reach(tables: [Counts], total: Int) -> Int {
  counts = tables.first() else return if total == 0 { 1 } else { 0 }
  var ways = 0
  for first in 0..=counts.column_totals[0] {
    ways += choose(counts.row_totals[0], first)
      * choose(counts.row_totals[1], counts.column_totals[0] - first)
      * ways_to_reach(tables[1..], total - first)
  }

  ways
}
