import ./helpers { agree, counts_of, tables_of }
import ../tests/studies { hidden_gap }

test "a cell's expected count, excess and variance are added up across the strata" {
  tables = tables_of(hidden_gap)
  cell = Departure.of(tables, 0, 0)
  expect cell.expected.to_fixed(4) == "46.8235" and cell.excess.to_fixed(4) == "11.1765"
  expect cell.residual().to_fixed(4) == "3.0777" and cell.contribution().to_fixed(4) == "2.6678"
  expect Departure.of(tables, 0, 1).residual().to_fixed(4) == "-3.0777"
}

test "a stratum that can't be tested adds only to the expected count" {
  tables = [counts_of([[3, 1], [1, 3]]), counts_of([[1, 0], [0, 0]]), counts_of([[5, 2], [0, 0]])]
  cell = Departure.of(tables, 0, 0)
  expect cell.expected == 8.0 and cell.excess == 1.0 and agree(cell.variance, 4.0 / 7.0)
}

test "excesses that cancel leave nothing, where floats would leave a little" {
  tenth = counts_of([[1, 0], [8, 1]])
  tables = [tenth, tenth, tenth, counts_of([[0, 1], [3, 6]])]
  expect tables.sum(counts => counts.excess(0, 0)) != 0.0
  expect Departure.of(tables, each(0, 1), each(0, 1)).excess == 0.0
}

test "a cell whose row and column never share a stratum contributes nothing" {
  cell = Departure.of([counts_of([[2, 0], [0, 0]]), counts_of([[0, 0], [0, 3]])], 0, 1)
  expect cell.expected == 0.0 and cell.contribution() == 0.0 and cell.residual() == 0.0
}
