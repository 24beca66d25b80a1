import ./helpers { counts_of }

test "the margins add up the cells" {
  counts = counts_of([[1, 2, 3], [4, 0, 10]])
  expect counts.row_totals == [6, 14] and counts.column_totals == [5, 2, 13]
  expect counts.total == 20
}

test "independence predicts each row's share of each column" {
  counts = counts_of([[1, 2, 3], [4, 0, 10]])
  expect counts.expected(0, 0) == 1.5 and counts.expected(1, 2) == 9.1
  expect Counts.new(2, 2).expected(0, 1) == 0.0
}

test "an excess is exact even when the counts' products don't fit in an Int" {
  huge = 1_000_000_000_000
  expect counts_of([[huge, 3 * huge], [7 * huge, 21 * huge]]).excess(1, 1) == 0.0
  expect counts_of([[huge, huge - 1], [huge + 1, huge]]).excess(0, 0) > 0.0
}
