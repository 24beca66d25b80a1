import ./helpers { counts_of }

test "the least sum may be in any two rows, and one that equals the minimum isn't small" {
  shift = each(0..3)
  strata: List<List<List<Size>>> = [[[80, 20], [8, 2], [40, 10]], [[2, 8], [20, 80], [10, 40]]]
  tables = strata.map(rows => counts_of(List.filled_by(3, r => rows[(r + shift) % 3])))
  expect expect_enough(tables, 3, 2, 4) and not expect_enough(tables, 3, 2, 5)
}

test "rows or columns that never share a stratum aren't compared" {
  tall = [counts_of([[9, 9], [9, 9], [0, 0]]), counts_of([[0, 0], [9, 9], [9, 9]])]
  wide = [counts_of([[9, 9, 0], [9, 9, 0]]), counts_of([[0, 9, 9], [0, 9, 9]])]
  expect expect_enough(tall, 3, 2, 9) and expect_enough(wide, 2, 3, 9)
  expect not expect_enough(wide + [counts_of([[1, 0, 0], [0, 0, 1]])], 2, 3, 1)
}
