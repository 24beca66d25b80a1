test "a sum is compared exactly, where floats would round it to the wrong side" {
  thirds = List.filled(15, Fraction { top: 1, bottom: 3 })
  expect add_up_to_at_least(thirds, 5) and not add_up_to_at_least(thirds[1..], 5)

  // These add up to 1 less one part in n times n + 1.
  n = 1_000_000_000_000
  nearly_one = [Fraction { top: n - 1, bottom: n }, Fraction { top: 1, bottom: n + 1 }]
  expect not add_up_to_at_least(nearly_one, 1)
}

test "no fractions add up to 0" {
  expect add_up_to_at_least([], 0) and not add_up_to_at_least([], 1)
}
