fn reach(fractions: [Fraction], minimum: Size) -> Bool {
  add_up_to_at_least(fractions, fraction => fraction, minimum)
}

test "a sum is compared exactly, where floats would round it to the wrong side" {
  thirds = List.filled(15, Fraction { top: 1, bottom: 3 })
  expect reach(thirds, 5) and not reach(thirds[1..], 5)

  // These add up to 1 less one part in n times n + 1.
  n = 1_000_000_000_000
  nearly_one = [Fraction { top: n - 1, bottom: n }, Fraction { top: 1, bottom: n + 1 }]
  expect not reach(nearly_one, 1)
}

test "no fractions add up to 0" { expect reach([], 0) and not reach([], 1) }
