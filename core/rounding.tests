test "an amount within one part in a billion of the limit counts as equal to it" {
  amount = each(20.0 - 1e-8, 20.0, 20.0 + 1e-8)
  expect not is_clearly_below(amount, 20.0) and not is_clearly_above(amount, 20.0)
  expect is_at_most(amount, 20.0)
}

test "one that's further off doesn't" {
  expect is_clearly_below(20.0 - 3e-8, 20.0) and is_clearly_above(20.0 + 3e-8, 20.0)
  expect not is_at_most(20.0 + 3e-8, 20.0)
}
