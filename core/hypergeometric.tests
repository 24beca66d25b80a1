import ./helpers { agree }

test "ln_choose agrees with mpmath to thirteen digits, on both sides of each switch of method" {
  (size, chosen, reference) = each(
    (10, 3, 4.787491742782046),
    (1_023, 500, 705.1399601759648),
    (1_024, 1, 6.931471805599453),
    (1_024, 99, 322.1845466894339),
    (1_024, 100, 324.4091702409583),
    (1_024, 1_020, 24.54196733013145),
    (1_000_000, 400_000, 673004.5538733582),
    (1_000_000_000_000, 3, 81.10130387855459),
  )

  expect ln_choose(size, chosen).is_near(reference, reference * 1e-13)
}

test "the chances of a draw add up to 1" (marked: u16, unmarked: u16, drawn: u8) {
  draw = Draw { marked, unmarked, drawn: min(Int(drawn), Int(marked) + unmarked) }
  var sum = 0.0
  for hits in draw.fewest()..=draw.most() { sum += draw.ln_chance(hits).exp() }
  expect agree(sum, 1.0)
}
