import ./helpers { berkeley, counts_of }

fn reversals_in(layers: [Counts]) -> List<Comparison> {
  var whole = Counts.new(layers[0].height(), layers[0].width())
  for layer in layers {
    for r, row in layer.cells {
      for c, count in row { whole.add(r, c, count) }
    }
  }

  reversals(whole, layers)
}

// Charig's treatments for small and large kidney stones. The first is better for each size.
fn kidney_stones() -> List<Counts> {
  [counts_of([[81, 6], [234, 36]]), counts_of([[192, 71], [55, 25]])]
}

const first_two_rows = Comparison { row: 0, other_row: 1, column: 0 }

test "the kidney stone paradox is found once" {
  expect reversals_in(kidney_stones()) == [first_two_rows]
}

test "a stratum with a tie or a missing row doesn't hide a reversal" {
  silent = each(counts_of([[1, 1], [2, 2]]), counts_of([[3, 1], [0, 0]]), Counts.new(2, 2))
  expect reversals_in(kidney_stones() + [silent]) == [first_two_rows]
}

test "it's no reversal if a stratum agrees with the whole, or none has an effect" {
  expect reversals_in(berkeley()).is_empty()
  expect reversals_in([counts_of([[90, 10], [9, 1]]), counts_of([[1, 9], [10, 90]])]).is_empty()
}

test "a third row doesn't hide a reversal between two others" {
  layers = [counts_of([[81, 6], [234, 36], [1, 99]]), counts_of([[192, 71], [55, 25], [1, 99]])]
  expect reversals_in(layers) == [first_two_rows]
}

test "a row can be reversed against all the others together" {
  layers = [counts_of([[9, 1], [80, 20], [0, 0]]), counts_of([[30, 70], [0, 0], [2, 8]])]
  expect reversals_in(layers).has(Comparison { row: 0, other_row: none, column: 0 })
}

test "a stratum's effect counts even if it's too slight for a float" {
  n = 1_000_000_000_000
  layers = [counts_of([[n, n - 1], [n + 1, n]]), counts_of([[0, n], [0, 0]])]
  expect reversals_in(layers) == [first_two_rows]
}
