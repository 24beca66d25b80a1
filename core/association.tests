import ./helpers { agree, counts_of }

fn tested(cells: [List<Size>], options: Options = Options {}) -> Test {
  test_table(counts_of(cells), options) else panic("the table is testable")
}

test "an expected count of exactly 5 isn't small, even in a cell that's empty" {
  test = tested([[10, 0], [0, 10]])
  expect test.method == :chi_square and test.statistic == 20.0 and test.degrees_of_freedom == 1
  expect agree(test.p_value, 7.74421643104408e-6)
}

test "one expected count below 5 calls for the exact test" {
  test = tested([[10, 0], [0, 9]])
  expect test.method == :exact and agree(test.p_value, 1.0 / 92378.0)
  expect tested([[50, 50, 5], [50, 50, 4]]).method == :exact
}

test "the caller chooses what counts as small" {
  expect tested([[10, 0], [0, 10]], Options { min_expected: 6 }).method == :exact
  expect tested([[1, 0], [0, 1]], Options { min_expected: 0 }).method == :chi_square
}

test "over budget, the chi-square p-value is marked as rough" {
  test = tested([[3, 1], [1, 3]], Options { exact_budget: 0 })
  expect test.method == :rough_chi_square and agree(test.p_value, 0.157299207050285)
}

test "the verdict follows the significance level" {
  tea = tested([[4, 0], [0, 4]])
  expect verdict(tea, Options {}) == :associated
  expect verdict(tea, Options { significance: 0.01 }) == :no_evidence
  expect verdict(test_table(counts_of([[3, 4]]), Options {}), Options {}) == :untestable
}

test "a p-value that equals the significance level shows an association" {
  test = Test { ..tested([[4, 0], [0, 4]]), p_value: 0.05 }
  expect verdict(test, Options {}) == :associated
}
