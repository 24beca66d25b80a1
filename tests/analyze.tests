// Which records are counted, and the whole table's test, verdict and cells.

import crosstab { Options }
import ./samples { whole }
import ./studies { party_by_gender }

type Drink = tea | coffee
data Order { city: Text, drink: Drink? }

test "categories can be of different types, and a record that lacks one is skipped" {
  orders = [
    Order { city: "York", drink: :tea },
    Order { city: "Rome", drink: :coffee },
    Order { city: "Oslo", drink: none },
    Order { city: "York", drink: :tea },
  ]

  report = crosstab.analyze(orders, order => order.city, order => order.drink)
  expect report.rows == ["Rome", "York"] and report.columns == [:coffee, :tea]
  expect report.counts.cells == [[1, 0], [0, 2]]
    and report.counts.total == 3
    and report.skipped == 1
  expect report.cell("York", :tea)?.observed == 2 and report.cell("Oslo", :tea) is none
}

test "a record without a stratum is left out of the whole table too" {
  report = crosstab.analyze_by_stratum(
    [1, 2, 3, 4],
    n => n % 2,
    n => n > 2,
    n => if n < 4 { some("a") } else { none },
  )
  expect report.skipped == 1 and report.counts.cells == [[1, 0], [1, 1]]
}

test "a large table gets the chi-square test, and names the cells most responsible" {
  report = whole(party_by_gender)
  expect report.verdict == :associated and report.warnings.is_empty()
  expect report.test is some(test)
    and test.method == :chi_square
    and test.p_value.is_near(2.954e-7, 1e-10)
  expect report.most_responsible.map(cell => (cell.row, cell.column)) == [(1, 2), (0, 2)]
  cell = report.most_responsible[0]
  expect cell.observed == 477 and cell.expected.to_fixed(2) == "411.32"
  expect cell.residual.to_fixed(2) == "5.32" and cell.contribution.to_fixed(2) == "10.49"
}

test "a small table gets the exact test, which here overrules chi-square" {
  report = whole([[3, 0], [0, 3]])
  expect report.test?.method == :exact
    and report.verdict == :no_evidence
    and report.warnings.is_empty()
  expect whole([[3, 0], [0, 3]], Options { min_expected: 0 }).verdict == :associated
}

test "an exact test that exceeds its budget leaves a warning" {
  report = whole([[3, 0], [0, 3]], Options { exact_budget: 3 })
  expect report.test?.method == :rough_chi_square and report.warnings == [:over_budget]
}

test "there's nothing to test without two rows and two columns" {
  report = each(whole([]), whole([[3, 4]]), whole([[3], [4]]), whole([[3, 0], [4, 0]]))
  expect report.verdict == :untestable and report.test is none
  expect report.most_responsible.is_empty() and report.warnings.is_empty()
}

test "a p-value of exactly 1 in 20 shows an association at 0.05" {
  expect whole([[1, 0], [0, 19]]).verdict == :associated
}
