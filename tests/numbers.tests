// Looks at the numbers themselves, since a printed report leaves many of them out.

import crosstab { OddsRatio, Options, Report, Significance, Test }
import ./samples { Count, by_site, corners_of }
import ./studies { Grid }

test "no number in a report is NaN or out of its range" (
  sites: [[[Count; 3]; 3]; 3],
  significance: Significance,
) {
  (height, width) = each((1, 1), (1, 3), (2, 1), (2, 2), (3, 3))
  options = Options { significance, exact_budget: each(0, 100_000) }
  expect is_in_range(by_site(corners_of(sites, height, width), options))
}

test "lopsided tables and extreme significance levels give no NaN either" {
  many = 200_000
  sites: List<Grid> = each(
    [[[many, 0], [0, 1]]],
    [[[many, 0], [0, many]]],
    [[[1, many], [0, 1]], [[many, 1], [1, 0]]],
    [[[1, 0], [0, 0]], [[0, 0], [0, 1]]],
    [[[many, 0], [0, many]], [[0, 1], [many, 0]]],
    [[[9, 0], [2, 7]], [[4, 3], [0, 8]]],
    [[[0, 9], [7, 2]], [[3, 4], [8, 0]]],
  )

  expect is_in_range(by_site(sites, Options { significance: each(1e-320, 1.0 - 1e-16) }))
}

// Every comparison here is false of a NaN.
fn is_in_range(report: Report<Int, Int, Int>) -> Bool {
  cells = report.rows.flat_map(row => report.columns.filter_map(column => report.cell(row, column)))
  (cells + report.most_responsible).all(cell => {
    0.0 < cell.expected < F64.infinity()
      and 0.0 <= cell.contribution < F64.infinity()
      and cell.residual.is_finite()
  })
    and [report.test, report.pooled?.test, report.pooled?.homogeneity].all(
      test => is_test_in_range(test)
    )
    and [report.odds_ratio, report.pooled?.odds_ratio].all(ratio => is_ratio_in_range(ratio))
    and report.strata.all(layer => is_ratio_in_range(layer.odds_ratio))
}

fn is_test_in_range(test: Test?) -> Bool {
  Test { p_value, statistic, .. } = test else return true
  0.0 <= p_value <= 1.0 and 0.0 <= statistic < F64.infinity()
}

fn is_ratio_in_range(ratio: OddsRatio?) -> Bool {
  OddsRatio { estimate, interval } = ratio else return true
  range = interval else return estimate == 0.0 or estimate == F64.infinity()
  0.0 <= range.low <= estimate <= range.high
}
