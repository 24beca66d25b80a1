import ./helpers { Few, agree, corner_of, counts_of, tables_of }
import ../tests/studies { berkeley }

test "the normal spread matches its tables" {
  expect agree(normal_spread(0.05), 1.959963984540054)
  expect agree(normal_spread(0.001), 3.290526731491895)
  expect agree(normal_spread(1e-20), 9.33604484923406)
}

test "one table gets the plain odds ratio and Woolf's interval" {
  ratio = odds_ratio([counts_of([[10, 20], [5, 40]])], 2.0) else panic("no margin is empty")
  factor = (2.0 * (1.0 / 10.0 + 1.0 / 20.0 + 1.0 / 5.0 + 1.0 / 40.0).sqrt()).exp()
  expect agree(ratio.estimate, 4.0)
  expect ratio.interval is some(range)
    and agree(range.low, 4.0 / factor)
    and agree(range.high, 4.0 * factor)
}

test "Berkeley's admissions pool as they do in R" {
  ratio = odds_ratio(tables_of(berkeley), normal_spread(0.05)) else panic("no margin is empty")
  range = ratio.interval else panic("no cell is empty")
  expect [range.low, ratio.estimate, range.high].map(x => x.to_fixed(6))
    == ["0.771907", "0.904697", "1.060330"]
}

test "empty cells give 0, infinity or no ratio" {
  expect odds_ratio([counts_of([[0, 2], [3, 4]])], 2.0)
    == OddsRatio { estimate: 0.0, interval: none }
  expect odds_ratio([counts_of([[1, 0], [3, 4]])], 2.0)?.estimate == F64.infinity()
  expect odds_ratio([counts_of([[0, 0], [3, 4]]), Counts.new(2, 2)], 2.0) is none
}

test "a pooled ratio lies among its strata's ratios, and inside its interval" (
  strata: List<[[Few; 4]; 4]>,
) {
  tables = strata.map(cells => corner_of(cells, 2, 2))
  singles = tables.filter_map(counts => odds_ratio([counts], 2.0)?.estimate)
  pooled = odds_ratio(tables, 2.0)
  expect (pooled is none) == singles.is_empty()
  ratio = pooled else return
  expect singles.any(single => single <= ratio.estimate * (1.0 + 1e-12))
  expect singles.any(single => single >= ratio.estimate * (1.0 - 1e-12))
  if ratio.interval is some(range) { expect range.low < ratio.estimate < range.high }
}
