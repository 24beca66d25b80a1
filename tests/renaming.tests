// The strata's names should decide only how they're listed.

import ./samples { by_site }

// test/large.stet tries all 24 ways to number them, which would be slow here.
test "four sites get the same exact test, numbered up or down" {
  set_time_limit(120s)
  sites: List<List<List<Int>>> = [
    [[6, 2, 4, 4], [2, 11, 5, 4], [2, 3, 6, 1]],
    [[2, 0, 1, 0], [0, 0, 0, 1], [0, 0, 0, 0]],
    [[1, 0, 0, 1], [0, 0, 0, 0], [0, 0, 1, 1]],
    [[0, 1, 0, 0], [1, 1, 0, 0], [0, 0, 1, 0]],
  ]

  report = by_site(each(sites, sites.reversed()))
  expect report.pooled?.test.method == :exact
  expect report.pooled?.test.p_value.to_fixed(7) == "0.0789088"
  expect report.warnings == [:explained_by_strata]
}
