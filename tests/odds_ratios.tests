// Which tables have an odds ratio, and the intervals around them.

import crosstab { OddsRatio, Options }
import ./answers { answers_of }
import ./samples { by_site, whole }
import ./studies { kidney_stones }

test "only a two-by-two table has an odds ratio, whose interval follows the significance" {
  expect whole([[10, 20, 1], [5, 40, 1]]).odds_ratio is none
  expect whole([[10, 20], [5, 40]]).odds_ratio?.interval?.low.to_fixed(3) == "1.205"
  strict = whole([[10, 20], [5, 40]], Options { significance: 0.01 })
  expect strict.odds_ratio?.interval?.low.to_fixed(3) == "0.826"
}

fn ends_of(ratio: OddsRatio?) -> Text {
  range = ratio?.interval else return "none"
  "{range.low.to_fixed(4)} to {range.high.to_fixed(4)}"
}

// The references were worked out with mpmath.
test "every interval follows the significance" {
  report = by_site(kidney_stones, Options { significance: 0.01 })
  expect ends_of(report.odds_ratio) == "0.4575 to 1.2242"
  expect report.strata.map(layer => ends_of(layer.odds_ratio))
    == ["0.6360 to 6.7820", "0.6001 to 2.5176"]
  expect ends_of(report.pooled?.odds_ratio) == "0.7932 to 2.6391"
}

test "an interval can leave out 1 beside an exact test that finds no evidence" {
  report = crosstab.analyze(
    answers_of([[[5, 1], [1, 5]]]),
    one => Char("ab"[one.group]),
    one => Char("wx"[one.choice]),
  )

  expect report.warnings.is_empty()
  expect "{report}".ends_with("""

    Verdict: no evidence of an association (exact test, p = 0.0801)
    Odds ratio of w, for a against b: 25.0 (1.20 to 521)
    """)
}
