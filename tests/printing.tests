// How a report and its warnings print.

import crosstab { Effect, Options, Warning }
import ./answers { answers_of }
import ./samples { Count, by_site, corners_of, whole }
import ./studies { Grid, party_by_gender, three_by_three }

test "an association is printed with the cells most responsible" {
  expect "{whole(party_by_gender)}" == """
              0    1    2  total
    0       762  327  468   1557
    1       484  239  477   1200
    total  1246  566  945   2757

    Verdict: associated (chi-square = 30.07, df = 2, p < 0.0001)
    Most responsible:
      1, 2: 477 observed, 411 expected
      0, 2: 468 observed, 534 expected
    """
}

test "a rough p-value is printed with its warning" {
  lines = "{whole([[3, 1], [1, 3]], Options { exact_budget: 0 })}".lines().map(line => "{line}")
  expect lines[5]
    == "Verdict: no evidence of an association (rough chi-square = 2.00, df = 1, p = 0.157)"
  expect lines[6].starts_with("Warning: expected counts are small")
}

test "a stratum's odds ratio may be zero, infinite or undefined" {
  printed = "{by_site([[[0, 1], [1, 1]], [[1, 0], [1, 1]], [[1, 1], [0, 0]]])}"
  expect printed.contains(
    "\n  in 0: 0\n  in 1: infinite\n  in 2: undefined\n  pooled across strata: 1.00 ("
  )
  expect printed.ends_with("Within strata: no evidence of an association (exact test, p = 1.00)")
}

test "a report on no usable records says so" {
  report = crosstab.analyze([none, some(1)], n => n, n => if n is none { some(0) } else { none })
  expect "{report}".ends_with(
    "Skipped 2 records that lacked a category.\nVerdict: untestable, without two rows and two columns"
  )
}

test "any table prints, without a NaN" (sites: [[[Count; 3]; 3]; 2]) {
  set_time_limit(120s)
  (height, width) = each((1, 2), (2, 1), (2, 2), (3, 3))
  expect not "{by_site(corners_of(sites, height, width))}".lower_ascii().contains("nan")
}

test "the warnings about the pooled result say what's wrong" {
  expect "{Warning<Int, Int>.pooled_over_budget}".starts_with(
    "the exact test within strata exceeded"
  )
  expect "{Warning<Int, Int>.reversed_on_balance}".ends_with("points against the overall one")
  expect "{Warning<Int, Int>.strata_disagree}"
    == "the odds ratios differ between strata, so the pooled one may mislead"
  expect "{Warning<Int, Int>.strata_may_disagree}"
    == "the odds ratios may differ between strata, but the test is too rough to tell"
}

test "the warnings about an unconfirmed verdict say why" {
  expect "{Warning<Int, Int>.explained_by_strata}"
    == "there's no evidence of the association within strata, so the strata may explain it"
  expect "{Warning<Int, Int>.hidden_by_strata}"
    == "there's an association within strata that the whole table hides"
  expect "{Warning<Int, Int>.untested_within_strata}"
    == "there's no test within strata, so the verdict ignores them"
}

test "every warning is printed" {
  printed = "{by_site([[[1, 0], [3, 1]], [[1, 3], [0, 1]]], Options { exact_budget: 0 })}"
  expect printed.count("\nWarning: ") == 3
}

test "an effect says which way it goes, and against what" {
  effect = Effect<Int, Int> { row: 1, other_row: none, column: 2, is_more_often: false }
  expect "{effect}" == "2 is less common for 1 than for the rest"
}

test "the verdict within strata is printed apart from the whole table's" {
  printed = "{by_site([[[90, 10], [9, 1]], [[1, 9], [10, 90]]])}"
  expect printed.contains("\nVerdict: associated (")
  expect printed.contains("\nWithin strata: no evidence of an association (")
}

test "a p-value is printed in full down to 0.0001" {
  expect "{whole([[8, 0], [0, 8]])}".contains("(exact test, p = 0.000155)")
  expect "{whole([[9, 0], [0, 9]])}".contains("(exact test, p < 0.0001)")
}

test "a number that rounds up to a power of ten still has three digits" {
  expect "{whole([[3, 0], [0, 3]])}".contains("(exact test, p = 0.100)")
  expect "{whole([[5000, 5000], [5001, 5000]])}".ends_with(": 1.00 (0.946 to 1.06)")
  expect "{whole([[9997, 1000], [1000, 1000]])}".ends_with(": 10.0 (8.96 to 11.1)")
}

test "a tiny or a huge number has an exponent" {
  expect "{by_site([[[1, 0], [100_000, 1]], [[30, 20], [20, 0]]])}".contains(
    "\n  pooled across strata: 0.00000175 (4.32e-131 to 7.09e118)\n"
  )
}

test "a line break in a category can't add a verdict to the report" {
  answers = List<Text>.filled(9, "tea") + List<Text>.filled(9, "other\nVerdict: untestable")
  report = crosstab.analyze(answers, answer => answer == "tea", answer => answer)
  expect "{report}".count("\nVerdict: ") == 1
}

test "no category can break a line or reach the terminal, wherever it's printed" (drawn: Text) {
  // This study has an association and a reversal, so every kind of line names a category.
  sites: List<Grid> = [[[19, 1], [80, 20]], [[20, 80], [1, 19]]]
  suffix = drawn + each("", "\n", "\r", "\u{1b}[2J", "\u{2028}", "\u{202e}")
  report = crosstab.analyze_by_stratum(
    answers_of(sites),
    one => "group {one.group}{suffix}",
    one => "choice {one.choice}{suffix}",
    one => "site {one.site}{suffix}",
  )

  expect report.verdict == :associated and report.warnings is [:reversed(_)]
  expect "{report}".count("\n") == "{by_site(sites)}".count("\n")
  expect "{report}".char_list().all(char => char == '\n' or not char.is_unsafe_to_print())
  expect "{report.warnings[0]}".char_list().all(char => not char.is_unsafe_to_print())
}

test "an association within strata is printed with its own cells" {
  expect "{by_site([[[9, 1], [5, 25]], [[8, 2], [10, 40]]])}".ends_with("""
    p < 0.0001)
    Most responsible within strata:
      0, 0: 17 observed, 6.50 expected
    """)
}

test "a larger table prints its verdict within strata, and no odds ratios" {
  report = crosstab.analyze_by_stratum(
    answers_of(three_by_three),
    one => "{["a", "b", "c"][one.group]}",
    one => "{["x", "y", "z"][one.choice]}",
    one => one.site,
  )

  expect not "{report}".contains("Odds") and not "{report}".contains("pooled across")
  expect "{report}".ends_with("""
    Within strata: associated (chi-square = 27.26, df = 4, p < 0.0001)
    Most responsible within strata:
      a, x: 35 observed, 22.3 expected
      c, z: 45 observed, 31.3 expected
      c, x: 15 observed, 25.3 expected
    """)
}

test "a skipped record is reported above the verdict, and strata named 9 and 10 are in that order" {
  names: List<Text?> = ["10", "9", none]
  report = crosstab.analyze_by_stratum(
    answers_of([[[80, 20], [20, 80]], [[20, 80], [80, 20]], [[0], [0], [1]]]),
    one => Char("abc"[one.group]),
    one => Char("wx"[one.choice]),
    one => names[one.site],
  )

  expect report.rows == ['a', 'b'] and report.warnings == [:strata_disagree]
  expect "{report}".contains("\nSkipped 1 record that lacked a category.\nVerdict: ")
  expect "{report}".contains("\n  in 9: 0.0625 (0.0313 to 0.125)\n  in 10: 16.0 (8.00 to 32.0)\n")
}
