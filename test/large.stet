// Runs large and awkward inputs through the package, and prints how long each took.
import random
import ../tests/answers { Answer, answers_of }
import ./timing { check, timed }
import ../tests/studies { four_sites }

fn drawn_answers(count: Size, groups: Size, choices: Size, sites: Size) -> List<Answer> {
  var rng = random.new(1)
  List.filled_by(count, _ => Answer {
    group: rng.below(groups),
    choice: rng.below(choices),
    site: rng.below(sites),
  })
}

fn check_numbering(numbers: [Int]) {
  answers = answers_of(four_sites).map(one => Answer { ..one, site: numbers[one.site] })
  report = timed("four sites numbered {numbers}", answers)
  check(
    report.pooled?.test.method == :exact
      and report.pooled?.test.p_value.to_fixed(7) == "0.0789088"
      and report.warnings == [:explained_by_strata],
    "every numbering gets the same exact test",
  )
}

fn main() {
  many = timed("5 million records", drawn_answers(5_000_000, 4, 5, 20))
  check(
    many.test?.method == :chi_square and many.warnings.is_empty(),
    "large counts need no warning",
  )

  rare = timed(
    "a rare choice",
    drawn_answers(1_000_000, 2, 1, 50) + List.filled(8, Answer { group: 0, choice: 1, site: 0 }),
  )
  check(
    rare.test?.method == :exact and rare.verdict == :associated,
    "a rare choice is tested exactly",
  )

  tiny = timed("200,000 strata", drawn_answers(1_000_000, 2, 2, 200_000))
  check(
    tiny.pooled?.odds_ratio is some(ratio) and ratio.estimate.is_near(1.0, 0.02),
    "tiny strata pool to about 1",
  )
  check(
    tiny.pooled?.homogeneity is some(test)
      and test.method == :rough_chi_square
      and 0.0 <= test.p_value <= 1.0,
    "their test of homogeneity is marked as rough",
  )

  survey = timed("10 by 10 in 1,000 strata", drawn_answers(1_000_000, 10, 10, 1_000))
  check(
    survey.pooled?.test.method == :chi_square and survey.pooled?.test.degrees_of_freedom == 81,
    "a large survey is tested within strata",
  )

  stray = timed(
    "the same, with a rare group",
    drawn_answers(1_000_000, 9, 10, 1_000) + [Answer { group: 9, choice: 0, site: 0 }],
  )
  check(stray.warnings.has(:pooled_over_budget), "its exact test within strata stops")

  largest = timed("20 by 20 in 1,000 strata", drawn_answers(1_000_000, 20, 20, 1_000))
  check(largest.pooled?.test.degrees_of_freedom == 361, "400 cells are tested within strata")

  scattered = timed("20 by 20 in tiny strata", drawn_answers(600, 20, 20, 400))
  check(scattered.warnings.has(:pooled_over_budget), "too many summed tables exceed the budget")

  sparse = timed("500 by 50, sparse", drawn_answers(50_000, 500, 50, 5))
  check(sparse.warnings.has(:over_budget), "a huge sparse table exceeds the budget")

  wide = timed("2 by 50,000", drawn_answers(100_000, 2, 50_000, 1))
  check(wide.warnings == [:over_budget, :untested_within_strata], "a wide table exceeds the budget")

  tangled = timed("2 by 60", drawn_answers(540, 2, 60, 1))
  check(
    tangled.warnings == [:over_budget, :pooled_over_budget],
    "a table with too many paths exceeds the budget",
  )

  hard = timed("2 by 30", drawn_answers(280, 2, 30, 1))
  check(hard.test?.method == :exact, "a long table of small counts fits the default budget")

  for digits in 0..4.pow(4) {
    numbers = [digits / 64, digits / 16 % 4, digits / 4 % 4, digits % 4]
    if Set.of(numbers).size == 4 { check_numbering(numbers) }
  }
}
