// Checks that a report on very many small strata takes seconds, and prints how long each took.
import crosstab { Options, Report }
import random
import ../tests/answers { Answer }
import ./timing { check, timed }

// How the records of one site get their groups, or their choices.
type Spread = at_random | all_in_one | in_a_fixed_pair

data Side { size: Size, spread: Spread }

fn Side.draw(self, edit rng: random.Rng, site: Size) -> Int {
  match @spread {
    :at_random => rng.below(@size)
    :all_in_one => site % @size
    :in_a_fixed_pair => (2 * site + rng.below(2)) % @size
  }
}

data Study { groups: Side, choices: Side, sites: Size, site_size: Size }

fn Study.run(self, options: Options = Options {}) -> Report<Int, Int, Int> {
  var rng = random.new(1)
  answers = List.filled_by(@sites * @site_size, at => {
    site = at / @site_size
    Answer { group: @groups.draw(edit rng, site), choice: @choices.draw(edit rng, site), site }
  })

  timed("{self}", answers, options, limit: 10s)
}

fn main() {
  fifty = Side { size: 50, spread: :at_random }
  _ = Study { groups: fifty, choices: fifty, sites: 50_000, site_size: 2 }.run()

  for (height, width) in [(50, 50), (200, 2), (20, 20)] {
    households = Study {
      groups: Side { size: height, spread: :all_in_one },
      choices: Side { size: width, spread: :at_random },
      sites: 50_000,
      site_size: 3,
    }

    check(households.run().warnings == [:untested_within_strata], "no household can be tested")
  }

  // No shape of table, or way to fill its strata, may be slow. Exact tests have their own budget.
  for (height, width) in [(50, 50), (200, 2), (2, 200), (20, 20)] {
    for of_groups in Spread.all {
      for of_choices in Spread.all {
        study = Study {
          groups: Side { size: height, spread: of_groups },
          choices: Side { size: width, spread: of_choices },
          sites: 30_000,
          site_size: 6,
        }

        _ = study.run(Options { exact_budget: 0 })
      }
    }
  }
}
