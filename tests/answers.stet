// The record that the tests and scripts count. This isn't a .tests file, so that the scripts in
// test/ can import it too.

import crosstab { Options, Report }
import ./studies { Grid }

pub data Answer { group: Int, choice: Int, site: Int }

// Makes one record for each count, where sites[site][group][choice] is a count.
pub fn answers_of(sites: [Grid]) -> List<Answer> {
  var answers = List<Answer>()
  for site, groups in sites {
    for group, choices in groups {
      for choice, count in choices { answers.grow_by(count, Answer { group, choice, site }) }
    }
  }

  answers
}

pub fn report_of(answers: [Answer], options: Options = Options {}) -> Report<Int, Int, Int> {
  crosstab.analyze_by_stratum(
    answers,
    one => one.group,
    one => one.choice,
    one => one.site,
    options,
  )
}
