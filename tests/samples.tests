import crosstab { Options, Report }

pub data Answer { group: Int, choice: Int, site: Int }

// Makes one record for each count, where sites[site][group][choice] is a count.
pub fn answers_of(sites: [List<List<Int>>]) -> List<Answer> {
  var answers = List<Answer>()
  for site, groups in sites {
    for group, choices in groups {
      for choice, count in choices { answers.grow_by(count, Answer { group, choice, site }) }
    }
  }

  answers
}

pub fn whole(groups: List<List<Int>>, options: Options = Options {}) -> Report<Int, Int> {
  crosstab.analyze(answers_of([groups]), answer => answer.group, answer => answer.choice, options)
}

pub fn by_site(sites: [List<List<Int>>], options: Options = Options {}) -> Report<Int, Int, Int> {
  answers = answers_of(sites)
  crosstab.analyze_by_stratum(
    answers,
    one => one.group,
    one => one.choice,
    one => one.site,
    options,
  )
}

// The same report, with the groups named a, b and c, and the choices w, x and y.
pub fn lettered(sites: [List<List<Int>>]) -> Report<Char, Char, Int> {
  crosstab.analyze_by_stratum(
    answers_of(sites),
    one => Char("abc"[one.group]),
    one => Char("wxy"[one.choice]),
    one => one.site,
  )
}
