// Reports on tables of counts, for the tests in this folder.

import crosstab { Options, Report }
import ./answers { answers_of, report_of }
import ./studies { Grid }

pub fn whole(groups: Grid, options: Options = Options {}) -> Report<Int, Int> {
  crosstab.analyze(answers_of([groups]), answer => answer.group, answer => answer.choice, options)
}

pub fn by_site(sites: [Grid], options: Options = Options {}) -> Report<Int, Int, Int> {
  report_of(answers_of(sites), options)
}

// The same report, with the groups named a, b and c, and the choices w, x and y.
pub fn lettered(sites: [Grid]) -> Report<Char, Char, Int> {
  crosstab.analyze_by_stratum(
    answers_of(sites),
    one => Char("abc"[one.group]),
    one => Char("wxy"[one.choice]),
    one => one.site,
  )
}
