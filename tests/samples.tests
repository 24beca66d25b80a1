// Makes tables of counts and reports on them, for the tests in this folder.

import crosstab { Options, Report }
import ./answers { answers_of, report_of }
import ./studies { Grid }

pub fn whole(groups: Grid, options: Options = Options {}) -> Report<Int, Int> {
  crosstab.analyze(answers_of([groups]), answer => answer.group, answer => answer.choice, options)
}

pub fn by_site(sites: [Grid], options: Options = Options {}) -> Report<Int, Int, Int> {
  report_of(answers_of(sites), options)
}

// The same report, with the groups named a, b and c, and the choices w, x and y.
pub fn lettered(sites: [Grid]) -> Report<Char, Char, Int> {
  crosstab.analyze_by_stratum(
    answers_of(sites),
    one => Char("abc"[one.group]),
    one => Char("wxy"[one.choice]),
    one => one.site,
  )
}

pub type Count = Int where 0 <= it <= 7

// Makes tables from the top left corners of generated counts.
pub fn corners_of(sites: [[[Count; 3]; 3]], height: Size, width: Size) -> List<Grid> {
  sites.map(site => List.filled_by(height, r => List<Size>.filled_by(width, c => site[r][c])))
}
