// Odds ratios of two-by-two tables.

import ./counts { Counts }

// The odds of the first column in the first row, divided by those in the second row.
pub data OddsRatio {
  // Empty cells can make this 0 or infinite. Nothing is added to them to hide that.
  estimate: F64,
  // A large-sample confidence interval, which is none if the estimate is 0 or infinite.
  interval: Interval?,
}

pub data Interval { low: F64, high: F64 }

// Returns the Mantel-Haenszel odds ratio, with an interval of `spread` standard errors on each side
// by Robins, Breslow and Greenland's variance. For one table, those are the plain odds ratio and
// Woolf's interval. This is none if every table has an empty row or column.
pub fn odds_ratio(tables: [Counts], spread: F64) -> OddsRatio? {
  require tables.all(counts => counts.is_two_by_two())

  // The letters are those of the 1986 paper.
  var sum_r = 0.0, sum_s = 0.0, sum_pr = 0.0, sum_mixed = 0.0, sum_qs = 0.0
  for counts in tables {
    if counts.total == 0 { continue }
    (a, b) = (F64(counts.cells[0][0]), F64(counts.cells[0][1]))
    (c, d) = (F64(counts.cells[1][0]), F64(counts.cells[1][1]))
    n = F64(counts.total)
    (p, q, r, s) = ((a + d) / n, (b + c) / n, a * d / n, b * c / n)
    sum_r += r
    sum_s += s
    sum_pr += p * r
    sum_mixed += p * s + q * r
    sum_qs += q * s
  }

  if sum_r == 0.0 and sum_s == 0.0 { return none }
  estimate = sum_r / sum_s
  if sum_r == 0.0 or sum_s == 0.0 { return OddsRatio { estimate, interval: none } }
  variance = (sum_pr / sum_r.powi(2) + sum_mixed / (sum_r * sum_s) + sum_qs / sum_s.powi(2)) / 2.0
  factor = (spread * variance.sqrt()).exp()
  OddsRatio { estimate, interval: Interval { low: estimate / factor, high: estimate * factor } }
}

// The number of standard errors beyond which a normal variable falls, on either side, with this
// chance. It's found by bisection, and the chance beyond 40 is less than any float.
pub fn normal_spread(chance: F64) -> F64 {
  var low = 0.0, high = 40.0
  for _ in 0..64 {
    middle = (low + high) / 2.0
    if (middle / 2.0.sqrt()).erfc() > chance { low = middle } else { high = middle }
  }

  high
}
