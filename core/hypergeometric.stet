// The hypergeometric distribution, which a cell follows when the margins are fixed and the
// categories are independent.

import math { tau }

// A draw of `drawn` items without replacement, from `marked` items and `unmarked` others.
pub data Draw { marked: Size, unmarked: Size, drawn: Size } where drawn <= marked + unmarked

// The fewest and the most marked items that can be drawn.
pub fn Draw.fewest(self) -> Size { max(0, @drawn - @unmarked) }
pub fn Draw.most(self) -> Size { min(@marked, @drawn) }

// The logarithm of the chance of drawing exactly `hits` marked items.
pub fn Draw.ln_chance(self, hits: Size) -> F64 {
  require @fewest() <= hits <= @most()

  // The chance is the same if the marked and the drawn items trade places. Choosing by the more
  // lopsided split keeps the logarithms small, so that their difference keeps its digits.
  size = @marked + @unmarked
  (group, chosen) = if min(@drawn, size - @drawn) <= min(@marked, @unmarked) {
    (@marked, @drawn)
  } else {
    (@drawn, @marked)
  }

  ln_choose(group, hits) + ln_choose(size - group, chosen - hits) - ln_choose(size, chosen)
}

const ln_factorials: List<F64> = List.filled_by(1024, n => F64(n + 1).ln_gamma())

// The logarithm of the number of ways to choose `chosen` items from `size`.
fn ln_choose(size: Size, chosen: Size) -> F64 {
  require chosen <= size

  few = min(chosen, size - chosen)
  many = size - few
  if few == 0 { return 0.0 }
  if size < ln_factorials.size {
    return ln_factorials[size] - ln_factorials[many] - ln_factorials[few]
  }

  // Subtracting the logarithms of two huge factorials would lose the digits that tell whether two
  // tables tie. So this is Stirling's formula, with the large terms canceled beforehand.
  (n, k, m) = (F64(size), F64(few), F64(many))
  k * (n / k).ln()
    - m * (-k / n).log1p()
    + 0.5 * (n / (tau * k * m)).ln()
    + stirling_error(size)
    - stirling_error(few)
    - stirling_error(many)
}

// The amount by which Stirling's formula falls short of the logarithm of a factorial.
fn stirling_error(size: Size) -> F64 {
  n = F64(size)
  if size < 100 {
    return ln_factorials[size] - (n * n.ln() - n + 0.5 * (tau * n).ln())
  }

  (1.0 / 12.0 - (1.0 / 360.0 - 1.0 / (1260.0 * n * n)) / (n * n)) / n
}
