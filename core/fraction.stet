// Adds fractions exactly. In floats, fifteen thirds are under 5.
//
// There are two ways, each quick at its own job. `add_up_to_at_least` only compares the sum with a
// minimum, so it adds one fraction at a time, and usually stops after a few. `ExactSum` is for the
// sum's value, which takes them all, so it first groups them by denominator.

import big { Integer }

pub data Fraction { top: i128, bottom: Size } where top >= 0 and bottom > 0

// Whether the items' fractions reach the minimum. Each is only worked out if it's still needed.
pub fn add_up_to_at_least<Item: Any>(
  items: [Item],
  fraction_of: pure fn(Item) -> Fraction?,
  minimum: Size,
) -> Bool {
  claim result == sum_of(items.filter_map(fraction_of)).is_at_least(minimum)

  var top = Integer.from_int(0), bottom = Integer.from_int(1)
  for at, item in items {
    invariant bottom.value() > 0
    invariant top.value() * sum_of(items[..at].filter_map(fraction_of)).bottom
      == sum_of(items[..at].filter_map(fraction_of)).top * bottom.value()

    fraction = fraction_of(item) else continue

    // Most sums pass the minimum long before their end.
    if top.compare(bottom.mul_int(minimum)) >= 0 {
      proof never_shrinks(
        items.filter_map(fraction_of),
        items[..at].filter_map(fraction_of).size,
        minimum,
      )
      return true
    }

    // The common denominator only grows for a new one, which keeps a long sum quick.
    division =
      bottom.div_rem_floor(Integer.from_int(fraction.bottom)) else panic("no denominator is 0")
    if division.remainder.is_zero() {
      top = top.add(division.quotient.mul(Integer.from_i128(fraction.top)))
    } else {
      top = top.mul_int(fraction.bottom).add(bottom.mul(Integer.from_i128(fraction.top)))
      bottom = bottom.mul_int(fraction.bottom)
    }
  }

  top.compare(bottom.mul_int(minimum)) >= 0
}

// A sum of fractions that hasn't been rounded.
pub type ExactSum { top: Integer, bottom: Integer }

pub fn ExactSum.of(fractions: [Fraction]) -> ExactSum {
  // Even very many strata have few different sizes, so this leaves little to do in big numbers.
  var tops_by_bottom = Map<Size, i128>()
  for fraction in fractions {
    tops_by_bottom.get_or_insert(fraction.bottom, 0) += fraction.top
  }

  var top = Integer.from_int(0), bottom = Integer.from_int(1)
  for next_bottom, next_top in tops_by_bottom {
    top = top.mul_int(next_bottom).add(bottom.mul(Integer.from_i128(next_top)))
    bottom = bottom.mul_int(next_bottom)
  }

  ExactSum { top, bottom }
}

pub fn ExactSum.to_float(self) -> F64 {
  @top.divide_to_float(@bottom) else panic("no denominator is 0, and the sum fits in a float")
}

// Returns `whole` minus the sum, which is only rounded after the subtraction.
pub fn ExactSum.short_of(self, whole: Size) -> F64 {
  ExactSum { top: @bottom.mul_int(whole).sub(@top), bottom: @bottom }.to_float()
}

// What the claims mean by a sum. It never runs, and is kept apart from the code that it checks.
pub spec data SpecSum { top: Int, bottom: Int }

pub spec fn SpecSum.is_at_least(self, minimum: Int) -> Bool { @top >= minimum * @bottom }

pub spec fn sum_of(fractions: [Fraction]) -> SpecSum {
  claim result.bottom > 0

  last = fractions.last() else return SpecSum { top: 0, bottom: 1 }
  rest = sum_of(fractions[..fractions.size - 1])
  SpecSum {
    top: rest.top * last.bottom + last.top * rest.bottom,
    bottom: rest.bottom * last.bottom,
  }
}

proof fn never_shrinks(fractions: [Fraction], count: Int, minimum: Int) {
  require 0 <= count <= fractions.size, sum_of(fractions[..count]).is_at_least(minimum)
  claim sum_of(fractions).is_at_least(minimum)

  if count < fractions.size {
    never_shrinks(fractions[..fractions.size - 1], count, minimum)
  }
}
