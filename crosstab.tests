// How one number prints. These are here since `rounded` is private, and tests/ can't see it.

test "a NaN, which only a bug could make, isn't printed as a real answer" {
  expect rounded(0.0 / 0.0) == "NaN" and rounded(F64.infinity()) == "infinite"
}

// The digits of a printed number, from the first that isn't 0 up to any exponent.
fn digits_of(printed: Str) -> Text {
  digits = printed.cut('e').0.replace(".", "")
  digits[digits.skip(0, "0")..]
}

test "a number of any size prints as the nearest with three digits, or else as a whole one" {
  for power in -310..=307 {
    for digits in [10_000, 10_049, 10_051, 43_249, 70_851, 99_949, 99_951, 99_999] {
      number = F64.from_decimal(digits, power - 4)
      nearest = F64.from_decimal((digits + 50) / 100, power - 2)
      printed = rounded(number)
      if power < -6 or power >= 9 {
        expect printed.to_float() == nearest and digits_of(printed).size == 3
        expect printed.find('.') == 1 and printed.find('e') == 4
        expect printed[5..].to_int() is some(exponent) and printed[5..] == "{exponent}"
      } else if nearest >= 1000.0 {
        expect printed.to_float() == number.round() and printed.parse_digits(10) is not none
      } else {
        expect printed.to_float() == nearest and digits_of(printed).size == 3
        expect not printed.has('e')
      }
    }
  }
}

test "the exponent starts just below a millionth and at a billion, and lasts to the last float" {
  expect rounded(1e-6) == "0.00000100" and rounded((1e-6).nextafter(0.0)) == "1.00e-6"
  expect rounded(1e9) == "1.00e9" and rounded((1e9).nextafter(0.0)) == "1000000000"
  expect rounded(0.0) == "0" and rounded(5e-324) == "4.94e-324"
  expect rounded(F64.max_value()) == "1.80e308"
}

test "a tie rounds up, and a float that's just short of one doesn't" {
  expect rounded(0.03125) == "0.0313" and rounded(999.5) == "1000"
  expect rounded(1.125e9) == "1.13e9" and rounded(9.995e9) == "1.00e10"
  expect rounded(9.995) == "9.99" and rounded((1.125e9).nextafter(0.0)) == "1.12e9"
}
