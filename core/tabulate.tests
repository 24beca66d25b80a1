type Color = red | green | blue
type Visit = (Color, Bool, u8)

fn count_visits(visits: [Visit?]) -> Tabulation<Color, Bool, u8> {
  tabulate(visits, visit => visit)
}

test "records are counted in the whole table and in their stratum" {
  counted =
    count_visits([(:red, true, 10), none, (:blue, false, 9), (:red, true, 9), (:red, true, 9)])
  expect counted.rows == [:blue, :red] and counted.columns == [false, true]
  expect counted.strata == [9, 10]
  expect counted.whole.cells == [[1, 0], [0, 3]]
  expect counted.tables.map(counts => counts.cells) == [[[1, 0], [0, 2]], [[0, 0], [0, 1]]]
}

test "no records make an empty table" {
  counted = count_visits([none])
  expect counted.whole == Counts.new(0, 0) and counted.tables.is_empty()
}

test "numbers are sorted by value, and before words" {
  labels: List<Text> = ["b", "10", "", "-1.5", "9", "a", "09"]
  expect in_printed_order(labels) == ["-1.5", "09", "9", "10", "", "a", "b"]
}

test "categories that differ only in case have one order, however they arrive" {
  labels: List<Text> = ["a", "A"]
  expect in_printed_order(each(labels, labels.reversed())) == ["A", "a"]
}

test "the order of the records doesn't matter" (visits: List<Visit?>) {
  expect count_visits(visits) == count_visits(visits.reversed())
}

test "numbers that are the same as floats are still sorted by value" {
  labels: List<Int> = [9_999_999_999_999_999, 10_000_000_000_000_000]
  expect in_printed_order(labels) == labels
}

type Money = Decimal(2)

test "neighboring numbers of any size and sign are in order" {
  middle = each(-1, 1) * 10.pow(each(0..=18))
  numbers = List.filled_by(5, at => middle + at - 2)
  expect in_printed_order(numbers.reversed()) == numbers
  amounts = numbers.map(number => Money.units(number))
  expect in_printed_order(amounts.reversed()) == amounts
  wide = numbers.map(number => i128(middle) * middle.abs() + number)
  expect in_printed_order(wide.reversed()) == wide
}
