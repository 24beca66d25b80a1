import random
import ./helpers { agree, counts_of, drawn_strata, tables_of }
import ./hypergeometric { Draw }
import ./strata_order { informative_in_order }
import ../tests/studies { berkeley }

fn tested(tables: [Counts], options: Options = Options {}) -> Test {
  test_strata(informative_in_order(tables), options)
}

// Rabbits that were cured or died, by the delay before penicillin, at five doses (R's manual).
fn rabbits() -> List<Counts> {
  [
    counts_of([[0, 6], [0, 5]]),
    counts_of([[3, 3], [0, 6]]),
    counts_of([[6, 0], [2, 4]]),
    counts_of([[5, 1], [6, 0]]),
    counts_of([[2, 0], [5, 0]]),
  ]
}

test "Berkeley's admissions show no association within departments" {
  test = tested(tables_of(berkeley))
  expect test.method == :chi_square and test.degrees_of_freedom == 1
  expect test.statistic.to_fixed(4) == "1.5246" and test.p_value.to_fixed(4) == "0.2169"
}

test "small strata get the exact test, or a rough one over budget" {
  exact = tested(rabbits())
  expect exact.method == :exact and exact.p_value.to_fixed(5) == "0.03994"
  rough = tested(rabbits(), Options { exact_budget: 10 })
  expect rough.method == :rough_chi_square and rough.statistic.to_fixed(3) == "5.657"
}

test "the exact test pays for each pair of a total so far and a stratum's outcome" {
  // Three doses are informative, with 4, 2 and 5 outcomes in the order that they're pooled.
  needed = 4 + 4 * 2 + 5 * 5
  expect tested(rabbits(), Options { exact_budget: needed }).method == :exact
  expect tested(rabbits(), Options { exact_budget: needed - 1 }).method == :rough_chi_square
}

test "a pooled expected count of exactly 5 isn't small, though it's a sum of thirds" {
  triple = counts_of([[1, 0], [0, 2]])
  expect tested(List.filled(15, triple)).method == :chi_square
  expect tested(List.filled(14, triple)).method == :exact
}

test "a small expected count calls for the exact test, whichever cell it's in" {
  counts = each(
    counts_of([[2, 8], [8, 82]]),
    counts_of([[8, 2], [82, 8]]),
    counts_of([[8, 82], [2, 8]]),
    counts_of([[82, 8], [8, 2]]),
  )

  expect tested(List.filled(4, counts)).method == :exact
  expect tested(List.filled(5, counts)).method == :chi_square
}

// The floor is the least variance that one table can have if none of its expected counts is small.
test "chi-square is never trusted with a total that hardly varies, however the strata lean" {
  var rng = random.new(1), trusted = 0
  for _ in 0..2_000 {
    tables = List.filled_by(1 + rng.below(4), _ => lopsided_table(edit rng))
    min_expected = 1 + rng.below(8)
    if informative_in_order(tables).is_empty() { continue }
    if tested(tables, Options { min_expected }).method != :chi_square { continue }
    expect tables.sum(counts => first_cell_variance(counts)) >= F64(min_expected) / 4.0
    trusted += 1
  }

  expect trusted >= 200
}

fn lopsided_table(edit rng: random.Rng) -> Counts {
  counts_of(List.filled_by(2, _ => {
    List<Size>.filled_by(2, _ => rng.below(if rng.below(4) == 0 { 500 } else { 8 }))
  }))
}

fn first_cell_variance(counts: Counts) -> F64 {
  [marked, unmarked] = counts.row_totals else panic("the table has two rows")
  draw = Draw { marked, unmarked, drawn: counts.column_totals[0] }
  var variance = 0.0
  for hits in draw.fewest()..=draw.most() {
    variance += draw.ln_chance(hits).exp() * (F64(hits) - counts.expected(0, 0)).powi(2)
  }

  variance
}

test "the caller chooses what counts as small within strata" {
  even = [counts_of([[7, 3], [3, 7]]), counts_of([[3, 1], [1, 3]])]
  expect tested(even, Options { min_expected: 7 }).method == :chi_square
  expect tested(even, Options { min_expected: 8 }).method == :exact
  expect tested(rabbits(), Options { min_expected: 0 }).method == :chi_square
}

test "matched pairs get McNemar's test, and the sign test when few disagree" {
  (first, second) = (counts_of([[1, 0], [0, 1]]), counts_of([[0, 1], [1, 0]]))
  alike = List.filled(50, counts_of([[1, 0], [1, 0]]))
  many = tested(List.filled(9, first) + [second] + alike)
  expect many.method == :chi_square and agree(many.statistic, 6.4)
  few = tested(List.filled(8, first) + [second] + alike)
  expect few.method == :exact and agree(few.p_value, 20.0 / 512.0)
  expect informative_in_order(alike).is_empty()
}

// The reference was worked out with exact fractions.
test "Berkeley's admissions can be tested exactly too" {
  test = tested(tables_of(berkeley), Options { min_expected: 10_000 })
  expect test.method == :exact and agree(test.p_value, 0.22776252679820602)
}

test "totals tie if their chances are within one part in ten million, and not otherwise" {
  n = 1_000_000_000
  (extra, reference) = each((20, "0.1250"), (30, "0.0625"))
  expect tested([counts_of([[n - 4, 4], [n + extra, 0]])]).p_value.to_fixed(4) == reference
}

test "two-by-two strata get the same test inside a larger table" {
  var rng = random.new(2)
  for _ in 0..200 {
    tables = drawn_strata(edit rng, 2, 2, most_records: 25)
    padded = tables.map(counts => counts_of([counts.cells[0], [0, 0], counts.cells[1]]))
    (small, large) = (tested(tables), tested(padded))
    expect large.method == small.method and large.degrees_of_freedom == 1
    expect large.statistic.is_near(small.statistic, 1e-9) and agree(large.p_value, small.p_value)
  }
}
