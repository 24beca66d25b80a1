import ./helpers { Few, agree, corner_of, counts_of }

const plenty = 10_000_000

test "Fisher's tea taster" {
  expect agree(p_value(counts_of([[3, 1], [1, 3]]), plenty), 34.0 / 70.0)
}

test "job satisfaction and income, from R's manual" {
  job = counts_of([[1, 3, 10, 6], [2, 3, 10, 7], [1, 6, 14, 12], [0, 1, 9, 11]])
  expect p_value(job, plenty).to_fixed(4) == "0.7827"
}

test "larger tables agree with a separate program that uses exact fractions" {
  (counts, reference) = each(
    (counts_of([[1, 4, 0, 2], [0, 3, 3, 3], [3, 1, 0, 3], [0, 3, 3, 4]]), 0.17417931827359528),
    (counts_of([[3, 5, 3, 3, 7, 4, 0], [6, 1, 2, 4, 1, 5, 6]]), 0.01772220287087359),
    (counts_of([[8, 13, 14], [10, 3, 4], [4, 9, 14]]), 0.0381371072815738),
    (counts_of([[2, 5, 4, 4, 4], [3, 5, 1, 1, 4], [1, 0, 1, 4, 4]]), 0.3072615947572823),
    (counts_of([[29, 51, 65], [44, 73, 45]]), 0.008217927843627728),
  )

  expect agree(p_value(counts, plenty), reference)
}

test "a tie is found among a trillion records" {
  half = 500_000_000_000
  expect agree(p_value(counts_of([[half - 4, 4], [half, 0]]), plenty), 0.125)
  expect agree(p_value(counts_of([[half - 3, 3], [half - 1, 1]]), plenty), 0.625)
}

test "chances tie if they're within one part in ten million, and not otherwise" {
  // The opposite table is more likely than this one by 4 times `extra` parts in a billion.
  n = 1_000_000_000
  (extra, reference) = each((20, "0.1250"), (30, "0.0625"))
  expect p_value(counts_of([[n - 4, 4], [n + extra, 0]]), plenty).to_fixed(4) == reference
}

// The references come from listing the tables, with exact fractions.
test "paths that are almost equally likely are kept apart" {
  n = 10_000_000
  (counts, reference) = each(
    (counts_of([[2, 0, 1, 1], [n - 2, n + 3, n + 8, n + 20]]), 0.6249996484380588),
    (counts_of([[2, 1, 1, 0], [n - 2, n + 2, n + 8, n + 21]]), 0.39062486171928223),
    (counts_of([[1, 0, 0, 3], [n - 1, n + 3, n + 9, n + 18]]), 0.17187485703154967),
  )

  expect agree(p_value(counts, plenty), reference)
}

test "a tiny p-value keeps its digits" {
  // This is 2 divided by the number of ways to choose 100 from 200.
  expect agree(p_value(counts_of([[100, 0], [0, 100]]), plenty), 2.0 / 9.054851465610328e58)
}

test "the test gives up when its budget is spent" {
  tea = counts_of([[3, 1], [1, 3]])
  expect p_value(tea, 5) succeeds
  expect p_value(tea, 4) fails OverBudget {}
  huge = List<Size>.filled(30, 1_000_000_000)
  expect p_value(counts_of(List.filled(30, huge)), plenty) fails OverBudget {}
}

test "the test gives up on a small network that has too many paths" {
  counts =
    counts_of([List<Size>.filled_by(14, c => 1 + c), List<Size>.filled_by(14, c => 1 + c * 5 % 7)])
  var budget = Budget { steps: 10_000 }
  expect network(counts.row_totals.sorted(), counts.column_totals.sorted(), edit budget) succeeds
  expect p_value(counts, 10_000) fails OverBudget {}
  expect p_value(counts, plenty) succeeds
}

test "an edge costs a step for each row of the node that it builds, and one in the last stage" {
  // The three records of the first column go to three rows: 4 ways for the first row, and then
  // 4 + 3 + 2 + 1 for the second.
  var budget = Budget { steps: 100 }
  _ = network([5, 5, 5], [3, 12], edit budget)
  expect budget.steps == 100 - 4 * 3 - 10
}

test "it agrees with listing every table" (cells: [[Few; 4]; 4]) {
  (height, width) = each((2, 2), (2, 4), (3, 2), (3, 3), (4, 3))
  counts = corner_of(cells, height, width)
  expect agree(p_value(counts, plenty), p_by_listing(counts))
}

// A table's chance is inversely proportional to the product of its cells' factorials, so this
// finds ties exactly, by comparing those products.
fn p_by_listing(counts: Counts) -> F64 {
  var observed = 1
  for row in counts.cells {
    for count in row { observed *= factorial(count) }
  }

  var rows = copy counts.row_totals, columns = copy counts.column_totals, products = List<i128>()
  list_tables(edit rows, edit columns, 0, 1, edit products)
  var extreme = 0.0, all = 0.0
  for product in products {
    all += 1.0 / F64(product)
    if product >= observed { extreme += 1.0 / F64(product) }
  }

  extreme / all
}

fn list_tables(
  edit rows: [Size],
  edit columns: [Size],
  at: Int,
  product: i128,
  edit products: List<i128>,
) {
  if at == rows.size * columns.size { return products.push(product) }
  (r, c) = (at / columns.size, at % columns.size)
  for count in 0..=min(rows[r], columns[c]) {
    if c == columns.size - 1 and count != rows[r] { continue }
    rows[r] -= count
    columns[c] -= count
    list_tables(edit rows, edit columns, at + 1, product * factorial(count), edit products)
    rows[r] += count
    columns[c] += count
  }
}

fn factorial(n: Int) -> Int {
  if n == 0 { 1 } else { n * factorial(n - 1) }
}
