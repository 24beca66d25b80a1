import random
import ./fisher
import ./helpers { Few, agree, corner_of, counts_of, drawn_strata }

const plenty = 10_000_000

test "two small strata of three groups" {
  tables = [counts_of([[3, 0], [1, 2], [0, 3]]), counts_of([[2, 0], [1, 1], [0, 2]])]
  expect agree(p_value(tables, plenty), 1.0 / 70.0)
}

test "one stratum gives Fisher's p-value" (cells: [[Few; 4]; 4]) {
  (height, width) = each((2, 4), (3, 2), (3, 3))
  counts = corner_of(cells, height, width)
  expect agree(p_value([counts], plenty), fisher.p_value(counts, plenty))
}

test "it pays for each cell that it fills in, and each table that it adds or stores" {
  // Each stratum has 2 tables of 4 cells. They make 2 sums, and then 4 of which 3 differ.
  pairs = List.filled(2, counts_of([[1, 0], [0, 0], [0, 1]]))
  needed = 2 * 2 * 4 + (2 * 2 + 2 + 4) + (2 * 2 + 2 + 3) * storage_steps
  expect agree(p_value(pairs, needed), 0.5)
  expect p_value(pairs, needed - 1) fails OverBudget {}
}

test "it gives up on huge counts, and on very many strata" {
  huge = counts_of(List.filled(20, List<Size>.filled(20, 1_000_000_000)))
  expect p_value([huge, huge], 100_000) fails OverBudget {}
  triple = counts_of([[1, 0, 0], [0, 1, 0], [0, 0, 1]])
  expect p_value(List.filled(5_000, triple), 100_000) fails OverBudget {}
}

test "it agrees with shuffling each stratum's records in every way" {
  var rng = random.new(1)
  for _ in 0..300 {
    tables = drawn_strata(edit rng, 2 + rng.below(3), 2 + rng.below(3), most_records: 5)
    expect agree(p_value(tables, plenty), p_by_shuffling(tables))
  }
}

test "a table that takes several words is summed correctly" {
  // A stratum with one row can't vary, but it widens its cells' digits.
  fixed = counts_of([List<Size>.filled(4, 1_000_000_000), [0, 0, 0, 0], [0, 0, 0, 0]])
  var rng = random.new(2)
  for _ in 0..100 {
    tables = drawn_strata(edit rng, 3, 4, most_records: 5)
    expect Packing.of(tables + [fixed]).word_count > 1
    expect agree(p_value(tables + [fixed], plenty), p_by_shuffling(tables))
  }
}

// Counts the orders of the records' columns that give each summed table, so ties are exact.
fn p_by_shuffling(tables: [Counts]) -> F64 {
  width = tables[0].width()
  var observed = List.filled(tables[0].height() * width, 0)
  var ways = Map.of_pairs([(observed, 1)])
  for counts in tables {
    var rows = List<Int>(), columns = List<Int>(), next = Map<List<Int>, Int>()
    for cell in 0..observed.size {
      count = counts.cells[cell / width][cell % width]
      observed[cell] += count
      rows.grow_by(count, cell / width)
      columns.grow_by(count, cell % width)
    }

    for order in orders_of(columns) {
      for before, count in ways {
        var after = copy before
        for at, row in rows { after[row * width + order[at]] += 1 }
        next.get_or_insert(after, 0) += count
      }
    }

    ways = next
  }

  limit = ways.get(observed) else panic("the records' own order is one of them")
  F64(ways.values().filter(count => count <= limit).sum()) / F64(ways.values().sum())
}

fn orders_of(items: [Int]) -> List<List<Int>> {
  if items.is_empty() { return [[]] }
  var orders = List<List<Int>>()
  for rest in orders_of(items[1..]) {
    for at in 0..=rest.size { orders.push(rest[..at] + [items[0]] + rest[at..]) }
  }

  orders
}
