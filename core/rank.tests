import random

test "a block that others add up to frees no cell" {
  blocks = [(0, 1), (1, 2), (0, 2), (0, 1)].map(rows => Block.new(rows, (0, 1), 2))
  expect free_cells(blocks, 6).size == 2 and free_cells([], 6).is_empty()
}

test "blocks that only cancel modulo 2 are independent" {
  blocks = [
    Block.new((0, 1), (0, 1), 4),
    Block.new((0, 1), (2, 3), 4),
    Block.new((0, 2), (0, 2), 4),
    Block.new((0, 2), (1, 3), 4),
    Block.new((1, 2), (0, 3), 4),
    Block.new((1, 2), (1, 2), 4),
  ]

  expect free_cells(blocks, 12).size == 6
}

test "the free cells are independent, and as many as the rank" {
  var rng = random.new(1)
  for _ in 0..300 {
    (height, width) = (2 + rng.below(6), 2 + rng.below(6))
    blocks = List.filled_by(rng.below(height * width), _ => {
      Block.new(drawn_pair(edit rng, height), drawn_pair(edit rng, width), width)
    })

    free = free_cells(blocks, height * width)
    expect free.size
      == rank_modulo_prime(blocks, List<Size>.filled_by(height * width, cell => cell))
    expect free.size == rank_modulo_prime(blocks, free)
  }
}

fn drawn_pair(edit rng: random.Rng, count: Size) -> (Size, Size) {
  second = 1 + rng.below(count - 1)
  (rng.below(second), second)
}

// Each move has length 2, so no determinant of up to 60 of them reaches this prime.
const prime = (1 << 61) - 1

fn rank_modulo_prime(blocks: [Block], cells: [Size]) -> Int {
  var moves = blocks.map(block => cells.map(cell => i128(block.move_at(cell)))), rank = 0
  for column in 0..cells.size {
    at = moves.find_where(move => move[column] != 0) else continue
    pivot = moves.remove(at)
    rank += 1
    moves = moves.map(move => {
      List.filled_by(cells.size, c => (move[c] * pivot[column] - pivot[c] * move[column]) % prime)
    })
  }

  rank
}
