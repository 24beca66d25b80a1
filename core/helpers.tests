// Makes and compares tables, for the tests of the modules in this folder.

import random
import ./counts { Counts }
import ../tests/studies { Grid }

pub fn counts_of(cells: [List<Size>]) -> Counts {
  var counts = Counts.new(cells.size, cells[0].size)
  for r, row in cells {
    for c, count in row { counts.add(r, c, count) }
  }

  counts
}

pub fn tables_of(strata: [Grid]) -> List<Counts> { strata.map(cells => counts_of(cells)) }

// Whether two numbers agree to nine digits.
pub fn agree(found: F64, reference: F64) -> Bool {
  found.is_near(reference, reference.abs() * 1e-9)
}

pub type Few = Int where 0 <= it <= 3

// Makes a table from the top left corner of generated counts.
pub fn corner_of(cells: [[Few; 4]; 4], height: Size, width: Size) -> Counts {
  counts_of(List.filled_by(height, r => List<Size>.filled_by(width, c => cells[r][c])))
}

// Makes up to four small tables that each have two rows and two columns, and often lack others.
pub fn drawn_strata(
  edit rng: random.Rng,
  height: Size,
  width: Size,
  most_records: Size,
) -> List<Counts> {
  List.filled_by(1 + rng.below(4), _ => {
    var counts = Counts.new(height, width)
    (row, column) = (rng.below(height), rng.below(width))
    counts.add(row, column, 1)
    counts.add(
      (row + 1 + rng.below(height - 1)) % height,
      (column + 1 + rng.below(width - 1)) % width,
      1,
    )
    for _ in 0..rng.below(most_records - 1) { counts.add(rng.below(height), rng.below(width), 1) }
    counts
  })
}

pub fn choose(size: Int, chosen: Int) -> Int {
  if chosen == 0 { 1 } else { choose(size - 1, chosen - 1) * size / chosen }
}
