import ./counts { Counts }

pub fn counts_of(cells: [List<Size>]) -> Counts {
  var counts = Counts.new(cells.size, cells[0].size)
  for r, row in cells {
    for c, count in row { counts.add(r, c, count) }
  }

  counts
}

// Whether two numbers agree to nine digits.
pub fn agree(found: F64, reference: F64) -> Bool {
  found.is_near(reference, reference.abs() * 1e-9)
}

pub type Few = Int where 0 <= it <= 3

// Makes a table from the top left corner of generated counts.
pub fn corner_of(cells: [[Few; 4]; 4], height: Size, width: Size) -> Counts {
  counts_of(List.filled_by(height, r => List<Size>.filled_by(width, c => cells[r][c])))
}
