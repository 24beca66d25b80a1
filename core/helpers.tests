import ./counts { Counts }

pub fn counts_of(cells: [List<Size>]) -> Counts {
  var counts = Counts.new(cells.size, cells[0].size)
  for r, row in cells {
    for c, count in row { counts.add(r, c, count) }
  }

  counts
}
