// A table of counts with its margins. The fields can only be changed here, so they always agree.

pub type Counts {
  // The count in row r and column c is cells[r][c].
  pub readonly cells: List<List<Size>>,
  pub readonly row_totals: List<Size>,
  pub readonly column_totals: List<Size>,
  pub readonly total: Size,
}
  claim @cells.size == @row_totals.size and every row in @cells { row.size == @column_totals.size }
  claim every r, row in @cells { @row_totals[r] == row.sum() }
  claim every c, sum in @column_totals { sum == @cells.sum(row => row.get(c) else 0) }
  claim @total == @row_totals.sum() and @total == @column_totals.sum()

pub Counts is Equal

// Returns a table of zeros.
pub fn Counts.new(height: Size, width: Size) -> Counts {
  claim result.height() == height and result.width() == width and result.total == 0
  claim every row in result.cells {
    every count in row { count == 0 }
  }

  Counts {
    cells: List.filled(height, List<Size>.filled(width, 0)),
    row_totals: List<Size>.filled(height, 0),
    column_totals: List<Size>.filled(width, 0),
    total: 0,
  }
}

pub fn Counts.height(self) -> Size { @row_totals.size }
pub fn Counts.width(self) -> Size { @column_totals.size }
pub fn Counts.is_two_by_two(self) -> Bool { @height() == 2 and @width() == 2 }

// Counts `count` more records in one cell.
pub fn Counts.add(edit self, row: Size, column: Size, count: Size) {
  require row < @height() and column < @width()
  claim @height() == (old self).height() and @width() == (old self).width()
  claim @total == old @total + count
  claim every r in 0..@height() {
    every c in 0..@width() {
      @cells[r][c] == (old @cells)[r][c] + if r == row and c == column { count } else { 0 }
    }
  }

  @cells[row][column] += count
  @row_totals[row] += count
  @column_totals[column] += count
  @total += count
}

// The count that a cell would have on average if rows and columns were independent.
pub fn Counts.expected(self, row: Size, column: Size) -> F64 {
  if @total == 0 { return 0.0 }
  F64(@row_totals[row]) * F64(@column_totals[column]) / F64(@total)
}

// How many more records a cell has than expected. The subtraction is done on integers, so the sign
// is always right, and a cell that matches its expected count gives exactly 0.
pub fn Counts.excess(self, row: Size, column: Size) -> F64 {
  if @total == 0 { return 0.0 }
  scaled = i128(@cells[row][column]) * @total - i128(@row_totals[row]) * @column_totals[column]
  F64(scaled) / F64(@total)
}

pub spec fn Counts.has_shape(self, height: Int, width: Int) -> Bool {
  @row_totals.size == height and @column_totals.size == width
}

// Every row and column has a record, so no expected count is 0.
pub spec fn Counts.has_no_empty_margin(self) -> Bool {
  (every sum in @row_totals { sum > 0 }) and every sum in @column_totals { sum > 0 }
}

// A cell's count, which is 0 outside the table.
pub spec fn Counts.count_at(self, row: Int, column: Int) -> Int {
  if 0 <= row < @cells.size and 0 <= column < @cells[row].size { @cells[row][column] } else { 0 }
}
