// Compares cells with what independence would predict, in the whole table and within strata.

part of crosstab

// Looks up any cell. This is none if no record that was used has that row, or none has that column.
pub fn Report.cell<Row: Key + Copy, Column: Key + Copy, Stratum: Key>(
  self,
  row: Row,
  column: Column,
) -> Cell<Row, Column>? {
  cell_at(@rows, @columns, @counts, try @rows.find(row), try @columns.find(column))
}

fn cell_at<Row: Key + Copy, Column: Key + Copy>(
  rows: [Row],
  columns: [Column],
  whole: Counts,
  r: Size,
  c: Size,
) -> Cell<Row, Column> {
  Cell {
    row: rows[r],
    column: columns[c],
    observed: whole.cells[r][c],
    expected: whole.expected(r, c),
    residual: chi_square.residual(whole, r, c),
    contribution: chi_square.contribution(whole, r, c),
  }
}

fn responsible_within_strata<Row: Key + Copy, Column: Key + Copy, Stratum: Key>(
  counted: Tabulation<Row, Column, Stratum>,
) -> List<Cell<Row, Column>> {
  Tabulation { rows, columns, whole, tables, .. } = counted
  departures =
    List.filled_by(rows.size, r => List.filled_by(columns.size, c => Departure.of(tables, r, c)))
  responsible =
    chi_square.largest_half(rows.size, columns.size, (r, c) => departures[r][c].contribution())
  responsible.map(((r, c)) => Cell {
    row: rows[r],
    column: columns[c],
    observed: whole.cells[r][c],
    expected: departures[r][c].expected,
    residual: departures[r][c].residual(),
    contribution: departures[r][c].contribution(),
  })
}
