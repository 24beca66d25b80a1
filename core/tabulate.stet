// Counts records by their categories.

import ./counts { Counts }

// The categories name the positions in the tables, and each has at least one record.
pub data Tabulation<Row: Key, Column: Key, Stratum: Key> {
  rows: List<Row>,
  columns: List<Column>,
  strata: List<Stratum>,
  whole: Counts,
  // One table for each stratum, with the same rows and columns as the whole.
  tables: List<Counts>,
}

// Counts each record that has all three categories.
pub fn tabulate<Record: Any, Row: Key + Copy + Shown, Column: Key + Copy + Shown, Stratum: Key + Copy + Shown>(
  records: [Record],
  cell_of: pure fn(Record) -> (Row, Column, Stratum)?,
) -> Tabulation<Row, Column, Stratum> {
  claim result.adds_up()
  claim result.has_no_empty_category()
  claim result.whole.total == records.count(record => cell_of(record) is not none)
  claim every s, stratum in result.strata {
    every r, row in result.rows {
      every c, column in result.columns {
        result.tables[s].cells[r][c]
          == records.count(record => cell_of(record) == (row, column, stratum))
      }
    }
  }

  lay_out(tally(records, cell_of))
}

// No category is listed twice, and the strata's tables add up to the whole table, cell by cell.
pub spec fn Tabulation.adds_up(self) -> Bool {
  has_no_repeats(@rows)
    and has_no_repeats(@columns)
    and has_no_repeats(@strata)
    and @whole.has_shape(@rows.size, @columns.size)
    and @tables.size == @strata.size
    and (every counts in @tables { counts.has_shape(@rows.size, @columns.size) })
    and @whole.total == @tables.sum(counts => counts.total)
    and every r in 0..@rows.size {
      every c in 0..@columns.size {
        @whole.count_at(r, c) == @tables.sum(counts => counts.count_at(r, c))
      }
    }
}

pub spec fn Tabulation.has_no_empty_category(self) -> Bool {
  @whole.has_no_empty_margin() and every counts in @tables { counts.total > 0 }
}

pub spec fn has_no_repeats<Label: Exact + Equal>(labels: [Label]) -> Bool {
  every i in 0..labels.size {
    every j in 0..i { labels[i] != labels[j] }
  }
}

fn tally<Record: Any, Categories: Key + Copy>(
  records: [Record],
  cell_of: pure fn(Record) -> Categories?,
) -> Map<Categories, Size> {
  claim result.values().sum() == records.count(record => cell_of(record) is not none)
  claim every _, count in result { count > 0 }
  claim every cell: Categories {
    (result.get(cell) else 0) == records.count(record => cell_of(record) == cell)
  }

  var tallies = Map<Categories, Size>()
  for record in records {
    if cell_of(record) is some(cell) { tallies.get_or_insert(cell, 0) += 1 }
  }

  tallies
}

fn lay_out<Row: Key + Copy + Shown, Column: Key + Copy + Shown, Stratum: Key + Copy + Shown>(
  tallies: Map<(Row, Column, Stratum), Size>,
) -> Tabulation<Row, Column, Stratum> {
  proved require every _, count in tallies { count > 0 }
  claim result.adds_up()
  claim result.has_no_empty_category()
  claim result.whole.total == tallies.values().sum()
  claim every s, stratum in result.strata {
    every r, row in result.rows {
      every c, column in result.columns {
        result.tables[s].cells[r][c] == (tallies.get((row, column, stratum)) else 0)
      }
    }
  }

  rows = Axis.of(tallies.map((cell, _) => cell.0))
  columns = Axis.of(tallies.map((cell, _) => cell.1))
  strata = Axis.of(tallies.map((cell, _) => cell.2))
  var whole = Counts.new(rows.labels.size, columns.labels.size)
  var tables = List.filled(strata.labels.size, whole)
  for (row, column, stratum), count in tallies {
    invariant every i in 0..strata.labels.size {
      every j in 0..rows.labels.size {
        every k in 0..columns.labels.size {
          cell = (rows.labels[j], columns.labels[k], strata.labels[i])
          tables[i].count_at(j, k) == if _rest.has(cell) { 0 } else { tallies.get(cell) else 0 }
        }
      }
    }

    invariant every cell, _ in tallies {
      _rest.has(cell)
        or (whole.row_totals[rows.position(cell.0)] > 0
          and whole.column_totals[columns.position(cell.1)] > 0
          and tables[strata.position(cell.2)].total > 0)
    }

    r = rows.position(row)
    c = columns.position(column)
    whole.add(r, c, count)
    tables[strata.position(stratum)].add(r, c, count)
  }

  Tabulation { rows: rows.labels, columns: columns.labels, strata: strata.labels, whole, tables }
}

// The distinct categories along one side of a table.
type Axis<Label: Key> { labels: List<Label>, positions: Map<Label, Size> }
  claim every at, label in @labels { @positions.get(label) == at }
  claim every label, at in @positions { at < @labels.size and @labels[at] == label }

fn Axis.of<Label: Key + Copy + Shown>(seen: [Label]) -> Axis<Label> {
  claim every label in result.labels { seen.has(label) }
  claim every label in seen { result.positions.has(label) }

  var labels = List<Label>(), positions = Map<Label, Size>()
  for label in in_printed_order(Set.of(seen).keys()) {
    if positions.has(label) { continue }  // The Set has no repeats, but this shows the prover so.
    positions[label] = labels.size
    labels.push(label)
  }

  Axis { labels, positions }
}

fn Axis.position(self, label: Label) -> Size {
  @positions.get(label) else panic("an axis has every category that was seen")
}

// Sorts categories by how they print, since a variant has no order of its own. If they were left in
// the order that they were seen, shuffling the records could turn an odds ratio upside down.
fn in_printed_order<Label: Key + Copy + Shown>(labels: [Label]) -> List<Label> {
  claim every label in result { labels.has(label) }
  claim every label in labels { result.has(label) }

  var keyed = labels.map(label => (sort_key("{label}"), label))
  keyed.sort_with((a, b) => a.0 < b.0)
  keyed.map(((_, label)) => label)
}

// Numbers come first, by their value, so that 9 is before 10.
fn sort_key(printed: Str) -> (u64, i128, Text) {
  value = printed.to_float() else return (F64.infinity().ordered_bits(), 0, printed)

  // Long Ints or Decimals can round to the same float, and then their digits tell them apart.
  digits = i128.parse(printed.replace(".", "")) catch _ { 0 }
  (value.ordered_bits(), digits, printed)
}
