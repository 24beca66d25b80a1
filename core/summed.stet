// The exact test within strata for tables of any size. It keeps the chance of every table that the
// strata so far can add up to, and adds one stratum at a time.

import ./budget { Budget, OverBudget }
import ./counts { Counts }
import ./hypergeometric { Draw }
import ./outcomes { sum_no_likelier }

// The extra steps that it costs to store a table, so that the budget limits memory as well as time.
const storage_steps = 4

// A table is packed into a few words, with each cell as a digit. A digit has room for the most that
// all the strata could put in its cell, so adding the words adds the tables.
data Packing { word_count: Size, digits: List<List<Digit>> }
data Digit { word: Size, unit: Int }

fn Packing.of(tables: [Counts]) -> Packing {
  (height, width) = (tables[0].height(), tables[0].width())

  // The margins determine the last row and column, so their units stay 0.
  var digits = List.filled(height, List.filled(width, Digit { word: 0, unit: 0 }))
  var next = Digit { word: 0, unit: 1 }
  for row in 0..height - 1 {
    for column in 0..width - 1 {
      base = 1 + tables.sum(counts => min(counts.row_totals[row], counts.column_totals[column]))
      if next.unit.checked_mul(base) is none { next = Digit { word: next.word + 1, unit: 1 } }
      digits[row][column] = next
      next.unit *= base
    }
  }

  Packing { word_count: next.word + 1, digits }
}

fn Packing.sum_of(self, tables: [Counts]) -> List<Int> {
  var words = List.filled(@word_count, 0)
  for row, digits in @digits {
    for column, digit in digits {
      words[digit.word] += digit.unit * tables.sum(counts => counts.cells[row][column])
    }
  }

  words
}

// The chance of each packed table.
type Chances = Map<List<Int>, F64>

// Returns the chance, given each table's margins, of a summed table that's no more likely than the
// observed one.
pub fn p_value(tables: [Counts], steps: Size) -> F64 fails OverBudget {
  require not tables.is_empty()

  // Every table that's listed or summed is paid for.
  claim if succeeds { add_chance.calls.size <= steps }
  claim if fails { add_chance.calls.size <= steps }

  packing = Packing.of(tables)
  var budget = Budget { steps }
  var chances: Chances = Map.of_pairs([(packing.sum_of([]), 1.0)])
  for counts in tables {
    chances = added(chances, outcomes_of(counts, packing, edit budget), edit budget)
  }

  observed = chances.get(packing.sum_of(tables)) else panic("each table has its own margins")
  sum_no_likelier(chances.values(), observed)
}

// Returns the chances of the sum of two independent tables.
fn added(so_far: Chances, outcomes: Chances, edit budget: Budget) -> Chances fails OverBudget {
  claim add_chance.calls.size + budget.steps <= old budget.steps

  var sums: Chances = Map(), words = List<Int>()
  for outcome, outcome_chance in outcomes {
    for before, chance in so_far {
      words.clear()
      for at, word in outcome { words.push(before[at] + word) }
      record(edit sums, words, chance * outcome_chance, edit budget)
    }
  }

  sums
}

fn record(edit chances: Chances, words: [Int], chance: F64, edit budget: Budget) fails OverBudget {
  require not words.is_empty()
  claim add_chance.calls.size + budget.steps <= old budget.steps

  budget.spend(words.size)
  if edit chances.get(words) is some(known) { return add_chance(edit known, chance) }
  budget.spend(storage_steps)
  add_chance(edit chances.get_or_insert(words, 0.0), chance)
}

// Different ways to reach a table exclude each other.
fn add_chance(edit total: F64, chance: F64) { total += chance }

// A table that's being filled in, down each column, and what's left of its margins.
data Partial { left_in_rows: List<Size>, left_in_columns: List<Size>, words: List<Int> }

// A cell that can have records, and where it's packed.
data Slot { row: Size, column: Size, digit: Digit }

// Returns the chance of each table that has these margins.
fn outcomes_of(counts: Counts, packing: Packing, edit budget: Budget) -> Chances fails OverBudget {
  claim add_chance.calls.size + budget.steps <= old budget.steps

  var slots = List<Slot>(), outcomes: Chances = Map()
  for column, in_column in counts.column_totals {
    for row, in_row in counts.row_totals {
      if in_row > 0 and in_column > 0 {
        slots.push(Slot { row, column, digit: packing.digits[row][column] })
      }
    }
  }

  var partial = Partial {
    left_in_rows: counts.row_totals,
    left_in_columns: counts.column_totals,
    words: List.filled(packing.word_count, 0),
  }

  partial.finish(slots, 0.0, edit outcomes, edit budget)
  outcomes
}

// Records each way to fill in the remaining slots, and then leaves the table as it was.
fn Partial.finish(
  edit self,
  slots: [Slot],
  ln_chance: F64,
  edit outcomes: Chances,
  edit budget: Budget,
) fails OverBudget {
  claim add_chance.calls.size + budget.steps <= old budget.steps
  decreases slots.size

  slot = slots.first() else return record(edit outcomes, @words, ln_chance.exp(), edit budget)
  draw = Draw {
    marked: @left_in_rows[slot.row],
    unmarked: @left_in_rows[slot.row + 1..].sum(),
    drawn: @left_in_columns[slot.column],
  }

  for count in draw.fewest()..draw.most() + 1 {
    budget.spend(1)
    @place(slot, count)

    // allow(deep-input): there's one level for each slot, and a pooled table has at most 400.
    @finish(slots[1..], ln_chance + draw.ln_chance(count), edit outcomes, edit budget)
    @place(slot, -count)
  }
}

fn Partial.place(edit self, slot: Slot, count: Int) {
  @left_in_rows[slot.row] -= count
  @left_in_columns[slot.column] -= count
  @words[slot.digit.word] += slot.digit.unit * count
}
