// Fisher's exact test for a table of any size (the Fisher-Freeman-Halton test), by a variant of
// Mehta and Patel's network algorithm.
//
// A table is filled in one cell at a time, down each column. The rest of it depends only on what's
// left of each row's total, so partial tables that leave the same amounts share a node, and each
// whole table is a path through the stages of nodes. The last row and column need no stages, since
// they take whatever is left.

import ./budget { Budget, OverBudget }
import ./counts { Counts }
import ./hypergeometric { Draw }
import ./outcomes { tie_tolerance }

// Paths whose chances differ by less than this fraction are followed as one. It's far below
// tie_tolerance, since the difference can add up from stage to stage.
const merge_tolerance = 1e-11

// One value for a cell, and the node of the next stage that it leads to.
data Edge { ln_chance: F64, target: Size }

fn Edge.new(draw: Draw, count: Size, target: Size) -> Edge {
  Edge { ln_chance: draw.ln_chance(count), target }
}

// The edges of node n are edges[starts[n]..starts[n + 1]].
data Stage { starts: List<Size>, edges: List<Edge> }

// The logarithms of the chances of the least and most likely ways to finish a table from a node.
data Outlook { lowest: F64, highest: F64 }

// Equally likely partial tables that end at one node. `mass` is the sum of their chances.
data Paths { ln_chance: F64, mass: F64 }

// Follows the paths along an edge, whose chance is `edge_chance`.
fn Paths.along(self, edge: Edge, edge_chance: F64) -> Paths {
  Paths { ln_chance: @ln_chance + edge.ln_chance, mass: @mass * edge_chance }
}

// Returns the chance, given the margins, of a table that's no more likely than this one.
pub fn p_value(counts: Counts, steps: Size) -> F64 fails OverBudget {
  require counts.height() >= 2 and counts.width() >= 2

  // Edges and paths are what a hard table has too many of, and each one is paid for.
  claim if succeeds { Edge.new.calls.size + Paths.along.calls.size <= steps }
  claim if fails { Edge.new.calls.size + Paths.along.calls.size <= steps }

  // The test is the same for the transposed table, and nodes are fewer if there are fewer rows.
  var rows = counts.row_totals.sorted(), columns = counts.column_totals.sorted()
  if columns.size < rows.size or (columns.size == rows.size and columns < rows) {
    swap(edit rows, edit columns)
  }

  var budget = Budget { steps }
  stages = network(rows, columns, edit budget)
  chance = chance_at_most(stages, ln_chance(counts) + tie_tolerance, edit budget)
  min(chance, 1.0)  // Rounding can take the sum just past 1.
}

fn ln_chance(counts: Counts) -> F64 {
  var left_in_rows = copy counts.row_totals, sum = 0.0
  for column, column_total in counts.column_totals {
    var below = left_in_rows.sum(), drawn = column_total
    for row, cells in counts.cells {
      below -= left_in_rows[row]
      sum += Draw { marked: left_in_rows[row], unmarked: below, drawn }.ln_chance(cells[column])
      left_in_rows[row] -= cells[column]
      drawn -= cells[column]
    }
  }

  sum
}

fn network(rows: [Size], columns: [Size], edit budget: Budget) -> List<Stage> fails OverBudget {
  claim Edge.new.calls.size + budget.steps <= old budget.steps

  var stages = List<Stage>(), nodes: List<List<Size>> = [copy rows], later = columns.sum()
  for column in 0..columns.size - 1 {
    later -= columns[column]
    for row in 0..rows.size - 1 {
      cursor = Cursor { row, later, is_in_final_pass: column == columns.size - 2 }
      stages.push(expand(edit nodes, cursor, edit budget))
    }
  }

  stages
}

// The cell that a stage fills in. `later` is the total of the columns after its own, and the final
// pass is the one down the last column but one.
data Cursor { row: Size, later: Size, is_in_final_pass: Bool }

// Returns the edges that leave `nodes`, and replaces those with the nodes that the edges reach.
fn expand(edit nodes: List<List<Size>>, cursor: Cursor, edit budget: Budget) -> Stage
    fails OverBudget {
  claim Edge.new.calls.size + budget.steps <= old budget.steps

  var stage = Stage { starts: [0], edges: [] }
  var targets = Map<List<Size>, Size>(), next = List<Size>()
  for node in nodes {
    draw = Draw {
      marked: node[cursor.row],
      unmarked: node[cursor.row + 1..].sum(),
      drawn: node.sum() - cursor.later,
    }

    // Each edge of the last stage finishes a table, so it needs no node to be worked out.
    is_last = cursor.is_in_final_pass and cursor.row == node.size - 2
    budget.spend(i128(draw.most() - draw.fewest() + 1) * if is_last { 1 } else { node.size })
    for count in draw.fewest()..=draw.most() {
      next.clear()
      if not is_last {
        next.extend(node)
        fill_in(edit next, cursor, count, draw.drawn - count)
      }

      target = targets.get_or_insert(next, targets.size)
      stage.edges.push(Edge.new(draw, count, target))
    }

    stage.starts.push(stage.edges.size)
  }

  nodes = targets.keys()
  stage
}

// Takes `count` from the cursor's row, which leaves `rest` of its column for the rows below. The
// amounts are then put in a standard form, so that more partial tables share a node.
fn fill_in(edit left_in_rows: [Size], cursor: Cursor, count: Size, rest: Size) {
  row = cursor.row
  left_in_rows[row] -= count
  if row == left_in_rows.size - 2 {
    left_in_rows[row + 1] -= rest
    left_in_rows.sort()
  } else if cursor.is_in_final_pass and row > 0 {
    // These rows have no choices left, so only their sum matters.
    left_in_rows[row] += replace(edit left_in_rows[row - 1], 0)
  } else {
    left_in_rows[..row + 1].sort()
  }
}

fn Stage.edges_of(self, node: Size) -> [Edge] { @edges[@starts[node]..@starts[node + 1]] }

// Returns, for each stage, the outlook from each node that its edges reach.
fn outlooks_after(stages: [Stage]) -> List<List<Outlook>> {
  var outlooks = List.filled(stages.size, List<Outlook>())
  outlooks[stages.size - 1].push(Outlook { lowest: 0.0, highest: 0.0 })
  for at in reverse 1..stages.size {
    for node in 0..stages[at].starts.size - 1 {
      var lowest = F64.infinity(), highest = -F64.infinity()
      for edge in stages[at].edges_of(node) {
        lowest = min(lowest, edge.ln_chance + outlooks[at][edge.target].lowest)
        highest = max(highest, edge.ln_chance + outlooks[at][edge.target].highest)
      }

      outlooks[at - 1].push(Outlook { lowest, highest })
    }
  }

  outlooks
}

// Adds up the chances of the tables whose chance has a logarithm of at most `limit`. A partial
// table is only followed while some ways to finish it would count and others wouldn't.
fn chance_at_most(stages: [Stage], limit: F64, edit budget: Budget) -> F64 fails OverBudget {
  claim Paths.along.calls.size + budget.steps <= old budget.steps

  var chance = 0.0, arrivals: List<List<Paths>> = [[Paths { ln_chance: 0.0, mass: 1.0 }]]
  for at, outlooks in outlooks_after(stages) {
    departures = replace(edit arrivals, List.filled(outlooks.size, List<Paths>()))
    for node, unmerged in take departures {
      if unmerged.is_empty() { continue }
      paths = merged(unmerged)
      mass_before = running_masses(paths)
      for edge in stages[at].edges_of(node) {
        room = limit - edge.ln_chance
        outlook = outlooks[edge.target]
        sure = paths.partition_point(path => path.ln_chance + outlook.highest <= room)
        open = paths[sure..].partition_point(path => path.ln_chance + outlook.lowest <= room)
        budget.spend(open)
        edge_chance = edge.ln_chance.exp()
        chance += mass_before[sure] * edge_chance
        for path in paths[sure..sure + open] {
          arrivals[edge.target].push(path.along(edge, edge_chance))
        }
      }
    }
  }

  chance
}

// Sorts paths from the least likely, and joins those that are equally likely.
fn merged(take paths: List<Paths>) -> List<Paths> {
  paths.sort_by(path => path.ln_chance)
  var distinct = List<Paths>()
  for path in paths {
    if edit distinct.last() is some(last) and path.ln_chance - last.ln_chance < merge_tolerance {
      last.mass += path.mass
    } else {
      distinct.push(path)
    }
  }

  distinct
}

// Returns the total mass of the first 0, 1, 2 and so on of the paths.
fn running_masses(paths: [Paths]) -> List<F64> {
  var sums: List<F64> = [0.0]
  for at, path in paths { sums.push(sums[at] + path.mass) }
  sums
}
