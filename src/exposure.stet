// Works out whether one table, by itself, tells that a hidden count is small.
//
// It isn't enough to hide two cells in each row and column. Subtracting several totals together can
// still isolate one cell, and two hidden cells that add up to 2 must both be 1. So a small count is
// safe only if some other table fits everything that's shown, and has a count there that isn't
// small.
//
// That's a question about flows. Make each row and column a node, and each cell an edge that
// carries its count. The totals then say that as much flows into each node as out of it. Another
// table fits if it differs by a flow around a cycle of hidden cells.
import graph
import ./position { Position, positions }
import ./smallness { is_small, smallest_safe_count }

// Returns a small count that someone could see or tell to be small. The last row and the last
// column of `counts` are its totals.
pub fn find_exposed(counts: [List<Int>], is_hidden: [List<Bool>]) -> Position? {
  hidden = positions(counts).filter(at => is_hidden[at.row][at.column])
  positions(counts).first_where(at => {
    is_small(counts[at.row][at.column])
      and not (hidden.has(at) and could_be_safe(counts, hidden, at))
  })
}

// Whether the other hidden cells can make up for raising this one to a safe count.
fn could_be_safe(counts: [List<Int>], hidden: [Position], cell: Position) -> Bool {
  rise = smallest_safe_count - counts[cell.row][cell.column]
  var edges = List<(Int, Int)>(), capacities = List<u32>()
  for other in hidden {
    if other == cell { continue }
    (from, to) = edge(counts, other)

    // A hidden cell can rise by any amount, and can fall to 1. No more than `rise` is ever needed.
    edges.extend([(from, to), (to, from)])
    capacities.extend([u32(rise), u32(min(rise, counts[other.row][other.column] - 1))])
  }

  network = graph.Network.from_edges(counts.size + counts[0].size, edges)
    else panic("each edge joins a row and a column")
  (start, end) = edge(counts, cell)
  network.max_flow(end, start, capacities).total >= rise
}

// Rows are numbered first, and then columns. A row's total flows into it and its cells flow out,
// into their columns. The columns' totals flow on to the last row, and the grand total closes the
// circle.
fn edge(counts: [List<Int>], cell: Position) -> (Int, Int) {
  is_last_row = cell.row == counts.size - 1
  is_last_column = cell.column == counts[0].size - 1
  column_node = counts.size + cell.column
  if is_last_row == is_last_column { (cell.row, column_node) } else { (column_node, cell.row) }
}
