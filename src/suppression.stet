// Chooses which cells of a table to hide.
//
// It starts with everything hidden, and then shows each cell in turn unless that would give
// something away. So every extra cell that stays hidden is needed, though another choice might need
// fewer.
import ./exposure { is_small, Position, positions }
import ./reader { Reader }
import ./sleuth { Exposed, Sleuth }

// Whether a cell is hidden, and why. Only statisticians may see this.
pub type Mark =
  | shown
  | small
  | protects(Position)  // Showing it would expose that hidden count.
  | protects_elsewhere  // With earlier releases, it would tell of a count that they don't show.

// The last row and the last column of `counts` are its totals. Fails if a hidden count would be
// exposed whatever else were hidden.
//
// There are two people to keep it from. `reader` only subtracts, but knows which combinations are
// empty, and `sleuth` doesn't know that, but reasons from bounds.
pub fn choose(counts: [List<Int>], take reader: Reader, take sleuth: Sleuth) -> List<List<Mark>> {
  if exposure.find_exposed(counts, reader.unknown_cells()) is some(cell) {
    fail Exposed { place: :here(cell) }
  }

  // A cell that can be found by subtraction is never hidden, so the sleuth is shown it too.
  sleuth.show(positions(counts).filter(at => reader.knows(at)))
  for cell in positions(counts) {
    if is_small(counts[cell.row][cell.column]) { sleuth.protect(cell) }
  }

  sleuth.protect_earlier()

  var marks =
    counts.map(row => row.map(count => if is_small(count) { Mark.small } else { Mark.shown }))
  for cell in candidates(counts) {
    if reader.knows(cell) { continue }  // Hiding it would protect nothing.
    mark = show_if_safe(counts, cell, edit reader, edit sleuth)
    if mark is not :shown { sleuth.protect(cell) }
    marks[cell.row][cell.column] = mark
  }

  marks
}

fn show_if_safe(
  counts: [List<Int>],
  cell: Position,
  edit reader: Reader,
  edit sleuth: Sleuth,
) -> Mark {
  is_unknown = reader.unknown_cells_if_shown(cell)
  if exposure.find_exposed(counts, is_unknown) is some(exposed) { return :protects(exposed) }
  if reader.would_learn_secret(cell) { return :protects_elsewhere }

  news = positions(counts).filter(at => not reader.knows(at) and not is_unknown[at.row][at.column])
  sleuth.show(news) catch e {
    return if e.place is :here(exposed) { :protects(exposed) } else { :protects_elsewhere }
  }

  reader.show(cell)
  :shown
}

// The cells that could be shown. The later one comes, the likelier it is to stay hidden. So totals
// come first, then the cells that are in line with the fewest small counts and would protect least,
// and then the largest.
fn candidates(counts: [List<Int>]) -> List<Position> {
  positions(counts)
    .filter(at => counts[at.row][at.column] >= exposure.smallest_safe_count)
    .sorted_by(at => {
      is_inner = at.row < counts.size - 1 and at.column < counts[0].size - 1
      lines = [
        counts[at.row].any(count => is_small(count)),
        counts.any(row => is_small(row[at.column])),
      ]
      (is_inner, lines.count(has_small => has_small), -counts[at.row][at.column])
    })
}
