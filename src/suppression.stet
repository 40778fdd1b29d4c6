// Chooses which cells of a table to hide.
//
// It starts with everything hidden, and then shows each cell in turn unless that would give
// something away. So every extra cell that stays hidden is needed, though another choice might need
// fewer.
import ./exposure { is_small, Position, positions }
import ./reader { Reader }

// Whether a cell is hidden, and why. Only statisticians may see this.
pub type Mark =
  | shown
  | small
  | protects(Position)  // Showing it would expose that small count.
  | protects_elsewhere  // With earlier releases, it would tell of a count that they don't show.

// What the reader already knows would expose this small count, even if everything were hidden.
pub data AlreadyExposed { cell: Position }

// The last row and the last column of `counts` are its totals.
pub fn choose(counts: [List<Int>], take reader: Reader) -> List<List<Mark>> {
  if exposure.find_exposed(counts, reader.unknown_cells()) is some(cell) {
    fail AlreadyExposed { cell }
  }

  var marks =
    counts.map(row => row.map(count => if is_small(count) { Mark.small } else { Mark.shown }))
  for cell in candidates(counts) {
    if reader.knows(cell) { continue }  // Hiding it would protect nothing.
    if exposure.find_exposed(counts, reader.unknown_cells_if_shown(cell)) is some(exposed) {
      marks[cell.row][cell.column] = :protects(exposed)
    } else if reader.would_learn_secret(cell) {
      marks[cell.row][cell.column] = :protects_elsewhere
    } else {
      reader.show(cell)
    }
  }

  marks
}

// The cells that could be shown. The later one comes, the likelier it is to stay hidden. So totals
// come first, then the cells that are in line with the fewest small counts and would protect least,
// and then the largest.
fn candidates(counts: [List<Int>]) -> List<Position> {
  positions(counts)
    .filter(at => counts[at.row][at.column] >= exposure.smallest_safe_count)
    .sorted_by(at => {
      is_inner = at.row < counts.size - 1 and at.column < counts[0].size - 1
      lines = [
        counts[at.row].any(count => is_small(count)),
        counts.any(row => is_small(row[at.column])),
      ]
      (is_inner, lines.count(has_small => has_small), -counts[at.row][at.column])
    })
}
