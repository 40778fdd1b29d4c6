// Chooses which cells of a table to hide.
//
// It starts with everything hidden, and then shows each cell in turn unless that would give
// something away. So every extra cell that stays hidden is needed, though another choice might need
// fewer.
import ./exposure { is_small, Position, positions }

// Whether a cell is hidden, and why. Only statisticians may see this.
pub type Mark =
  | shown
  | small
  | protects(Position)  // Showing it would expose that small count.

// The last row and the last column of `counts` are its totals.
pub fn choose(counts: [List<Int>]) -> List<List<Mark>> {
  var marks =
    counts.map(row => row.map(count => if is_small(count) { Mark.small } else { Mark.shown }))
  var is_hidden = counts.map(row => row.map(count => count > 0))
  for cell in candidates(counts) {
    is_hidden[cell.row][cell.column] = false
    if exposure.find_exposed(counts, is_hidden) is some(exposed) {
      is_hidden[cell.row][cell.column] = true
      marks[cell.row][cell.column] = :protects(exposed)
    }
  }

  marks
}

// The cells that could be shown. The later one comes, the likelier it is to stay hidden. So totals
// come first, then the cells that are in line with the fewest small counts and would protect least,
// and then the largest.
fn candidates(counts: [List<Int>]) -> List<Position> {
  positions(counts)
    .filter(at => counts[at.row][at.column] >= exposure.smallest_safe_count)
    .sorted_by(at => {
      is_inner = at.row < counts.size - 1 and at.column < counts[0].size - 1
      lines = [
        counts[at.row].any(count => is_small(count)),
        counts.any(row => is_small(row[at.column])),
      ]
      (is_inner, lines.count(has_small => has_small), -counts[at.row][at.column])
    })
}
