// The reader is one of the two people that a review guards against, and sleuth.stet has the other.
// They only add and subtract published numbers, but they know which combinations are empty.
import ./case { Case, Cell }
import ./leeway { Leeway }
import ./position { Position }

// A reader who has every earlier release, and is now being shown a new table.
pub type Reader {
  cells: List<List<Cell>>,
  pub readonly unknown_cells: List<List<Bool>>,  // For each cell, whether they can't work it out.
  secrets: List<Cell>,                           // Other counts that they mustn't learn.
  leeway: Leeway,                                // What they don't know.
  leeway_beyond_hidden: Leeway,                  // That, if earlier releases had hidden nothing.
}

pub fn Reader.new(case: Case) -> Reader {
  leeway = Leeway(case.truth, case.earlier.shown)
  var leeway_beyond_hidden = copy leeway
  for cell, _ in case.earlier.hidden { leeway_beyond_hidden.show(cell) }

  Reader {
    cells: case.cells,
    unknown_cells: case.cells.map(row => row.map(cell => not leeway.fixes(cell))),
    secrets: case.small_sums,
    leeway,
    leeway_beyond_hidden,
  }
}

pub fn Reader.show(edit self, at: Position) {
  @unknown_cells = @unknown_cells_if_shown(at)
  @leeway.show(@cells[at.row][at.column])
  @leeway_beyond_hidden.show(@cells[at.row][at.column])
}

pub fn Reader.knows(self, at: Position) -> Bool { not @unknown_cells[at.row][at.column] }

// What `unknown_cells` would be after showing a cell.
pub fn Reader.unknown_cells_if_shown(self, at: Position) -> List<List<Bool>> {
  List.filled_by(@cells.size, row => {
    is_news = @leeway.newly_fixed_by(@cells[at.row][at.column], @cells[row])
    List.filled_by(is_news.size, column => @unknown_cells[row][column] and not is_news[column])
  })
}

// Whether showing a cell would give away a secret, or any new sum or difference of the cells that
// earlier releases hide. Even a sum is too much, since two that add up to 5 must both be small.
pub fn Reader.would_learn_secret(self, at: Position) -> Bool {
  if @knows(at) { return false }
  cell = @cells[at.row][at.column]
  @leeway_beyond_hidden.fixes(cell) or @leeway.newly_fixed_by(cell, @secrets).has(true)
}
