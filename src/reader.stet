// The reader is one of the two people that a review guards against, and sleuth.stet has the other.
// They only add and subtract published numbers, but they know which combinations are empty.
import ./case { Case, Cell }
import ./leeway { Leeway }
import ./position { Position }

// A reader who has every earlier release, and is now being shown a new table.
pub type Reader {
  cells: List<List<Cell>>,
  secrets: List<Cell>,           // Other counts that they mustn't learn.
  leeway: Leeway,                // What they don't know.
  leeway_beyond_hidden: Leeway,  // What they wouldn't know even if earlier releases hid nothing.
}

pub fn Reader.new(case: Case) -> Reader {
  leeway = Leeway(case.truth, case.earlier.shown)
  var leeway_beyond_hidden = copy leeway
  for cell, _ in case.earlier.hidden { leeway_beyond_hidden.show(cell) }

  Reader { cells: case.cells, secrets: case.small_sums, leeway, leeway_beyond_hidden }
}

pub fn Reader.show(edit self, at: Position) {
  @leeway.show(@cells[at.row][at.column])
  @leeway_beyond_hidden.show(@cells[at.row][at.column])
}

pub fn Reader.knows(self, at: Position) -> Bool { @leeway.fixes(@cells[at.row][at.column]) }

// For each cell, whether the reader can't work it out.
pub fn Reader.unknown_cells(self) -> List<List<Bool>> {
  @cells.map(row => row.map(cell => not @leeway.fixes(cell)))
}

// What `unknown_cells` would be after showing a cell.
pub fn Reader.unknown_cells_if_shown(self, at: Position) -> List<List<Bool>> {
  @cells.map(row => {
    is_news = @leeway.newly_fixed_by(@cells[at.row][at.column], row)
    List.filled_by(row.size, column => not (is_news[column] or @leeway.fixes(row[column])))
  })
}

// Whether showing a cell would give away a secret, or any new sum or difference of the cells that
// earlier releases hide. Even a sum is too much, since two that add up to 5 must both be small.
pub fn Reader.would_learn_secret(self, at: Position) -> Bool {
  if @knows(at) { return false }
  cell = @cells[at.row][at.column]
  @leeway_beyond_hidden.fixes(cell) or @leeway.newly_fixed_by(cell, @secrets).has(true)
}
