// Keeps a reader who reasons from bounds, across all of a dataset's releases, in doubt about every
// hidden cell.
//
// A doubt counts only while there's an example for it: counts for the whole dataset that fit all
// that the reader knows, and give the cell another value. So a search that gives up can get a cell
// hidden or a review refused, but can never get a cell shown.
import ./exposure { is_small, Position, positions, smallest_safe_count }
import ./puzzle { Cell, Outcome, Puzzle }
import ./simplex { Effort, Limit }

// A hidden cell is in the table under review, or has this name in an earlier release.
pub type Place = here(Position) | earlier(name: Text)

// The reader might work out this cell's count, or tell that it's small.
pub data Exposed { place: Place }

// The reader has to think that the cell could be within one of the limits.
data Doubt { place: Place, cell: Cell, limits: List<Limit> }

fn doubts_about(place: Place, cell: Cell, truth: [Int]) -> List<Doubt> {
  count = cell.count(truth)
  of_value = Doubt { place, cell, limits: [:at_least(count + 1), :at_most(count - 1)] }
  if not is_small(count) { return [of_value] }

  // The second still matters if an earlier release has already shown that the count is small.
  [Doubt { place, cell, limits: [:at_least(smallest_safe_count)] }, of_value]
}

spec fn Doubt.has_example_in(self, examples: [List<Int>]) -> Bool {
  any counts in examples {
    any limit in @limits { @cell.is_within(limit, counts) }
  }
}

fn Doubt.search(self, puzzle: Puzzle, edit effort: Effort) -> Outcome {
  var outcome = Outcome.impossible
  for limit in @limits {
    match puzzle.solve(@cell, limit, edit effort) {
      :found(counts) => return :found(counts)
      :undecided => outcome = :undecided
      :impossible => {}
    }
  }

  outcome
}

// Makes sure that `examples` has one for this doubt. Returns false if none can be found.
fn Doubt.find_example(
  self,
  puzzle: Puzzle,
  edit examples: List<List<Int>>,
  edit effort: Effort,
) -> Bool {
  claim if result { @has_example_in(examples) }
  claim every other: Doubt {
    if other.has_example_in(old examples) { other.has_example_in(examples) }
  }

  claim every counts in examples { (old examples).has(counts) or puzzle.fits(counts) }

  if examples.any(counts => @limits.any(limit => limit.allows(@cell.count(counts)))) { return true }
  :found(counts) = @search(puzzle, edit effort) else return false
  examples.push(counts)
  true
}

// For all of a review's searches. This takes a second or two, and a review has to answer within 10.
const max_steps = 1_000_000_000

// Someone who has kept every earlier release, and is now being shown a new table.
pub type Sleuth {
  cells: List<List<Cell>>,
  hidden_earlier: Map<Cell, Text>,
  before: Puzzle,  // What the earlier releases tell.
  puzzle: Puzzle,  // That, and what the new table has told so far.
  doubts: List<Doubt> = [],
  examples: List<List<Int>> = [],
  effort: Effort,
}
  // Every doubt has an example, and every example fits all that the reader has been told.
  claim every doubt in @doubts { doubt.has_example_in(@examples) }
  claim every counts in @examples { @puzzle.fits(counts) }

// The cells of earlier releases, with a name for each that's hidden.
pub data Clues { shown: Set<Cell> = Set(), hidden: Map<Cell, Text> = Map() }

// `truth` has the dataset's count for each combination. The table starts with nothing shown.
pub fn Sleuth.new(
  cells: List<List<Cell>>,
  earlier: Clues,
  truth: List<Int>,
  steps: Int = max_steps,
) -> Sleuth {
  var before = Puzzle(truth)
  for cell in earlier.shown { before.show(cell) }
  for cell, _ in earlier.hidden { before.hide(cell) }

  // Whether it's hidden or shown, the reader will know that these cells aren't zero.
  var puzzle = copy before
  for row in cells {
    for cell in row {
      if cell.count(truth) > 0 { puzzle.hide(cell) }
    }
  }

  effort = Effort { steps_left: steps }
  Sleuth { cells, hidden_earlier: earlier.hidden, before, puzzle, effort }
}

// From now on, keeps the reader in doubt about a cell of the new table.
pub fn Sleuth.protect(edit self, at: Position) {
  for doubt in doubts_about(:here(at), @cells[at.row][at.column], @puzzle.truth) {
    if not doubt.find_example(@puzzle, edit @examples, edit @effort) {
      fail Exposed { place: doubt.place }
    }

    @doubts.push(doubt)
  }
}

// Does the same for the cells that earlier releases hide. A doubt that those have certainly ended
// is past saving, and isn't held against the new table.
pub fn Sleuth.protect_earlier(edit self) {
  for cell, name in @hidden_earlier {
    for doubt in doubts_about(:earlier(name), cell, @puzzle.truth) {
      if doubt.find_example(@puzzle, edit @examples, edit @effort) {
        @doubts.push(doubt)
      } else if doubt.search(@before, edit @effort) is not :impossible {
        fail Exposed { place: doubt.place }
      }
    }
  }
}

// Shows the reader these cells of the new table, or fails and shows none if that might end a doubt.
pub fn Sleuth.show(edit self, shown: [Position]) {
  var puzzle = copy @puzzle, examples = copy @examples
  for at in shown {
    cell = @cells[at.row][at.column]
    puzzle.show(cell)
    examples.retain(counts => cell.count(counts) == cell.count(puzzle.truth))
  }

  for doubt in @doubts {
    if not doubt.find_example(puzzle, edit examples, edit @effort) {
      fail Exposed { place: doubt.place }
    }
  }

  @puzzle = puzzle
  @examples = examples
}
