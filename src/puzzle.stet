// Searches for other counts that a dataset could have, given all that the sleuth knows of it.
//
// There's a count for each combination of categories, even an empty one. The sleuth knows that
// counts are whole and not negative, what each shown cell adds up to, and that no hidden cell is
// zero.
//
// Across tables that's no longer a question about flows, as it is in exposure.stet. So this solves
// it in fractions, and tries the whole numbers on either side of each one (branch and bound).
import ./case { Cell }
import ./simplex { Effort, GaveUp, Limit, Tableau }

pub type Puzzle {
  pub readonly truth: List<Int>,
  shown: List<(Cell, Int)> = [],
  hidden: List<Cell> = [],
  unmerged: List<Cell>,  // The other cells are sums of these. They only guide the search.
  tableau: Tableau?,     // This has the shown cells, and is none if its numbers grew too large.
}
  claim every count in @truth { count >= 0 }
  // The tableau leaves out no counts that fit.
  claim every counts: List<Int> {
    if @tableau is some(tableau) and @fits(counts) {
      tableau.admits(counts) and tableau.is_at(@truth)
    }
  }

pub fn Puzzle.new(truth: List<Int>, unmerged: List<Cell> = []) -> Puzzle {
  proved require truth.all(count => count >= 0)
  claim result.truth == truth
  claim every counts: List<Int> {
    result.fits(counts) == (counts.size == truth.size and counts.all(count => count >= 0))
  }

  Puzzle { truth, unmerged, tableau: Tableau(truth) }
}

// Tells the sleuth a cell's true count.
pub fn Puzzle.show(edit self, cell: Cell) {
  claim @truth == old @truth
  claim every counts: List<Int> {
    @fits(counts)
      == ((old self).fits(counts) and cell.exact_count(counts) == cell.exact_count(@truth))
  }

  count = cell.count(@truth)
  @shown.push((cell, count))

  edit tableau = @tableau else return
  fix_count(edit tableau, cell, @truth) catch GaveUp(_) { @tableau = none }
}

fn fix_count(edit tableau: Tableau, cell: Cell, truth: List<Int>) {
  proved require truth.all(count => count >= 0)
  claim if succeeds { keeps_solutions(tableau, old tableau, cell, truth) }

  if cell.count(truth) != 0 { return tableau.fix(cell.parts) }

  // Every search would have to find out that each part is 0.
  for part in cell.parts { tableau.fix([part]) }
}

// The tableau still has each solution that gives the cell its true count.
spec fn keeps_solutions(tableau: Tableau, before: Tableau, cell: Cell, truth: [Int]) -> Bool {
  every counts: List<Int> {
    if before.is_at(truth)
        and before.admits(counts)
        and counts.size == truth.size
        and counts.all(count => count >= 0)
        and cell.exact_count(counts) == cell.exact_count(truth) {
      tableau.is_at(truth) and tableau.admits(counts)
    }
  }
}

// Tells the sleuth that a cell isn't zero.
pub fn Puzzle.hide(edit self, cell: Cell) {
  claim @truth == old @truth
  claim every counts: List<Int> {
    @fits(counts) == ((old self).fits(counts) and cell.exact_count(counts) != 0)
  }

  @hidden.push(cell)
}

pub spec fn Puzzle.fits(self, counts: [Int]) -> Bool {
  counts.size == @truth.size
    and (every count in counts { count >= 0 })
    and (every clue in @shown { clue.0.exact_count(counts) == clue.1 })
    and (every cell in @hidden { cell.exact_count(counts) != 0 })
}

fn Puzzle.check(self, counts: [Int]) -> Bool {
  claim if result { @fits(counts) }

  counts.size == @truth.size
    and counts.all(count => count >= 0)
    and @shown.all(((cell, count)) => cell.count(counts) == count)
    and @hidden.all(cell => cell.count(counts) > 0)
}

pub type Outcome = found(List<Int>) | impossible | undecided

// Looks for counts that fit, and keep a cell within a limit.
pub fn Puzzle.solve(self, cell: Cell, limit: Limit, edit effort: Effort) -> Outcome {
  claim if result is :found(counts) { @fits(counts) and cell.is_within(limit, counts) }

  // When it says that no such counts fit, there are none.
  claim if result is :impossible and cell.is_in(@truth) {
    every counts: List<Int> { not (@fits(counts) and cell.is_within(limit, counts)) }
  }

  tableau = @tableau else return :undecided
  allowed = min(effort.steps_left, effort.steps_per_search)
  var share = Effort { steps_left: allowed }
  outcome = @search(copy tableau, cell, limit, edit share) catch GaveUp(_) | TooDeep(_) {
    Outcome.undecided
  }

  effort.steps_left -= allowed - share.steps_left
  if outcome is :found(counts) and not (@check(counts) and limit.allows(cell.count(counts))) {
    panic("a search finds only counts that fit")
  }

  outcome
}

fn Puzzle.search(
  self,
  take tableau: Tableau,
  cell: Cell,
  limit: Limit,
  edit effort: Effort,
) -> Outcome {
  max_depth 200  // Each level holds a tableau.
  claim every counts: List<Int> {
    if succeeds
        and @fits(counts)
        and (old tableau).admits(counts)
        and cell.is_in(counts)
        and cell.is_within(limit, counts) {
      result is not :impossible
    }
  }

  if not tableau.restrict(cell.parts, limit, edit effort) { return :impossible }

  if @find_fraction(tableau, edit effort) is some((uneven, below)) {
    // The side that's nearer the truth is likelier to fit.
    var sides = [Limit.at_most(below), Limit.at_least(below + 1)]
    if below < uneven.count(@truth) { sides.reverse() }
    outcome = @search(copy tableau, uneven, sides[0], edit effort)
    if outcome is not :impossible { return outcome }
    return @search(tableau, uneven, sides[1], edit effort)
  }

  // Few of the hidden cells ever come near zero, so each joins the tableau only when it does.
  counts = List.filled_by(@truth.size, at => tableau.value([at]).0)
  empty = @hidden.first_where(other => other.count(counts) == 0) else return :found(counts)
  @search(tableau, empty, :at_least(1), edit effort)
}

// The least sum that isn't whole, and the whole number below it. Single combinations come last,
// since those of one unmerged cell can pass a fraction around for a long time.
fn Puzzle.find_fraction(self, tableau: Tableau, edit effort: Effort) -> (Cell, Int)? {
  singles = List.filled_by(@truth.size, at => Cell { parts: [at] })
  single = try least_fraction(singles, tableau, edit effort)
  least_fraction(@hidden, tableau, edit effort)
    else least_fraction(@unmerged, tableau, edit effort)
    else single
}

fn least_fraction(cells: [Cell], tableau: Tableau, edit effort: Effort) -> (Cell, Int)? {
  var fractions = List<(Cell, Int)>()
  for cell in cells {
    effort.spend(10 * cell.parts.size)  // Adding a fraction takes about ten steps.
    (below, is_whole) = tableau.value(cell.parts)
    if not is_whole { fractions.push((cell, below)) }
  }

  fractions.min_by(((_, below)) => below)
}
