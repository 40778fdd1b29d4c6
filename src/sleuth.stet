// The sleuth is one of the two people that a review guards against, and reader.stet has the other.
// They reason from bounds across all of a dataset's releases, but don't know which combinations are
// empty. This keeps them in doubt about every hidden cell, and every small count of the dataset's
// unmerged tables.
//
// A doubt counts only while there's an example for it: counts for the whole dataset that fit all
// that the sleuth knows, and give the cell another value. So a search that gives up can get a cell
// hidden or a review refused, but can never get a cell shown.
import ./case { Case, Cell, Clues }
import ./position { Position }
import ./puzzle { Outcome, Puzzle }
import ./secrecy { Secret }
import ./simplex { Effort, Limit }
import ./smallness { is_small, smallest_safe_count }

// A cell is in the table under review, or has this name in an earlier release or an unmerged table.
pub type Place = here(Position) | earlier(name: Text) | unmerged(name: Text)

// The sleuth might work out this cell's count, or tell that it's small.
pub data Exposed { place: Place }

// The sleuth has to think that the cell could be within one of the limits.
data Doubt { place: Place, cell: Cell, secret: Secret, limits: List<Limit> }

// The limits allow only counts that keep the secret.
spec fn Doubt.is_right_for(self, truth: [Int]) -> Bool {
  @cell.is_in(truth) and every counts: List<Int> {
    if @has_example(counts) {
      @secret.is_kept(@cell.exact_count(truth), @cell.exact_count(counts))
    }
  }
}

// They allow all such counts that fit the earlier releases.
spec fn Doubt.misses_none_in(self, case: Case) -> Bool {
  every counts: List<Int> {
    if case.fits_before(counts)
        and @secret.is_kept(@cell.exact_count(case.truth), @cell.exact_count(counts)) {
      @has_example(counts)
    }
  }
}

spec fn Doubt.has_example(self, counts: [Int]) -> Bool {
  any limit in @limits { @cell.is_within(limit, counts) }
}

spec fn Doubt.has_example_in(self, examples: [List<Int>]) -> Bool {
  any counts in examples { @has_example(counts) }
}

spec fn has_doubt(doubts: [Doubt], cell: Cell, secret: Secret) -> Bool {
  any doubt in doubts { doubt.cell == cell and doubt.secret == secret }
}

spec fn has_all_doubts(doubts: [Doubt], cell: Cell, truth: [Int]) -> Bool {
  has_doubt(doubts, cell, :value)
    and (not (1 <= cell.exact_count(truth) <= 4) or has_doubt(doubts, cell, :smallness))
}

// The cell is hidden, so the sleuth knows that it isn't 0.
fn doubts_about(place: Place, cell: Cell, truth: [Int]) -> List<Doubt> {
  claim has_all_doubts(result, cell, truth)
  claim every doubt in result { doubt.cell == cell and doubt.is_right_for(truth) }
  claim every doubt in result {
    every counts: List<Int> {
      if cell.exact_count(counts) > 0
          and doubt.secret.is_kept(cell.exact_count(truth), cell.exact_count(counts)) {
        doubt.has_example(counts)
      }
    }
  }

  count = cell.count(truth)
  of_value = Doubt {
    place,
    cell,
    secret: :value,
    limits: [:at_least(count + 1), :at_most(count - 1)],
  }

  if not is_small(count) { return [of_value] }

  // The second still matters if an earlier release has already shown that the count is small.
  [Doubt { place, cell, secret: :smallness, limits: [:at_least(smallest_safe_count)] }, of_value]
}

// The sleuth has to think that a withheld count could be this far from the truth.
const withheld_margin = 5

fn rough_doubt(place: Place, cell: Cell, truth: [Int]) -> Doubt {
  claim result.cell == cell and result.secret is :rough_value and cell.is_in(truth)
  claim every counts: List<Int> {
    result.has_example(counts)
      == Secret.rough_value.is_kept(cell.exact_count(truth), cell.exact_count(counts))
  }

  count = cell.count(truth)
  limits: List<Limit> = [:at_least(count + withheld_margin), :at_most(count - withheld_margin)]
  Doubt { place, cell, secret: :rough_value, limits }
}

fn Doubt.search(self, puzzle: Puzzle, edit effort: Effort) -> Outcome {
  claim if result is :found(counts) { puzzle.fits(counts) and @has_example(counts) }
  claim if result is :impossible and @cell.is_in(puzzle.truth) {
    every counts: List<Int> { not (puzzle.fits(counts) and @has_example(counts)) }
  }

  var outcome = Outcome.impossible
  for limit in @limits {
    match puzzle.solve(@cell, limit, edit effort) {
      :found(counts) => return :found(counts)
      :undecided => outcome = :undecided
      :impossible => {}
    }
  }

  outcome
}

// Makes sure that `examples` has one for this doubt. Returns false if none can be found.
fn Doubt.find_example(
  self,
  puzzle: Puzzle,
  edit examples: List<List<Int>>,
  edit effort: Effort,
) -> Bool {
  claim if result { @has_example_in(examples) }
  claim every other: Doubt {
    if other.has_example_in(old examples) { other.has_example_in(examples) }
  }

  claim every counts in examples { (old examples).has(counts) or puzzle.fits(counts) }

  if examples.any(counts => @limits.any(limit => limit.allows(@cell.count(counts)))) { return true }
  :found(counts) = @search(puzzle, edit effort) else return false
  examples.push(counts)
  true
}

// For all of a review's searches, and anew for each of its one or two calls of `protect_unmerged`.
// A review has to answer within 10 seconds, and the one in test/slowest_review.py uses up this many
// in about three.
pub const max_steps = 1_000_000_000

// A sleuth who has every earlier release, and is now being shown a new table.
pub type Sleuth {
  pub readonly case: Case,
  pub readonly seen: Set<Position> = Set(),
  before: Puzzle,  // What the earlier releases tell.
  puzzle: Puzzle,  // That, and what the new table has told so far.
  doubts: List<Doubt> = [],
  examples: List<List<Int>> = [],
  effort: Effort,
}
  // Every doubt has an example, and every example fits all that the sleuth has been told.
  claim every doubt in @doubts { doubt.has_example_in(@examples) }
  claim every counts in @examples { @puzzle.fits(counts) }
  claim every doubt in @doubts { doubt.is_right_for(@case.truth) }
  // The searches have been told of every cell that's been published or seen.
  claim @before.truth == @puzzle.truth == @case.truth
  claim every counts: List<Int> { @before.fits(counts) == @case.fits_before(counts) }
  claim every counts: List<Int> {
    if @puzzle.fits(counts) { @case.fits_after(@seen, counts) }
  }

// The table starts with nothing shown.
pub fn Sleuth.new(take case: Case, steps: Int = max_steps) -> Sleuth {
  proved require case.truth.all(count => count >= 0)
  claim identical(result.case, old case)

  before = puzzle_of(case.earlier, case.truth, case.unmerged)
  puzzle = with_nothing_shown(before, case)
  Sleuth { case, before, puzzle, effort: Effort { steps_left: steps } }
}

// Whether they're hidden or shown, the sleuth will know which of the new table's cells aren't zero.
fn with_nothing_shown(before: Puzzle, case: Case) -> Puzzle {
  claim result.truth == before.truth
  claim every counts: List<Int> {
    result.fits(counts)
      == (before.fits(counts) and every row in case.cells {
        every cell in row {
          cell.exact_count(case.truth) == 0 or cell.exact_count(counts) != 0
        }
      })
  }

  var puzzle = copy before
  for row in case.cells {
    spec start = puzzle
    for c, cell in row {
      invariant every counts: List<Int> {
        puzzle.fits(counts)
          == (start.fits(counts) and every done in row[..c] {
            done.exact_count(case.truth) == 0 or done.exact_count(counts) != 0
          })
      }

      if cell.count(case.truth) != 0 { puzzle.hide(cell) }
    }
  }

  puzzle
}

fn puzzle_of(clues: Clues, truth: List<Int>, unmerged: List<Cell>) -> Puzzle {
  proved require truth.all(count => count >= 0)
  claim result.truth == truth
  claim every counts: List<Int> {
    result.fits(counts)
      == (counts.size == truth.size
        and counts.all(count => count >= 0)
        and clues.allow(counts, truth))
  }

  var puzzle = Puzzle(truth, unmerged)
  spec blank = puzzle
  for cell in clues.shown {
    invariant every counts: List<Int> {
      puzzle.fits(counts)
        == (blank.fits(counts) and every other in clues.shown {
          _rest.has(other) or other.exact_count(counts) == other.exact_count(truth)
        })
    }

    puzzle.show(cell)
  }

  spec with_shown = puzzle
  for cell, _ in clues.hidden {
    invariant every counts: List<Int> {
      puzzle.fits(counts)
        == (with_shown.fits(counts)
          and every other, _ in clues.hidden { _rest.has(other) or other.exact_count(counts) != 0 })
    }

    puzzle.hide(cell)
  }

  puzzle
}

// The sleuth is being kept in doubt about this secret.
pub spec fn Sleuth.keeps(self, cell: Cell, secret: Secret) -> Bool {
  has_doubt(@doubts, cell, secret)
}

// They're kept in doubt about the cell's value and, if it's small, about that too.
pub spec fn Sleuth.protects(self, at: Position) -> Bool {
  at.item_of(@case.cells) is some(cell) and has_all_doubts(@doubts, cell, @case.truth)
}

pub spec fn Sleuth.withholds(self, at: Position) -> Bool {
  @protects(at) and at.item_of(@case.cells) is some(cell) and @keeps(cell, :rough_value)
}

pub spec fn Sleuth.withholds_earlier(self) -> Bool {
  every cell, _ in @case.withheld {
    @keeps(cell, :rough_value) or @case.is_given_away(cell, :rough_value)
  }
}

pub spec fn Sleuth.protects_earlier(self) -> Bool {
  every cell, _ in @case.earlier.hidden { @protects_what_is_left(cell) }
}

spec fn Sleuth.protects_what_is_left(self, cell: Cell) -> Bool {
  every secret: Secret {
    secret is :rough_value or @keeps(cell, secret) or @case.is_given_away(cell, secret)
  }
}

pub spec fn Sleuth.protects_unmerged(self) -> Bool {
  every cell, _ in @case.small {
    @keeps(cell, :smallness) or @case.is_given_away(cell, :smallness)
  }
}

// It's the same case, and no doubt has been dropped.
pub spec fn Sleuth.continues(self, start: Sleuth) -> Bool {
  identical(@case, start.case) and start.doubts.is_prefix_of(@doubts)
}

// Some counts fit all that the sleuth has seen, and keep the secret.
pub proof fn has_evidence(sleuth: Sleuth, cell: Cell, secret: Secret) {
  require sleuth.keeps(cell, secret)

  claim any counts: List<Int> {
    sleuth.case.fits_after(sleuth.seen, counts)
      and secret.is_kept(cell.exact_count(sleuth.case.truth), cell.exact_count(counts))
  }
}

// From now on, keeps the sleuth in doubt about a cell of the new table.
pub fn Sleuth.protect(edit self, at: Position) {
  claim @continues(old self) and identical(@seen, old @seen)
  claim if succeeds { @protects(at) }

  doubts = doubts_about(:here(at), @case.cells[at.row][at.column], @case.truth)
  for index, doubt in doubts {
    invariant every done in doubts[..index] { @keeps(done.cell, done.secret) }

    @add_doubt(doubt)
  }
}

// Does that, and also keeps them from telling roughly what the cell is.
pub fn Sleuth.withhold(edit self, at: Position) {
  claim @continues(old self) and identical(@seen, old @seen)
  claim if succeeds { @withholds(at) }

  @add_doubt(rough_doubt(:here(at), @case.cells[at.row][at.column], @case.truth))
  @protect(at)
}

fn Sleuth.add_doubt(edit self, doubt: Doubt) {
  proved require doubt.is_right_for(@case.truth)
  claim @continues(old self) and identical(@seen, old @seen)
  claim if succeeds { @keeps(doubt.cell, doubt.secret) }

  if not doubt.find_example(@puzzle, edit @examples, edit @effort) {
    fail Exposed { place: doubt.place }
  }

  @doubts.push(doubt)
}

// Keeps the sleuth in doubt about the cells that earlier releases hide.
pub fn Sleuth.protect_earlier(edit self) {
  claim @continues(old self) and identical(@seen, old @seen)
  claim if succeeds { @protects_earlier() }

  for entry in @case.earlier.hidden.entry_list() {
    @protect_what_is_left(:earlier(entry.value), entry.key)
  }
}

// Keeps them from telling roughly what any count is that an earlier release withheld.
pub fn Sleuth.withhold_earlier(edit self) {
  claim @continues(old self) and identical(@seen, old @seen)
  claim if succeeds { @withholds_earlier() }

  for entry in @case.withheld.entry_list() {
    @keep_unless_given_away(rough_doubt(:earlier(entry.value), entry.key, @case.truth))
  }
}

fn Sleuth.protect_what_is_left(edit self, place: Place, cell: Cell) {
  proved require @case.earlier.hidden.has(cell)
  claim @continues(old self) and identical(@seen, old @seen)
  claim if succeeds { @protects_what_is_left(cell) }

  doubts = doubts_about(place, cell, @case.truth)
  for index, doubt in doubts {
    invariant every done in doubts[..index] {
      @keeps(cell, done.secret) or @case.is_given_away(cell, done.secret)
    }

    @keep_unless_given_away(doubt)
  }
}

// Keeps the sleuth from telling that any count of the unmerged tables is small. These searches get
// a new allowance of steps, since the review may have spent its first on showing cells.
pub fn Sleuth.protect_unmerged(edit self, steps: Int = max_steps) {
  claim @continues(old self) and identical(@seen, old @seen)
  claim if succeeds { @protects_unmerged() }

  @effort.steps_left = steps
  for entry in @case.small.entry_list() { @protect_small_count(:unmerged(entry.value), entry.key) }
}

fn Sleuth.protect_small_count(edit self, place: Place, cell: Cell) {
  claim @continues(old self) and identical(@seen, old @seen)
  claim if succeeds {
    @keeps(cell, :smallness) or @case.is_given_away(cell, :smallness)
  }

  if not is_small(cell.count(@case.truth)) { panic("a case lists only small counts as small") }
  limits: List<Limit> = [:at_least(smallest_safe_count), :at_most(0)]
  @keep_unless_given_away(Doubt { place, cell, secret: :smallness, limits })
}

// Keeps the sleuth in this doubt, or else finds that earlier releases have ended it. Then it's past
// saving, and isn't held against the new table.
fn Sleuth.keep_unless_given_away(edit self, doubt: Doubt) {
  proved require doubt.is_right_for(@case.truth) and doubt.misses_none_in(@case)
  claim @continues(old self) and identical(@seen, old @seen)
  claim if succeeds {
    @keeps(doubt.cell, doubt.secret) or @case.is_given_away(doubt.cell, doubt.secret)
  }

  if @try_to_keep(doubt) { return }

  // Every later review has to make these searches too, so giving up would close the dataset for
  // good. They get all the effort that's left.
  share = replace(edit @effort.steps_per_search, max_steps)
  is_decided = @try_to_keep(doubt)
  @effort.steps_per_search = share
  if not is_decided { fail Exposed { place: doubt.place } }
}

fn Sleuth.try_to_keep(edit self, doubt: Doubt) -> Bool {
  proved require doubt.is_right_for(@case.truth) and doubt.misses_none_in(@case)
  claim @continues(old self) and identical(@seen, old @seen)
  claim if result {
    @keeps(doubt.cell, doubt.secret) or @case.is_given_away(doubt.cell, doubt.secret)
  }

  if doubt.find_example(@puzzle, edit @examples, edit @effort) {
    @doubts.push(doubt)
    return true
  }

  if doubt.search(@before, edit @effort) is not :impossible { return false }

  // This is no news to the sleuth, but each later search would have to work it out again.
  if doubt.secret is :value {
    @before.show(doubt.cell)
    @puzzle.show(doubt.cell)
  }

  true
}

// Shows the sleuth these cells of the new table, or fails and shows none if that might end a doubt.
pub fn Sleuth.show(edit self, shown: [Position]) {
  claim identical(@case, old @case) and @doubts == old @doubts
  claim every at: Position {
    @seen.has(at) == ((old @seen).has(at) or (succeeds and shown.has(at)))
  }

  var puzzle = copy @puzzle, examples = copy @examples
  for index, at in shown {
    invariant puzzle.truth == @case.truth and every counts in examples { puzzle.fits(counts) }
    invariant every counts: List<Int> {
      if puzzle.fits(counts) {
        @puzzle.fits(counts) and every done in shown[..index] { @case.agrees_at(done, counts) }
      }
    }

    cell = @case.cells[at.row][at.column]
    puzzle.show(cell)
    examples.retain(counts => cell.count(counts) == cell.count(puzzle.truth))
  }

  for doubt in @doubts {
    if not doubt.find_example(puzzle, edit examples, edit @effort) {
      fail Exposed { place: doubt.place }
    }
  }

  @puzzle = puzzle
  @examples = examples
  @seen.extend(shown)
}

// Takes back every cell of the new table that has been shown. The doubts and their examples stay.
pub fn Sleuth.start_over(edit self) {
  claim @continues(old self)

  @puzzle = with_nothing_shown(@before, @case)
  @seen = Set()
}
