// Chooses which cells of a table to hide.
//
// It starts with everything hidden, and then shows each cell in turn unless that would give
// something away. So every extra cell that stays hidden is needed, though another choice might need
// fewer. If the result would tell that a count of an unmerged table is small, it goes through the
// shown cells again, and hides more.
//
// Kept cells have their turns first, and withheld ones have none. So if a kept cell can't be shown,
// hiding others wouldn't help.
//
// A table that only repeats earlier releases hides what they hide. That takes no search, so the
// search's limit can't get it refused.
part proofs/suppression

import ./case { Case, Cell }
import ./exposure
import ./instructions { Instruction }
import ./position { Position, positions }
import ./reader { Reader }
import ./secrecy
import ./sleuth { Exposed, has_evidence, max_steps, Sleuth }
import ./smallness { is_small, smallest_safe_count }

// Whether a cell is hidden, and why. Only statisticians may see this.
pub type Mark =
  | shown
  | small
  | protects(Position)  // Showing it would expose that hidden count.
  | protects_elsewhere  // With earlier releases, it would tell of a count that they don't show.
  | withheld

// This cell's instruction can't be followed safely, by itself or along with others.
pub data Conflict { at: Position }

// The counts fit the earlier releases, and the new table as it's marked.
pub spec fn fits_marked(case: Case, marks: [List<Mark>], counts: [Int]) -> Bool {
  case.fits_before(counts) and every at: Position {
    if at.item_of(case.cells) is some(cell) {
      (cell.exact_count(case.truth) == 0 or cell.exact_count(counts) != 0)
        and (at.item_of(marks) is not some(:shown)
          or cell.exact_count(counts) == cell.exact_count(case.truth))
    }
  }
}

pub spec fn keeps_secret(
  case: Case,
  marks: [List<Mark>],
  cell: Cell,
  secret: secrecy.Secret,
) -> Bool {
  opaque

  any counts: List<Int> {
    fits_marked(case, marks, counts)
      and secret.is_kept(cell.exact_count(case.truth), cell.exact_count(counts))
  }
}

// Every hidden cell keeps its secrets. So do those of earlier releases, and the unmerged tables'
// small counts, if they had until now.
pub spec fn keeps_all_secrets(case: Case, marks: [List<Mark>]) -> Bool {
  (every at: Position {
    if at.item_of(marks) is some(mark) and mark is not :shown {
      at.item_of(case.cells) is some(cell)
        and keeps_secret(case, marks, cell, :value)
        and (not (1 <= cell.exact_count(case.truth) <= 4)
          or keeps_secret(case, marks, cell, :smallness))
    }
  })
    and (every cell, _ in case.small {
      keeps_secret(case, marks, cell, :smallness) or case.is_given_away(cell, :smallness)
    })
    and every cell, _ in case.earlier.hidden {
      every secret: secrecy.Secret {
        secret is :rough_value
          or keeps_secret(case, marks, cell, secret)
          or case.is_given_away(cell, secret)
      }
    }
}

// Each kept cell is shown. Each withheld one is hidden, and keeps the secret of its rough value. So
// do those that earlier releases withheld, if they had until now.
pub spec fn follows(case: Case, marks: [List<Mark>], instructions: [Instruction]) -> Bool {
  (every given in instructions {
    if given.kind is :keep {
      given.at.item_of(marks) is none | some(:shown)
    } else {
      given.at.item_of(marks) is some(mark)
        and mark is not :shown
        and given.at.item_of(case.cells) is some(cell)
        and keeps_secret(case, marks, cell, :rough_value)
    }
  })
    and every cell, _ in case.withheld {
      keeps_secret(case, marks, cell, :rough_value) or case.is_given_away(cell, :rough_value)
    }
}

// Each count has a mark. Every small one is hidden, and every zero is shown.
pub spec fn are_marks_of(marks: [List<Mark>], counts: [List<Int>]) -> Bool {
  marks.size == counts.size and every r, row in counts {
    marks[r].size == row.size and every c, count in row {
      if marks[r][c] is :shown { not (1 <= count <= 4) } else { count != 0 }
    }
  }
}

// The last row and the last column of `counts` are its totals. Fails with `Exposed` if a count
// would be exposed whatever else were hidden, and with `Conflict` if the instructions are to blame.
//
// There are two people to keep it from, a `Reader` and a `Sleuth`. `steps` limits the sleuth's
// searches.
pub fn choose(
  counts: [List<Int>],
  case: Case,
  instructions: [Instruction] = [],
  steps: Int = max_steps,
) -> List<List<Mark>> {
  proved require case.truth.all(count => count >= 0)
  claim if succeeds { are_marks_of(result, counts) }
  claim if succeeds and case.is_rightly_vetted() { keeps_all_secrets(case, result) }
  claim if succeeds { follows(case, result, instructions) }
  claim if case.is_repeat() and instructions.is_empty() { succeeds }

  trial = Trial { counts, instructions, reader: Reader(case), sleuth: Sleuth(case, steps) }
  if not case.is_repeat() { return trial.search() }

  plain = mark_repeat(counts, trial.reader, case)
  unmet = first_unmet(instructions, plain) else return plain
  trial.search() catch Exposed(_) { fail Conflict { at: unmet.at } }
}

fn mark_repeat(counts: [List<Int>], reader: Reader, case: Case) -> List<List<Mark>> {
  proved require case.is_repeat()
  claim are_marks_of(result, counts) and follows(case, result, [])
  claim if case.is_rightly_vetted() { keeps_all_secrets(case, result) }

  marks = List.filled_by(counts.size, row => List.filled_by(counts[row].size, column => {
    was_shown = case.earlier.shown.has(case.cells[row][column])
    repeated_mark(counts, Position { row, column }, was_shown, reader)
  }))

  proof repeat_keeps_secrets(case, marks)
  marks
}

fn repeated_mark(counts: [List<Int>], cell: Position, was_shown: Bool, reader: Reader) -> Mark {
  claim (result is :shown) == was_shown
  claim cell.item_of(counts) is some(n) and if was_shown { not (1 <= n <= 4) } else { n != 0 }

  count = counts[cell.row][cell.column]
  if was_shown and is_small(count) { panic("no release shows a small count") }
  if was_shown { return :shown }
  if count == 0 { panic("no release hides a zero") }
  if is_small(count) { return :small }

  exposed = exposure.find_exposed(counts, reader.unknown_cells_if_shown(cell))
  if exposed is some(small) { :protects(small) } else { :protects_elsewhere }
}

// The first instruction that a table's marks wouldn't follow, if they were chosen without any.
fn first_unmet(instructions: [Instruction], plain: [List<Mark>]) -> Instruction? {
  instructions.first_where(
    given => given.kind is :withhold or plain[given.at.row][given.at.column] is not :shown
  )
}

// A table whose cells are being shown, one at a time, to the reader and the sleuth.
type Trial {
  counts: List<List<Int>>,
  instructions: List<Instruction>,
  reader: Reader,
  sleuth: Sleuth,
}

fn Trial.search(take self) -> List<List<Mark>> {
  claim if succeeds { are_marks_of(result, old @counts) }
  claim if succeeds { keeps_all_secrets((old @sleuth).case, result) }
  claim if succeeds { follows((old @sleuth).case, result, old @instructions) }

  if exposure.find_exposed(@counts, @reader.unknown_cells) is some(cell) {
    fail Exposed { place: :here(cell) }
  }

  @show_known()
  @protect_small()
  @sleuth.protect_earlier()
  @sleuth.withhold_earlier()

  (copy self).attempt() catch failure {
    if @instructions.is_empty() { fail failure }

    // A table that's refused even without its instructions gets that refusal.
    plain = Trial { ..self, instructions: [] }.attempt()
    unmet = first_unmet(@instructions, plain) else return plain

    fail match failure {
      Conflict(conflict) => conflict
      Exposed(_) => Conflict { at: unmet.at }  // Another cell could be neither shown nor hidden.
    }
  }
}

fn Trial.attempt(take self) -> List<List<Mark>> {
  proved require has_seen_zeros(@sleuth, @counts) and protects_small(@sleuth, @counts)
  proved require @sleuth.protects_earlier() and @sleuth.withholds_earlier()
  claim if succeeds { are_marks_of(result, old @counts) }
  claim if succeeds { keeps_all_secrets((old @sleuth).case, result) }
  claim if succeeds { follows((old @sleuth).case, result, old @instructions) }

  first_reader = copy @reader
  @protect_withheld()
  @show_kept()
  var marks = @first_marks()
  @take_turns(edit marks, gives_reasons: true)

  // This comes last, so that it changes nothing in a table that's safe already.
  @sleuth.protect_unmerged() catch exposed {
    @reader = first_reader
    @sleuth.start_over()
    @show_known()
    @sleuth.protect_unmerged()
    @show_kept()

    // If a cell can be neither shown nor hidden, the refusal names the count that's at risk.
    @take_turns(edit marks, gives_reasons: false) catch _ { fail exposed }
  }

  proof upheld_marks_keep_secrets(@sleuth, marks)
  proof upheld_marks_follow(@sleuth, marks, @instructions)
  marks
}

// Hides just the small counts and the withheld ones.
fn Trial.first_marks(self) -> List<List<Mark>> {
  proved require protects_small(@sleuth, @counts) and withholds_all(@sleuth, @instructions)
  proved require has_seen_zeros(@sleuth, @counts)
  claim are_marks_of(result, @counts) and protects_hidden(@sleuth, result)
  claim every given in @instructions {
    given.kind is :keep or given.at.item_of(@counts) is not none
  }

  var marks =
    @counts.map(row => row.map(count => if is_small(count) { Mark.small } else { Mark.shown }))
  for given in @instructions {
    if given.kind is :withhold { marks[given.at.row][given.at.column] = :withheld }
  }

  marks
}

// Shows each cell that isn't hidden yet, or else hides it. If no reasons are to be given, each one
// that it hides is marked as protecting a count elsewhere.
fn Trial.take_turns(edit self, edit marks: List<List<Mark>>, gives_reasons: Bool) {
  proved require are_marks_of(marks, @counts) and has_seen_zeros(@sleuth, @counts)
  proved require protects_hidden(@sleuth, marks)
  claim has_advanced(@sleuth, old @sleuth)
  claim if succeeds { are_marks_of(marks, @counts) and upholds(@sleuth, marks, []) }

  waiting = candidates(@counts, @instructions)
  for index, cell in waiting {
    invariant upholds(@sleuth, marks, waiting[index..])

    if marks[cell.row][cell.column] is not :shown { continue }
    if @sleuth.seen.has(cell) { continue }  // Hiding it would protect nothing.
    mark = @show_if_safe(cell)
    if mark is :shown { continue }

    @sleuth.protect(cell)
    marks[cell.row][cell.column] = if gives_reasons { mark } else { :protects_elsewhere }
  }
}

// A zero, or a cell that can be found by subtraction, is never hidden, so the sleuth is shown it.
fn Trial.show_known(edit self) {
  claim @sleuth.continues(old @sleuth)
  claim if succeeds { has_seen_zeros(@sleuth, @counts) }

  known = positions(@counts).filter(at => @counts[at.row][at.column] < 1 or @reader.knows(at))
  @sleuth.show(known)
}

fn Trial.protect_small(edit self) {
  claim @sleuth.continues(old @sleuth) and identical(@sleuth.seen, (old @sleuth).seen)
  claim if succeeds { protects_small(@sleuth, @counts) }

  small = positions(@counts).filter(at => is_small(@counts[at.row][at.column]))
  for index, cell in small {
    invariant every done in small[..index] { @sleuth.protects(done) }

    @sleuth.protect(cell)
  }
}

fn Trial.protect_withheld(edit self) {
  claim @sleuth.continues(old @sleuth) and identical(@sleuth.seen, (old @sleuth).seen)
  claim if succeeds { withholds_all(@sleuth, @instructions) }

  for given in @instructions {
    if given.kind is not :withhold { continue }
    @sleuth.withhold(given.at) catch _ { fail Conflict { at: given.at } }
  }
}

fn Trial.show_kept(edit self) {
  require every given in @instructions {
    given.at.row < @counts.size and given.at.column < @counts[given.at.row].size
  }

  claim has_advanced(@sleuth, old @sleuth)
  claim if succeeds { has_seen_kept(@sleuth, @instructions) }

  for given in copy @instructions {
    if given.kind is not :keep or @sleuth.seen.has(given.at) { continue }
    if @show_if_safe(given.at) is not :shown { fail Conflict { at: given.at } }
  }
}

fn Trial.show_if_safe(edit self, cell: Position) -> Mark {
  proved require cell.item_of(@counts) is not none
  claim has_advanced(@sleuth, old @sleuth)
  claim if result is :shown { @sleuth.seen.has(cell) }

  is_unknown = @reader.unknown_cells_if_shown(cell)
  if exposure.find_exposed(@counts, is_unknown) is some(exposed) { return :protects(exposed) }
  if @reader.would_learn_secret(cell) { return :protects_elsewhere }

  news = positions(@counts)
    .filter(at => at == cell or not (is_unknown[at.row][at.column] or @reader.knows(at)))
  @sleuth.show(news) catch e {
    return if e.place is :here(exposed) { :protects(exposed) } else { :protects_elsewhere }
  }

  @reader.show(cell)
  :shown
}

// The cells that could be shown. The later one comes, the likelier it is to stay hidden. So totals
// come first, then the cells that are in line with the fewest small or withheld counts and would
// protect least, and then the largest.
fn candidates(counts: [List<Int>], instructions: [Instruction]) -> List<Position> {
  claim every at: Position {
    result.has(at) == (at.item_of(counts) is some(count) and count >= 5)
  }

  withheld = instructions.filter(instruction => instruction.kind is :withhold)
  positions(counts).filter(at => counts[at.row][at.column] >= smallest_safe_count).sorted_by(at => {
    is_inner = at.row < counts.size - 1 and at.column < counts[0].size - 1
    lines = [
      counts[at.row].any(count => is_small(count)) or withheld.any(cell => cell.at.row == at.row),
      counts.any(row => is_small(row[at.column]))
        or withheld.any(cell => cell.at.column == at.column),
    ]
    (is_inner, lines.count(has_secret => has_secret), -counts[at.row][at.column])
  })
}
