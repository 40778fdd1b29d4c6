// Why the marks keep every secret once the sleuth has seen or protects each cell.
part of suppression

import ../secrecy

// Each hidden cell is protected, and each shown one has been seen unless it's still waiting its
// turn.
spec fn upholds(sleuth: Sleuth, marks: [List<Mark>], waiting: [Position]) -> Bool {
  every at: Position {
    if at.item_of(marks) is some(mark) {
      if mark is :shown { sleuth.seen.has(at) or waiting.has(at) } else { sleuth.protects(at) }
    }
  }
}

spec fn protects_hidden(sleuth: Sleuth, marks: [List<Mark>]) -> Bool {
  every at: Position {
    if at.item_of(marks) is some(mark) and mark is not :shown { sleuth.protects(at) }
  }
}

// The sleuth has dropped no doubt, and forgotten no cell.
spec fn has_advanced(sleuth: Sleuth, start: Sleuth) -> Bool {
  sleuth.continues(start) and every at in start.seen { sleuth.seen.has(at) }
}

spec fn has_seen_zeros(sleuth: Sleuth, counts: [List<Int>]) -> Bool {
  every at: Position {
    if at.item_of(counts) is some(count) and count < 1 { sleuth.seen.has(at) }
  }
}

spec fn protects_small(sleuth: Sleuth, counts: [List<Int>]) -> Bool {
  every at: Position {
    if at.item_of(counts) is some(count) and 1 <= count <= 4 { sleuth.protects(at) }
  }
}

spec fn withholds_all(sleuth: Sleuth, instructions: [Instruction]) -> Bool {
  every given in instructions { given.kind is :keep or sleuth.withholds(given.at) }
}

spec fn has_seen_kept(sleuth: Sleuth, instructions: [Instruction]) -> Bool {
  every given in instructions { given.kind is :withhold or sleuth.seen.has(given.at) }
}

proof fn upheld_marks_keep_secrets(sleuth: Sleuth, marks: [List<Mark>]) {
  require upholds(sleuth, marks, []), sleuth.protects_earlier(), sleuth.protects_unmerged()
  claim keeps_all_secrets(sleuth.case, marks)

  doubts_are_secrets(sleuth, marks)
}

proof fn upheld_marks_follow(sleuth: Sleuth, marks: [List<Mark>], instructions: [Instruction]) {
  require upholds(sleuth, marks, []), sleuth.withholds_earlier()
  require withholds_all(sleuth, instructions), has_seen_kept(sleuth, instructions)
  require every given in instructions { given.kind is :keep or given.at.item_of(marks) is not none }
  claim follows(sleuth.case, marks, instructions)

  doubts_are_secrets(sleuth, marks)
  prove every at: Position { not (sleuth.protects(at) and sleuth.seen.has(at)) } by {
    seen_is_not_in_doubt(sleuth, at)
  }
}

proof fn seen_is_not_in_doubt(sleuth: Sleuth, at: Position) {
  claim not (sleuth.protects(at) and sleuth.seen.has(at))

  if sleuth.protects(at) and at.item_of(sleuth.case.cells) is some(cell) {
    has_evidence(sleuth, cell, :value)
  }
}

proof fn doubts_are_secrets(sleuth: Sleuth, marks: [List<Mark>]) {
  require upholds(sleuth, marks, [])
  claim every cell: Cell {
    every secret: secrecy.Secret {
      if sleuth.keeps(cell, secret) { keeps_secret(sleuth.case, marks, cell, secret) }
    }
  }

  prove every counts: List<Int> {
    if sleuth.case.fits_after(sleuth.seen, counts) { fits_marked(sleuth.case, marks, counts) }
  }
}

// A repeat rules out no counts that fit the earlier releases.
proof fn repeat_keeps_secrets(case: Case, marks: [List<Mark>]) {
  require case.is_repeat()
  require every at: Position {
    if at.item_of(marks) is some(mark) {
      at.item_of(case.cells) is some(cell) and (mark is :shown) == case.earlier.shown.has(cell)
    }
  }

  claim follows(case, marks, [])
  claim if case.is_rightly_vetted() { keeps_all_secrets(case, marks) }

  prove every counts: List<Int> {
    if case.fits_before(counts) { fits_marked(case, marks, counts) }
  }
}
