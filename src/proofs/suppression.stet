// Why the marks keep every secret once the sleuth has seen or protects each cell.
part of suppression

import ../secrecy

// Each hidden cell is protected, and each shown one has been seen unless it's still waiting its
// turn.
spec fn are_settled(sleuth: Sleuth, marks: [List<Mark>], waiting: [Position]) -> Bool {
  every at: Position {
    if at.item_of(marks) is some(mark) {
      if mark is :shown { sleuth.seen.has(at) or waiting.has(at) } else { sleuth.protects(at) }
    }
  }
}

spec fn has_seen_zeros(sleuth: Sleuth, counts: [List<Int>]) -> Bool {
  every at: Position {
    if at.item_of(counts) is some(count) and count < 1 { sleuth.seen.has(at) }
  }
}

proof fn settled_marks_keep_secrets(sleuth: Sleuth, marks: [List<Mark>]) {
  require are_settled(sleuth, marks, []), sleuth.protects_earlier(), sleuth.protects_unmerged()
  claim keeps_all_secrets(sleuth.case, marks)

  prove every counts: List<Int> {
    if sleuth.case.fits_after(sleuth.seen, counts) { fits_marked(sleuth.case, marks, counts) }
  }

  prove every cell: Cell {
    every secret: secrecy.Secret {
      if sleuth.keeps(cell, secret) { keeps_secret(sleuth.case, marks, cell, secret) }
    }
  }
}
