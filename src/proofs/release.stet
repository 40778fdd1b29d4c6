// Why a table that hides its small counts, and no cell alone, passes a release's checks.
part of release

spec fn keeps_rules(cells: [List<Int?>]) -> Bool {
  every row in cells {
    row.count(cell => cell is none) != 1 and every column, cell in row {
      not (cell is some(count) and 1 <= count <= 4)
        and cells.count(other => 0 <= column < other.size and other[column] is none) != 1
    }
  }
}

pub spec fn is_releasable(pattern: Pattern) -> Bool {
  opaque

  every cells: List<List<Int?>> {
    if are_cells_of(cells, pattern) { keeps_rules(cells) }
  }
}

pub proof fn pattern_keeps_rules(pattern: Pattern) {
  require pattern.hides_none_alone()
  require every r, row in pattern.layout.rows.all_headings() {
    every c, column in pattern.layout.columns.all_headings() {
      pattern.hides(r, c) or not (1 <= pattern.layout.true_count(row, column) <= 4)
    }
  }

  claim is_releasable(pattern)

  prove every cells: List<List<Int?>> {
    if are_cells_of(cells, pattern) { keeps_rules(cells) }
  } by {
    width = pattern.layout.columns.all_headings().size

    prove every r in 0..cells.size { cells[r].count(cell => cell is none) != 1 } by {
      none_is_alone(cells[r], cell => cell is none, c => pattern.hides(r, c))
    }

    prove every c in 0..width {
      cells.count(row => 0 <= c < row.size and row[c] is none) != 1
    } by {
      none_is_alone(cells, row => 0 <= c < row.size and row[c] is none, r => pattern.hides(r, c))
    }
  }
}

proof fn none_is_alone<T: Exact>(line: [T], is_hidden: fn(T) -> Bool, hides: fn(Int) -> Bool) {
  require every at, item in line { is_hidden(item) == hides(at) }
  require every at in 0..line.size {
    not hides(at) or any other in 0..line.size { other != at and hides(other) }
  }

  claim line.count(is_hidden) != 1
}
