// A table as the public sees it. It holds no hidden value, and no reason for hiding one.
part proofs/release

import server/store
import ./layout { Layout }
import ./secrecy { Pattern }
import ./smallness { is_small }

// A hidden cell is none. The last row and the last column are the totals.
pub type Release {
  pub readonly layout: Layout,
  pub readonly cells: List<List<Int?>>,
  pub readonly is_vetted: Bool = false,  // vetting.stet explains this.
}
  // No row or column has exactly one hidden cell. A hidden total counts as one.
  claim every row in @cells { row.count(cell => cell is none) != 1 }
  // allow(slow-guard): a table has no more rows or columns than a dimension has categories.
  claim every row in @cells {
    every column in 0..row.size { hidden_in_column(@cells, column) != 1 }
  }
  // No count from 1 to 4 is shown.
  claim every row in @cells {
    every cell in row { not (cell is some(count) and 1 <= count <= 4) }
  }

pub Release is store.Row

pub spec fn Release.pattern(self) -> Pattern {
  Pattern { layout: @layout, is_hidden: @cells.map(row => row.map(cell => cell is none)) }
}

pub spec fn patterns_of(releases: [Release]) -> [Pattern] {
  releases.map(release => release.pattern())
}

// Panics if hiding just those cells would break one of the rules above.
pub fn Release.new(layout: Layout, is_hidden: [List<Bool>]) -> Release {
  claim result.layout == layout and result.is_vetted

  // Every visible number is the true count, and nothing is left of a hidden one.
  spec rows = layout.rows.headings()
  spec columns = layout.columns.headings()
  claim result.cells.size == rows.size
  claim every r, row in result.cells {
    row.size == columns.size and every c, cell in row {
      if is_hidden[r][c] {
        cell is none
      } else {
        cell is some(count) and count == layout.true_count(rows[r], columns[c])
      }
    }
  }

  cells = visible_cells(layout, is_hidden)
  if not passes_checks(cells) {
    panic("a review has to hide every small count, and leave no hidden cell alone in its line")
  }

  Release { layout, cells, is_vetted: true }
}

pub fn visible_cells(layout: Layout, is_hidden: [List<Bool>]) -> List<List<Int?>> {
  spec pattern = Pattern { layout, is_hidden }
  claim are_cells_of(result, pattern)
  claim if is_releasable(pattern) { keeps_rules(result) }

  counts = layout.counts()
  List.filled_by(counts.size, r => {
    List.filled_by(counts[r].size, c => if is_hidden[r][c] { none } else { some(counts[r][c]) })
  })
}

// A cell is none if it's hidden, and otherwise has its true count.
pub spec fn are_cells_of(cells: [List<Int?>], pattern: Pattern) -> Bool {
  columns = pattern.layout.columns.all_headings()
  cells.size == pattern.layout.rows.all_headings().size
    and every r, row in pattern.layout.rows.all_headings() {
      cells[r].size == columns.size and every c, column in columns {
        if cells[r][c] is some(count) {
          not pattern.hides(r, c) and count == pattern.layout.true_count(row, column)
        } else {
          pattern.hides(r, c)
        }
      }
    }
}

// Every review is proved to pass these. They still run, since a review is read back from the disk.
pub fn passes_checks(cells: [List<Int?>]) -> Bool {
  claim result == keeps_rules(cells)

  not (shows_small_count(cells)
    or has_lone_hidden_in_row(cells)
    or has_lone_hidden_in_column(cells))
}

fn shows_small_count(cells: [List<Int?>]) -> Bool {
  cells.any(row => row.any(cell => cell is some(count) and is_small(count)))
}

fn has_lone_hidden_in_row(cells: [List<Int?>]) -> Bool {
  cells.any(row => row.count(cell => cell is none) == 1)
}

fn has_lone_hidden_in_column(cells: [List<Int?>]) -> Bool {
  cells.any(row => row.size.any_below(column => hidden_in_column(cells, column) == 1))
}

fn hidden_in_column(cells: [List<Int?>], column: Int) -> Size {
  claim result == cells.count(row => 0 <= column < row.size and row[column] is none)

  cells.count(row => row.get(column) is some(none))
}
