// Why what's proved of a case is true of the tables that it describes.
part of clues

spec fn stands_for(cell: Cell, layout: Layout, row: Heading, column: Heading) -> Bool {
  every guess: List<Int> {
    cell.exact_count(guess) == layout.guessed_count(guess, row, column)
  }
}

pub spec fn are_cells_of(cells: [List<Cell>], layout: Layout) -> Bool {
  cells.size == layout.rows.all_headings().size and every r, row in layout.rows.all_headings() {
    cells[r].size == layout.columns.all_headings().size
      and every c, column in layout.columns.all_headings() {
        stands_for(cells[r][c], layout, row, column)
      }
  }
}

proof fn parts_add_up(
  cell: Cell,
  layout: Layout,
  row: Heading,
  column: Heading,
  every_part: [Size],
  in_row: [Bool],
  in_column: [Bool],
) {
  spec all = layout.dataset.combinations()

  require every_part.size == in_row.size == in_column.size == all.size
  require every at, record in all {
    every_part[at] == at
      and in_row[at] == belongs(record, layout.rows, row)
      and in_column[at] == belongs(record, layout.columns, column)
  }

  require cell.parts
    == every_part.filter(at => in_row.get(at) == true).filter(at => in_column.get(at) == true)

  claim stands_for(cell, layout, row, column)

  prove every guess: List<Int> {
    cell.exact_count(guess) == layout.guessed_count(guess, row, column)
  } by {
    filtered_sum(every_part, in_row, in_column, guess)
    sum_same(
      range_list(0, all.size),
      at => if in_row.get(at) == true and in_column.get(at) == true {
        guess.get(at) else 0
      } else {
        0
      },
      at => layout.guessed_share(guess, at, row, column),
    )
  }
}

proof fn filtered_sum(parts: [Size], in_row: [Bool], in_column: [Bool], guess: [Int]) {
  require every at, part in parts { part == at }
  claim parts
      .filter(at => in_row.get(at) == true)
      .filter(at => in_column.get(at) == true)
      .sum(part => guess.get(part) else 0)
    == range_list(0, parts.size).sum(at => if in_row.get(at) == true and in_column.get(at) == true {
      guess.get(at) else 0
    } else {
      0
    })

  if parts.size > 0 {
    filtered_sum(parts[..parts.size - 1], in_row, in_column, guess)
  }
}

// ## Earlier releases

spec fn has_hidden_cells(clues: Clues, pattern: Pattern) -> Bool {
  every r, row in pattern.layout.rows.all_headings() {
    every c, column in pattern.layout.columns.all_headings() {
      if pattern.hides(r, c) {
        any cell, _ in clues.hidden { stands_for(cell, pattern.layout, row, column) }
      }
    }
  }
}

spec fn are_clues_of(clues: Clues, tables: [Pattern], truth: [Int]) -> Bool {
  opaque

  (every pattern in tables { has_hidden_cells(clues, pattern) }) and every guess: List<Int> {
    clues.allow(guess, truth) == every pattern in tables { pattern.allows(guess) }
  }
}

// The clues have gained the cells at these places, and nothing else.
spec fn adds_cells(
  clues: Clues,
  before: Clues,
  pattern: Pattern,
  cells: [List<Cell>],
  places: [Position],
) -> Bool {
  every cell: Cell {
    clues.hidden.has(cell)
        == (before.hidden.has(cell) or any at in places {
          at.item_of(cells) == cell and pattern.hides(at.row, at.column)
        })
      and clues.shown.has(cell)
        == (before.shown.has(cell) or any at in places {
          at.item_of(cells) == cell and not pattern.hides(at.row, at.column)
        })
  }
}

// The clues have gained what this table tells, and nothing else.
spec fn adds(clues: Clues, before: Clues, pattern: Pattern) -> Bool {
  opaque

  (every cell, _ in before.hidden { clues.hidden.has(cell) })
    and has_hidden_cells(clues, pattern)
    and every truth: List<Int> {
      every guess: List<Int> {
        if pattern.layout.dataset.has_counts(truth) {
          clues.allow(guess, truth) == (before.allow(guess, truth) and pattern.allows(guess))
        }
      }
    }
}

proof fn all_cells_are_added(
  clues: Clues,
  before: Clues,
  pattern: Pattern,
  cells: List<List<Cell>>,
  places: [Position],
) {
  require are_cells_of(cells, pattern.layout), adds_cells(clues, before, pattern, cells, places)
  require cells.size <= 1 << 56, every line in cells { line.size <= 1 << 56 }
  require every at: Position { places.has(at) == (at.item_of(cells) is not none) }
  claim adds(clues, before, pattern)

  layout = pattern.layout
  prove every r, line in cells {
    every c, cell in line {
      if pattern.hides(r, c) { clues.hidden.has(cell) } else { clues.shown.has(cell) }
    }
  } by {
    prove places.has(Position { row: r, column: c })
  }

  prove has_hidden_cells(clues, pattern)
  prove every truth: List<Int> {
    every guess: List<Int> {
      if layout.dataset.has_counts(truth) {
        clues.allow(guess, truth) == (before.allow(guess, truth) and pattern.allows(guess))
      }
    }
  } by {
    truth_gives_true_counts(layout, truth)
    prove pattern.allows(guess) == every r, line in cells {
      every c, cell in line {
        if pattern.hides(r, c) {
          cell.exact_count(guess) != 0
        } else {
          cell.exact_count(guess) == cell.exact_count(truth)
        }
      }
    }

    prove if clues.allow(guess, truth) { before.allow(guess, truth) and pattern.allows(guess) }
    prove if before.allow(guess, truth) and pattern.allows(guess) { clues.allow(guess, truth) }
  }
}

proof fn one_more_release(
  before: Clues,
  clues: Clues,
  tables: [Pattern],
  at: Int,
  truth: List<Int>,
) {
  require 0 <= at < tables.size, are_clues_of(before, tables[..at], truth)
  require adds(clues, before, tables[at]), tables[at].layout.dataset.has_counts(truth)
  claim are_clues_of(clues, tables[..at + 1], truth)

  prove every pattern in tables[..at] { has_hidden_cells(clues, pattern) }
}

proof fn sorting_keeps_clues(clues: Clues, sorted: Clues, tables: [Pattern], truth: List<Int>) {
  require are_clues_of(clues, tables, truth)
  require every cell: Cell {
    sorted.shown.has(cell) == clues.shown.has(cell)
      and sorted.hidden.has(cell) == clues.hidden.has(cell)
  }

  claim are_clues_of(sorted, tables, truth)

  prove every guess: List<Int> { sorted.allow(guess, truth) == clues.allow(guess, truth) }
  prove every pattern in tables { has_hidden_cells(sorted, pattern) }
}

// ## Vetted cells

spec fn hides_cell(pattern: Pattern, cell: Cell) -> Bool {
  opaque

  any r, row in pattern.layout.rows.all_headings() {
    any c, column in pattern.layout.columns.all_headings() {
      pattern.hides(r, c) and stands_for(cell, pattern.layout, row, column)
    }
  }
}

pub spec fn are_vetted_in(cells: Set<Cell>, releases: [Release]) -> Bool {
  every cell in cells {
    any release in releases { release.is_vetted and hides_cell(release.pattern(), cell) }
  }
}

pub proof fn vetted_cells_are_secret(case: Case, layout: Layout, earlier: [Release]) {
  require describes(case, layout, patterns_of(earlier)), are_vetted_in(case.earlier.vetted, earlier)
  require every release in earlier { release.layout.dataset == layout.dataset }
  require are_rightly_vetted(earlier)

  claim case.is_rightly_vetted()

  prove every release in earlier {
    every cell: Cell {
      if release.is_vetted and hides_cell(release.pattern(), cell) {
        not case.is_given_away(cell, :value)
          and not (1 <= cell.exact_count(case.truth) <= 4 and case.is_given_away(cell, :smallness))
      }
    }
  } by {
    protected_is_not_given_away(case, release.pattern(), patterns_of(earlier), cell)
  }
}

proof fn protected_is_not_given_away(case: Case, pattern: Pattern, tables: [Pattern], cell: Cell) {
  spec layout = pattern.layout

  require layout.dataset.has_counts(case.truth), pattern.is_protected_in(tables)
  require hides_cell(pattern, cell)
  require every guess: List<Int> {
    case.fits_before(guess) == is_plausible(guess, layout.dataset, tables)
  }

  claim not case.is_given_away(cell, :value)
  claim not (1 <= cell.exact_count(case.truth) <= 4 and case.is_given_away(cell, :smallness))

  truth_gives_true_counts(layout, case.truth)
  prove every row: Heading {
    every column: Heading {
      every secret: Secret {
        if stands_for(cell, layout, row, column)
            and is_secret(secret, layout, row, column, tables) {
          not case.is_given_away(cell, secret)
        }
      }
    }
  }
}

proof fn repeats_are_vouched_for(
  layout: Layout,
  earlier: [Release],
  cells: List<List<Cell>>,
  clues: Clues,
) {
  require cells_of(layout) returns _, cells == cells_of(layout)
  require every release in earlier {
    every cell: Cell {
      if vouches_for(release, cell) { clues.vouch_for(cell) }
    }
  }

  claim if repeats(layout, earlier) { cells.all(row => row.all(cell => clues.vouch_for(cell))) }
}

// ## The unmerged tables

spec fn has_small_cells(small: Map<Cell, Text>, layout: Layout) -> Bool {
  every row in layout.rows.all_headings() {
    every column in layout.columns.all_headings() {
      if 1 <= layout.true_count(row, column) <= 4 {
        any cell, _ in small { stands_for(cell, layout, row, column) }
      }
    }
  }
}

spec fn has_all_small_cells(small: Map<Cell, Text>, dataset: Dataset) -> Bool {
  opaque

  every layout: Layout {
    if layout.dataset == dataset and layout.is_unmerged() { has_small_cells(small, layout) }
  }
}

// ## The new table

// The table hides just the cells that are marked so, and none of those is zero.
pub spec fn are_marks_for(marks: [List<Mark>], case: Case, new: Pattern) -> Bool {
  case.cells.size <= 1 << 56
    and (every line in case.cells { line.size <= 1 << 56 })
    and (every at: Position {
      if at.item_of(case.cells) is not none {
        at.item_of(marks) is some(mark) and new.hides(at.row, at.column) == (mark is not :shown)
      }
    })
    and every r, row in new.layout.rows.all_headings() {
      every c, column in new.layout.columns.all_headings() {
        not new.hides(r, c) or new.layout.true_count(row, column) != 0
      }
    }
}

pub proof fn marks_leave_plausible_guesses(
  case: Case,
  marks: List<List<Mark>>,
  new: Pattern,
  earlier: [Pattern],
) {
  require describes(case, new.layout, earlier), are_marks_for(marks, case, new)

  claim are_guesses_of(case, marks, new.layout.dataset, earlier, earlier + [new])

  layout = new.layout
  after = earlier + [new]
  truth_gives_true_counts(layout, case.truth)

  prove every guess: List<Int> {
    if suppression.fits_marked(case, marks, guess) { is_plausible(guess, layout.dataset, after) }
  } by {
    prove every r, line in case.cells {
      every c, cell in line {
        if new.hides(r, c) {
          cell.exact_count(guess) != 0
        } else {
          cell.exact_count(guess) == cell.exact_count(case.truth)
        }
      }
    } by {
      prove Position { row: r, column: c }.item_of(case.cells) == cell
    }

    prove new.allows(guess)
  }
}

// Marks that keep the secrets of a case make a table that's safe to release.
pub proof fn marks_are_safe(case: Case, marks: List<List<Mark>>, new: Pattern, earlier: [Pattern]) {
  require describes(case, new.layout, earlier), are_marks_for(marks, case, new)
  require every pattern in earlier { pattern.layout.dataset == new.layout.dataset }
  require suppression.keeps_all_secrets(case, marks)

  claim new.is_safe_after(earlier)

  layout = new.layout
  after = earlier + [new]
  truth_gives_true_counts(layout, case.truth)
  marks_leave_plausible_guesses(case, marks, new, earlier)

  prove every r, row in layout.rows.all_headings() {
    every c, column in layout.columns.all_headings() {
      every secret: Secret {
        if new.hides(r, c)
            and (secret is :value
              or (secret is :smallness and 1 <= layout.true_count(row, column) <= 4)) {
          is_secret(secret, layout, row, column, after)
        }
      }
    }
  } by {
    cell = case.cells[r][c]
    kept_is_secret(case, marks, cell, secret, layout, row, column, after)
  }

  prove every pattern in earlier { pattern.loses_no_secret(earlier, after) } by {
    earlier_secrets_are_kept(case, marks, pattern, earlier, after)
  }

  small_counts_are_kept(case, marks, layout.dataset, earlier, after)
}

proof fn kept_is_secret(
  case: Case,
  marks: [List<Mark>],
  cell: Cell,
  secret: Secret,
  layout: Layout,
  row: Heading,
  column: Heading,
  tables: [Pattern],
) {
  require layout.dataset.has_counts(case.truth), stands_for(cell, layout, row, column)
  require suppression.keeps_secret(case, marks, cell, secret)
  require every guess: List<Int> {
    if suppression.fits_marked(case, marks, guess) { is_plausible(guess, layout.dataset, tables) }
  }

  claim is_secret(secret, layout, row, column, tables)

  truth_gives_true_counts(layout, case.truth)
}

proof fn earlier_secrets_are_kept(
  case: Case,
  marks: [List<Mark>],
  pattern: Pattern,
  before: [Pattern],
  after: [Pattern],
) {
  spec layout = pattern.layout

  require layout.dataset.has_counts(case.truth), has_hidden_cells(case.earlier, pattern)
  require suppression.keeps_all_secrets(case, marks)
  require every guess: List<Int> {
    case.fits_before(guess) == is_plausible(guess, layout.dataset, before)
  }

  require every guess: List<Int> {
    if suppression.fits_marked(case, marks, guess) { is_plausible(guess, layout.dataset, after) }
  }

  claim pattern.loses_no_secret(before, after)

  truth_gives_true_counts(layout, case.truth)
  prove every row: Heading {
    every column: Heading {
      every secret: Secret {
        every cell, _ in case.earlier.hidden {
          if stands_for(cell, layout, row, column)
              and secret is not :rough_value
              and is_secret(secret, layout, row, column, before) {
            is_secret(secret, layout, row, column, after)
          }
        }
      }
    }
  } by {
    prove not case.is_given_away(cell, secret)
    kept_is_secret(case, marks, cell, secret, layout, row, column, after)
  }
}

proof fn small_counts_are_kept(
  case: Case,
  marks: [List<Mark>],
  dataset: Dataset,
  before: [Pattern],
  after: [Pattern],
) {
  require dataset.has_counts(case.truth), has_all_small_cells(case.small, dataset)
  require suppression.keeps_all_secrets(case, marks)
  require every guess: List<Int> {
    case.fits_before(guess) == is_plausible(guess, dataset, before)
  }

  require every guess: List<Int> {
    if suppression.fits_marked(case, marks, guess) { is_plausible(guess, dataset, after) }
  }

  claim secrecy.exposes_no_small_count(dataset, before, after)

  prove every layout: Layout {
    every row: Heading {
      every column: Heading {
        every cell, _ in case.small {
          if layout.dataset == dataset
              and stands_for(cell, layout, row, column)
              and is_secret(:smallness, layout, row, column, before) {
            is_secret(:smallness, layout, row, column, after)
          }
        }
      }
    }
  } by {
    truth_gives_true_counts(layout, case.truth)
    prove not case.is_given_away(cell, :smallness)
    kept_is_secret(case, marks, cell, :smallness, layout, row, column, after)
  }

  prove every layout: Layout {
    every row: Heading {
      every column: Heading {
        if is_secret(:smallness, layout, row, column, before) {
          1 <= layout.true_count(row, column) <= 4
        }
      }
    }
  }

  prove every layout: Layout {
    if layout.dataset == dataset and layout.is_unmerged() { has_small_cells(case.small, layout) }
  }
}

// ## Withheld cells

spec fn has_cells(named: Map<Cell, Text>, layout: Layout, places: [Position]) -> Bool {
  every at in places {
    layout.rows.all_headings().get(at.row) is some(row)
      and layout.columns.all_headings().get(at.column) is some(column)
      and any cell, _ in named { stands_for(cell, layout, row, column) }
  }
}

pub spec fn has_withheld_cells(named: Map<Cell, Text>, all: [Withheld]) -> Bool {
  opaque

  every withheld in all { has_cells(named, withheld.layout, withheld.cells) }
}

// The case has just the guesses that are plausible before, and the marks leave only ones that still
// are after.
pub spec fn are_guesses_of(
  case: Case,
  marks: [List<Mark>],
  dataset: Dataset,
  before: [Pattern],
  after: [Pattern],
) -> Bool {
  opaque

  dataset.has_counts(case.truth) and every guess: List<Int> {
    case.fits_before(guess) == is_plausible(guess, dataset, before)
      and if suppression.fits_marked(case, marks, guess) { is_plausible(guess, dataset, after) }
  }
}

pub proof fn new_cells_are_withheld(
  case: Case,
  marks: [List<Mark>],
  layout: Layout,
  instructions: [Instruction],
  before: [Pattern],
  after: [Pattern],
) {
  require are_cells_of(case.cells, layout), suppression.follows(case, marks, instructions)
  require are_guesses_of(case, marks, layout.dataset, before, after)

  claim every given in instructions {
    if given.kind is :withhold { secrecy.is_withheld_in(layout, given.at, after) }
  } by {
    kept_is_secret(
      case,
      marks,
      case.cells[given.at.row][given.at.column],
      :rough_value,
      layout,
      layout.rows.all_headings()[given.at.row],
      layout.columns.all_headings()[given.at.column],
      after,
    )
  }
}

pub proof fn old_cells_stay_withheld(
  case: Case,
  marks: [List<Mark>],
  dataset: Dataset,
  all: [Withheld],
  before: [Pattern],
  after: [Pattern],
) {
  require has_withheld_cells(case.withheld, all), suppression.follows(case, marks, [])
  require every withheld in all { withheld.layout.dataset == dataset }
  require are_guesses_of(case, marks, dataset, before, after)

  claim every withheld in all {
    if withheld.is_protected_in(before) { withheld.is_protected_in(after) }
  }

  prove every layout: Layout {
    every row: Heading {
      every column: Heading {
        every cell, _ in case.withheld {
          if layout.dataset == dataset
              and stands_for(cell, layout, row, column)
              and is_secret(:rough_value, layout, row, column, before) {
            is_secret(:rough_value, layout, row, column, after)
          }
        }
      }
    }
  } by {
    truth_gives_true_counts(layout, case.truth)
    prove not case.is_given_away(cell, :rough_value)
    kept_is_secret(case, marks, cell, :rough_value, layout, row, column, after)
  }
}
