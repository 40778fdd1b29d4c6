// Turns a table and the releases before it into a case, which is all that a review works from.
part proofs/clues

import ./case { Case, Cell, Clues }
import ./datasets { Dataset }
import ./instructions { Instruction, Withheld }
import ./layout { belongs, Heading, Layout, truth_gives_true_counts, unmerged_layouts }
import ./position { Position, positions }
import ./release { patterns_of, Release }
import ./secrecy { is_plausible, is_secret, Pattern, Secret }
import ./smallness { is_small, smallest_safe_count }
import ./suppression { Mark }
import ./vetting { are_rightly_vetted }

// The case has just what the earlier tables tell. It has each cell that they hide, and each small
// count of the unmerged tables.
pub spec fn describes(case: Case, layout: Layout, earlier: [Pattern]) -> Bool {
  layout.dataset.has_counts(case.truth)
    and are_cells_of(case.cells, layout)
    and are_clues_of(case.earlier, earlier, case.truth)
    and has_all_small_cells(case.small, layout.dataset)
}

// Each of the table's cells is shown by one of the releases, or hidden by a vetted one.
pub spec fn repeats(layout: Layout, releases: [Release]) -> Bool {
  opaque

  if cells_of(layout) returns cells {
    every row in cells {
      every cell in row {
        any release in releases { vouches_for(release, cell) }
      }
    }
  }
}

spec fn vouches_for(release: Release, cell: Cell) -> Bool {
  opaque

  if cells_of(release.layout) returns cells {
    any at: Position {
      at.item_of(cells) == cell
        and (release.is_vetted or not release.pattern().hides(at.row, at.column))
    }
  }
}

pub proof fn a_copy_is_a_repeat(original: Release, releases: [Release]) {
  require original.is_vetted, releases.has(original)

  claim repeats(original.layout, releases)

  prove if cells_of(original.layout) returns cells {
    every r, row in cells {
      every c, cell in row {
        Position { row: r, column: c }.item_of(cells) == cell and vouches_for(original, cell)
      }
    }
  }
}

pub fn case_for(layout: Layout, earlier: [Release], withheld: [Withheld] = []) -> Case {
  proved require every release in earlier { release.layout.dataset == layout.dataset }
  claim describes(result, layout, patterns_of(earlier))
  claim has_withheld_cells(result.withheld, withheld)
  claim are_vetted_in(result.earlier.vetted, earlier)
  claim if repeats(layout, earlier) { result.is_repeat() }

  truth = layout.dataset.combinations().map(record => Int(record.count))
  var clues = Clues {}
  for at, release in earlier {
    // The clues say just what the releases so far tell.
    invariant are_clues_of(clues, patterns_of(earlier)[..at], truth)

    // A cell is vetted only if a vetted release hides it.
    invariant are_vetted_in(clues.vetted, earlier)
    invariant every done in earlier[..at] {
      every cell: Cell {
        if vouches_for(done, cell) { clues.vouch_for(cell) }
      }
    }

    spec before = clues
    add_release(edit clues, release)
    proof one_more_release(before, clues, patterns_of(earlier), at, truth)
  }

  spec unsorted = clues
  sorted = Clues { ..clues, shown: in_order(clues.shown), hidden: named_in_order(clues.hidden) }
  proof sorting_keeps_clues(unsorted, sorted, patterns_of(earlier), truth)

  cells = cells_of(layout)
  proof repeats_are_vouched_for(layout, earlier, cells, sorted)

  unmerged = unmerged_layouts(layout.dataset).map(table => inner_cells(table))
  Case {
    cells,
    earlier: sorted,
    truth,
    unmerged: unmerged.flat_map(table => table.join([])),
    small: small_cells(layout.dataset),
    small_sums: small_sums(unmerged, truth),
    withheld: named_in_order(withheld_cells(withheld)),
  }
}

// Releases come in the order of their tables' names, and the order of the cells decides where a
// search gives up. So the cells are sorted by what they count, with the narrowest first.
fn sort_key(cell: Cell) -> (Size, [Size]) { (cell.parts.size, cell.parts) }

fn in_order(cells: Set<Cell>) -> Set<Cell> {
  claim every cell: Cell { result.has(cell) == cells.has(cell) }

  Set.of(cells.keys().sorted_by(cell => sort_key(cell)))
}

fn named_in_order(named: Map<Cell, Text>) -> Map<Cell, Text> {
  claim every cell: Cell { result.has(cell) == named.has(cell) }

  entries = named.entry_list().sorted_by(entry => sort_key(entry.key))
  Map.of(entries, entry => (entry.key, entry.value))
}

fn add_release(edit clues: Clues, release: Release) {
  claim adds(clues, old clues, release.pattern())
  claim every cell in clues.vetted {
    (old clues).vetted.has(cell) or (release.is_vetted and hides_cell(release.pattern(), cell))
  }

  claim every cell: Cell {
    if (old clues).vouch_for(cell) or vouches_for(release, cell) { clues.vouch_for(cell) }
  }

  cells = cells_of(release.layout)
  places = positions(cells)
  for index, at in places {
    invariant adds_cells(clues, old clues, release.pattern(), cells, places[..index])
    invariant every cell in (old clues).vetted { clues.vetted.has(cell) }
    invariant every done in places[..index] {
      done.item_of(cells) is some(cell) and (not release.is_vetted or clues.vouch_for(cell))
    }

    cell = cells[at.row][at.column]
    if release.cells[at.row][at.column] is none {
      _ = clues.hidden.get_or_insert_by(cell, () => release.layout.cell_name(at))
      if release.is_vetted { clues.vetted.add(cell) }
    } else {
      clues.shown.add(cell)
    }
  }

  proof all_cells_are_added(clues, old clues, release.pattern(), cells, places)
}

// A table's cells, apart from its totals.
fn inner_cells(layout: Layout) -> List<List<Cell>> {
  var cells = cells_of(layout)
  _ = cells.pop()
  for edit row in cells { _ = row.pop() }
  cells
}

// The small combinations, and the small counts that merging any of the unmerged tables could give.
// They're secret even if no release has them, since two that merge one away differently could be
// subtracted.
fn small_sums(unmerged: [List<List<Cell>>], truth: [Int]) -> List<Cell> {
  var sums = List.filled_by(truth.size, at => Cell { parts: [at] })
  for table in unmerged {
    for row in low_merges(table, truth) {
      sums.append(low_merges(row.map(cell => List.filled(1, cell)), truth).join([]))
    }
  }

  sums.filter(sum => is_small(sum.count(truth)))
}

// Every way to merge one or more of the lines that leaves some count below the smallest safe one.
// Merging never lowers a count, so a merge that leaves none needn't be taken further.
fn low_merges(lines: [List<Cell>], truth: [Int]) -> List<List<Cell>> {
  var merges = List<List<Cell>>()
  for line in lines {
    var larger = merges.map(merge => {
      List.filled_by(line.size, at => Cell { parts: merge[at].parts + line[at].parts })
    })

    larger.push(line)
    larger.retain(merge => merge.any(cell => cell.count(truth) < smallest_safe_count))
    merges.append(larger)
  }

  merges
}

// The small counts of the unmerged tables, totals included, with a name for each.
fn small_cells(dataset: Dataset) -> Map<Cell, Text> {
  claim has_all_small_cells(result, dataset)

  var small = Map<Cell, Text>()
  layouts = unmerged_layouts(dataset)
  for index, layout in layouts {
    invariant every done in layouts[..index] { has_small_cells(small, done) }

    add_small_cells(edit small, layout)
  }

  small
}

fn add_small_cells(edit small: Map<Cell, Text>, layout: Layout) {
  claim has_small_cells(small, layout) and every cell, _ in old small { small.has(cell) }

  counts = layout.counts()
  places = positions(counts).filter(at => is_small(counts[at.row][at.column]))
  add_cells(edit small, layout, places)

  prove every r, row in layout.rows.all_headings() {
    every c, column in layout.columns.all_headings() {
      if 1 <= counts[r][c] <= 4 {
        any cell, _ in small { stands_for(cell, layout, row, column) }
      }
    }
  } by {
    prove places.has(Position { row: r, column: c })
  }
}

fn withheld_cells(all: [Withheld]) -> Map<Cell, Text> {
  claim has_withheld_cells(result, all)

  var named = Map<Cell, Text>()
  for index, withheld in all {
    invariant every done in all[..index] { has_cells(named, done.layout, done.cells) }

    add_cells(edit named, withheld.layout, withheld.cells)
  }

  named
}

fn add_cells(edit named: Map<Cell, Text>, layout: Layout, places: [Position]) {
  claim has_cells(named, layout, places) and every cell, _ in old named { named.has(cell) }

  cells = cells_of(layout)
  for index, at in places {
    invariant every done in places[..index] {
      done.item_of(cells) is some(cell) and named.has(cell)
    }

    _ = named.get_or_insert_by(cells[at.row][at.column], () => layout.cell_name(at))
  }
}

pub fn cells_of(layout: Layout) -> List<List<Cell>> {
  claim are_cells_of(result, layout)

  all = layout.dataset.combinations()
  in_columns = layout.columns.headings()
    .map(column => all.map(record => layout.columns.covers(column, record)))
  layout.rows.headings().map(row => cells_in_row(layout, row, in_columns))
}

fn cells_in_row(layout: Layout, row: Heading, in_columns: [List<Bool>]) -> List<Cell> {
  spec columns = layout.columns.all_headings()
  proved require in_columns.size == columns.size and every c, column in columns {
    in_columns[c].size == layout.dataset.combinations().size
      and every at, record in layout.dataset.combinations() {
        in_columns[c][at] == belongs(record, layout.columns, column)
      }
  }

  claim result.size == columns.size
    and every c, column in columns { stands_for(result[c], layout, row, column) }

  all = layout.dataset.combinations()
  every_part = List.filled_by(all.size, at => Size(at))
  in_row = all.map(record => layout.rows.covers(row, record))
  parts = every_part.filter(at => in_row[at])
  cells = in_columns.map(in_column => Cell { parts: parts.filter(at => in_column[at]) })
  prove every c, column in columns { stands_for(cells[c], layout, row, column) } by {
    parts_add_up(cells[c], layout, row, column, every_part, in_row, in_columns[c])
  }

  cells
}
