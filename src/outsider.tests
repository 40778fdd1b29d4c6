// An outsider who has every release of a dataset, and goes only by their labels and numbers.
//
// The desk's search suggests other counts to them, but they believe none until they've added it up
// for themselves. So a fault in the search can't make a release look safe.
import ./case { Cell }
import ./datasets { Dataset }
import ./layout { Layout }
import ./position { positions }
import ./puzzle { Puzzle }
import ./release { Release }
import ./simplex { Effort, Limit }

// Every combination of categories, by their names, and how many people have it.
fn combinations(dataset: Dataset) -> List<(List<Text>, Int)> {
  var all = List<(List<Text>, Int)>()
  dimensions = dataset.dimensions()
  for a, first in dimensions[0].categories {
    for b, second in dimensions[1].categories {
      for c, third in dimensions[2].categories {
        record = dataset.records().first_where(record => record.categories == [a, b, c])
        all.push(([first, second, third], record?.count else 0))
      }
    }
  }

  all
}

data Entry { name: Text, parts: List<Size>, published: Int? }

fn Entry.sum(self, counts: [Int]) -> Int { @parts.sum(part => counts[part]) }

fn entries_of(layout: Layout, cells: [List<Int?>], all: [(List<Text>, Int)]) -> List<Entry> {
  [rows, columns] = [layout.rows, layout.columns].map(axis => {
    axis.headings().map(heading => {
      label = "{heading}"
      all.map(((names, _)) => label == "Total" or label.split('+').any(name => names.has(name)))
    })
  }) else panic("there are two axes")

  positions(cells).map(at => Entry {
    name: layout.cell_name(at),
    parts: List
      .filled_by(all.size, part => Size(part))
      .filter(part => rows[at.row][part] and columns[at.column][part]),
    published: cells[at.row][at.column],
  })
}

// Every cell of the dataset's three tables that have no merges.
fn unmerged_entries(dataset: Dataset) -> List<Entry> {
  all = combinations(dataset)
  var entries = List<Entry>()
  for (rows, columns) in [(0, 1), (0, 2), (1, 2)] {
    layout = Layout(dataset, dataset.dimensions()[rows].name, dataset.dimensions()[columns].name)
    entries.append(
      entries_of(layout, layout.counts().map(row => row.map(count => some(count))), all)
    )
  }

  entries
}

type Outsider { entries: List<Entry>, puzzle: Puzzle, believed: List<List<Int>> = [] }

fn Outsider.could_believe(edit self, entry: Entry, limit: Limit) -> Bool {
  if @believed.any(counts => limit.allows(entry.sum(counts))) { return true }

  var effort = Effort { steps_left: Int.max_value() }
  outcome = @puzzle.solve(Cell { parts: entry.parts }, limit, edit effort)
  expect outcome is not :undecided
  :found(counts) = outcome else return false
  expect limit.allows(entry.sum(counts)) and counts.all(count => count >= 0)
  expect @entries.all(other => if other.published is some(count) {
    other.sum(counts) == count
  } else {
    other.sum(counts) != 0
  })

  @believed.push(counts)
  true
}

fn Outsider.new(releases: [Release]) -> Outsider {
  dataset = releases[0].layout.dataset
  all = combinations(dataset)
  entries = releases.flat_map(release => entries_of(release.layout, release.cells, all))
  unmerged = unmerged_entries(dataset).map(entry => Cell { parts: entry.parts })
  var puzzle = Puzzle(all.map(((_, count)) => count), unmerged)
  for entry in entries {
    cell = Cell { parts: entry.parts }
    if entry.published is none { puzzle.hide(cell) } else { puzzle.show(cell) }
  }

  Outsider { entries, puzzle }
}

// What the releases give away of their hidden cells, such as "Holm/epilepsy is small".
pub fn given_away(releases: [Release]) -> Set<Text> {
  var outsider = Outsider(releases), found = Set<Text>()
  for entry in outsider.entries.filter(entry => entry.published is none) {
    count = entry.sum(outsider.puzzle.truth)
    if count <= 4 and not outsider.could_believe(entry, :at_least(5)) {
      found.add("{entry.name} is small")
    }

    could_differ = outsider.could_believe(entry, :at_least(count + 1))
      or outsider.could_believe(entry, :at_most(count - 1))
    if not could_differ { found.add("{entry.name} is {count}") }
  }

  found
}

// Which of the cells with these names the releases show to be within 4 of the truth.
pub fn roughly_known(releases: [Release], names: [Text]) -> List<Text> {
  var outsider = Outsider(releases), found = List<Text>()
  for name in names {
    entry = outsider.entries.first_where(entry => entry.name == name)
      else panic("no release has that cell")
    count = entry.sum(outsider.puzzle.truth)
    could_be_far = outsider.could_believe(entry, :at_least(count + 5))
      or outsider.could_believe(entry, :at_most(count - 5))
    if not could_be_far { found.push(name) }
  }

  found
}

// The cells of the dataset's unmerged tables that the releases show to be from 1 to 4.
pub fn known_as_small(releases: [Release]) -> List<Text> {
  var outsider = Outsider(releases), found = List<Text>()
  for entry in unmerged_entries(releases[0].layout.dataset) {
    is_known = 1 <= entry.sum(outsider.puzzle.truth) <= 4
      and not outsider.could_believe(entry, :at_least(5))
      and not outsider.could_believe(entry, :at_most(0))
    if is_known { found.push(entry.name) }
  }

  found
}
