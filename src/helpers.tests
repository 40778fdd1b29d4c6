// What several modules' tests share.
import ./case { Cell }
import ./datasets { Dataset, DimensionId }
import ./layout { Edit, Layout }

// The line has a dataset, rows, columns and any merges, as in "housing region age Holm+Skerry".
pub fn layout_of(line: Str) -> Layout {
  words = line.words().list()
  dataset = Dataset.from_name(words[0]) else panic("there's no such dataset")
  var layout = Layout(dataset, words[1], words[2])
  for group in words[3..] {
    layout = layout.edited(:merge(group.split('+').map(name => copy name)))
  }

  layout
}

pub fn travel(merges: Str = "") -> Layout { layout_of("commuting region mode {merges}") }

pub fn care(merges: Str = "") -> Layout { layout_of("clinics region condition {merges}") }

// A statistician's edits, in a form that tests can generate.
pub data Plan { rows: DimensionId, uses_next: Bool, steps: List<Step> }

// Merges two categories of the rows or the columns, or splits one if they're the same.
pub data Step { on_rows: Bool, first: u8, second: u8 }

pub fn Plan.layout(self, dataset: Dataset) -> Layout {
  dimensions = dataset.dimensions()
  rows = dimensions[@rows]
  columns = dimensions[(@rows + if @uses_next { 1 } else { 2 }) % 3]
  var layout = Layout(dataset, rows.name, columns.name)
  for step in @steps {
    names = if step.on_rows { rows.categories } else { columns.categories }
    (first, second) = (names[Int(step.first) % names.size], names[Int(step.second) % names.size])
    change: Edit = if first == second { :split(first) } else { :merge([first, second]) }
    layout = layout.edited(change) catch :merge | :unmerged { continue }
  }

  layout
}

// How many people each of the dataset's records adds to a cell, going only by its labels.
pub fn people_under(dataset: Dataset, row: Str, column: Str) -> List<Int> {
  dataset.records().map(record => {
    names = List.filled_by(3, at => dataset.dimensions()[at].categories[record.categories[at]])
    is_counted = [row, column].all(label => {
      label == "Total" or label.split('+').any(name => names.has(name))
    })

    if is_counted { Int(record.count) } else { 0 }
  })
}

// A snooper who goes only by the releases' labels, and has a method of their own: they keep an
// orthonormal basis of the sums that they've seen, in floating point.
pub data Snooper { basis: List<List<F64>> = [] }

// Returns the unit vector of what's new in a cell, or none if it follows from what's been seen.
fn Snooper.news(self, people: [Int]) -> List<F64>? {
  var rest = people.map(count => if count > 0 { 1.0 } else { 0.0 })
  for direction in @basis {
    var along = 0.0
    for at, value in direction { along += value * rest[at] }
    for at, value in direction { rest[at] -= along * value }
  }

  length = rest.sum(value => value * value).sqrt()
  if length < 1e-6 { none } else { rest.map(value => value / length) }
}

pub fn Snooper.see(edit self, people: [Int]) {
  if @news(people) is some(direction) { @basis.push(direction) }
}

pub fn Snooper.knows(self, people: [Int]) -> Bool { @news(people) is none }

// Cells are written as letters, so "ab" is the first two combinations.
pub fn cell(letters: Str) -> Cell {
  Cell { parts: letters.bytes.map(letter => Size(letter - 'a')) }
}

pub fn with_totals(inner: [List<Int>]) -> List<List<Int>> {
  var counts: List<List<Int>> = inner.map(row => row + [row.sum()])
  totals = List.filled_by(counts[0].size, column => counts.sum(row => row[column]))
  counts.push(totals)
  counts
}

// Every way to share people among some combinations.
pub fn every_sharing(people: Int, combinations: Int) -> List<List<Int>> {
  if combinations == 1 { return [[people]] }
  var all = List<List<Int>>()
  for last in 0..=people {
    for rest in every_sharing(people - last, combinations - 1) { all.push(rest + [last]) }
  }

  all
}
