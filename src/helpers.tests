// What several modules' tests share.
import ./datasets { Dataset, DimensionId }
import ./layout { Edit, Layout }

// A statistician's edits, in a form that tests can generate.
pub data Plan { rows: DimensionId, uses_next: Bool, steps: List<Step> }

// Merges two categories of the rows or the columns, or splits one if they're the same.
pub data Step { on_rows: Bool, first: u8, second: u8 }

pub fn Plan.layout(self, dataset: Dataset) -> Layout {
  dimensions = dataset.dimensions()
  rows = dimensions[@rows]
  columns = dimensions[(@rows + if @uses_next { 1 } else { 2 }) % 3]
  var layout = Layout(dataset, rows.name, columns.name)
  for step in @steps {
    names = if step.on_rows { rows.categories } else { columns.categories }
    (first, second) = (names[Int(step.first) % names.size], names[Int(step.second) % names.size])
    change: Edit = if first == second { :split(first) } else { :merge([first, second]) }
    layout = layout.edited(change) catch :merge | :unmerged { continue }
  }

  layout
}

// How many people each of the dataset's records adds to a cell, going only by the labels that a
// reader sees.
pub fn people_under(dataset: Dataset, row: Str, column: Str) -> List<Int> {
  dataset.records().map(record => {
    names = List.filled_by(3, at => dataset.dimensions()[at].categories[record.categories[at]])
    is_counted = [row, column].all(label => {
      label == "Total" or label.split('+').any(name => names.has(name))
    })

    if is_counted { Int(record.count) } else { 0 }
  })
}

pub fn with_totals(inner: [List<Int>]) -> List<List<Int>> {
  var counts: List<List<Int>> = inner.map(row => row + [row.sum()])
  totals = List.filled_by(counts[0].size, column => counts.sum(row => row[column]))
  counts.push(totals)
  counts
}

// Every way to share people among some combinations.
pub fn every_sharing(people: Int, combinations: Int) -> List<List<Int>> {
  if combinations == 1 { return [[people]] }
  var all = List<List<Int>>()
  for last in 0..=people {
    for rest in every_sharing(people - last, combinations - 1) { all.push(rest + [last]) }
  }

  all
}
