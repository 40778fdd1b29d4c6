import ./helpers { people_under }

// How many people each of the dataset's records adds to a cell.
fn people_in(cell: Cell, truth: [Int]) -> List<Int> {
  records = List.filled_by(truth.size, at => Size(at)).filter(at => truth[at] > 0)
  records.map(at => if cell.parts.has(at) { truth[at] } else { 0 })
}

// The label of each way to merge one or more of the categories.
fn every_label(categories: [Text]) -> List<Text> {
  var labels = List<Text>()
  for category in categories {
    labels.extend(labels.map(label => "{label}+{category}") + [category])
  }

  labels
}

test "a case's small sums are just the small combinations, and the small counts of every table" {
  dataset = each(Dataset.all)
  everyone = people_under(dataset, "Total", "Total")
  var expected = Set<List<Int>>()
  for at, count in everyone {
    if count <= 4 {
      expected.add(List.filled_by(everyone.size, other => if other == at { count } else { 0 }))
    }
  }

  dimensions = dataset.dimensions()
  lines = dimensions.map(dimension => {
    every_label(dimension.categories).map(label => people_under(dataset, label, "Total"))
  })

  for (down, across) in [(0, 1), (0, 2), (1, 2)] {
    for row in lines[down] {
      for column in lines[across] {
        people = List.filled_by(row.size, at => min(row[at], column[at]))
        if 1 <= people.sum() <= 4 { expected.add(people) }
      }
    }
  }

  case = case_for(Layout(dataset, dimensions[0].name, dimensions[1].name), [])
  expect Set.of(case.small_sums.map(sum => people_in(sum, case.truth))) == expected
}
