import ./helpers { people_under, Plan }

test "a table adds up its dataset over the third dimension" {
  expect Layout(:commuting, "shift", "region").counts() == [
    [265, 166, 49, 27, 17, 12, 9, 545],
    [640, 301, 222, 124, 49, 40, 20, 1396],
    [633, 259, 161, 96, 45, 25, 7, 1226],
    [1538, 726, 432, 247, 111, 77, 36, 3167],
  ]
}

fn shifts() -> Layout { Layout(:commuting, "mode", "shift") }

fn labels(axis: Axis) -> Text { axis.headings().map(heading => "{heading}").join(" ") }

test "a merge adds up its rows or columns, and is labeled with what it holds" {
  layout = shifts().edited(:merge(["ferry", "bus"])).edited(:merge(["early", "late"]))
  expect labels(layout.rows) == "car bus+ferry walk cycle Total"
  expect labels(layout.columns) == "early+late day Total"
  expect layout.counts()[1] == [580, 326, 906]

  again = layout.edited(:merge(["walk", each("bus", "bus+ferry")]))
  expect labels(again.rows) == "car bus+walk+ferry cycle Total"
}

test "a split undoes just the merge that it names" {
  one_merge = shifts().edited(:merge(["walk", "cycle"]))
  two_merges = one_merge.edited(:merge(["bus", "ferry"]))
  expect two_merges.edited(:split(each("ferry", "bus+ferry"))) == one_merge
}

test "a dimension keeps its merges for as long as it's in the table" {
  layout = shifts().edited(:merge(["walk", "cycle"]))
  expect layout.edited(:pick("region", "mode")).columns == layout.rows
  expect layout.edited(:pick("region", "shift")).edited(:pick("mode", "shift")) == shifts()
}

test "an edit that makes no sense is told why" {
  expect shifts().edited(:merge(["Holm", "Skerry"])) fails Rejection.category
  expect shifts().edited(:merge(["car", each("car", "early", "Total")])) fails Rejection.merge
  expect shifts().edited(:split("Total")) fails Rejection.category
  expect shifts().edited(:split("car")) fails Rejection.unmerged
  expect shifts().edited(:pick("mode", "mode")) fails Rejection.same
}

test "after any edits, the totals add up and each label lists what it counts" (
  plan: Plan,
  dataset: Dataset,
) {
  layout = plan.layout(dataset)
  counts = layout.counts()
  for row in counts { expect row[..row.size - 1].sum() == row.last() }
  for column, total in counts[counts.size - 1] {
    expect counts[..counts.size - 1].sum(row => row[column]) == total
  }

  for r, row in layout.rows.headings() {
    for c, column in layout.columns.headings() {
      people = people_under(dataset, "{row}", "{column}")
      expect counts[r][c] == people.sum()
    }
  }
}
