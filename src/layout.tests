test "a table adds up its dataset over the third dimension" {
  expect Layout(:commuting, "shift", "region").counts() == [
    [265, 166, 49, 27, 17, 12, 9, 545],
    [640, 301, 222, 124, 49, 40, 20, 1396],
    [633, 259, 161, 96, 45, 25, 7, 1226],
    [1538, 726, 432, 247, 111, 77, 36, 3167],
  ]
}

test "every total is the sum of its row or column" {
  dataset = each(Dataset.all)
  (rows, columns) = each((0, 1), (0, 2), (1, 2))
  dimensions = dataset.contents().dimensions
  counts = Layout(dataset, dimensions[rows].name, dimensions[columns].name).counts()

  for row in counts { expect row[..row.size - 1].sum() == row.last() }
  for column, total in counts[counts.size - 1] {
    expect counts[..counts.size - 1].sum(row => row[column]) == total
  }
}
