import unicode
import server/store
import ./datasets { Dataset }
import ./helpers { people_under, Plan }
import ./review { Review }

test "each printed number counts the people that its printed headings name" (
  dataset: Dataset,
  plan: Plan,
) {
  var releases: Releases = store.Table()
  releases.insert(("t", Edition(1)), Review(plan.layout(dataset), []).release())

  rows = run(releases, :download("t", none)).map(line => line.split(',').map(cell => copy cell))
  expect rows[0][0] == dataset.dimensions()[plan.rows].name
  for row in rows[1..] {
    expect row.size == rows[0].size
    for c in 1..row.size {
      count = people_under(dataset, row[0], rows[0][c]).sum()
      expect row[c] == "{count}" or (row[c] == "x" and count > 0)
    }
  }

  var alignments: List<unicode.Align> = [:left]
  alignments.grow_to(rows[0].size, :right)
  shown = run(releases, :show("t", none))
  expect shown[1..shown.size - 1].join("\n") == unicode.format_table(rows, alignments).trim_end()
}
