import unicode
import server/store
import ./datasets { Dataset }
import ./helpers { people_under, Plan }
import ./review { Review }

fn released_as_t(dataset: Dataset, plan: Plan) -> Releases {
  var releases: Releases = store.Table()
  releases.insert(("t", Edition(1)), Review(plan.layout(dataset), []).release())
  releases
}

fn lined_up(rows: [List<Text>]) -> Text {
  var alignments: List<unicode.Align> = [:left]
  alignments.grow_to(rows[0].size, :right)
  unicode.format_table(rows, alignments).trim_end()
}

test "each printed number counts the people that its printed headings name" (
  dataset: Dataset,
  plan: Plan,
) {
  releases = released_as_t(dataset, plan)
  rows = run(releases, :download("t", none)).map(line => line.split(',').map(cell => copy cell))
  expect rows[0][0] == dataset.dimensions()[plan.rows].name
  for row in rows[1..] {
    expect row.size == rows[0].size
    for c in 1..row.size {
      count = people_under(dataset, row[0], rows[0][c]).sum()
      expect row[c] == "{count}" or (row[c] == "x" and count > 0)
    }
  }

  shown = run(releases, :show("t", none))
  expect shown[1..shown.size - 1].join("\n") == lined_up(rows)
}

// Works by long division, so that it has nothing in common with the code that it checks.
fn percentage(count: Int, total: Int) -> Text {
  var tenths = 1_000 * count / total
  if 2 * (1_000 * count % total) >= total { tenths += 1 }
  "{tenths / 10}.{tenths % 10}"
}

test "SHARES prints just what a reader with a calculator makes of SHOW" (
  dataset: Dataset,
  plan: Plan,
) {
  releases = released_as_t(dataset, plan)
  shown = run(releases, :show("t", none))
  var rows = shown[1..shown.size - 1].map(line => line.words().map(cell => copy cell))
  for edit row in rows[1..] {
    row_total = row[row.size - 1].to_int()
    for edit cell in row[1..] {
      cell = match (cell.to_int(), row_total) {
        (some(count), some(total)) => percentage(count, total)
        (some(0), none) => "0.0"
        else => "x"
      }
    }
  }

  expect run(releases, :shares("t", none)).join("\n")
    == "{shown[0]}, % of each row's total\n{lined_up(rows)}\n{shown[shown.size - 1]}"
}
