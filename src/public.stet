// The commands that anyone may use. They're given the releases and nothing else, so to them a table
// that hasn't been released is the same as one that doesn't exist.
import ./datasets
import ./drafts { Edition }
import ./protocol { Name, PublicRequest }
import ./rejection { Rejection }
import ./release { Release }
import ./render
import ./shares { Share }
import ./state { Releases }

const hidden_symbol = "x"

// Returns the lines of the reply.
pub fn run(releases: Releases, request: PublicRequest) -> List<Text> uses nothing {
  // A release names its dataset, but no reply goes back to the dataset's counts.
  claim datasets.Dataset.records never called
  claim datasets.Dataset.combinations never called

  // These commands print the release that was asked for, and are refused only if there's none.
  claim if request is :show(name, wanted) {
    if release_named(releases, name, wanted) is some(release) {
      succeeds
        and result.size >= 2
        and render.is_grid_of(result[1..result.size - 1], table_of(release))
    } else {
      fails
    }
  }

  claim if request is :download(name, wanted) {
    if release_named(releases, name, wanted) is some(release) {
      succeeds and render.is_csv_of(result, table_of(release))
    } else {
      fails
    }
  }

  claim if request is :shares(name, wanted) {
    if release_named(releases, name, wanted) is some(release) {
      succeeds
        and result.size >= 2
        and render.is_grid_of(result[1..result.size - 1], share_table_of(release))
    } else {
      fails
    }
  }

  match request {
    :releases => render.listing(releases.all()
      .to_list()
      .map((((name, edition), release)) => { [name, "edition {edition}", release.layout.title()] }))
    :show(name, wanted) => {
      (edition, release) = find(releases, name, wanted)
      page(title(name, edition, release), table_of(release))
    }
    :download(name, wanted) => {
      (_, release) = find(releases, name, wanted)
      render.as_csv(table_of(release))
    }
    :shares(name, wanted) => {
      (edition, release) = find(releases, name, wanted)
      page("{title(name, edition, release)}, % of each row's total", share_table_of(release))
    }
  }
}

spec fn release_named(releases: Releases, name: Name, wanted: Edition?) -> Release? {
  releases.get((name, wanted else Edition(releases.count_under(name))))
}

// Finds the latest edition, unless another is wanted.
fn find(releases: Releases, name: Name, wanted: Edition?) -> (Edition, Release) {
  edition = wanted else Edition(releases.count_under(name))
  release = releases.get((name, edition)) else fail Rejection.unreleased
  (edition, release)
}

fn title(name: Name, edition: Edition, release: Release) -> Text {
  "{name}: {release.layout.title()} (edition {edition})"
}

fn page(first_line: Str, rows: [List<Text>]) -> List<Text> {
  var lines: List<Text> = [first_line]
  lines.append(render.grid(rows))
  lines.push("{hidden_symbol} = hidden to protect confidentiality")
  lines
}

fn table_of(release: Release) -> List<List<Text>> {
  // Each stored number is under its column's heading and beside its row's. A hidden cell is an x.
  claim render.has_headings(result, release.layout)
  claim every r in 0..result.size - 1 {
    release.cells.get(r) is some(row)
      and result[r + 1].size == row.size + 1
      and every c, cell in row {
        if cell is some(count) {
          result[r + 1][c + 1] == signed_decimal(count)
        } else {
          result[r + 1][c + 1] == "x"
        }
      }
  }

  render.with_headings(release.layout, release.cells.map(row => row.map(cell => cell_text(cell))))
}

fn cell_text(cell: Int?) -> Text {
  if cell is some(count) { "{count}" } else { hidden_symbol }
}

fn share_table_of(release: Release) -> List<List<Text>> {
  // Each share is where its count would be, and is of the number in its row's Total column.
  claim render.has_headings(result, release.layout) and result[0].last() == "Total"
  claim every r in 0..result.size - 1 {
    release.cells.get(r) is some(row)
      and result[r + 1].size == row.size + 1
      and every c, cell in row {
        if shares.share_of(cell, row[row.size - 1]) is some(share) {
          result[r + 1][c + 1] == share.text()
        } else {
          result[r + 1][c + 1] == "x"
        }
      }
  }

  render.with_headings(release.layout, release.cells.map(row => {
    row.map(cell => share_text(shares.share_of(cell, row[row.size - 1])))
  }))
}

fn share_text(share: Share?) -> Text {
  if share is some(percentage) { percentage.text() } else { hidden_symbol }
}
