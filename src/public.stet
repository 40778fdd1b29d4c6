// The commands that anyone may use. They're given the releases and nothing else, so to them a table
// that hasn't been released is the same as one that doesn't exist.
import ./datasets
import ./drafts { Edition }
import ./protocol { Name, PublicRequest }
import ./rejection { Rejection }
import ./release { Release }
import ./render
import ./state { Releases }

const hidden_symbol = "x"

// Returns the lines of the reply.
pub fn run(releases: Releases, request: PublicRequest) -> List<Text> uses nothing {
  // A release names its dataset, but no reply goes back to the dataset's counts.
  claim datasets.Dataset.records never called
  claim datasets.Dataset.combinations never called

  match request {
    :releases => render.listing(releases.all()
      .to_list()
      .map((((name, edition), release)) => { [name, "edition {edition}", release.layout.title()] }))
    :show(name, wanted) => {
      (edition, release) = find(releases, name, wanted)
      var lines: List<Text> = ["{name}: {release.layout.title()} (edition {edition})"]
      lines.append(render.grid(release.layout, cell_texts(release)))
      lines.push("{hidden_symbol} = hidden to protect confidentiality")
      lines
    }
    :download(name, wanted) => {
      (_, release) = find(releases, name, wanted)
      render.as_csv(release.layout, cell_texts(release))
    }
  }
}

// Finds the latest edition, unless another is wanted.
fn find(releases: Releases, name: Name, wanted: Edition?) -> (Edition, Release) {
  edition = wanted else Edition(releases.count_under(name))
  release = releases.get((name, edition)) else fail Rejection.unreleased
  (edition, release)
}

fn cell_texts(release: Release) -> List<List<Text>> {
  release.cells.map(row => row.map(cell => if cell is some(count) {
    "{count}"
  } else {
    hidden_symbol
  }))
}
