// The outcome of reviewing a table: which cells to hide, and why.
import server/store
import ./datasets { Dataset }
import ./exposure { is_small, positions }
import ./layout { Layout }
import ./reader { History, Reader, Sum }
import ./release { Release }
import ./suppression { Mark }

// A review holds the layout that it was made for, so it can't be applied to an edited one. It's
// good only until the next release from its dataset.
pub type Review {
  pub readonly layout: Layout,
  pub readonly marks: List<List<Mark>>,
  pub readonly releases_seen: Size,
}

pub Review is store.Row

// No choice of hidden cells can protect this small count, given what's been released.
pub data Unprotectable { cell_name: Text }

// `earlier` is all that has been released from the layout's dataset.
pub fn Review.new(layout: Layout, earlier: [Release]) -> Review {
  snooper = Reader(sums_of(layout), history_of(earlier), small_counts(layout.dataset))
  marks = suppression.choose(layout.counts(), snooper) catch e {
    fail Unprotectable { cell_name: layout.cell_name(e.cell) }
  }

  Review { layout, marks, releases_seen: earlier.size }
}

// The table that the public gets if this review is approved.
pub fn Review.release(self) -> Release {
  Release(@layout, @marks.map(row => row.map(mark => mark is not :shown)))
}

fn history_of(releases: [Release]) -> History {
  var history = History {}
  for release in releases {
    sums = sums_of(release.layout)
    for at in positions(sums) {
      edit cells = if release.cells[at.row][at.column] is none {
        history.hidden
      } else {
        history.shown
      }

      cells.add(sums[at.row][at.column])
    }
  }

  history
}

// The dataset's small counts, by one, two or all three dimensions. They're secret even if no table
// has them, since two tables that merge one away differently could be subtracted.
fn small_counts(dataset: Dataset) -> Set<Sum> {
  records = dataset.records()
  var found = Set<Sum>()
  for record in records {
    for dimensions in 1..8 {  // A bit for each dimension.
      is_alike = records.map(other => {
        3.all_below(
          at => ((dimensions >> at) & 1) == 0 or other.categories[at] == record.categories[at]
        )
      })

      var count = 0
      for at, other in records {
        if is_alike[at] { count += other.count }
      }

      if is_small(count) { found.add(Sum.of(is_alike)) }
    }
  }

  found
}

fn sums_of(layout: Layout) -> List<List<Sum>> {
  records = layout.dataset.records()
  in_rows =
    layout.rows.headings().map(row => records.map(record => layout.rows.covers(row, record)))
  in_columns = layout.columns.headings()
    .map(column => records.map(record => layout.columns.covers(column, record)))
  in_rows.map(in_row => in_columns.map(in_column => {
    Sum.of(List.filled_by(records.size, at => in_row[at] and in_column[at]))
  }))
}
