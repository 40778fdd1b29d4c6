// The outcome of reviewing a table: which cells to hide, and why.
import server/store
import ./layout { Layout }
import ./release { Release }
import ./suppression { Mark }

// A review holds the layout that it was made for, so it can't be applied to an edited one.
pub type Review { pub readonly layout: Layout, pub readonly marks: List<List<Mark>> }

pub Review is store.Row

pub fn Review.new(layout: Layout) -> Review {
  Review { layout, marks: suppression.choose(layout.counts()) }
}

// The table that the public gets if this review is approved.
pub fn Review.release(self) -> Release {
  Release(@layout, @marks.map(row => row.map(mark => mark is not :shown)))
}
