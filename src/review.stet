// The outcome of reviewing a table: which cells to hide, and why.
part proofs/review

import server/store
import ./case { Case }
import ./clues
import ./instructions { Design, Instruction, Withheld }
import ./layout { Layout }
import ./position { Position }
import ./rejection { Rejection }
import ./release { patterns_of, Release }
import ./secrecy { Pattern }
import ./sleuth { Exposed, Place }
import ./suppression { Conflict, Mark }
import ./vetting { are_rightly_vetted }

// A review holds the layout and the instructions that it was made for, so it can't be applied to an
// edited table. It's good only until the next release from its dataset.
pub type Review {
  pub readonly layout: Layout,
  pub readonly marks: List<List<Mark>>,
  pub readonly releases_seen: Size,

  // Together, these two are the mark of a vetted review (vetting.stet). Each came with a new check,
  // and dropping either would change the saved format.
  allows_for_bounds: Bool = false,
  protects_unmerged: Bool = false,

  pub readonly instructions: List<Instruction> = [],
}

pub Review is store.Row

// `earlier` is all that has been released from the layout's dataset, and `withheld` is what those
// releases withheld.
pub fn Review.new(
  layout: Layout,
  earlier: [Release],
  instructions: [Instruction] = [],
  withheld: [Withheld] = [],
) -> Review {
  require every release in earlier { release.layout.dataset == layout.dataset }
  require every cells in withheld { cells.layout.dataset == layout.dataset }
  claim if succeeds {
    result.layout == layout
      and result.instructions == instructions
      and result.releases_seen == earlier.size
  }

  // Nobody can work out a count that it hides, or tell that one is small, and it gives away no such
  // secret of an earlier release. Nor does it tell that a count of an unmerged table is small.
  claim if succeeds { result.is_safe_after(earlier) }
  claim if succeeds and result.release() returns released { released.pattern() == result.pattern() }

  claim if succeeds { result.obeys_after(earlier, withheld) }

  // A table that repeats what's public is never refused.
  claim if instructions.is_empty() and clues.repeats(layout, earlier) { succeeds }

  // It shows no small count and hides no cell alone in its line, so those checks never stop a
  // release.
  claim if succeeds
      and are_rightly_vetted(earlier)
      and layout.is_well_grouped()
      and release.visible_cells(layout, result.is_hidden()) returns cells {
    release.passes_checks(cells)
  }

  case = clues.case_for(layout, earlier, withheld)
  counts = layout.counts()
  marks = suppression.choose(counts, case, instructions) catch e {
    fail match e {
      Conflict(conflict) => Rejection.conflict(layout.cell_name(conflict.at))
      Exposed(exposed) => Rejection.exposed(name_of(exposed.place, layout))
    }
  }

  review = Review {
    layout,
    marks,
    releases_seen: earlier.size,
    allows_for_bounds: true,
    protects_unmerged: true,
    instructions,
  }

  proof chosen_marks_are_safe(review, counts, case, earlier, withheld)
  review
}

fn name_of(place: Place, layout: Layout) -> Text {
  match place {
    :here(at) => layout.cell_name(at)
    :earlier(name) | :unmerged(name) => name
  }
}

pub fn Review.design(self) -> Design { Design { layout: @layout, instructions: @instructions } }

pub fn Review.is_vetted(self) -> Bool { @allows_for_bounds and @protects_unmerged }

pub spec fn Review.pattern(self) -> Pattern {
  Pattern { layout: @layout, is_hidden: @marks.map(row => row.map(mark => mark is not :shown)) }
}

pub spec fn Review.is_safe_after(self, earlier: [Release]) -> Bool {
  @releases_seen == earlier.size
    and @marks_every_cell()
    and if are_rightly_vetted(earlier) { @pattern().is_safe_after(patterns_of(earlier)) }
}

// It shows each kept cell, and hides each withheld one. Nobody can tell roughly what one of those
// is, or one that the earlier releases withheld.
pub spec fn Review.obeys_after(self, earlier: [Release], withheld: [Withheld]) -> Bool {
  after = patterns_of(earlier) + [@pattern()]
  @design().is_followed_by(@pattern())
    and (every given in @instructions {
      given.kind is :keep or secrecy.is_withheld_in(@layout, given.at, after)
    })
    and every cells in withheld {
      if cells.is_protected_in(patterns_of(earlier)) { cells.is_protected_in(after) }
    }
}

spec fn Review.marks_every_cell(self) -> Bool {
  @marks.size == @layout.rows.all_headings().size
    and every row in @marks { row.size == @layout.columns.all_headings().size }
}

// The table that the public gets if this review is approved.
pub fn Review.release(self) -> Release {
  claim if @marks_every_cell() { result.pattern() == @pattern() }

  Release(@layout, @is_hidden())
}

// These are all the cells that it withholds, and no others.
pub spec fn Review.withholds_just(self, saved: Withheld?) -> Bool {
  (if saved is some(withheld) { withheld.layout == @layout }) and every at: Position {
    (saved is some(withheld) and withheld.cells.has(at))
      == @instructions.has(Instruction { at, kind: :withhold })
  }
}

// What later reviews have to go on withholding if this one is approved.
pub fn Review.withheld(self) -> Withheld? {
  claim @withholds_just(result)

  @design().withheld()
}

fn Review.is_hidden(self) -> List<List<Bool>> {
  claim result == @pattern().is_hidden

  @marks.map(row => row.map(mark => mark is not :shown))
}
