// Finds the counts that a review's release would give away, though other tables are instructed to
// withhold them.
//
// Warnings go by the instructions as they are when a worksheet is sent. So they aren't saved, and
// they're worked out with no wait in which another session could act.
import ./clues
import ./leeway { Leeway }
import ./position { positions }
import ./protocol { Name }
import ./review { Review }
import ./state { State }

// The cell is the first such one of that table, by its own labels.
pub data Warning { table: Name, cell_name: Text }

// `name` is the table that was reviewed. The warnings come in the order of their tables' names.
pub fn find(name: Name, review: Review, state: State) -> List<Warning> uses nothing {
  dataset = review.layout.dataset
  others = state.drafts.all().to_list().filter_map(((other, draft)) => {
    design = draft.design()
    if other == name or design.layout.dataset != dataset { return none }
    (other, try design.withheld())
  })

  if others.is_empty() { return [] }

  (before, after) = leeway_around(review, state)
  others.filter_map(((other, withheld)) => {
    cells = clues.cells_of(withheld.layout)
    given_away = try withheld.cells.first_where(at => {
      cell = cells[at.row][at.column]
      after.fixes(cell) and not before.fixes(cell)
    })

    Warning { table: other, cell_name: withheld.layout.cell_name(given_away) }
  })
}

// What the dataset's releases leave open, before and after this review's.
fn leeway_around(review: Review, state: State) -> (Leeway, Leeway) {
  case = clues.case_for(review.layout, state.releases_from(review.layout.dataset))
  before = Leeway(case.truth, case.earlier.shown)
  var after = copy before
  for at in positions(case.cells) {
    if review.marks[at.row][at.column] is :shown { after.show(case.cells[at.row][at.column]) }
  }

  (before, after)
}
