// Proves that the public's replies, refusals included, don't depend on drafts, instructions,
// reviews or the reasons for hiding cells. Nothing calls this code. It says nothing of how long a
// reply takes.
import ./instructions { Change, Withheld }
import ./layout { Layout }
import ./protocol { Name }
import ./release { Release }
import ./review { Review }
import ./state { State }
import ./talk

// Two desks with the same releases give the public the same reply to any line.
pub proof fn only_releases_matter(one: State, other: State, line: [u8]) {
  require identical(one.releases, other.releases)

  claim talk.decide(one, none, line) == talk.decide(other, none, line)
}

// Every change that a statistician can make, other than an approval.
pub type Drafting =
  | create(Layout)
  | change(Change)
  | review(Review, earlier: List<Release>, withheld: List<Withheld>)

// None of those changes the public's reply to any line, whether it succeeds or is refused.
pub fn drafting_is_unseen(edit state: State, name: Name, drafting: Drafting, line: [u8]) -> Bool
    fails nothing {
  claim result

  before = talk.decide(state, none, line)
  {
    _ = match drafting {
      :create(layout) => state.create(name, layout)
      :change(change) => state.change(name, change)
      :review(review, earlier, withheld) => state.record_review(name, review, earlier, withheld)
    }
  } catch _ {}

  talk.decide(state, none, line) == before
}

// Two reviews that hide the same cells of a table make the same release, whatever their reasons.
pub proof fn reasons_are_not_released(one: Review, other: Review) {
  require one.layout == other.layout and one.marks.size == other.marks.size
  require every r, row in one.marks {
    row.size == other.marks[r].size
      and every c, mark in row { (mark is :shown) == (other.marks[r][c] is :shown) }
  }

  claim if one.release() returns first and other.release() returns second { first == second }
}
