// The stored data, and the rules that every change to it has to follow.
import server/saved_state
import server/store
import ./drafts { Draft, ReviewNumber }
import ./layout { Edit, Layout }
import ./protocol { Name }
import ./rejection { Rejection }
import ./review { Review }

const max_tables = 1_000

pub type State {
  pub readonly drafts: store.Table<Name, Draft> = store.Table(max_rows: max_tables),
  reviews_made: Int = 0,
}

pub State is store.Tables

pub const database = saved_state.Database<State>.new()

pub State is saved_state.Stored {
  fn rules(_before: State, _after: State, edit _tx: saved_state.Tx) {}
}

pub fn State.draft(self, name: Name) -> Draft { @drafts.get(name) else fail Rejection.missing }

pub fn State.create(edit self, name: Name, layout: Layout) -> Draft {
  if @drafts.has(name) { fail Rejection.exists }
  if @drafts.size() >= max_tables { fail Rejection.full }
  draft = Draft.editing(layout)
  @drafts.insert(name, draft)
  draft
}

pub fn State.change(edit self, name: Name, change: Edit) -> Draft {
  draft = @draft(name).edited(change)
  @drafts.put(name, draft)
  draft
}

pub fn State.record_review(edit self, name: Name, review: Review) -> Draft {
  next_number = ReviewNumber(@reviews_made + 1)
  draft = @draft(name).with_review(review, next_number)
  if draft is :reviewed(_, number) and number == next_number { @reviews_made += 1 }
  @drafts.put(name, draft)
  draft
}
