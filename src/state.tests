// These tests break each rule in `State.rules` on purpose, which the commands never do.
import ./helpers { travel }
import ./instructions { Instruction }
import ./position { Position }

fn reviewed(layout: Layout, earlier: [Release] = []) -> Review {
  Review(layout, earlier) catch _ { panic("the table can be protected") }
}

// Returns whether the rules allow this edit, starting from a State in which "out" is released,
// "ready" is reviewed, "late" was reviewed before "out" was released, and "raw" is neither.
fn is_allowed(make_edit: fn(edit State) fails Rejection) -> Bool {
  var before = State {}
  for name in ["out", "ready", "late", "raw"] { _ = before.create(name, travel()) }
  _ = before.record_review("out", reviewed(travel()), [])
  _ = before.record_review("late", reviewed(travel()), [])
  _ = before.approve("out", ReviewNumber(1), "ann")
  earlier = before.releases_from(:commuting)
  _ = before.record_review("ready", reviewed(travel(), earlier), earlier)

  allows(before, make_edit)
}

fn allows(before: State, make_edit: fn(edit State) fails Rejection) -> Bool {
  var after = copy before, tx = saved_state.fake_tx("", Moment.epoch())
  make_edit(edit after)
  saved_state.run_rules(before, after, edit tx)
  tx.broken_rule is none
}

fn other_release() -> Release { reviewed(Layout(:commuting, "mode", "shift")).release() }

test "a release can't be changed or removed" {
  expect not is_allowed(state => state.releases.put(("out", Edition(1)), other_release()))
  expect not is_allowed(state => state.releases.remove(("out", Edition(1))))
}

test "nothing is released but what was reviewed" {
  expect is_allowed(state => { _ = state.approve("ready", ReviewNumber(3), "ann") })
  expect not is_allowed(state => state.releases.put(("ready", Edition(1)), other_release()))
  expect not is_allowed(state => {
    state.releases.put((each("raw", "late"), Edition(1)), reviewed(travel()).release())
  })
}

test "what a release withheld has to be saved with it, and can't be changed or removed" {
  instruction = Instruction { at: Position { row: 0, column: 0 }, kind: :withhold }
  review = Review(travel(), [], [instruction])
  key: (Name, Edition) = ("t", Edition(1))
  var saved = State {}
  saved.drafts.put("t", :reviewed(review, ReviewNumber(1)))
  expect not allows(saved, state => state.releases.put(key, review.release()))
  expect allows(saved, state => { _ = state.approve("t", ReviewNumber(1), "ann") })

  _ = saved.approve("t", ReviewNumber(1), "ann")
  expect saved.withheld_from(:commuting) == [Withheld { layout: travel(), cells: [instruction.at] }]
  expect saved.withheld_from(:housing) == []
  expect not allows(saved, state => state.withheld.remove(key))
  expect not allows(saved, state => state.withheld.put(key, Withheld {
    layout: travel(),
    cells: [],
  }))
}

test "a review that's already out of date can't be saved" {
  expect not is_allowed(state => {
    state.reviews_made += 1
    state.drafts.put("raw", :reviewed(reviewed(travel()), ReviewNumber(state.reviews_made)))
  })
}

test "a review's number can't be given to another" {
  other = reviewed(Layout(:housing, "age", "tenure"))
  expect not is_allowed(
    state => state.drafts.put("ready", :reviewed(other, ReviewNumber(each(2, 3, 4))))
  )
  expect not is_allowed(state => { state.reviews_made -= 1 })
}

test "a review of a table that has since been edited isn't recorded" {
  var state = State {}
  _ = state.create("travel", travel())
  _ = state.change(
    "travel",
    each(Change.reshape(:merge(["car", "bus"])), Change.instruct("Holm", "car", :withhold)),
  )
  expect state.record_review("travel", reviewed(travel()), []) fails Rejection.changed
}

test "a slow review that a release has overtaken doesn't replace a newer one" {
  var state = State {}
  for name in ["first", "second"] { _ = state.create(name, travel()) }
  slow = reviewed(travel())
  _ = state.record_review("first", reviewed(travel()), [])
  _ = state.approve("first", ReviewNumber(1), "bo")
  earlier = state.releases_from(:commuting)
  _ = state.record_review("second", reviewed(travel(), earlier), earlier)

  expect state.record_review("second", slow, []) fails Rejection.overtaken
  expect state.approve("second", ReviewNumber(2), "bo") == Edition(1)
}
