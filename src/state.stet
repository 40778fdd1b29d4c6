// The stored data, and the rules that every change to it has to follow.
part proofs/state

import server/saved_state
import server/store
import ./datasets { Dataset }
import ./drafts { Draft, Edition, ReviewNumber }
import ./instructions { Change, Design, Withheld }
import ./layout { Layout }
import ./protocol { Name }
import ./rejection { Rejection }
import ./release { patterns_of, Release }
import ./review { Review }
import ./secrecy { Pattern }
import ./vetting { are_rightly_vetted, safe_release_keeps_vetting }

const max_tables = 1_000
const max_releases = 1_000

pub type Releases = store.Table<(Name, Edition), Release>

pub type State {
  pub readonly drafts: store.Table<Name, Draft> = store.Table(max_rows: max_tables),
  pub readonly releases: Releases = store.Table(max_rows: max_releases),
  reviews_made: Int = 0,

  // This has a row for each release that withheld anything.
  withheld: store.Table<(Name, Edition), Withheld> = store.Table(max_rows: max_releases),
}

pub State is store.Tables

pub const database = saved_state.Database<State>.new()

pub State is saved_state.Stored {
  // This runs after every change, and nothing is saved if a rule is broken.
  fn rules(before: State, after: State, edit tx: saved_state.Tx) {
    are_frozen = after.releases.all_old_rows(before.releases, _ => false)
    kept_are_frozen = tx.keeps_rule("a release is never changed or removed", are_frozen)
    proved require kept_are_frozen

    were_reviewed = after.releases.all_changes(before.releases, (key, _, release) => {
      before.drafts.get(key.0) is some(:reviewed(review, _))
        and before.is_up_to_date(review)
        and review.is_vetted()
        and release == review.release()
    })

    kept_were_reviewed = tx.keeps_rule("what's released is what was reviewed", were_reviewed)
    proved require kept_were_reviewed

    are_remembered = after.withheld.all_old_rows(before.withheld, _ => false)
      and after.releases.all_changes(before.releases, (key, _, _) => {
        before.drafts.get(key.0) is some(:reviewed(review, _))
          and (review.withheld() is none or after.withheld.get(key) == review.withheld())
      })

    kept_are_remembered =
      tx.keeps_rule("what a release withheld is never forgotten", are_remembered)
    proved require kept_are_remembered

    are_fresh = after.drafts.all_changes(before.drafts, (_, _, draft) => {
      if draft is some(:reviewed(review, _)) { before.is_up_to_date(review) } else { true }
    })

    kept_are_fresh = tx.keeps_rule("a review is up to date when it's saved", are_fresh)
    proved require kept_are_fresh

    // So whoever approves a number releases the table that they read under it.
    are_numbered = after.reviews_made >= before.reviews_made
      and after.drafts.all_changes(before.drafts, (_, was, draft) => {
        some(:reviewed(review, number)) = draft else return true
        before.reviews_made < Int(number) <= after.reviews_made
          or (was is some(:reviewed(last, last_number))
            and (last_number, last.design(), last.marks) == (number, review.design(), review.marks))
      })

    kept_are_numbered = tx.keeps_rule("a review that differs gets a new number", are_numbered)
    proved require kept_are_numbered

    // The rest are proved, and don't run. No change spoils a table's groups of categories.
    proved require every name: Name {
      if before.is_well_grouped(name) { after.is_well_grouped(name) }
    }

    // This is why a review only has to count the releases that it allowed for.
    proved require every dataset: Dataset { after.follows(before, dataset) }

    // A review stays safe until it's overtaken, so each release is safe after all those before it.
    proved require every name: Name {
      if before.is_safe_to_approve(name) { after.is_safe_to_approve(name) }
    }

    proved require every key: (Name, Edition) {
      if before.is_safe_to_approve(key.0)
          and before.releases.get(key) is none
          and after.releases.get(key) is some(release) {
        earlier = before.released(release.layout.dataset)
        (if are_rightly_vetted(earlier) { release.pattern().is_safe_after(patterns_of(earlier)) })
          and before.drafts.get(key.0) is some(draft)
          and draft.design().is_followed_by(release.pattern())
      }
    }

    // A vetted release stays protected for good, so the condition above always holds
    // (vetting.stet).
    proved require every dataset: Dataset {
      if (every name: Name { before.is_safe_to_approve(name) })
          and before.protects_vetted(dataset) {
        after.protects_vetted(dataset)
      }
    }

    // A withheld count stays protected for good.
    proved require every key: (Name, Edition) {
      if (every name: Name { before.is_safe_to_approve(name) }) and before.protects_withheld(key) {
        after.protects_withheld(key)
      }
    }
  }
}

spec fn State.is_well_grouped(self, name: Name) -> Bool {
  if @drafts.get(name) is some(draft) { draft.layout().is_well_grouped() }
}

// The dataset has more releases than it had, or else just the same ones, which withheld the same.
spec fn State.follows(self, earlier: State, dataset: Dataset) -> Bool {
  @released(dataset).size > earlier.released(dataset).size
    or (@released(dataset) == earlier.released(dataset)
      and @withheld_in(dataset) == earlier.withheld_in(dataset))
}

// A waiting review is safe after the releases that there are now, or else it's been overtaken.
spec fn State.is_safe_to_approve(self, name: Name) -> Bool {
  if @drafts.get(name) is some(:reviewed(review, _)) and review.is_vetted() {
    earlier = @released(review.layout.dataset)
    (review.is_safe_after(earlier)
        and review.obeys_after(earlier, @withheld_in(review.layout.dataset)))
      or review.releases_seen < earlier.size
  }
}

// With all of its dataset's releases, each count that this one withheld could be 5 or more away.
spec fn State.protects_withheld(self, key: (Name, Edition)) -> Bool {
  if @withheld.get(key) is some(withheld) {
    withheld.is_protected_in(patterns_of(@released(withheld.layout.dataset)))
  }
}

spec fn State.protects_vetted(self, dataset: Dataset) -> Bool {
  are_rightly_vetted(@released(dataset))
}

// Each withheld count and each vetted release that was protected still is.
spec fn State.keeps_protections_of(self, before: State) -> Bool {
  (every key: (Name, Edition) {
    if before.protects_withheld(key) { @protects_withheld(key) }
  })
    and every dataset: Dataset {
      if before.protects_vetted(dataset) { @protects_vetted(dataset) }
    }
}

pub proof fn an_empty_desk_is_safe(name: Name, edition: Edition) {
  claim State {}.is_safe_to_approve(name) and State {}.protects_withheld((name, edition))
}

spec fn State.released(self, dataset: Dataset) -> [Release] {
  @releases.entries().map(entry => entry.1).filter(release => release.layout.dataset == dataset)
}

spec fn State.withheld_in(self, dataset: Dataset) -> [Withheld] {
  @withheld.entries().map(entry => entry.1).filter(withheld => withheld.layout.dataset == dataset)
}

pub fn State.draft(self, name: Name) -> Draft { @drafts.get(name) else fail Rejection.missing }

// A void review stays saved, so that APPROVE can say why it's refused, but it's never shown.
spec fn State.is_shown_as(self, saved: Draft, shown: Draft) -> Bool {
  if saved is :reviewed(review, _)
      and review.releases_seen != @released(review.layout.dataset).size {
    shown is :editing(design) and design == review.design()
  } else {
    shown == saved
  }
}

pub fn State.draft_to_show(self, name: Name) -> Draft {
  claim if succeeds {
    @drafts.get(name) is some(saved) and @is_shown_as(saved, result)
  }

  draft = @draft(name)
  draft.after_releases(@releases_from(draft.layout().dataset).size)
}

pub fn State.drafts_to_show(self) -> List<(Name, Draft)> {
  claim every entry in result {
    @drafts.get(entry.0) is some(saved) and @is_shown_as(saved, entry.1)
  }

  sizes = Dataset.all.map(dataset => @releases_from(dataset).size)
  @drafts.all()
    .to_list()
    .map(((name, draft)) => (name, draft.after_releases(sizes[Int(draft.layout().dataset)])))
}

pub fn State.releases_from(self, dataset: Dataset) -> List<Release> {
  claim result == @released(dataset)
  claim every key: (Name, Edition) {
    if @releases.get(key) is some(release) and release.layout.dataset == dataset {
      result.has(release)
    }
  }

  @releases.all().values().filter(release => release.layout.dataset == dataset)
}

pub fn State.withheld_from(self, dataset: Dataset) -> List<Withheld> {
  claim result == @withheld_in(dataset)

  @withheld.all().values().filter(withheld => withheld.layout.dataset == dataset)
}

// Whether the review allowed for everything that's been released.
fn State.is_up_to_date(self, review: Review) -> Bool {
  review.releases_seen == @releases_from(review.layout.dataset).size
}

// Whether this review could be approved, except that it's unvetted.
pub fn State.needs_second_look(self, name: Name, number: ReviewNumber) -> Bool {
  @drafts.get(name) is some(:reviewed(review, latest))
    and latest == number
    and not review.is_vetted()
    and @is_up_to_date(review)
}

pub fn State.create(edit self, name: Name, layout: Layout) -> Draft {
  if @drafts.has(name) { fail Rejection.exists }
  if @drafts.size() >= max_tables { fail Rejection.full }
  draft = Draft.editing(Design { layout })
  @drafts.insert(name, draft)
  draft
}

pub fn State.change(edit self, name: Name, change: Change) -> Draft {
  claim if succeeds { @drafts.get(name) is some(:editing(_)) }

  draft = @draft(name).edited(change)
  @drafts.put(name, draft)
  draft
}

// `earlier` and `withheld` are what the review was given.
pub fn State.record_review(
  edit self,
  name: Name,
  review: Review,
  earlier: [Release],
  withheld: [Withheld] = [],
) -> Draft {
  next_number = ReviewNumber(@reviews_made + 1)
  draft = @draft(name).with_review(review, next_number)
  dataset = review.layout.dataset
  if @releases_from(dataset) != earlier or @withheld_from(dataset) != withheld {
    fail Rejection.overtaken
  }

  if draft is :reviewed(_, number) and number == next_number { @reviews_made += 1 }
  @drafts.put(name, draft)
  draft
}

pub fn State.approve(edit self, name: Name, number: ReviewNumber, approver: Str) -> Edition {
  claim if succeeds {
    (old @drafts).get(name) is some(:reviewed(_, latest))
      and latest == number
      and @releases.has((name, result))
  }

  claim every dataset: Dataset { @follows(old self, dataset) }
  claim if (old self).is_safe_to_approve(name) { @keeps_protections_of(old self) }

  review = @draft(name).review_to_approve(number)
  if not @is_up_to_date(review) { fail Rejection.overtaken }
  if not review.is_vetted() { fail Rejection.unreviewed }
  if @releases.size() >= max_releases { fail Rejection.full }
  edition = Edition(@releases.count_under(name) + 1)
  withheld = review.withheld()
  @add_release((name, edition), review.release(), withheld)
  proof approval_keeps_protections(old self, self, review, withheld)
  @drafts.put(name, :released(review, edition, approver))
  edition
}

fn State.add_release(edit self, key: (Name, Edition), release: Release, withheld: Withheld?) {
  proved require if withheld is some(cells) { cells.layout == release.layout }
  claim @adds(old self, release.pattern(), withheld)
  claim every dataset: Dataset { @follows(old self, dataset) }

  @releases.insert(key, release)
  if withheld is some(cells) { @withheld.insert(key, cells) }
  proof new_rows_add_a_release(old self, self, key, release, withheld)
}
