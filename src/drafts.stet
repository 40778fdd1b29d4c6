// The stages that a table goes through, as statisticians see it.
import ./instructions { Change, Design }
import ./layout { Layout }
import ./rejection { Rejection }
import ./review { Review }

// No two reviews have the same number, even in different tables.
pub type ReviewNumber = distinct Int

// A table's releases are numbered from 1.
pub type Edition = distinct Int

pub type Draft =
  | editing(Design)
  | reviewed(review: Review, number: ReviewNumber)
  | released(review: Review, edition: Edition, approver: Text)

pub fn Draft.design(self) -> Design {
  match self {
    :editing(design) => design
    :reviewed(review, _) | :released(review, _, _) => review.design()
  }
}

pub fn Draft.layout(self) -> Layout { @design().layout }

pub fn Draft.edited(self, change: Change) -> Draft {
  // Any edit requires another review.
  claim if succeeds { result is :editing(_) }

  :editing(@design().edited(change))
}

// A review that finds the same as the last one keeps its number, so that a second look doesn't get
// in the way of someone else's approval.
pub fn Draft.with_review(self, review: Review, next_number: ReviewNumber) -> Draft {
  claim if succeeds { result.design() == @design() }

  if self is :released(_, _, _) { fail Rejection.released }
  if review.design() != @design() { fail Rejection.changed }
  if self is :reviewed(last, number)
      and last.marks == review.marks
      and last.releases_seen == review.releases_seen {
    return :reviewed(review, number)
  }

  :reviewed(review, next_number)
}

// A release voids the reviews that came before it, and their tables then need review again.
pub fn Draft.after_releases(self, dataset_releases: Int) -> Draft {
  if self is :reviewed(review, _) and review.releases_seen != dataset_releases {
    return :editing(review.design())
  }

  self
}

// An approval names the review that was read, since someone may have edited the table and reviewed
// it again.
pub fn Draft.review_to_approve(self, number: ReviewNumber) -> Review {
  claim succeeds == (self is :reviewed(_, latest) and latest == number)
  claim if succeeds { self is :reviewed(review, _) and result == review }

  match self {
    :editing(_) => fail Rejection.unreviewed
    :released(_, _, _) => fail Rejection.released
    :reviewed(review, latest) => if latest == number { review } else { fail Rejection.stale }
  }
}
