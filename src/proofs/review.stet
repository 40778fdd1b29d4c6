// Why the marks that are chosen for a case make a review that's safe, follows its instructions and
// can be released.
part of review

proof fn chosen_marks_are_safe(
  review: Review,
  counts: List<List<Int>>,
  case: Case,
  earlier: [Release],
  withheld: [Withheld],
) {
  spec layout = review.layout
  spec marks = review.marks

  require every release in earlier { release.layout.dataset == layout.dataset }
  require every cells in withheld { cells.layout.dataset == layout.dataset }
  require review.releases_seen == earlier.size
  require layout.counts() returns _, counts == layout.counts()

  // These are what `clues.case_for` claims.
  require clues.describes(case, layout, patterns_of(earlier))
  require clues.has_withheld_cells(case.withheld, withheld)
  require clues.are_vetted_in(case.earlier.vetted, earlier)

  // These are what `suppression.choose` claims.
  require suppression.are_marks_of(marks, counts)
  require if case.is_rightly_vetted() { suppression.keeps_all_secrets(case, marks) }
  require suppression.follows(case, marks, review.instructions)

  claim review.is_safe_after(earlier) and review.obeys_after(earlier, withheld)
  claim if are_rightly_vetted(earlier) and layout.is_well_grouped() {
    release.is_releasable(review.pattern())
  }

  new = review.pattern()
  before = patterns_of(earlier)
  after = before + [new]
  clues.marks_leave_plausible_guesses(case, marks, new, before)
  clues.new_cells_are_withheld(case, marks, layout, review.instructions, before, after)
  clues.old_cells_stay_withheld(case, marks, layout.dataset, withheld, before, after)

  prove if are_rightly_vetted(earlier) { new.is_safe_after(before) } by {
    clues.vetted_cells_are_secret(case, layout, earlier)
    clues.marks_are_safe(case, marks, new, before)
  }

  prove if are_rightly_vetted(earlier) and layout.is_well_grouped() {
    release.is_releasable(new)
  } by {
    secrecy.protected_cells_are_not_alone(new, before)
    release.pattern_keeps_rules(new)
  }
}
