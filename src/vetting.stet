// What's different about older data, and why the safety claims hold in spite of it.
//
// The desk's first versions made fewer checks, and sometimes hid too little. So a review or a
// release is now saved as *vetted*, which means that it's known to have passed every check. One
// that was saved without that mark is *unvetted*, and may or may not be safe.
//
// - An unvetted review is never released. Approving it reviews the table again first
//   (`State.needs_second_look`).
// - An unvetted release can't be withdrawn. Later reviews protect whatever it hasn't given away,
//   but never take its hidden cells to be safe.
// - A vetted release's hidden cells are taken to be safe, so a table that repeats them needs no
//   search (`Case.is_repeat`).
//
// That last step is sound only if the marks are true, so the safety claims suppose
// `are_rightly_vetted`. They may, since it holds of every desk. It holds before the first vetted
// release (`an_unvetted_desk_is_rightly_vetted`), a safe release keeps it
// (`safe_release_keeps_vetting`), and `State.rules` proves from that that every change does.
import ./release { patterns_of, Release }
import ./secrecy { fewer_tables_tell_less, Pattern }

// All of these together give away no cell that a vetted one hides.
pub spec fn are_rightly_vetted(releases: [Release]) -> Bool {
  opaque

  every release in releases {
    if release.is_vetted { release.pattern().is_protected_in(patterns_of(releases)) }
  }
}

pub proof fn an_unvetted_desk_is_rightly_vetted(releases: [Release]) {
  require every release in releases { not release.is_vetted }

  claim are_rightly_vetted(releases)
}

pub proof fn safe_release_keeps_vetting(before: [Release], new: Pattern, after: [Release]) {
  require are_rightly_vetted(before), new.is_safe_after(patterns_of(before))
  require every release in after { release.pattern() == new or before.has(release) }

  claim are_rightly_vetted(after)

  tables = patterns_of(before) + [new]
  prove every release in after {
    if release.is_vetted { release.pattern().is_protected_in(patterns_of(after)) }
  } by {
    if release.pattern() != new {
      stays_protected(release.pattern(), patterns_of(before), tables)
    }

    fewer_tables_tell_less(release.layout, tables, patterns_of(after))
  }
}

proof fn stays_protected(pattern: Pattern, before: [Pattern], after: [Pattern]) {
  require pattern.is_protected_in(before), pattern.loses_no_secret(before, after)
  claim pattern.is_protected_in(after)
}
