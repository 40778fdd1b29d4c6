// Why an approval leaves every withheld count and every vetted release protected.
part of state

// The dataset has gained a release with this pattern, which withheld these cells, and nothing else.
spec fn State.adds(self, before: State, pattern: Pattern, new: Withheld?) -> Bool {
  dataset = pattern.layout.dataset
  (every other: Dataset {
    other == dataset or @released(other) == before.released(other)
  })
    and (every release in @released(dataset) {
      release.pattern() == pattern or before.released(dataset).has(release)
    })
    and every key: (Name, Edition) {
      @withheld.get(key) == before.withheld.get(key) or @withheld.get(key) == new
    }
}

proof fn withheld_stays_protected(
  before: State,
  after: State,
  review: Review,
  new: Withheld?,
  key: (Name, Edition),
) {
  spec dataset = review.layout.dataset

  require review.obeys_after(before.released(dataset), before.withheld_in(dataset))
  require review.withholds_just(new), after.adds(before, review.pattern(), new)
  require before.protects_withheld(key)

  claim after.protects_withheld(key)

  if after.withheld.get(key) is some(withheld) and withheld.layout.dataset == dataset {
    tables = patterns_of(before.released(dataset)) + [review.pattern()]
    prove before.withheld.get(key) != withheld or before.withheld_in(dataset).has(withheld)
    prove withheld.is_protected_in(tables)
    order_is_ignored(withheld, tables, patterns_of(after.released(dataset)))
  }
}

proof fn order_is_ignored(withheld: Withheld, tables: [Pattern], others: [Pattern]) {
  require withheld.is_protected_in(tables), every pattern in others { tables.has(pattern) }
  claim withheld.is_protected_in(others)

  prove every guess: List<Int> {
    if secrecy.is_plausible(guess, withheld.layout.dataset, tables) {
      secrecy.is_plausible(guess, withheld.layout.dataset, others)
    }
  }
}

proof fn vetted_stays_protected(
  before: State,
  after: State,
  review: Review,
  new: Withheld?,
  dataset: Dataset,
) {
  require review.is_safe_after(before.released(review.layout.dataset))
  require after.adds(before, review.pattern(), new), before.protects_vetted(dataset)

  claim after.protects_vetted(dataset)

  if dataset == review.layout.dataset {
    safe_release_keeps_vetting(before.released(dataset), review.pattern(), after.released(dataset))
  }
}

proof fn safe_release_keeps_vetting(before: [Release], new: Pattern, after: [Release]) {
  require are_rightly_vetted(before), new.is_safe_after(patterns_of(before))
  require every release in after { release.pattern() == new or before.has(release) }

  claim are_rightly_vetted(after)

  tables = patterns_of(before) + [new]
  prove every release in after {
    if release.is_vetted { release.pattern().is_protected_in(patterns_of(after)) }
  } by {
    if release.pattern() != new {
      stays_protected(release.pattern(), patterns_of(before), tables)
    }

    fewer_tables_tell_less(release.pattern(), tables, patterns_of(after))
  }
}

proof fn stays_protected(pattern: Pattern, before: [Pattern], after: [Pattern]) {
  require pattern.is_protected_in(before), pattern.loses_no_secret(before, after)
  claim pattern.is_protected_in(after)
}

proof fn fewer_tables_tell_less(pattern: Pattern, tables: [Pattern], others: [Pattern]) {
  require pattern.is_protected_in(tables), every other in others { tables.has(other) }
  claim pattern.is_protected_in(others)

  prove every guess: List<Int> {
    if secrecy.is_plausible(guess, pattern.layout.dataset, tables) {
      secrecy.is_plausible(guess, pattern.layout.dataset, others)
    }
  }
}
