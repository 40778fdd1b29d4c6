// Why an approval leaves every withheld count and every vetted release protected.
part of state

// The dataset has gained a release with this pattern, which withheld these cells, and nothing else.
spec fn State.adds(self, before: State, pattern: Pattern, new: Withheld?) -> Bool {
  dataset = pattern.layout.dataset
  (every other: Dataset {
    other == dataset or @released(other) == before.released(other)
  })
    and (every release in @released(dataset) {
      release.pattern() == pattern or before.released(dataset).has(release)
    })
    and every key: (Name, Edition) {
      @withheld.get(key) == before.withheld.get(key) or @withheld.get(key) == new
    }
}

proof fn withheld_stays_protected(
  before: State,
  after: State,
  review: Review,
  new: Withheld?,
  key: (Name, Edition),
) {
  spec dataset = review.layout.dataset

  require review.obeys_after(before.released(dataset), before.withheld_in(dataset))
  require review.withholds_just(new), after.adds(before, review.pattern(), new)
  require before.protects_withheld(key)

  claim after.protects_withheld(key)

  if after.withheld.get(key) is some(withheld) and withheld.layout.dataset == dataset {
    tables = patterns_of(before.released(dataset)) + [review.pattern()]
    prove before.withheld.get(key) != withheld or before.withheld_in(dataset).has(withheld)
    prove withheld.is_protected_in(tables)
    secrecy.fewer_tables_tell_less(withheld.layout, tables, patterns_of(after.released(dataset)))
  }
}

proof fn vetted_stays_protected(
  before: State,
  after: State,
  review: Review,
  new: Withheld?,
  dataset: Dataset,
) {
  require review.is_safe_after(before.released(review.layout.dataset))
  require after.adds(before, review.pattern(), new), before.protects_vetted(dataset)

  claim after.protects_vetted(dataset)

  if dataset == review.layout.dataset {
    safe_release_keeps_vetting(before.released(dataset), review.pattern(), after.released(dataset))
  }
}
