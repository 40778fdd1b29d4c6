// Why an approval leaves every withheld count and every vetted release protected.
part of state

// The dataset has gained a release with this pattern, which withheld these cells, and nothing else.
spec fn State.adds(self, before: State, pattern: Pattern, new: Withheld?) -> Bool {
  dataset = pattern.layout.dataset
  (every other: Dataset {
    other == dataset or @released(other) == before.released(other)
  })
    and (every release in @released(dataset) {
      release.pattern() == pattern or before.released(dataset).has(release)
    })
    and every key: (Name, Edition) {
      @withheld.get(key) == before.withheld.get(key) or @withheld.get(key) == new
    }
}

spec fn has_one_more<T: Exact>(after: [T], before: [T], item: T) -> Bool {
  any at in 0..=before.size { after == before[..at] + [item] + before[at..] }
}

proof fn new_rows_add_a_release(
  before: State,
  after: State,
  key: (Name, Edition),
  release: Release,
  new: Withheld?,
) {
  require has_one_more(after.releases.entries(), before.releases.entries(), (key, release))
  require if new is some(cells) {
    cells.layout == release.layout
      and has_one_more(after.withheld.entries(), before.withheld.entries(), (key, cells))
  } else {
    after.withheld.entries() == before.withheld.entries()
  }

  require every other: (Name, Edition) {
    after.withheld.get(other) == before.withheld.get(other) or after.withheld.get(other) == new
  }

  claim after.adds(before, release.pattern(), new)
  claim every dataset: Dataset { after.follows(before, dataset) }

  own = release.layout.dataset
  prove after.released(own).size > before.released(own).size
  prove every other in after.released(own) { other == release or before.released(own).has(other) }
  prove every dataset: Dataset {
    if dataset != own {
      after.released(dataset) == before.released(dataset)
        and after.withheld_in(dataset) == before.withheld_in(dataset)
    }
  } by {
    unwanted_row_is_left_out(
      after.releases.entries(),
      before.releases.entries(),
      (key, release),
      row => row.layout.dataset == dataset,
    )
    if new is some(cells) {
      unwanted_row_is_left_out(
        after.withheld.entries(),
        before.withheld.entries(),
        (key, cells),
        row => row.layout.dataset == dataset,
      )
    }
  }
}

proof fn unwanted_row_is_left_out<K: Exact, V: Exact>(
  after: [(K, V)],
  before: [(K, V)],
  new: (K, V),
  is_wanted: fn(V) -> Bool,
) {
  require has_one_more(after, before, new), not is_wanted(new.1)
  claim after.map(entry => entry.1).filter(is_wanted)
    == before.map(entry => entry.1).filter(is_wanted)

  prove every at in 0..=before.size {
    (before[..at] + [new] + before[at..]).map(entry => entry.1).filter(is_wanted)
      == before.map(entry => entry.1).filter(is_wanted)
  } by {
    prove before == before[..at] + before[at..]
  }
}

proof fn approval_keeps_protections(before: State, after: State, review: Review, new: Withheld?) {
  spec earlier = before.released(review.layout.dataset)
  spec is_safe = review.is_safe_after(earlier)
    and review.obeys_after(earlier, before.withheld_in(review.layout.dataset))

  require review.withholds_just(new)
  require if is_safe { after.adds(before, review.pattern(), new) }

  claim if is_safe { after.keeps_protections_of(before) }

  if is_safe {
    prove every key: (Name, Edition) {
      if before.protects_withheld(key) { after.protects_withheld(key) }
    } by {
      withheld_stays_protected(before, after, review, new, key)
    }

    prove every dataset: Dataset {
      if before.protects_vetted(dataset) { after.protects_vetted(dataset) }
    } by {
      vetted_stays_protected(before, after, review, new, dataset)
    }
  }
}

proof fn withheld_stays_protected(
  before: State,
  after: State,
  review: Review,
  new: Withheld?,
  key: (Name, Edition),
) {
  spec dataset = review.layout.dataset

  require review.obeys_after(before.released(dataset), before.withheld_in(dataset))
  require review.withholds_just(new), after.adds(before, review.pattern(), new)
  require before.protects_withheld(key)

  claim after.protects_withheld(key)

  if after.withheld.get(key) is some(withheld) and withheld.layout.dataset == dataset {
    tables = patterns_of(before.released(dataset)) + [review.pattern()]
    prove before.withheld.get(key) != withheld or before.withheld_in(dataset).has(withheld)
    prove withheld.is_protected_in(tables)
    secrecy.fewer_tables_tell_less(withheld.layout, tables, patterns_of(after.released(dataset)))
  }
}

proof fn vetted_stays_protected(
  before: State,
  after: State,
  review: Review,
  new: Withheld?,
  dataset: Dataset,
) {
  require review.is_safe_after(before.released(review.layout.dataset))
  require after.adds(before, review.pattern(), new), before.protects_vetted(dataset)

  claim after.protects_vetted(dataset)

  if dataset == review.layout.dataset {
    safe_release_keeps_vetting(before.released(dataset), review.pattern(), after.released(dataset))
  }
}
