// Why each category is counted under exactly one heading.
part of layout

spec fn groups(labels: [Text]) -> [Heading] {
  claim every label in labels { result.has(:group(label)) }
  claim every heading in result { heading is :group(label) and labels.has(label) }
  claim every at, heading in result {
    every earlier in 0..at { result[earlier] != heading }
  }

  claim result.size <= labels.size

  last = labels.last() else return []
  before = groups(labels[..labels.size - 1])
  if before.has(:group(last)) { before } else { before + [Heading.group(last)] }
}

proof fn is_listed_once(labels: [Text], own: Text, category: Text) {
  require every label in labels { lists(label, category) == (label == own) }
  claim groups(labels).filter(heading => heading is :group(label) and lists(label, category))
    == if labels.has(own) { [Heading.group(own)] } else { [] }

  if labels.size > 0 { is_listed_once(labels[..labels.size - 1], own, category) }
}

proof fn plain_names_list_themselves(categories: [Text]) {
  require every category in categories { not category.has('+') }
  claim every category in categories { category.bytes.parts('+') == [category.bytes] }
}

proof fn joined_names_split(names: [Text]) {
  require names.size > 0, every name in names { not name.has('+') }

  spec parts = names.join("+").parts('+')
  claim parts.size == names.size and every at, name in names { parts[at] == name }

  last = names.size - 1
  if last > 0 { joined_names_split(names[..last]) }
}

proof fn merging_regroups(
  axis: Axis,
  categories: [Text],
  old_labels: Set<Text>,
  members: [Text],
  new_label: Text,
  after: Axis,
) {
  require axis.is_grouping_of(categories), every category in categories { not category.has('+') }
  require members.size > 0,
    new_label == members.join("+"),
    every member in members { categories.has(member) }
  require every at, category in categories {
    members.has(category) == old_labels.has(axis.labels[at])
  }

  require after.labels.size == axis.labels.size
  require every at, label in axis.labels {
    after.labels[at] == if old_labels.has(label) { new_label } else { label }
  }

  claim after.is_grouping_of(categories)
  claim every label in axis.labels { old_labels.has(label) or label != new_label }

  joined_names_split(members)
}

proof fn splitting_regroups(axis: Axis, categories: [Text], old_label: Text, after: Axis) {
  require axis.is_grouping_of(categories),
    are_plain_names(categories),
    after.labels.size == axis.labels.size
  require every at, label in axis.labels {
    after.labels[at] == if label == old_label { categories[at] } else { label }
  }

  claim after.is_grouping_of(categories)
}

// ## Guesses

pub proof fn truth_gives_true_counts(layout: Layout, truth: [Int]) {
  require layout.dataset.has_counts(truth)
  claim every row: Heading {
    every column: Heading {
      layout.guessed_count(truth, row, column) == layout.true_count(row, column)
    }
  }
}

// Whatever the counts are, a row's cells add up to its total, and so do a column's.
pub proof fn totals_add_up(layout: Layout, guess: [Int], row: Heading, column: Heading) {
  require layout.is_well_grouped()
  claim groups(layout.columns.labels).sum(each => layout.guessed_count(guess, row, each))
    == layout.guessed_count(guess, row, :total)
  claim groups(layout.rows.labels).sum(each => layout.guessed_count(guess, each, column))
    == layout.guessed_count(guess, :total, column)

  all = layout.dataset.combinations()
  line_adds_up(
    layout.columns,
    all,
    (each, at) => layout.guessed_share(guess, at, row, each),
    each => layout.guessed_count(guess, row, each),
  )
  line_adds_up(
    layout.rows,
    all,
    (each, at) => layout.guessed_share(guess, at, each, column),
    each => layout.guessed_count(guess, each, column),
  )
}

proof fn line_adds_up(
  axis: Axis,
  all: [Record],
  share: fn(Heading, Int) -> Int,
  count: fn(Heading) -> Int,
) {
  require every record in all { record.categories[axis.dimension] < axis.labels.size }
  require every heading: Heading {
    count(heading) == range_list(0, all.size).sum(at => share(heading, at))
  }

  require every heading: Heading {
    every at, record in all {
      share(heading, at) == if belongs(record, axis, heading) { share(:total, at) } else { 0 }
    }
  }

  claim groups(axis.labels).sum(count) == count(:total)

  prove every at, record in all {
    groups(axis.labels).sum(heading => share(heading, at)) == share(:total, at)
  } by {
    is_counted_once(
      axis.labels,
      axis.labels[record.categories[axis.dimension]],
      heading => share(heading, at),
    )
  }

  sum_by_rows_or_columns(
    groups(axis.labels),
    range_list(0, all.size),
    share,
    count,
    at => share(:total, at),
  )
}

proof fn is_counted_once(labels: [Text], own: Text, share: fn(Heading) -> Int) {
  require every label in labels { label == own or share(:group(label)) == 0 }
  claim groups(labels).sum(share) == if labels.has(own) { share(:group(own)) } else { 0 }

  if labels.size > 0 { is_counted_once(labels[..labels.size - 1], own, share) }
}
