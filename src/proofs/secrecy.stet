// Why a cell whose value is secret is never the only hidden one in its row or column.
part of secrecy

// If two lines of counts both end in their total, they can't differ in just one place.
proof fn differ_twice(
  headings: [Heading],
  at: Int,
  one: fn(Heading) -> Int,
  other: fn(Heading) -> Int,
) {
  spec last = headings.size - 1

  require 0 <= at <= last, one(headings[at]) != other(headings[at])
  require headings[..last].sum(one) == one(headings[last]),
    headings[..last].sum(other) == other(headings[last])

  claim any elsewhere, heading in headings { elsewhere != at and one(heading) != other(heading) }
}

proof fn has_hidden_neighbors(pattern: Pattern, guess: [Int], r: Int, c: Int) {
  spec layout = pattern.layout
  spec rows = layout.rows.all_headings()
  spec columns = layout.columns.all_headings()

  require layout.is_well_grouped(), pattern.allows(guess), 0 <= r < rows.size, 0 <= c < columns.size
  require layout.guessed_count(guess, rows[r], columns[c]) != layout.true_count(rows[r], columns[c])

  claim any other in 0..columns.size { other != c and pattern.hides(r, other) }
  claim any other in 0..rows.size { other != r and pattern.hides(other, c) }

  truth = layout.dataset.combinations().map(record => Int(record.count))
  truth_gives_true_counts(layout, truth)
  totals_add_up(layout, truth, rows[r], columns[c])
  totals_add_up(layout, guess, rows[r], columns[c])
  differ_twice(
    columns,
    c,
    column => layout.guessed_count(guess, rows[r], column),
    column => layout.guessed_count(truth, rows[r], column),
  )
  differ_twice(
    rows,
    r,
    row => layout.guessed_count(guess, row, columns[c]),
    row => layout.guessed_count(truth, row, columns[c]),
  )
}
