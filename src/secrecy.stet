// What it means that nobody can work out a hidden value, or tell that a count is small.
// `Review.new` claims this of every review. It's written in terms of headings, and not of how a
// review works.
//
// It's about someone who goes by the releases alone, as the sleuth does. Their guess has a count
// for each combination of the dataset's categories.
part proofs/secrecy

import ./datasets { Dataset }
import ./layout { Heading, Layout, totals_add_up, truth_gives_true_counts }
import ./position { Position }

// What they mustn't find out about a cell. Only a withheld cell's rough value is secret.
pub type Secret = value | smallness | rough_value

// The secret of a cell's true count is kept from someone who thinks that it could be the other.
// They know that a hidden cell isn't 0, so it takes 5 or more to keep them from telling it's small.
pub spec fn Secret.is_kept(self, count: Int, other: Int) -> Bool {
  match self {
    :value => other != count
    :smallness => 1 <= count <= 4 and not (1 <= other <= 4)
    :rough_value => other <= count - 5 or other >= count + 5
  }
}

// A table, and which of its cells are hidden.
pub spec data Pattern { layout: Layout, is_hidden: List<List<Bool>> }

pub spec fn Pattern.hides(self, r: Int, c: Int) -> Bool {
  0 <= r < @is_hidden.size and 0 <= c < @is_hidden[r].size and @is_hidden[r][c]
}

// They know the true count of each cell that's shown, and that a hidden one isn't zero.
pub spec fn Pattern.allows(self, guess: [Int]) -> Bool {
  every r, row in @layout.rows.all_headings() {
    every c, column in @layout.columns.all_headings() {
      if @hides(r, c) {
        @layout.guessed_count(guess, row, column) != 0
      } else {
        @layout.guessed_count(guess, row, column) == @layout.true_count(row, column)
      }
    }
  }
}

// Someone who has these tables can't rule the guess out.
pub spec fn is_plausible(guess: [Int], dataset: Dataset, tables: [Pattern]) -> Bool {
  guess.size == dataset.combinations().size
    and (every count in guess { count >= 0 })
    and (every pattern in tables { pattern.allows(guess) })
}

pub spec fn is_secret(
  secret: Secret,
  layout: Layout,
  row: Heading,
  column: Heading,
  tables: [Pattern],
) -> Bool {
  opaque

  any guess: List<Int> {
    is_plausible(guess, layout.dataset, tables)
      and secret.is_kept(layout.true_count(row, column), layout.guessed_count(guess, row, column))
  }
}

// A secret that some tables keep is kept by any selection of them, in any order.
pub proof fn fewer_tables_tell_less(layout: Layout, tables: [Pattern], fewer: [Pattern]) {
  require every pattern in fewer { tables.has(pattern) }

  claim every secret: Secret {
    every row: Heading {
      every column: Heading {
        if is_secret(secret, layout, row, column, tables) {
          is_secret(secret, layout, row, column, fewer)
        }
      }
    }
  }

  prove every guess: List<Int> {
    if is_plausible(guess, layout.dataset, tables) { is_plausible(guess, layout.dataset, fewer) }
  }
}

// With all these tables, nobody can tell the value of a cell that this one hides, or that it's
// small.
pub spec fn Pattern.is_protected_in(self, tables: [Pattern]) -> Bool {
  every r, row in @layout.rows.all_headings() {
    every c, column in @layout.columns.all_headings() {
      if @hides(r, c) {
        is_secret(:value, @layout, row, column, tables)
          and (not (1 <= @layout.true_count(row, column) <= 4)
            or is_secret(:smallness, @layout, row, column, tables))
      }
    }
  }
}

// If nobody could tell the value of a cell that it hides, or that it's small, they still can't.
pub spec fn Pattern.loses_no_secret(self, before: [Pattern], after: [Pattern]) -> Bool {
  every r, row in @layout.rows.all_headings() {
    every c, column in @layout.columns.all_headings() {
      every secret: Secret {
        if @hides(r, c)
            and secret is not :rough_value
            and is_secret(secret, @layout, row, column, before) {
          is_secret(secret, @layout, row, column, after)
        }
      }
    }
  }
}

// If nobody could tell that a count of the dataset's unmerged tables is small, they still can't.
// That includes the totals, and the cells that no release has.
pub spec fn exposes_no_small_count(dataset: Dataset, before: [Pattern], after: [Pattern]) -> Bool {
  opaque

  every layout: Layout {
    every row in layout.rows.all_headings() {
      every column in layout.columns.all_headings() {
        if layout.dataset == dataset
            and layout.is_unmerged()
            and is_secret(:smallness, layout, row, column, before) {
          is_secret(:smallness, layout, row, column, after)
        }
      }
    }
  }
}

pub spec fn Pattern.is_safe_after(self, earlier: [Pattern]) -> Bool {
  @is_protected_in(earlier + [self])
    and (every pattern in earlier { pattern.loses_no_secret(earlier, earlier + [self]) })
    and exposes_no_small_count(@layout.dataset, earlier, earlier + [self])
}

// So however many tables are released in that way, together they give no hidden cell away.
pub proof fn safe_releases_give_nothing_away(tables: [Pattern]) {
  require every at, pattern in tables { pattern.is_safe_after(tables[..at]) }
  decreases tables.size

  claim every pattern in tables { pattern.is_protected_in(tables) }

  if tables.last() is some(last) {
    earlier = tables[..tables.size - 1]
    prove earlier + [last] == tables
    prove every at in 0..earlier.size { earlier[..at] == tables[..at] }
    safe_releases_give_nothing_away(earlier)
  }
}

// Nor do they tell that a count of an unmerged table is small, unless that was already told by the
// first `older` of them, which needn't be safe.
pub proof fn safe_releases_expose_no_small_count(dataset: Dataset, tables: [Pattern], older: Int) {
  require 0 <= older <= tables.size
  require every at in older..tables.size {
    tables[at].layout.dataset == dataset and tables[at].is_safe_after(tables[..at])
  }

  decreases tables.size

  claim exposes_no_small_count(dataset, tables[..older], tables)

  if older < tables.size {
    earlier = tables[..tables.size - 1]
    prove earlier + [tables[tables.size - 1]] == tables
    prove every at in 0..=earlier.size { earlier[..at] == tables[..at] }
    safe_releases_expose_no_small_count(dataset, earlier, older)
  } else {
    prove tables[..older] == tables
  }
}

// A small count that's hidden has the stronger protection: it could be 5 or more.
pub proof fn hidden_counts_could_be_large(pattern: Pattern, tables: [Pattern]) {
  spec layout = pattern.layout

  require tables.has(pattern)

  claim every r, row in layout.rows.all_headings() {
    every c, column in layout.columns.all_headings() {
      if pattern.hides(r, c) and is_secret(:smallness, layout, row, column, tables) {
        any guess: List<Int> {
          is_plausible(guess, layout.dataset, tables)
            and layout.guessed_count(guess, row, column) >= 5
        }
      }
    }
  }
}

// With all these tables, the count at this place could be 5 or more away from the truth.
pub spec fn is_withheld_in(layout: Layout, at: Position, tables: [Pattern]) -> Bool {
  layout.rows.all_headings().get(at.row) is some(row)
    and layout.columns.all_headings().get(at.column) is some(column)
    and is_secret(:rough_value, layout, row, column, tables)
}

// Each hidden cell has another in its row, and another in its column.
pub spec fn Pattern.hides_none_alone(self) -> Bool {
  height = @layout.rows.all_headings().size
  width = @layout.columns.all_headings().size
  every r in 0..height {
    every c in 0..width {
      if @hides(r, c) {
        (any other in 0..width { other != c and @hides(r, other) })
          and (any other in 0..height { other != r and @hides(other, c) })
      }
    }
  }
}

// A cell that was hidden alone could be worked out from its line's total.
pub proof fn protected_cells_are_not_alone(pattern: Pattern, earlier: [Pattern]) {
  require pattern.layout.is_well_grouped(), pattern.is_protected_in(earlier + [pattern])

  claim pattern.hides_none_alone()

  layout = pattern.layout
  rows = layout.rows.all_headings()
  columns = layout.columns.all_headings()
  prove every r, row in rows {
    every c, column in columns {
      every guess: List<Int> {
        if pattern.allows(guess)
            and layout.guessed_count(guess, row, column) != layout.true_count(row, column) {
          (any other in 0..columns.size { other != c and pattern.hides(r, other) })
            and (any other in 0..rows.size { other != r and pattern.hides(other, c) })
        }
      }
    }
  } by {
    has_hidden_neighbors(pattern, guess, r, c)
  }

  prove every guess: List<Int> {
    if is_plausible(guess, layout.dataset, earlier + [pattern]) { pattern.allows(guess) }
  }
}
