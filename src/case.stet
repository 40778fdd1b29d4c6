// All that a review works from: a new table, the releases before it and the dataset's counts. Each
// cell is a sum of the dataset's combinations. clues.stet builds a case from layouts and releases.
import ./position { Position }
import ./secrecy { Secret }
import ./simplex { Limit }

// The positions of the combinations that a cell adds up.
pub data Cell { parts: List<Size> }

pub spec fn Cell.exact_count(self, counts: [Int]) -> Int { simplex.total(@parts, counts) }

// There's a count for each of its parts.
pub spec fn Cell.is_in(self, counts: [Int]) -> Bool { @parts.all(part => part < counts.size) }

pub fn Cell.count(self, counts: [Int]) -> Int {
  claim result == @exact_count(counts) and @is_in(counts)

  @parts.sum(part => counts[part])
}

pub spec fn Cell.is_within(self, limit: Limit, counts: [Int]) -> Bool {
  limit.is_kept(@parts, counts)
}

// The cells of earlier releases, with a name for each that's hidden.
pub data Clues {
  shown: Set<Cell> = Set(),
  hidden: Map<Cell, Text> = Map(),
  vetted: Set<Cell> = Set(),  // Those that a vetted release hides (vetting.stet).
}

// The cell is shown already, or else a vetted release hides it.
pub fn Clues.vouch_for(self, cell: Cell) -> Bool {
  @shown.has(cell) or (@hidden.has(cell) and @vetted.has(cell))
}

pub spec fn Clues.allow(self, counts: [Int], truth: [Int]) -> Bool {
  (every cell in @shown { cell.exact_count(counts) == cell.exact_count(truth) })
    and (every cell, _ in @hidden { cell.exact_count(counts) != 0 })
}

// The cells of a new table, the releases before it, and the dataset's count for each combination.
pub data Case {
  cells: List<List<Cell>>,
  earlier: Clues,
  truth: List<Int>,
  unmerged: List<Cell> = [],          // The cells of any table are sums of these.
  small: Map<Cell, Text> = Map(),     // The unmerged tables' small counts, and their names.
  small_sums: List<Cell> = [],        // Each small combination, and the small counts of any table.
  withheld: Map<Cell, Text> = Map(),  // The cells that earlier releases withheld, and their names.
}

// The new table would tell nobody anything new.
pub fn Case.is_repeat(self) -> Bool { @cells.all(row => row.all(cell => @earlier.vouch_for(cell))) }

// Going by the earlier releases, the dataset could have these counts.
pub spec fn Case.fits_before(self, counts: [Int]) -> Bool {
  counts.size == @truth.size and counts.all(count => count >= 0) and @earlier.allow(counts, @truth)
}

// The earlier releases alone have given this secret away.
pub spec fn Case.is_given_away(self, cell: Cell, secret: Secret) -> Bool {
  every counts: List<Int> {
    not (@fits_before(counts)
      and secret.is_kept(cell.exact_count(@truth), cell.exact_count(counts)))
  }
}

// They've given away no secret of a vetted cell. This is `are_rightly_vetted`, said of a case.
pub spec fn Case.is_rightly_vetted(self) -> Bool {
  opaque

  every cell in @earlier.vetted {
    not @is_given_away(cell, :value)
      and not (1 <= cell.exact_count(@truth) <= 4 and @is_given_away(cell, :smallness))
  }
}

// It still could, once the sleuth knows which cells of the new table aren't zero, and has seen
// some.
pub spec fn Case.fits_after(self, seen: Set<Position>, counts: [Int]) -> Bool {
  @fits_before(counts)
    and (every row in @cells {
      every cell in row {
        cell.exact_count(@truth) == 0 or cell.exact_count(counts) != 0
      }
    })
    and (every at in seen { @agrees_at(at, counts) })
}

pub spec fn Case.agrees_at(self, at: Position, counts: [Int]) -> Bool {
  if at.item_of(@cells) is some(cell) { cell.exact_count(counts) == cell.exact_count(@truth) }
}
