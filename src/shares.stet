// Works out a released cell's share of its row's total. It's given only what the public can see, so
// a share can't tell them anything new.

// A percentage, to one decimal place.
pub type Share = Decimal(1)

// A hidden cell or total is none. A count and its share would give a hidden total away, so only a
// zero has a share of one.
pub fn share_of(cell: Int?, row_total: Int?) -> Share? {
  // The share is the nearest tenth of a percent, and an exact half goes up.
  claim if cell is some(count) and row_total is some(total) and count >= 0 and total > 0 {
    result is some(share) and -total < 2 * (share.units * total - 1_000 * count) <= total
  }

  // Nothing is worked out from a hidden cell or total.
  claim if cell is none { result is none }
  claim if row_total is none {
    if cell is some(0) { result is some(share) and share.units == 0 } else { result is none }
  }

  count = try cell
  if count == 0 { return 0.0 }

  total = try row_total
  whole: Share = 100.0
  whole.mul_div(count, total, :half_up) else panic("a row's total includes each of its counts")
}
