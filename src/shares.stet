// Works out a released cell's share of its row's total. It's given only what the public can see, so
// a share can't tell them anything new.

// A percentage, to one decimal place.
pub type Share = Decimal(1)

// A hidden cell or total is none. A count and its share would give a hidden total away, so only a
// zero has a share of one.
pub fn share_of(cell: Int?, row_total: Int?) -> Share? {
  count = try cell
  if count == 0 { return 0.0 }

  total = try row_total
  whole: Share = 100.0
  whole.mul_div(count, total, :half_up) else panic("a row's total includes each of its counts")
}
