import ./helpers { with_totals }
import ./puzzle { Cell }
import ./reader { History, Sum }
import ./sleuth { Case, Clues }

// Chooses for a reader who has seen no other table. Each cell that isn't a total is one
// combination.
fn choose_alone(counts: [List<Int>]) -> List<List<Mark>> {
  (last_row, last_column) = (counts.size - 1, counts[0].size - 1)
  inner = positions(counts).filter(at => at.row < last_row and at.column < last_column)
  truth = inner.map(at => counts[at.row][at.column])
  all = List.filled_by(inner.size, part => Size(part))
  cells = List.filled_by(last_row + 1, row => List.filled_by(last_column + 1, column => Cell {
    parts: all.filter(part => {
      at = inner[part]
      (row == at.row or row == last_row) and (column == at.column or column == last_column)
    }),
  }))

  records = all.filter(part => truth[part] > 0)
  sums = cells.map(row => row.map(cell => Sum.of(records.map(part => cell.parts.has(part)))))
  case = Case { cells, earlier: Clues {}, truth }
  choose(counts, Reader(sums, History {}, Set()), Sleuth(case)) catch _ {
    panic("a table alone can always be protected")
  }
}

// Draws each row, with s for a small count and x for an extra hidden cell.
fn pattern(inner: [List<Int>]) -> List<Text> {
  choose_alone(with_totals(inner)).map(row => row.map(mark => symbol(mark)).join(""))
}

fn symbol(mark: Mark) -> Str {
  match mark {
    :shown => "."
    :small => "s"
    :protects(_) | :protects_elsewhere => "x"
  }
}

test "nothing is hidden without a small count, and neither 0 nor 5 is small" {
  expect pattern([[0, 5], [5, 70]]) == ["...", "...", "..."]
  expect pattern([[0]]) == ["..", ".."]
}

test "one small count takes three more cells, and the least ones are chosen" {
  expect pattern([[4, 50, 8], [60, 70, 80], [7, 90, 9]]) == ["s.x.", "....", "x.x.", "...."]
}

test "small counts protect each other when they can" {
  expect pattern([[3, 4, 50], [4, 3, 50]]) == ["ss..", "ss..", "...."]
  expect pattern([[1, 1, 50], [9, 9, 50]]) == ["ssx.", "xxx.", "...."]
}

test "a total is hidden if it's small, or if nothing else will do" {
  expect pattern([[2, 0], [20, 30]]) == ["s.s", "x.x", "..."]
  expect pattern([[2, 9]]) == ["sx.", "sx."]
  expect pattern([[1]]) == ["ss", "ss"]
}

type Few = Int where 0 <= it <= 12
type Side = Int where 1 <= it <= 5

test "no small count is exposed, no line has one hidden cell, and every extra cell is needed" (
  cells: [Few; 25],
  height: Side,
  width: Side,
) {
  counts =
    with_totals(List.filled_by(height, r => List.filled_by(width, c => Int(cells[5 * r + c]))))
  marks = choose_alone(counts)
  is_hidden = marks.map(row => row.map(mark => mark is not :shown))

  expect exposure.find_exposed(counts, is_hidden) is none
  for row in is_hidden { expect row.count(hidden => hidden) != 1 }
  for column in 0..=width { expect is_hidden.count(row => row[column]) != 1 }
  for at in positions(counts) {
    if marks[at.row][at.column] is not :protects(_) { continue }
    var fewer = copy is_hidden
    fewer[at.row][at.column] = false
    expect exposure.find_exposed(counts, fewer) is not none
  }
}
