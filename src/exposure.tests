import ./helpers { with_totals }

// `pattern` has an x for each hidden cell, and includes the totals.
fn exposed(inner: [List<Int>], pattern: [Str]) -> Position? {
  find_exposed(with_totals(inner), pattern.map(line => line.bytes.map(c => c == 'x')))
}

const corner: Position = Position { row: 0, column: 0 }

test "a small count needs a cycle of hidden cells" {
  inner: List<List<Int>> = [[2, 10], [10, 10]]
  expect exposed(inner, ["...", "...", "..."]) == corner
  expect exposed(inner, ["xx.", "...", "..."]) == corner
  expect exposed(inner, ["xx.", "xx.", "..."]) is none
  expect exposed(inner, ["x.x", "...", "x.x"]) is none
}

test "two hidden cells in every row and column can still leave one exposed" {
  inner: List<List<Int>> = [[9, 9, 9, 9], [9, 9, 3, 9], [9, 9, 9, 9], [9, 9, 9, 9]]
  expect exposed(inner, ["xx...", "xxx..", "..xx.", "..xx.", "....."])
    == Position { row: 1, column: 2 }
}

test "hidden cells that add up to little give each other away" {
  expect exposed([[1, 1, 9], [9, 9, 9]], ["xx..", "xx..", "...."]) == corner
  expect exposed([[2, 3, 9], [9, 9, 9]], ["xx..", "xx..", "...."]) == corner
  expect exposed([[3, 3, 9], [9, 9, 9]], ["xx..", "xx..", "...."]) is none
}

type Few = Int where 0 <= it <= 6

// The counts that a cell has in the tables that can't be ruled out, found by trying them all.
fn possible_counts(counts: [List<Int>], is_hidden: [List<Bool>], cell: Position) -> Set<Int> {
  options = [(0, 0), (0, 1), (1, 0), (1, 1)].map(((r, c)) => {
    if is_hidden[r][c] { List.filled_by(11, n => n + 1) } else { List.filled(1, counts[r][c]) }
  })

  var found = Set<Int>()
  for a in options[0] {
    for b in options[1] {
      for c in options[2] {
        for d in options[3] {
          guess = [[a, b, a + b], [c, d, c + d], [a + c, b + d, a + b + c + d]]
          fits =
            [0, 1, 2].all(r => [0, 1, 2].all(k => is_hidden[r][k] or guess[r][k] == counts[r][k]))
          if fits { found.add(guess[cell.row][cell.column]) }
        }
      }
    }
  }

  found
}

test "agrees with someone who tries every table" (inner: [Few; 4], shown: [u16; 2]) {
  counts = with_totals([[inner[0], inner[1]], [inner[2], inner[3]]])
  var is_hidden = counts.map(row => row.map(count => count > 0))
  for at in 0..9 {
    // About a quarter of the cells are shown, since with more there's seldom a cycle.
    if (((Int(shown[0]) & Int(shown[1])) >> at) & 1) == 1 { is_hidden[at / 3][at % 3] = false }
  }

  expected = positions(counts).first_where(at => {
    1 <= counts[at.row][at.column] <= 4 and possible_counts(counts, is_hidden, at).all(n => n <= 4)
  })

  expect find_exposed(counts, is_hidden) == expected
}
