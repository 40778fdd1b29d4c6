import ./case { Clues }
import ./helpers { cell }

// The new table has one row. There are four combinations, and none is empty.
fn reader(cells: [Str], shown: [Str], hidden: [Str] = [], secrets: [Str] = []) -> Reader {
  earlier = Clues {
    shown: Set.of(shown.map(letters => cell(letters))),
    hidden: Map.of(hidden, letters => (cell(letters), copy letters)),
  }

  Reader(Case {
    cells: [cells.map(letters => cell(letters))],
    earlier,
    truth: [9, 9, 9, 9],
    small_sums: secrets.map(letters => cell(letters)),
  })
}

const first: Position = Position { row: 0, column: 0 }

test "a reader subtracts one table's number from another's" {
  expect reader(["a", "c", "ac", ""], ["ab", "b"]).unknown_cells == [[false, true, true, false]]
}

test "a reader can halve, too" {
  expect reader(["a", "d"], ["ab", "bc"]).unknown_cells == [[true, true]]
  expect reader(["a", "d"], ["ab", "bc", "ac"]).unknown_cells == [[false, true]]
}

test "a secret is given away by the last number that's needed for it" {
  var someone = reader(["bc", "ac"], ["ab"], secrets: ["a"])
  second = Position { row: 0, column: 1 }
  expect not someone.would_learn_secret(first) and not someone.would_learn_secret(second)
  someone.show(first)
  expect someone.knows(first) and someone.would_learn_secret(second)
}

test "nothing new may be learned of the cells that were hidden, not even their sum" {
  expect reader(["ab"], [], hidden: ["a", "b"]).would_learn_secret(first)
  expect not reader(["ab"], ["abc", "c"], hidden: ["a", "b"]).would_learn_secret(first)

  var someone = reader(["abc", "c"], [], hidden: ["a", "b"])
  expect not someone.would_learn_secret(first)
  someone.show(first)
  expect someone.would_learn_secret(Position { row: 0, column: 1 })
}

fn letters_of(cells: [[Bool; 4]]) -> List<Text> {
  cells.map(has_part => "abcd".bytes.filter(letter => has_part[letter - 'a']).utf8_lossy())
}

test "looking ahead agrees with showing the cell, and with having had it from the start" (
  cells: [[Bool; 4]; 5],
  published: List<[Bool; 4]>,
) {
  (table, shown) = (letters_of(cells), letters_of(published.first_items(3)))
  var someone = reader(table.map(word => word[..]), shown.map(word => word[..]))
  expected = someone.unknown_cells_if_shown(first)
  someone.show(first)
  expect someone.unknown_cells == expected

  all_shown = shown + [table[0]]
  informed = reader(table.map(word => word[..]), all_shown.map(word => word[..]))
  expect informed.unknown_cells == expected
}
