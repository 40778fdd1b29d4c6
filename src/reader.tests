// Sums are written as letters, so "ab" is the first two of four records.
fn sum(letters: Str) -> Sum { Sum.of("abcd".bytes.map(record => letters.has(record))) }

fn sums(words: [Str]) -> Set<Sum> { Set.of(words.map(letters => sum(letters))) }

fn reader(cells: [Str], shown: [Str], hidden: [Str] = [], secrets: [Str] = []) -> Reader {
  history = History { shown: sums(shown), hidden: sums(hidden) }
  Reader([cells.map(cell => sum(cell))], history, sums(secrets))
}

const first: Position = Position { row: 0, column: 0 }

test "a reader subtracts one table's number from another's" {
  expect reader(["a", "c", "ac", ""], ["ab", "b"]).unknown_cells() == [[false, true, true, false]]
}

test "a reader can halve, too" {
  expect reader(["a", "d"], ["ab", "bc"]).unknown_cells() == [[true, true]]
  expect reader(["a", "d"], ["ab", "bc", "ac"]).unknown_cells() == [[false, true]]
}

test "a secret is given away by the last number that's needed for it" {
  var someone = reader(["bc", "ac"], ["ab"], secrets: ["a"])
  second = Position { row: 0, column: 1 }
  expect not someone.would_learn_secret(first) and not someone.would_learn_secret(second)
  someone.show(first)
  expect someone.knows(first) and someone.would_learn_secret(second)
}

test "nothing new may be learned of the cells that were hidden, not even their sum" {
  expect reader(["ab"], [], hidden: ["a", "b"]).would_learn_secret(first)
  expect not reader(["ab"], ["abc", "c"], hidden: ["a", "b"]).would_learn_secret(first)

  var someone = reader(["abc", "c"], [], hidden: ["a", "b"])
  expect not someone.would_learn_secret(first)
  someone.show(first)
  expect someone.would_learn_secret(Position { row: 0, column: 1 })
}

test "looking ahead agrees with showing the cell" (
  cells: [[Bool; 4]; 5],
  published: List<[Bool; 4]>,
) {
  var someone = Reader(
    [cells.map(cell => Sum.of(cell))],
    History { shown: Set.of(published.first_items(3).map(cell => Sum.of(cell))) },
    Set(),
  )
  expected = someone.unknown_cells_if_shown(first)
  someone.show(first)
  expect someone.unknown_cells() == expected
}

test "a weight times its inverse is 1" (weight: Weight) {
  expect weight == 0 or weight * inverse(weight) % prime == 1
}

test "leeway fixes just the cells that a reader knows" (
  is_empty: [Bool; 7],
  published: List<[Bool; 7]>,
  cell: [Bool; 7],
) {
  all = List.filled_by(7, at => Size(at))
  records = all.filter(at => not is_empty[at])
  var leeway = Leeway(all.map(at => if is_empty[at] { 0 } else { 9 })), history = History {}
  for shown in published {
    leeway.show(all.filter(at => shown[at]))
    history.shown.add(Sum.of(records.map(at => shown[at])))
    someone = Reader([[Sum.of(records.map(at => cell[at]))]], history, Set())
    expect leeway.fixes(all.filter(at => cell[at])) == someone.knows(first)
  }
}
