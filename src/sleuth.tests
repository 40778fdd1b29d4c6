import ./helpers { cell, every_sharing }

// The new table has one row.
fn sleuth(
  truth: List<Int>,
  cells: [Str],
  shown: [Str],
  hidden: [Str] = [],
  small: [Str] = [],
  steps: Int = max_steps,
) -> Sleuth {
  clues = Clues {
    shown: Set.of(shown.map(letters => cell(letters))),
    hidden: Map.of(hidden, letters => (cell(letters), copy letters)),
  }

  case = Case {
    cells: [cells.map(letters => cell(letters))],
    earlier: clues,
    truth,
    small: Map.of(small, letters => (cell(letters), copy letters)),
  }

  Sleuth(case, steps)
}

fn at(column: Size) -> Position { Position { row: 0, column } }

test "a cell isn't shown if a small count would then have to be small, but the next one can be" {
  var someone = sleuth([2, 3, 9, 9], ["a", "b", "cd", "c"], ["abcd"])
  someone.protect(at(0))
  expect someone.show([at(2)]) fails Exposed { place: :here(at(0)) }
  expect someone.show([at(3)]) succeeds
}

test "a cell isn't shown if it would give the value of one that an earlier release hides" {
  var someone = sleuth([20, 30], ["b"], ["ab"], hidden: ["a"])
  someone.protect_earlier()
  expect someone.show([at(0)]) fails Exposed { place: :earlier("a") }
}

test "even a hidden cell tells something, since it isn't zero" {
  var someone = sleuth([4, 1], ["b"], ["ab"], hidden: ["a"])
  expect someone.protect_earlier() fails Exposed { place: :earlier("a") }
}

test "what's already given away matters only to a table that has it" {
  var someone = sleuth([1, 1, 9], ["a", "c"], ["ab"], hidden: ["a", "b"])
  someone.protect_earlier()
  expect someone.show([at(1)]) succeeds
  expect someone.protect(at(0)) fails Exposed { place: :here(at(0)) }
}

test "a count that's already known to be small still keeps its value" {
  var someone = sleuth([1, 4, 9], ["bc", "c"], ["ab"], hidden: ["a", "b"])
  someone.protect_earlier()
  someone.show([at(0)])
  expect someone.show([at(1)]) fails Exposed { place: :earlier("a") }
}

test "a search that gives up makes nothing safe, and excuses nothing" {
  var someone = sleuth([2, 30], ["a"], ["ab"], hidden: ["b"], steps: 0)
  expect someone.protect(at(0)) fails Exposed { place: :here(at(0)) }
  expect someone.protect_earlier() fails Exposed { place: :earlier("b") }
}

test "one hard cell of an earlier release doesn't get a review refused while it has effort left" {
  var someone = sleuth([2, 30], ["ab"], ["ab"], hidden: ["a", "b"])
  someone.effort.steps_per_search = 1
  expect someone.protect_earlier() succeeds
  expect someone.effort.steps_per_search == 1 and someone.effort.steps_left < max_steps
}

test "nor does a hard cell that's already been given away" {
  var someone = sleuth([1, 1, 9], ["c"], ["ab"], hidden: ["a", "b"])
  someone.effort.steps_per_search = 1
  expect someone.protect_earlier() succeeds
}

test "a small count that nothing hides is safe while it could be 0, or 5 or more" {
  for truth in [[1, 2], [1, 20]] {
    var someone = sleuth(copy truth[..], ["b"], ["ab"], small: ["a"])
    someone.protect_unmerged()
    expect someone.show([at(0)]) fails Exposed { place: :unmerged("a") }
  }
}

test "small counts have their own effort, and aren't taken for safe when it runs out" {
  var someone = sleuth([2, 30], ["b"], ["ab"], small: ["a"], steps: 0)
  expect someone.protect_unmerged(steps: 0) fails Exposed { place: :unmerged("a") }
  expect someone.protect_unmerged() succeeds
}

type Few = Int where 0 <= it <= 4
type Mask = Int where 1 <= it < 16

fn letters_of(masks: [Mask]) -> List<Text> {
  masks.map(mask => "abcd".bytes.filter(letter => ((mask >> (letter - 'a')) & 1) == 1).utf8_lossy())
}

// For each cell, whether it could be another count, and whether a small one could be 5 or more.
fn secrets(cells: [Cell], truth: [Int], possible: [List<Int>]) -> List<(Bool, Bool)> {
  cells.map(
    sum => (
      possible.any(counts => sum.count(counts) != sum.count(truth)),
      sum.count(truth) <= 4 and possible.any(counts => sum.count(counts) >= 5),
    )
  )
}

test "however hard each search is, an earlier cell stops only a table that would cost it a secret" (
  few: [Few; 4],
  masks: [Mask; 6],
) {
  truth = few.map(count => Int(count))
  words = letters_of(masks)
  shown: List<Str> = ["abcd", words[0], words[1]]
  hidden = words[2..4].map(word => word[..]).filter(word => cell(word).count(truth) > 0)
  table = words[4..].map(word => word[..]).filter(word => cell(word).count(truth) > 0)

  before = every_sharing(truth.sum(), 4).filter(counts => {
    shown.all(word => cell(word).count(counts) == cell(word).count(truth))
      and hidden.all(word => cell(word).count(counts) > 0)
  })

  after = before.filter(counts => table.all(word => cell(word).count(counts) > 0))
  cells = hidden.map(word => cell(word))

  var someone = sleuth(truth, table, shown, hidden)
  someone.effort.steps_per_search = each(1, 30, max_steps)
  if secrets(cells, truth, before) == secrets(cells, truth, after) {
    expect someone.protect_earlier() succeeds
  } else {
    expect someone.protect_earlier() fails Exposed { .. }
  }
}

test "a small count stops a table only if nobody could tell it was small before, and now they can" (
  few: [Few; 4],
  masks: [Mask; 5],
) {
  truth = few.map(count => Int(count))
  words = letters_of(masks)
  shown: List<Str> = ["abcd", words[0]]
  hidden = words[1..2].map(word => word[..]).filter(word => cell(word).count(truth) > 0)
  small = words[2..4].map(word => word[..]).filter(word => 1 <= cell(word).count(truth) <= 4)

  before = every_sharing(truth.sum(), 4).filter(counts => {
    shown.all(word => cell(word).count(counts) == cell(word).count(truth))
      and hidden.all(word => cell(word).count(counts) > 0)
  })

  after = before.filter(counts => cell(words[4]).count(counts) == cell(words[4]).count(truth))
  known = [before, after].map(possible => {
    small.count(word => possible.all(counts => 1 <= cell(word).count(counts) <= 4))
  })

  var someone = sleuth(truth, [words[4]], shown, hidden, small)
  someone.effort.steps_per_search = each(1, 30, max_steps)
  someone.show([at(0)])
  if known[0] == known[1] {
    expect someone.protect_unmerged() succeeds
  } else {
    expect someone.protect_unmerged() fails Exposed { place: :unmerged(_) }
  }
}
