fn restrict(edit tableau: Tableau, parts: [Size], limit: Limit) -> Bool {
  var effort = Effort { steps_left: 1_000 }
  tableau.restrict(parts, limit, edit effort)
}

test "other amounts make up for a change, until they reach 0" {
  var tableau = Tableau([2, 3, 9])
  tableau.fix([0, 1])
  tableau.fix([1, 2])
  tableau.fix([0, 1])
  expect restrict(edit tableau, [0], :at_least(5))
  expect [0, 1, 2].map(at => tableau.value([at])) == [(5, true), (0, true), (12, true)]
  expect not restrict(edit tableau, [2], each(Limit.at_least(13), Limit.at_most(11)))
}

test "amounts can be fractions, and their sum still whole" {
  var tableau = Tableau([1, 1, 1, 0])
  for parts in [[0, 1], [1, 2], [0, 2, 3]] { tableau.fix(parts.map(at => Size(at))) }
  expect restrict(edit tableau, [3], :at_least(1))
  expect [0, 1, 2].map(at => tableau.value([at])) == [(0, false), (1, false), (0, false)]
  expect tableau.value([0, 2]) == (1, true)
}

test "it gives up when the work runs out, or before a number could overflow" {
  var tableau = Tableau([2, 3]), effort = Effort { steps_left: 5 }
  expect tableau.restrict([0], :at_least(4), edit effort) fails GaveUp {}

  var large = Tableau([1_000_000_000, 1_000_000_000])
  expect large.fix([0, 1]) fails GaveUp {}
}
