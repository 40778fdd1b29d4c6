import ./helpers { Snooper }

test "a weight times its inverse is 1" (weight: Weight) {
  expect weight == 0 or weight * inverse(weight) % prime == 1
}

fn cell_of(has_part: [Bool]) -> Cell {
  Cell { parts: List.filled_by(has_part.size, at => Size(at)).filter(at => has_part[at]) }
}

fn people_in(has_part: [Bool], truth: [Int]) -> List<Int> {
  List.filled_by(truth.size, at => if has_part[at] { truth[at] } else { 0 })
}

test "leeway fixes just the cells that a snooper knows, and foresees which those will be" (
  is_empty: [Bool; 7],
  published: List<[Bool; 7]>,
  asked: [Bool; 7],
) {
  truth = is_empty.map(empty => if empty { 0 } else { 9 })
  (cell, people) = (cell_of(asked), people_in(asked, truth))
  var leeway = Leeway(truth, Set()), snooper = Snooper {}
  for shown in published {
    was_known = snooper.knows(people)
    snooper.see(people_in(shown, truth))
    expect leeway.newly_fixed_by(cell_of(shown), [cell])
      == [snooper.knows(people) and not was_known]

    leeway.show(cell_of(shown))
    expect leeway.fixes(cell) == snooper.knows(people)
  }
}
