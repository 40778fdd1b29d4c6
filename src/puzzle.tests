import ./helpers { cell, every_sharing }

fn puzzle(truth: List<Int>, shown: [Str], hidden: [Str] = []) -> Puzzle {
  var known = Puzzle(truth)
  for letters in shown { known.show(cell(letters)) }
  for letters in hidden { known.hide(cell(letters)) }
  known
}

fn Puzzle.ask(self, cell: Cell, limit: Limit, steps: Int = 1_000_000) -> Outcome {
  var effort = Effort { steps_left: steps }
  @solve(cell, limit, edit effort)
}

test "two hidden cells that add up to 2 are both 1" {
  expect puzzle([1, 1], ["ab"]).ask(cell("a"), :at_least(2)) == :found([2, 0])
  expect puzzle([1, 1], ["ab"], hidden: ["a", "b"]).ask(cell("a"), :at_least(2)) is :impossible
}

test "the sleuth doesn't know that a combination is empty until it's shown" {
  expect puzzle([3, 0], ["ab"]).ask(cell("a"), :at_most(2)) == :found([2, 1])
  expect puzzle([3, 0], ["ab", "b"]).ask(cell("a"), :at_most(2)) is :impossible
}

test "half a person doesn't fit" {
  // With d at 1, a and b and c would each be a half.
  shown = ["ab", "bc", "acd", "de"]
  expect puzzle([1, 0, 1, 0, 1], shown).ask(cell("d"), :at_least(1)) is :impossible
  expect puzzle([1, 0, 1, 0, 2], shown).ask(cell("d"), :at_least(1)) == :found([0, 1, 0, 2, 0])
}

test "a search that can't finish is undecided, and not impossible" {
  expect puzzle([1, 1], ["ab"]).ask(cell("a"), :at_least(3), steps: 1) is :undecided
  expect puzzle([1_000_000_000, 1_000_000_000], ["ab"]).ask(cell("a"), :at_most(5)) is :undecided
}

test "counts don't fit if they break anything that the sleuth knows" {
  known = puzzle([1, 1, 1], ["abc"], hidden: ["a"])
  expect known.check([3, 0, 0])
  expect not known.check(each([2, 0, 0], [0, 3, 0], [4, -1, 0]))
}

type Few = Int where 0 <= it <= 2
type Mask = Int where 1 <= it < 64

fn masked(mask: Mask) -> Cell {
  Cell { parts: List.filled_by(6, at => Size(at)).filter(at => ((mask >> at) & 1) == 1) }
}

test "agrees with someone who tries all counts" (
  few: [Few; 6],
  shown: [Mask; 3],
  hidden: [Mask; 2],
  asked: Mask,
) {
  truth = few.map(count => Int(count))
  shown_cells = shown.map(mask => masked(mask))
  hidden_cells = hidden.map(mask => masked(mask)).filter(other => other.count(truth) > 0)
  var known = puzzle(truth, ["abcdef"])
  for other in shown_cells { known.show(other) }
  for other in hidden_cells { known.hide(other) }

  possible = every_sharing(truth.sum(), 6)
    .filter(counts => {
      shown_cells.all(other => other.count(counts) == other.count(truth))
        and hidden_cells.all(other => other.count(counts) != 0)
    })
    .map(counts => masked(asked).count(counts))
  (least, most) =
    (possible.min() else panic("the truth fits"), possible.max() else panic("it does"))

  expect known.ask(masked(asked), :at_most(least)) is :found(_)
  expect known.ask(masked(asked), :at_most(least - 1)) is :impossible
  expect known.ask(masked(asked), :at_least(most)) is :found(_)
  expect known.ask(masked(asked), :at_least(most + 1)) is :impossible
}
