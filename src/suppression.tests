import graph
import random
import ./case { Clues }
import ./helpers { with_totals }
import ./instructions { Kind }

// A table that follows no other. Each cell that isn't a total is one combination.
fn lone_case(counts: [List<Int>]) -> Case {
  (last_row, last_column) = (counts.size - 1, counts[0].size - 1)
  inner = positions(counts).filter(at => at.row < last_row and at.column < last_column)
  truth = inner.map(at => counts[at.row][at.column])
  all = List.filled_by(inner.size, part => Size(part))
  cells = List.filled_by(last_row + 1, row => List.filled_by(last_column + 1, column => Cell {
    parts: all.filter(part => {
      at = inner[part]
      (row == at.row or row == last_row) and (column == at.column or column == last_column)
    }),
  }))

  Case { cells, earlier: Clues {}, truth }
}

fn choose_alone(counts: [List<Int>], instructions: [Instruction] = []) -> List<List<Mark>> {
  choose(counts, lone_case(counts), instructions) catch Exposed(_) {
    panic("a table alone can always be protected")
  }
}

// Draws each row, with s for a small count, w for a withheld one and x for an extra hidden cell.
fn pattern(inner: [List<Int>], instructions: [Instruction] = []) -> List<Text> {
  choose_alone(with_totals(inner), instructions).map(row => row.map(mark => symbol(mark)).join(""))
}

fn symbol(mark: Mark) -> Str {
  match mark {
    :shown => "."
    :small => "s"
    :withheld => "w"
    :protects(_) | :protects_elsewhere => "x"
  }
}

test "nothing is hidden without a small count, and neither 0 nor 5 is small" {
  expect pattern([[0, 5], [5, 70]]) == ["...", "...", "..."]
  expect pattern([[0]]) == ["..", ".."]
}

test "one small count takes three more cells, and the least ones are chosen" {
  expect pattern([[4, 50, 8], [60, 70, 80], [7, 90, 9]]) == ["s.x.", "....", "x.x.", "...."]
}

test "small counts protect each other when they can" {
  expect pattern([[3, 4, 50], [4, 3, 50]]) == ["ss..", "ss..", "...."]
  expect pattern([[1, 1, 50], [9, 9, 50]]) == ["ssx.", "xxx.", "...."]
}

test "a total is hidden if it's small, or if nothing else will do" {
  expect pattern([[2, 0], [20, 30]]) == ["s.s", "x.x", "..."]
  expect pattern([[2, 9]]) == ["sx.", "sx."]
  expect pattern([[1]]) == ["ss", "ss"]
}

type Few = Int where 0 <= it <= 12
type Side = Int where 1 <= it <= 5

test "no small count is exposed, no line has one hidden cell, and every extra cell is needed" (
  cells: [Few; 25],
  height: Side,
  width: Side,
) {
  counts =
    with_totals(List.filled_by(height, r => List.filled_by(width, c => Int(cells[5 * r + c]))))
  marks = choose_alone(counts)
  is_hidden = marks.map(row => row.map(mark => mark is not :shown))

  expect exposure.find_exposed(counts, is_hidden) is none
  for row in is_hidden { expect row.count(hidden => hidden) != 1 }
  for column in 0..=width { expect is_hidden.count(row => row[column]) != 1 }
  for at in positions(counts) {
    if marks[at.row][at.column] is not :protects(_) { continue }
    var fewer = copy is_hidden
    fewer[at.row][at.column] = false
    expect exposure.find_exposed(counts, fewer) is not none
  }
}

// ## Instructions

fn keep(row: Size, column: Size) -> Instruction {
  Instruction { at: Position { row, column }, kind: :keep }
}

fn withhold(row: Size, column: Size) -> Instruction {
  Instruction { at: Position { row, column }, kind: :withhold }
}

test "other cells are hidden in place of a kept one, and totals only if nothing else will do" {
  expect pattern([[4, 50, 8], [60, 70, 80], [7, 90, 9]], [keep(0, 2), keep(2, 0)])
    == ["sx..", "xx..", "....", "...."]
  expect pattern([[4, 50], [60, 70]], [keep(0, 1)]) == ["s.x", "x.x", "..."]
}

test "a withheld count takes the least cells that let it move by 5, one way or the other" {
  expect pattern([[20, 6, 50], [6, 5, 50], [50, 50, 50]], [withhold(0, 0)])
    == ["wx..", "xx..", "....", "...."]
  expect pattern([[20, 5], [5, 6]], [withhold(0, 0)]) == ["wx.", "xx.", "..."]

  // No hidden cell can fall to 0, so these would let it move only by 4.
  expect pattern([[20, 5], [5, 5]], [withhold(0, 0)]) == ["wx.", "...", "xx."]
}

test "a conflict names an instruction that's part of it" {
  inner: List<List<Int>> = [[50, 50, 50], [50, 20, 50], [50, 50, 50]]
  instructions = [keep(0, 0), keep(1, 0), withhold(1, 1), keep(1, 2), keep(1, 3), keep(2, 2)]
  expect pattern(inner, instructions) fails Conflict { at: Position { row: 1, column: 3 } }
}

test "when the effort runs out, a kept cell that would be shown anyway isn't blamed" {
  counts = with_totals([[50, 50, 50, 50], [50, 50, 50, 50], [50, 50, 50, 50]])
  var case = lone_case(counts)
  case.small_sums = [case.cells[2][3]]
  var conflicts = 0
  for steps in 0..3_000 by 25 {
    _ = choose(counts, case, [], steps) catch _ { continue }
    expect choose(counts, case, [keep(0, 0)], steps) succeeds
    _ = choose(counts, case, [keep(0, 0), withhold(1, 1)], steps) catch Conflict(conflict) {
      expect conflict.at == Position { row: 1, column: 1 }
      conflicts += 1
    }
  }

  expect conflicts > 0
}

// Whether a cell of a lone table could change by this much. It goes by flows, as exposure.stet
// explains, and shares nothing with the sleuth's search.
fn could_move(counts: [List<Int>], hidden: [Position], cell: Position, change: Int) -> Bool {
  var edges = List<(Int, Int)>(), room = List<u32>()
  for at in hidden.filter(at => at != cell) {
    (from, to) = ends(counts, at)
    edges.extend([(from, to), (to, from)])
    room.extend([99, u32(counts[at.row][at.column] - 1)])
  }

  network = graph.Network.from_edges(counts.size + counts[0].size, edges)
    else panic("each edge joins a row and a column")
  (start, end) = ends(counts, cell)
  flow = if change > 0 {
    network.max_flow(end, start, room)
  } else {
    network.max_flow(start, end, room)
  }

  counts[cell.row][cell.column] + change > 0 and flow.total >= change.abs()
}

fn ends(counts: [List<Int>], at: Position) -> (Int, Int) {
  is_forward = (at.row == counts.size - 1) == (at.column == counts[0].size - 1)
  if is_forward { (at.row, counts.size + at.column) } else { (counts.size + at.column, at.row) }
}

// Whether hiding just these cells follows the instructions, and protects all that it has to.
fn would_do(counts: [List<Int>], instructions: [Instruction], hidden: [Position]) -> Bool {
  instructions.all(given => hidden.has(given.at) == (given.kind is :withhold))
    and positions(counts).all(at => {
      count = counts[at.row][at.column]
      if is_small(count) {
        return hidden.has(at) and could_move(counts, hidden, at, 5 - count)
      }

      not instructions.has(withhold(at.row, at.column))
        or [5, -5].any(change => could_move(counts, hidden, at, change))
    })
}

// Hiding a cell never tells more than showing it, so only the most that can be hidden needs trying.
fn can_be_followed(counts: [List<Int>], instructions: [Instruction]) -> Bool {
  most = positions(counts)
    .filter(at => counts[at.row][at.column] > 0 and not instructions.has(keep(at.row, at.column)))
  would_do(counts, instructions, most)
}

test "a lone table follows its instructions whenever it could, and hides no more than they need" (
  seed: u64,
) {
  var rng = random.new(seed +% u64(each(0..5)))
  width = 1 + rng.below(4)
  counts = with_totals(
    List.filled_by(1 + rng.below(4), _ => List.filled_by(width, _ => Int(rng.below(14))))
  )
  large = positions(counts).filter(at => counts[at.row][at.column] >= 5)
  instructions = large
    .filter(_ => rng.below(3) == 0)
    .map(at => Instruction { at, kind: if rng.below(3) == 0 { Kind.withhold } else { Kind.keep } })

  marks = choose_alone(counts, instructions) catch conflict {
    // It's named just when it turns instructions that can be followed into ones that can't.
    in_turn = instructions.sorted_by(given => given.kind is :keep)
    named = in_turn.find_where(given => given.at == conflict.at) else panic("it has no instruction")
    expect can_be_followed(counts, in_turn[..named])
    expect not can_be_followed(counts, in_turn[..named + 1])
    return
  }

  hidden = positions(counts).filter(at => marks[at.row][at.column] is not :shown)
  expect would_do(counts, instructions, hidden)

  totals = large.filter(at => at.row == counts.size - 1 or at.column == width)
  shown_totals = totals.filter(at => not hidden.has(at)).map(at => keep(at.row, at.column))
  for at in hidden {
    mark = marks[at.row][at.column]
    expect (mark is :withheld) == instructions.has(withhold(at.row, at.column))
    if mark is :small | :withheld { continue }

    expect mark is :protects(secret) and marks[secret.row][secret.column] is :small | :withheld
    expect not would_do(counts, instructions, hidden.filter(other => other != at))
    if totals.has(at) {
      expect not can_be_followed(counts, instructions + shown_totals + [keep(at.row, at.column)])
    }
  }
}
