// Works out which cells can be found by adding and subtracting published numbers, from any tables.
//
// It keeps the ways in which a dataset's counts could change, without changing an empty combination
// or a cell that's been shown. A cell can be found just if none of those ways changes it. Showing a
// cell is one step of Gaussian elimination.
import ./case { Cell }

// Weights are kept modulo a prime, so that they're exact and can't overflow. The answer differs
// from that of fractions only if the prime happens to divide a determinant, a chance of about one
// in 2^31.
const prime = 2_147_483_647

type Weight = Int where 0 <= it < prime

// By Fermat's little theorem, this is weight^(prime - 2).
fn inverse(weight: Weight) -> Weight {
  var product: Weight = 1, square = weight, exponent = prime - 2
  while exponent > 0 {
    if exponent % 2 == 1 { product = product * square % prime }
    square = square * square % prime
    exponent /= 2
  }

  product
}

// Each way has a weight for each combination.
pub type Leeway { ways: List<List<Weight>> }

// `truth` has the count of every combination.
pub fn Leeway.new(truth: [Int], shown: Set<Cell>) -> Leeway {
  var leeway = Leeway { ways: [] }
  for at, count in truth {
    if count == 0 { continue }
    leeway.ways.push(List.filled_by(truth.size, other => if other == at { 1 } else { 0 }))
  }

  for cell in shown { leeway.show(cell) }
  leeway
}

fn change_in(cell: Cell, way: [Weight]) -> Weight { cell.parts.sum(part => way[part]) % prime }

pub fn Leeway.fixes(self, cell: Cell) -> Bool { @ways.all(way => change_in(cell, way) == 0) }

// One way that changes the cell is used up in canceling what each of the others does to it.
pub fn Leeway.show(edit self, cell: Cell) {
  at = @ways.find_where(way => change_in(cell, way) != 0) else return
  used = @ways.swap_remove(at)
  scale = inverse(change_in(cell, used))
  for edit way in @ways {
    change = change_in(cell, way)
    if change == 0 { continue }
    factor = prime - change * scale % prime
    for part, edit weight in way { weight = (weight + factor * used[part]) % prime }
  }
}

// For each of the others, whether it isn't fixed yet, and would be once this cell was shown. That's
// so if every way changes the two in the same proportion.
pub fn Leeway.newly_fixed_by(self, cell: Cell, others: [Cell]) -> List<Bool> {
  first = @ways.first_where(way => change_in(cell, way) != 0) else return others.map(_ => false)
  step = change_in(cell, first)
  others.map(other => {
    other_step = change_in(other, first)
    other_step != 0 and @ways.all(way => {
      change_in(other, way) * step % prime == change_in(cell, way) * other_step % prime
    })
  })
}
