// Follows what a reader can work out by adding and subtracting published numbers, from any tables.
//
// Every cell is a sum of some of its dataset's records, so it's a vector with a weight for each. A
// reader can work a cell out if its vector is a linear combination of the published ones, which
// Gaussian elimination decides. Empty records have no weight, as if the reader knew them all.
import ./position { Position }

// Weights are kept modulo a prime, so that they're exact and can't overflow. The answer differs
// from that of fractions only if the prime happens to divide a determinant, a chance of about one
// in 2^31.
const prime = 2_147_483_647

type Weight = Int where 0 <= it < prime

// A sum of records, or the part of one that a reader doesn't know yet. Its first weight that isn't
// 0 is 1, so two of these are equal exactly when knowing one gives away the other.
pub data Sum { weights: List<Weight> }

pub fn Sum.of(is_included: [Bool]) -> Sum {
  Sum { weights: is_included.map(included => if included { 1 } else { 0 }) }
}

fn Sum.pivot(self) -> Size? { @weights.find_where(weight => weight != 0) }

fn Sum.is_known(self) -> Bool { @pivot() is none }

// What's still unknown of this sum once the facts are known. Each fact has to be what's unknown of
// it after those before it.
fn Sum.given(self, facts: [Sum]) -> Sum {
  var rest = self
  for fact in facts {
    factor = rest.weights[fact.pivot() else continue]
    if factor == 0 { continue }
    for at, weight in fact.weights {
      rest.weights[at] = (rest.weights[at] + (prime - factor) * weight) % prime
    }
  }

  scale = inverse(rest.weights[rest.pivot() else return rest])
  Sum { weights: rest.weights.map(weight => weight * scale % prime) }
}

// By Fermat's little theorem, this is weight^(prime - 2).
fn inverse(weight: Weight) -> Weight {
  var product: Weight = 1, square = weight, exponent = prime - 2
  while exponent > 0 {
    if exponent % 2 == 1 { product = product * square % prime }
    square = square * square % prime
    exponent /= 2
  }

  product
}

// Adds to `facts` what each of the sums tells that they don't.
fn learn_all(edit facts: List<Sum>, sums: Set<Sum>) {
  for sum in sums {
    news = sum.given(facts)
    if not news.is_known() { facts.push(news) }
  }
}

fn cells_given(cells: [List<Sum>], facts: [Sum]) -> List<List<Sum>> {
  cells.map(row => row.map(cell => cell.given(facts)))
}

// The cells of earlier releases.
pub data History { shown: Set<Sum> = Set(), hidden: Set<Sum> = Set() }

// Someone who has kept every earlier release, and is now being shown a new table.
pub type Reader {
  cells: List<List<Sum>>,  // What they don't know of each cell.
  cells_beyond_hidden: List<List<Sum>>,  // What they wouldn't know even if nothing had been hidden.
  secrets: Set<Sum>,  // What they don't know of other counts that they mustn't learn.
}

pub fn Reader.new(cells: [List<Sum>], history: History, secrets: Set<Sum>) -> Reader {
  var facts = List<Sum>()
  learn_all(edit facts, history.shown)
  var all_facts = copy facts
  learn_all(edit all_facts, history.hidden)

  Reader {
    cells: cells_given(cells, facts),
    cells_beyond_hidden: cells_given(cells, all_facts),
    secrets: Set.of(secrets.map(secret => secret.given(facts))),
  }
}

pub fn Reader.show(edit self, cell: Position) {
  news = [copy @cells[cell.row][cell.column]]
  news_beyond_hidden = [copy @cells_beyond_hidden[cell.row][cell.column]]
  @cells = cells_given(@cells, news)
  @cells_beyond_hidden = cells_given(@cells_beyond_hidden, news_beyond_hidden)
  @secrets = Set.of(@secrets.map(secret => secret.given(news)))
}

pub fn Reader.knows(self, cell: Position) -> Bool { @cells[cell.row][cell.column].is_known() }

// For each cell, whether the reader can't work it out.
pub fn Reader.unknown_cells(self) -> List<List<Bool>> {
  @cells.map(row => row.map(cell => not cell.is_known()))
}

// What `unknown_cells` would be after showing a cell.
pub fn Reader.unknown_cells_if_shown(self, cell: Position) -> List<List<Bool>> {
  news = @cells[cell.row][cell.column]
  @cells.map(row => row.map(other => not other.is_known() and other != news))
}

// Whether showing a cell would give away a secret, or any new sum or difference of the cells that
// earlier releases hide. Even a sum is too much, since two that add up to 5 must both be small.
pub fn Reader.would_learn_secret(self, cell: Position) -> Bool {
  if @knows(cell) { return false }
  @cells_beyond_hidden[cell.row][cell.column].is_known()
    or @secrets.has(@cells[cell.row][cell.column])
}

// The ways in which a dataset's counts could change, without changing an empty combination or a
// cell that's been shown. A reader can work out just the cells that none of them changes.
//
// That's what `Reader.knows` says too, but this is quick enough to ask of every table on a full
// desk.
pub type Leeway { ways: List<List<Weight>> }

// `counts` has every combination, and a cell's parts are positions in it.
pub fn Leeway.new(counts: [Int]) -> Leeway {
  var ways = List<List<Weight>>()
  for at, count in counts {
    if count == 0 { continue }
    ways.push(List.filled_by(counts.size, other => if other == at { 1 } else { 0 }))
  }

  Leeway { ways }
}

fn change_in(parts: [Size], way: [Weight]) -> Weight { parts.sum(part => way[part]) % prime }

pub fn Leeway.fixes(self, parts: [Size]) -> Bool { @ways.all(way => change_in(parts, way) == 0) }

// One way that changes the cell is used up in canceling what each of the others does to it.
pub fn Leeway.show(edit self, parts: [Size]) {
  at = @ways.find_where(way => change_in(parts, way) != 0) else return
  used = @ways.swap_remove(at)
  scale = inverse(change_in(parts, used))
  for edit way in @ways {
    factor = prime - change_in(parts, way) * scale % prime
    for part, edit weight in way { weight = (weight + factor * used[part]) % prime }
  }
}
