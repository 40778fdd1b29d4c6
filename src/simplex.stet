// Finds amounts whose sums keep within given limits, by the simplex method. An amount is never
// negative, but may be a fraction. The arithmetic is exact.
part proofs/simplex

// The work ran out, or the numbers grew too large.
pub data GaveUp {}

// How much more work may be done. It's counted in steps and not in time, so that the same question
// always gets the same answer.
pub data Effort {
  steps_left: Int,
  steps_per_search: Int = 100_000_000,  // One hard search mustn't use up what others need.
}

pub fn Effort.spend(edit self, steps: Int) {
  @steps_left -= steps
  if @steps_left < 0 { fail GaveUp {} }
}

pub type Limit = at_least(Int) | at_most(Int)

pub fn Limit.allows(self, sum: Int) -> Bool {
  match self {
    :at_least(low) => sum >= low
    :at_most(high) => sum <= high
  }
}

pub spec fn total(parts: [Size], amounts: [Int]) -> Int {
  parts.sum(part => amounts.get(part) else 0)
}

pub spec fn Limit.is_kept(self, parts: [Size], amounts: [Int]) -> Bool {
  match self {
    :at_least(low) => total(parts, amounts) >= low
    :at_most(high) => total(parts, amounts) <= high
  }
}

// Products of terms this large can still be added without overflow.
const max_term = 1 << 30

// (terms[0] + terms[1] * p1 + terms[2] * p2 + …) / divisor, for a tableau's parameters p.
type Form { terms: List<Int>, divisor: Int = 1 }
  claim @divisor > 0

// Adds `times` of the other form to this one's numerator.
fn Form.add(edit self, times: Int, other: Form) {
  claim @terms.size == old @terms.size
  claim if @terms.size == other.terms.size { @is_sum(old self, times, other) }

  for at, edit term in @terms { term = term * other.divisor + times * other.terms[at] }
  @divisor *= other.divisor

  var common = @divisor
  for at, term in @terms {
    invariant common > 0
      and @divisor % common == 0
      and every done in @terms[..at] { done % common == 0 }

    if common == 1 { break }
    common = common.gcd(term)
  }

  if common > 1 {
    for edit term in @terms { term /= common }
    @divisor /= common
  }

  if @divisor > max_term or @terms.any(term => term.abs() > max_term) { fail GaveUp {} }
}

// What a column of terms multiplies. A free parameter may have any value, and one that stands for a
// form can't be negative.
type Column = constant | free | form(Size)

// No form may be negative. The first ones are the amounts, and each of the rest is the room that's
// left within a limit. The current solution has every parameter at 0.
//
// A tableau is of no use once one of its methods has failed.
pub type Tableau { forms: List<Form>, columns: List<Column> }
  claim every form in @forms { form.terms.size == @columns.size }
  claim @columns.size > 0 and every at, column in @columns { (column is :constant) == (at == 0) }

// These whole amounts are one of the tableau's solutions.
pub spec fn Tableau.admits(self, amounts: [Int]) -> Bool {
  opaque

  any point: Point { @has(point) and amounts.is_prefix_of(point.values) }
}

// They're its current solution.
pub spec fn Tableau.is_at(self, amounts: [Int]) -> Bool {
  opaque

  any point: Point {
    @has(point) and amounts.is_prefix_of(point.values) and point.is_origin()
  }
}

// Starts from these amounts, with no limits.
pub fn Tableau.new(amounts: [Int]) -> Tableau {
  claim every others: List<Int> {
    if others.size == amounts.size and others.all(amount => amount >= 0) {
      result.admits(others) and (others != amounts or result.is_at(amounts))
    }
  } by {
    new_admits_all(result, amounts, others)
  }

  var forms = List<Form>(), columns: List<Column> = [:constant]
  for at, amount in amounts {
    var terms = List.filled(amounts.size + 1, 0)
    terms[0] = amount
    terms[at + 1] = 1
    forms.push(Form { terms })
    columns.push(:free)
  }

  Tableau { forms, columns }
}

// A sum of the current amounts, rounded down, and whether it was whole.
pub fn Tableau.value(self, parts: [Size]) -> (Int, Bool) {
  var sum = Form { terms: [0] }
  for part in parts { sum.add(sum.divisor, @forms[part]) }
  (sum.terms[0] / sum.divisor, sum.terms[0] % sum.divisor == 0)
}

// Keeps a sum at its current value.
pub fn Tableau.fix(edit self, parts: [Size]) {
  require not @columns.any(column => column is :form(_))
  claim every current: List<Int> {
    every others: List<Int> {
      if succeeds
          and (old self).is_at(current)
          and (old self).admits(others)
          and parts.all(part => part < current.size and part < others.size)
          and total(parts, others) == total(parts, current) {
        @is_at(current) and @admits(others)
      }
    }
  }

  var change = @sum(parts, 1, 0)
  spec sum = change
  change.terms[0] = 0
  column = @free_column(change) else return  // It's fixed already.
  _ = @pivot(change, column)
  spec pivoted = self
  @columns.remove(column)
  for edit form in @forms { form.terms.remove(column) }

  proof fixing_keeps_solutions(old self, parts, sum, change, column, pivoted, self)
}

// Adds a limit on a sum, and moves to amounts that keep every limit. Returns false if none do.
pub fn Tableau.restrict(edit self, parts: [Size], limit: Limit, edit effort: Effort) -> Bool {
  claim every amounts: List<Int> {
    if succeeds
        and (old self).admits(amounts)
        and parts.all(part => part < amounts.size)
        and limit.is_kept(parts, amounts) {
      result and @admits(amounts)
    }
  }

  effort.spend(@forms.size * @columns.size)
  @forms.push(match limit {
    :at_least(low) => @sum(parts, 1, -low)
    :at_most(high) => @sum(parts, -1, high)
  })

  spec limited = self
  proof limiting_keeps_solutions(old self, parts, limit, self)

  // Always choosing the first form is Bland's rule, which keeps this from going round in circles.
  while @forms.find_where(form => form.terms[0] < 0) is some(row) {
    invariant every amounts: List<Int> {
      if limited.admits(amounts) { @admits(amounts) }
    }

    spec before = self
    negative = copy @forms[row]
    column = @free_column(negative) else @first_raising_column(negative) else {
      proof stuck_admits_nothing(self, row)
      return false
    }

    effort.spend(@pivot(negative, column) * @columns.size)
    @columns[column] = :form(row)
    proof pivoting_keeps_solutions(before, row, column, self)
  }

  true
}

fn Tableau.sum(self, parts: [Size], sign: Int, offset: Int) -> Form {
  claim if succeeds {
    result.terms.size == @columns.size and @adds_up(result, parts, sign, offset)
  }

  var sum = Form { terms: List.filled(@columns.size, 0) }
  sum.terms[0] = offset
  for at, part in parts {
    spec start = sum
    sum.add(sign * sum.divisor, @forms[part])
    proof one_more_adds_up(self, start, sum, parts, at, sign, offset)
  }

  sum
}

// A free parameter that moves the form. The least term brings in the fewest fractions.
fn Tableau.free_column(self, form: Form) -> Size? {
  proved require form.terms.size == @columns.size
  claim if result is some(at) {
    0 < at < @columns.size and form.terms[at] != 0
  } else {
    every at, column in @columns { column is not :free or form.terms[at] == 0 }
  }

  var usable = List<Size>()
  for at, column in @columns {
    if column is :free and form.terms[at] != 0 { usable.push(at) }
  }

  usable.min_by(at => form.terms[at].abs())
}

// Of the parameters that raise the form, the one that stands for the first form.
fn Tableau.first_raising_column(self, form: Form) -> Size? {
  proved require form.terms.size == @columns.size
  claim if result is some(at) {
    0 < at < @columns.size and form.terms[at] != 0
  } else {
    every at, column in @columns { column is not :form(_) or form.terms[at] <= 0 }
  }

  var usable = List<(Size, Size)>()
  for at, column in @columns {
    if column is :form(row) and form.terms[at] > 0 { usable.push((row, at)) }
  }

  (try usable.min()).1
}

// Makes a form the parameter of a column, and so 0. Returns how many forms had to be rewritten.
fn Tableau.pivot(edit self, form: Form, column: Size) -> Int {
  proved require form.terms.size == @columns.size
    and column < @columns.size
    and form.terms[column] != 0
  claim @columns == old @columns and @forms.size == old @forms.size
  claim if succeeds { are_pivoted(@forms, old @forms, form, column) }

  // This is the old parameter less the new one, in the new terms.
  sign = form.terms[column].sign()
  var change = Form {
    terms: form.terms.map(term => -sign * term),
    divisor: form.terms[column].abs(),
  }

  change.terms[column] += sign * form.divisor

  var rewritten = 0
  for edit other in @forms {
    if other.terms[column] == 0 { continue }
    other.add(other.terms[column], change)
    rewritten += 1
  }

  proof rewriting_pivots(@forms, old @forms, form, column, change)
  rewritten
}
