// Finds amounts whose sums keep within given limits, by the simplex method. An amount is never
// negative, but may be a fraction. The arithmetic is exact.

// The work ran out, or the numbers grew too large.
pub data GaveUp {}

// How much more work may be done. It's counted in steps and not in time, so that the same question
// always gets the same answer.
pub data Effort { steps_left: Int }

pub fn Effort.spend(edit self, steps: Int) {
  @steps_left -= steps
  if @steps_left < 0 { fail GaveUp {} }
}

pub type Limit = at_least(Int) | at_most(Int)

pub fn Limit.allows(self, sum: Int) -> Bool {
  match self {
    :at_least(low) => sum >= low
    :at_most(high) => sum <= high
  }
}

// Products of terms this large can still be added without overflow.
const max_term = 1 << 30

// (terms[0] + terms[1] * p1 + terms[2] * p2 + …) / divisor, for a tableau's parameters p.
type Form { terms: List<Int>, divisor: Int = 1 }

// Adds `times` of the other form to this one's numerator.
fn Form.add(edit self, times: Int, other: Form) {
  for at, edit term in @terms { term = term * other.divisor + times * other.terms[at] }
  @divisor *= other.divisor

  var common = @divisor
  for term in @terms {
    if common == 1 { break }
    common = common.gcd(term)
  }

  if common > 1 {
    for edit term in @terms { term /= common }
    @divisor /= common
  }

  if @divisor > max_term or @terms.any(term => term.abs() > max_term) { fail GaveUp {} }
}

// What a column of terms multiplies. A free parameter may have any value, and one that stands for a
// form can't be negative.
type Column = constant | free | form(Size)

// No form may be negative. The first ones are the amounts, and each of the rest is the room that's
// left within a limit. The current solution has every parameter at 0.
//
// A tableau is of no use once one of its methods has failed.
pub type Tableau { forms: List<Form>, columns: List<Column> }

// Starts from these amounts, with no limits.
pub fn Tableau.new(amounts: [Int]) -> Tableau {
  var forms = List<Form>(), columns: List<Column> = [:constant]
  for at, amount in amounts {
    var terms = List.filled(amounts.size + 1, 0)
    terms[0] = amount
    terms[at + 1] = 1
    forms.push(Form { terms })
    columns.push(:free)
  }

  Tableau { forms, columns }
}

// A sum of the current amounts, rounded down, and whether it was whole.
pub fn Tableau.value(self, parts: [Size]) -> (Int, Bool) {
  var sum = Form { terms: [0] }
  for part in parts { sum.add(sum.divisor, @forms[part]) }
  (sum.terms[0] / sum.divisor, sum.terms[0] % sum.divisor == 0)
}

// Keeps a sum at its current value.
pub fn Tableau.fix(edit self, parts: [Size]) {
  require not @columns.any(column => column is :form(_))

  var change = @sum(parts, 1, 0)
  change.terms[0] = 0
  column = @free_column(change) else return  // It's fixed already.
  _ = @pivot(change, column)
  @columns.remove(column)
  for edit form in @forms { form.terms.remove(column) }
}

// Adds a limit on a sum, and moves to amounts that keep every limit. Returns false if none do.
pub fn Tableau.restrict(edit self, parts: [Size], limit: Limit, edit effort: Effort) -> Bool {
  effort.spend(@forms.size * @columns.size)
  @forms.push(match limit {
    :at_least(low) => @sum(parts, 1, -low)
    :at_most(high) => @sum(parts, -1, high)
  })

  // Always choosing the first form is Bland's rule, which keeps this from going round in circles.
  while @forms.find_where(form => form.terms[0] < 0) is some(row) {
    negative = copy @forms[row]
    column = @free_column(negative) else @first_raising_column(negative) else return false
    effort.spend(@pivot(negative, column) * @columns.size)
    @columns[column] = :form(row)
  }

  true
}

fn Tableau.sum(self, parts: [Size], sign: Int, offset: Int) -> Form {
  var sum = Form { terms: List.filled(@columns.size, 0) }
  sum.terms[0] = offset
  for part in parts { sum.add(sign * sum.divisor, @forms[part]) }
  sum
}

// A free parameter that moves the form. The least term brings in the fewest fractions.
fn Tableau.free_column(self, form: Form) -> Size? {
  var usable = List<Size>()
  for at, column in @columns {
    if column is :free and form.terms[at] != 0 { usable.push(at) }
  }

  usable.min_by(at => form.terms[at].abs())
}

// Of the parameters that raise the form, the one that stands for the first form.
fn Tableau.first_raising_column(self, form: Form) -> Size? {
  var usable = List<(Size, Size)>()
  for at, column in @columns {
    if column is :form(row) and form.terms[at] > 0 { usable.push((row, at)) }
  }

  (try usable.min()).1
}

// Makes a form the parameter of a column, and so 0. Returns how many forms had to be rewritten.
fn Tableau.pivot(edit self, form: Form, column: Size) -> Int {
  // This is the old parameter less the new one, in the new terms.
  sign = form.terms[column].sign()
  var change = Form {
    terms: form.terms.map(term => -sign * term),
    divisor: form.terms[column].abs(),
  }

  change.terms[column] += sign * form.divisor

  var rewritten = 0
  for edit other in @forms {
    if other.terms[column] == 0 { continue }
    other.add(other.terms[column], change)
    rewritten += 1
  }

  rewritten
}
