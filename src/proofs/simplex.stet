// Why a tableau never loses a solution in whole numbers.
part of simplex

// The sum of the first `count` terms, each times its parameter.
spec fn dot(terms: [Int], parameters: [Int], count: Int) -> Int {
  decreases count

  if count <= 0 { return 0 }
  dot(terms, parameters, count - 1)
    + (terms.get(count - 1) else 0) * (parameters.get(count - 1) else 0)
}

spec fn Form.numerator(self, parameters: [Int]) -> Int { dot(@terms, parameters, @terms.size) }

spec fn Form.equals(self, value: Int, parameters: [Int]) -> Bool {
  @numerator(parameters) == value * @divisor
}

// What `Form.add` makes of `start`.
spec fn Form.is_sum(self, start: Form, times: Int, other: Form) -> Bool {
  opaque

  @terms.size == start.terms.size == other.terms.size and every at, term in @terms {
    term * (start.divisor * other.divisor)
      == (start.terms[at] * other.divisor + times * other.terms[at]) * @divisor
  }
}

// A whole number for each of a tableau's columns, and the value that they give each of its forms.
spec data Point { parameters: List<Int>, values: List<Int> }

spec fn Point.solves(self, forms: [Form]) -> Bool {
  @values.size == forms.size
    and every at, form in forms { @values[at] >= 0 and form.equals(@values[at], @parameters) }
}

spec fn Point.suits(self, columns: [Column]) -> Bool {
  @parameters.size == columns.size
    and @parameters.get(0) == 1
    and every at, column in columns { column is not :form(_) or @parameters[at] >= 0 }
}

spec fn Tableau.has(self, point: Point) -> Bool { point.solves(@forms) and point.suits(@columns) }

spec fn Point.is_origin(self) -> Bool {
  every at in 1..@parameters.size { @parameters[at] == 0 }
}

proof fn dot_of_sum(
  sum: Form,
  start: Form,
  times: Int,
  other: Form,
  parameters: [Int],
  count: Int,
) {
  require sum.is_sum(start, times, other), 0 <= count <= sum.terms.size
  decreases count
  claim dot(sum.terms, parameters, count) * (start.divisor * other.divisor)
    == (
      dot(start.terms, parameters, count) * other.divisor
        + times * dot(other.terms, parameters, count)
    ) * sum.divisor

  if count > 0 { dot_of_sum(sum, start, times, other, parameters, count - 1) }
}

proof fn cancel(a: Int, b: Int, factor: Int) {
  require factor > 0, a * factor == b * factor
  claim a == b
}

proof fn value_of_sum(
  sum: Form,
  start: Form,
  times: Int,
  other: Form,
  parameters: [Int],
  other_value: Int,
  value: Int,
) {
  require sum.is_sum(start, times, other), other.equals(other_value, parameters)
  require start.numerator(parameters) + times * other_value == value * start.divisor
  claim sum.equals(value, parameters)

  dot_of_sum(sum, start, times, other, parameters, sum.terms.size)
  cancel(sum.numerator(parameters), value * sum.divisor, start.divisor * other.divisor)
}

// Only the constant and one other term are in use.
proof fn dot_of_two(terms: [Int], parameters: [Int], column: Int, count: Int) {
  require 0 <= count <= terms.size == parameters.size, 0 <= column < terms.size
  require every at in 1..terms.size { at == column or terms[at] == 0 or parameters[at] == 0 }
  decreases count
  claim dot(terms, parameters, count)
    == (if count > 0 { terms[0] * parameters[0] } else { 0 })
      + (if 0 < column < count { terms[column] * parameters[column] } else { 0 })

  if count > 0 { dot_of_two(terms, parameters, column, count - 1) }
}

proof fn dot_with_parameter(terms: [Int], parameters: [Int], column: Int, value: Int, count: Int) {
  require 0 <= count <= terms.size == parameters.size, 0 <= column < terms.size
  decreases count
  claim dot(terms, parameters.with_item_at(column, value), count)
    == dot(terms, parameters, count)
      + (if column < count { terms[column] * (value - parameters[column]) } else { 0 })

  if count > 0 {
    dot_with_parameter(terms, parameters, column, value, count - 1)
  }
}

// Each term is multiplied by `factor`, and `extra` is added to one.
proof fn dot_of_multiple(
  multiple: [Int],
  terms: [Int],
  factor: Int,
  column: Int,
  extra: Int,
  parameters: [Int],
  count: Int,
) {
  require 0 <= count <= terms.size,
    multiple.size == terms.size == parameters.size,
    0 <= column < terms.size
  require every at, term in multiple {
    term == factor * terms[at] + (if at == column { extra } else { 0 })
  }

  decreases count
  claim dot(multiple, parameters, count)
    == factor * dot(terms, parameters, count)
      + (if column < count { extra * parameters[column] } else { 0 })

  if count > 0 {
    dot_of_multiple(multiple, terms, factor, column, extra, parameters, count - 1)
  }
}

proof fn dot_without(terms: [Int], parameters: [Int], column: Int, count: Int) {
  require 0 <= count < terms.size == parameters.size,
    0 <= column < terms.size,
    parameters[column] == 0
  decreases count
  claim dot(terms.without(column), parameters.without(column), count)
    == dot(terms, parameters, if count < column { count } else { count + 1 })

  if count > 0 { dot_without(terms, parameters, column, count - 1) }
}

// ## A new tableau

spec fn Form.is_amount(self, row: Int, amounts: [Int]) -> Bool {
  @divisor == 1
    and @terms.size == amounts.size + 1
    and amounts.get(row) == @terms[0]
    and every at in 1..@terms.size {
      @terms[at] == if at == row + 1 { 1 } else { 0 }
    }
}

proof fn is_solution(tableau: Tableau, point: Point, amounts: [Int]) {
  require tableau.has(point), amounts.is_prefix_of(point.values)
  claim tableau.admits(amounts)
  claim if point.is_origin() { tableau.is_at(amounts) }
}

proof fn new_admits_all(tableau: Tableau, amounts: [Int], others: [Int]) {
  require tableau.forms.size == amounts.size == others.size,
    tableau.columns.size == amounts.size + 1
  require every row, form in tableau.forms { form.is_amount(row, amounts) and others[row] >= 0 }
  require every column in tableau.columns { column is not :form(_) }
  claim tableau.admits(others) and (others != amounts or tableau.is_at(amounts))

  parameters = range_list(0, amounts.size + 1).map(at => {
    if at == 0 { 1 } else { (others.get(at - 1) else 0) - (amounts.get(at - 1) else 0) }
  })

  prove every row, form in tableau.forms {
    form.divisor == 1 and form.numerator(parameters) == others[row]
  } by {
    dot_of_two(form.terms, parameters, row + 1, form.terms.size)
  }

  is_solution(tableau, Point { parameters, values: others }, others)
}

// ## Sums

// In every solution, the form is `offset` plus `sign` times the sum of the parts.
spec fn Tableau.adds_up(self, form: Form, parts: [Size], sign: Int, offset: Int) -> Bool {
  opaque

  every point: Point {
    if @has(point) {
      form.equals(offset + sign * total(parts, point.values), point.parameters)
    }
  }
}

proof fn one_more_adds_up(
  tableau: Tableau,
  start: Form,
  sum: Form,
  parts: [Size],
  at: Int,
  sign: Int,
  offset: Int,
) {
  require 0 <= at < parts.size, parts[at] < tableau.forms.size
  require tableau.adds_up(start, parts[..at], sign, offset)
  require sum.is_sum(start, sign * start.divisor, tableau.forms[parts[at]])
  claim tableau.adds_up(sum, parts[..at + 1], sign, offset)

  prove every point: Point {
    if tableau.has(point) {
      sum.equals(offset + sign * total(parts[..at + 1], point.values), point.parameters)
    }
  } by {
    value = point.values[parts[at]]
    before = total(parts[..at], point.values)
    value_of_sum(
      sum,
      start,
      sign * start.divisor,
      tableau.forms[parts[at]],
      point.parameters,
      value,
      offset + sign * (before + value),
    )
  }
}

proof fn total_of_prefix(parts: [Size], amounts: [Int], values: [Int]) {
  require amounts.is_prefix_of(values), every part in parts { part < amounts.size }
  claim total(parts, values) == total(parts, amounts)
}

// ## Pivots

// The forms have the values that they had, once the column's parameter is the value of `form`.
spec fn are_pivoted(forms: [Form], before: [Form], form: Form, column: Int) -> Bool {
  opaque

  every point: Point {
    every value: Whole {
      if 0 <= column < form.terms.size == point.parameters.size
          and point.solves(before)
          and form.equals(value.number, point.parameters) {
        point.with_parameter(column, value.number).solves(forms)
      }
    }
  }
}

// Unlike an Int, this may have any size.
spec data Whole { number: Int }

spec fn Point.with_parameter(self, column: Int, value: Int) -> Point {
  require 0 <= column < @parameters.size

  Point { parameters: @parameters.with_item_at(column, value), values: @values }
}

spec fn Form.is_rewritten(self, start: Form, column: Int, change: Form) -> Bool {
  start.terms.get(column) is some(term)
    and if term == 0 { self == start } else { @is_sum(start, term, change) }
}

proof fn rewriting_pivots(forms: [Form], before: [Form], form: Form, column: Int, change: Form) {
  require 0 <= column < form.terms.size == change.terms.size, forms.size == before.size

  spec sign = if form.terms[column] > 0 { 1 } else { -1 }

  require change.divisor == sign * form.terms[column]
  require every at, term in change.terms {
    term == -sign * form.terms[at] + (if at == column { sign * form.divisor } else { 0 })
  }

  require every row, start in before {
    start.terms.size == form.terms.size and forms[row].is_rewritten(start, column, change)
  }

  claim are_pivoted(forms, before, form, column)

  size = form.terms.size
  prove every point: Point {
    every value: Whole {
      if point.parameters.size == size
          and point.solves(before)
          and form.equals(value.number, point.parameters) {
        point.with_parameter(column, value.number).solves(forms)
      }
    }
  } by {
    moved = point.parameters.with_item_at(column, value.number)
    difference = point.parameters[column] - value.number
    dot_of_multiple(change.terms, form.terms, -sign, column, sign * form.divisor, moved, size)
    prove every row, start in before { forms[row].equals(point.values[row], moved) } by {
      dot_with_parameter(start.terms, point.parameters, column, value.number, size)
      if start.terms[column] != 0 {
        value_of_sum(
          forms[row],
          start,
          start.terms[column],
          change,
          moved,
          difference,
          point.values[row],
        )
      }
    }
  }
}

proof fn pivoted_point(
  forms: [Form],
  before: [Form],
  form: Form,
  column: Int,
  point: Point,
  value: Whole,
) {
  require are_pivoted(forms, before, form, column),
    0 <= column < form.terms.size == point.parameters.size
  require point.solves(before), form.equals(value.number, point.parameters)
  claim point.with_parameter(column, value.number).solves(forms)
}

// ## Restricting

proof fn limiting_keeps_solutions(before: Tableau, parts: [Size], limit: Limit, after: Tableau) {
  require after.columns == before.columns, after.forms.size == before.forms.size + 1

  spec room = after.forms[before.forms.size]

  require after.forms == before.forms + [room]
  require match limit {
    :at_least(low) => before.adds_up(room, parts, 1, -low)
    :at_most(high) => before.adds_up(room, parts, -1, high)
  }

  claim every amounts: List<Int> {
    if before.admits(amounts)
        and parts.all(part => part < amounts.size)
        and limit.is_kept(parts, amounts) {
      after.admits(amounts)
    }
  } by {
    prove every point: Point {
      if before.has(point) and amounts.is_prefix_of(point.values) { after.admits(amounts) }
    } by {
      left = match limit {
        :at_least(low) => total(parts, amounts) - low
        :at_most(high) => high - total(parts, amounts)
      }

      is_solution(
        after,
        Point { parameters: point.parameters, values: point.values + [left] },
        amounts,
      )
    }
  }
}

proof fn pivoting_keeps_solutions(before: Tableau, row: Size, column: Int, after: Tableau) {
  require row < before.forms.size, 0 < column < before.columns.size
  require are_pivoted(after.forms, before.forms, before.forms[row], column)
  require after.columns == before.columns.with_item_at(column, :form(row))
  claim every amounts: List<Int> {
    if before.admits(amounts) { after.admits(amounts) }
  }
}

// A form that's negative, and that no parameter raises, is negative at every point.
proof fn stuck_admits_nothing(tableau: Tableau, row: Size) {
  require row < tableau.forms.size

  spec terms = tableau.forms[row].terms

  require terms[0] < 0
  require every at, column in tableau.columns {
    terms[at] <= 0 and (column is not :free or terms[at] == 0)
  }

  claim every amounts: List<Int> { not tableau.admits(amounts) }
}

// ## Fixing a sum

spec fn Tableau.is_without(self, wider: Tableau, column: Int) -> Bool {
  0 < column < wider.columns.size
    and @columns == wider.columns.without(column)
    and @forms.size == wider.forms.size
    and every row, form in wider.forms {
      @forms[row].divisor == form.divisor and @forms[row].terms == form.terms.without(column)
    }
}

// A point at which `change` is 0 doesn't need the column that stands for it.
proof fn fixing_keeps_point(
  before: Tableau,
  change: Form,
  column: Int,
  pivoted: Tableau,
  after: Tableau,
  point: Point,
  amounts: [Int],
) {
  require pivoted.columns == before.columns, change.terms.size == before.columns.size
  require are_pivoted(pivoted.forms, before.forms, change, column),
    after.is_without(pivoted, column)
  require before.has(point), amounts.is_prefix_of(point.values), change.equals(0, point.parameters)
  claim after.admits(amounts)
  claim if point.is_origin() { after.is_at(amounts) }

  pivoted_point(pivoted.forms, before.forms, change, column, point, Whole { number: 0 })
  moved = point.parameters.with_item_at(column, 0)
  parameters = moved.without(column)
  prove every row, form in pivoted.forms {
    after.forms[row].equals(point.values[row], parameters)
  } by {
    dot_without(form.terms, moved, column, parameters.size)
  }

  is_solution(after, Point { parameters, values: point.values }, amounts)
}

proof fn fixing_keeps_solutions(
  before: Tableau,
  parts: [Size],
  sum: Form,
  change: Form,
  column: Int,
  pivoted: Tableau,
  after: Tableau,
) {
  require pivoted.columns == before.columns, sum.terms.size == before.columns.size
  require before.adds_up(sum, parts, 1, 0)
  require change.terms == sum.terms.with_item_at(0, 0)
  require are_pivoted(pivoted.forms, before.forms, change, column),
    after.is_without(pivoted, column)
  claim every current: List<Int> {
    every others: List<Int> {
      if before.is_at(current)
          and before.admits(others)
          and parts.all(part => part < current.size and part < others.size)
          and total(parts, others) == total(parts, current) {
        after.is_at(current) and after.admits(others)
      }
    }
  } by {
    prove every origin: Point {
      every point: Point {
        if before.has(origin)
            and current.is_prefix_of(origin.values)
            and origin.is_origin()
            and before.has(point)
            and others.is_prefix_of(point.values) {
          after.is_at(current) and after.admits(others)
        }
      }
    } by {
      total_of_prefix(parts, current, origin.values)
      dot_of_two(sum.terms, origin.parameters, 0, sum.terms.size)
      prove sum.equals(total(parts, current), origin.parameters)
      dot_of_multiple(
        change.terms,
        sum.terms,
        1,
        0,
        -sum.terms[0],
        origin.parameters,
        sum.terms.size,
      )
      dot_of_multiple(
        change.terms,
        sum.terms,
        1,
        0,
        -sum.terms[0],
        point.parameters,
        sum.terms.size,
      )
      fixing_keeps_point(before, change, column, pivoted, after, origin, current)
      fixing_keeps_point(before, change, column, pivoted, after, point, others)
    }
  }
}
