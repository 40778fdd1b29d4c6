// What a table counts: its dataset, and what its rows and columns stand for.
part proofs/layout

import server/store
import ./datasets { are_plain_names, Dataset, DimensionId, Record }
import ./position { Position }
import ./rejection { Rejection }

// `labels` names the row or column that each of the dimension's categories is counted in. So no
// category can be left out of a table, or counted twice.
pub data Axis { dimension: DimensionId, labels: List<Text> }

// What one row or column stands for.
pub type Heading = group(Text) | total

pub Heading is Shown {
  fn text(self) -> Text {
    match self {
      :group(label) => label
      :total => "Total"
    }
  }
}

// Each label comes once, and the total comes last.
pub spec fn Axis.all_headings(self) -> [Heading] { groups(@labels) + [Heading.total] }

pub fn Axis.headings(self) -> List<Heading> {
  claim result == @all_headings()

  var headings = List<Heading>()
  for label in @labels { headings.push_unique(:group(label)) }

  headings.push(:total)
  headings
}

// Each category has a label, and a label lists just the categories that are counted under it.
spec fn Axis.is_grouping_of(self, categories: [Text]) -> Bool {
  @labels.size == categories.size and every label in @labels {
    (every name in label.split('+') { categories.has(name) })
      and every at, category in categories { lists(label, category) == (@labels[at] == label) }
  }
}

spec fn lists(label: Str, category: Str) -> Bool {
  any name in label.split('+') { name == category }
}

pub fn Axis.covers(self, heading: Heading, record: Record) -> Bool {
  claim result == belongs(record, self, heading)

  match heading {
    :group(label) => @labels[record.categories[@dimension]] == label
    :total => true
  }
}

pub type Layout {
  pub readonly dataset: Dataset,
  pub readonly rows: Axis,
  pub readonly columns: Axis,
} where rows.dimension != columns.dimension

pub Layout is store.Row

// This is true of a new layout, and stays true through every edit. As a claim on the type, it would
// make the datasets part of the saved format.
pub spec fn Layout.is_well_grouped(self) -> Bool {
  @rows.is_grouping_of(@dataset.dimensions()[@rows.dimension].categories)
    and @columns.is_grouping_of(@dataset.dimensions()[@columns.dimension].categories)
}

// It's one of its dataset's three tables that have no merges. Swapping the rows and the columns of
// one would give the same counts.
pub spec fn Layout.is_unmerged(self) -> Bool {
  @rows.dimension < @columns.dimension
    and @rows.labels == @dataset.dimensions()[@rows.dimension].categories
    and @columns.labels == @dataset.dimensions()[@columns.dimension].categories
}

// Exactly one row or column lists each category, and that's where it's counted.
pub proof fn each_category_is_listed_once(layout: Layout, axis: Axis) {
  require layout.is_well_grouped(), axis == layout.rows or axis == layout.columns

  claim every at, category in layout.dataset.dimensions()[axis.dimension].categories {
    axis.all_headings().filter(heading => heading is :group(label) and lists(label, category))
      == [Heading.group(axis.labels[at])]
  } by {
    is_listed_once(axis.labels, axis.labels[at], category)
  }
}

pub fn Layout.new(dataset: Dataset, rows: Str, columns: Str) -> Layout {
  claim if succeeds { result.is_well_grouped() }

  row_axis = axis_named(dataset, rows)
  column_axis = axis_named(dataset, columns)
  if row_axis.dimension == column_axis.dimension { fail Rejection.same }
  Layout { dataset, rows: row_axis, columns: column_axis }
}

fn axis_named(dataset: Dataset, name: Str) -> Axis {
  claim if succeeds {
    result.is_grouping_of(dataset.dimensions()[result.dimension].categories)
  } by {
    if succeeds { plain_names_list_themselves(result.labels) }
  }

  dimension = dataset.find_dimension(name) else fail Rejection.dimension
  Axis { dimension, labels: dataset.dimensions()[dimension].categories }
}

pub fn unmerged_layouts(dataset: Dataset) -> List<Layout> {
  claim every layout: Layout {
    result.has(layout) == (layout.dataset == dataset and layout.is_unmerged())
  }

  axes =
    List.filled_by(3, at => Axis { dimension: at, labels: dataset.dimensions()[at].categories })
  [
    Layout { dataset, rows: axes[0], columns: axes[1] },
    Layout { dataset, rows: axes[0], columns: axes[2] },
    Layout { dataset, rows: axes[1], columns: axes[2] },
  ]
}

pub fn Layout.dimension_name(self, axis: Axis) -> Text {
  @dataset.dimensions()[axis.dimension].name
}

pub fn Layout.title(self) -> Text {
  "{@dataset.name}, {@dimension_name(@rows)} by {@dimension_name(@columns)}"
}

pub fn Layout.cell_name(self, at: Position) -> Text {
  "{@rows.headings()[at.row]}/{@columns.headings()[at.column]}"
}

// Each is named as for a merge, or is "Total".
pub fn Layout.cell_named(self, row: Str, column: Str) -> Position {
  Position { row: @line_named(@rows, row), column: @line_named(@columns, column) }
}

fn Layout.line_named(self, axis: Axis, name: Str) -> Size {
  heading: Heading = if name == "Total" {
    :total
  } else {
    :group(find_label(axis, @categories(axis), name) else fail Rejection.category)
  }

  axis.headings().find(heading) else panic("every label has a heading")
}

// The cell has these two headings, either way round.
pub spec fn Layout.is_under(self, at: Position, one: Heading, other: Heading) -> Bool {
  @rows.all_headings().get(at.row) is some(row)
    and @columns.all_headings().get(at.column) is some(column)
    and ((row == one and column == other) or (row == other and column == one))
}

pub fn Layout.cell_under(self, one: Heading, other: Heading) -> Position? {
  claim if result is some(at) {
    @is_under(at, one, other)
  } else {
    every at: Position { not @is_under(at, one, other) }
  }

  (rows, columns) = (@rows.headings(), @columns.headings())
  if rows.find(one) is some(row) and columns.find(other) is some(column) {
    return Position { row, column }
  }

  Position { row: try rows.find(other), column: try columns.find(one) }
}

// ## Editing

pub type Edit = pick(rows: Text, columns: Text) | merge(names: List<Text>) | split(name: Text)

pub fn Layout.edited(self, change: Edit) -> Layout {
  claim if succeeds and @is_well_grouped() { result.is_well_grouped() }

  match change {
    :pick(rows, columns) => {
      picked = Layout(@dataset, rows, columns)
      Layout {
        dataset: @dataset,
        rows: @with_merges(picked.rows),
        columns: @with_merges(picked.columns),
      }
    }
    :merge(names) => {
      axis = @axis_with(names.first() else fail Rejection.merge)
      @with_axis(merged(axis, @categories(axis), names))
    }
    :split(name) => {
      axis = @axis_with(name)
      @with_axis(split(axis, @categories(axis), name))
    }
  }
}

fn Layout.categories(self, axis: Axis) -> List<Text> {
  @dataset.dimensions()[axis.dimension].categories
}

// A dimension that stays in the table keeps its merges, even if it moves from rows to columns.
fn Layout.with_merges(self, axis: Axis) -> Axis {
  if axis.dimension == @rows.dimension { return @rows }
  if axis.dimension == @columns.dimension { return @columns }
  axis
}

fn Layout.with_axis(self, axis: Axis) -> Layout {
  if axis.dimension == @rows.dimension { return Layout { ..self, rows: axis } }
  Layout { ..self, columns: axis }
}

fn Layout.axis_with(self, name: Str) -> Axis {
  if find_label(@rows, @categories(@rows), name) is not none { return @rows }
  if find_label(@columns, @categories(@columns), name) is not none { return @columns }
  fail Rejection.category
}

// A row or column can be named by its label, or by any category in it.
fn find_label(axis: Axis, categories: [Text], name: Str) -> Text? {
  claim every label: Text {
    (result == label) == names_label(axis, categories, name, label)
  }

  at = try (categories.find(name) else axis.labels.find(name))
  axis.labels[at]
}

spec fn is_named(axis: Axis, categories: [Text], names: [Text], label: Text) -> Bool {
  any name in names { names_label(axis, categories, name, label) }
}

spec fn names_label(axis: Axis, categories: [Text], name: Str, label: Text) -> Bool {
  if categories.find(name) is some(at) {
    axis.labels.get(at) == label
  } else {
    name == label and axis.labels.has(label)
  }
}

// The new label lists the categories, so that anyone can always tell what was counted.
fn merged(axis: Axis, categories: [Text], names: [Text]) -> Axis {
  proved require are_plain_names(categories)
  claim if succeeds and axis.is_grouping_of(categories) {
    result.dimension == axis.dimension and result.is_grouping_of(categories)
  }

  // Two categories are counted together if they were before, or if both of their groups were named.
  claim if succeeds and axis.is_grouping_of(categories) {
    every one, label in axis.labels {
      every other, other_label in axis.labels {
        (result.labels[one] == result.labels[other])
          == (label == other_label
            or (is_named(axis, categories, names, label)
              and is_named(axis, categories, names, other_label)))
      }
    }
  }

  var old_labels = Set<Text>()
  for at, name in names {
    invariant every label: Text {
      old_labels.has(label) == is_named(axis, categories, names[..at], label)
    }

    old_labels.add(find_label(axis, categories, name) else fail Rejection.merge)
  }

  if old_labels.size < 2 { fail Rejection.merge }

  var members = List<Text>()
  for at, category in categories {
    invariant every member in members { categories[..at].has(member) }
    invariant every done in 0..at {
      members.has(categories[done]) == old_labels.has(axis.labels[done])
    }

    if old_labels.has(axis.labels[at]) { members.push(category) }
  }

  new_label = members.join("+")
  labels = axis.labels.map(label => if old_labels.has(label) { new_label } else { label })
  regrouped = Axis { ..axis, labels }
  prove if axis.is_grouping_of(categories) {
    regrouped.is_grouping_of(categories)
      and every label in axis.labels { old_labels.has(label) or label != new_label }
  } by {
    merging_regroups(axis, categories, old_labels, members, new_label, regrouped)
  }

  regrouped
}

fn split(axis: Axis, categories: [Text], name: Str) -> Axis {
  proved require are_plain_names(categories)
  claim if succeeds and axis.is_grouping_of(categories) {
    result.dimension == axis.dimension and result.is_grouping_of(categories)
  }

  // The named group's categories stand alone again, and the other groups stay.
  claim if succeeds and axis.is_grouping_of(categories) {
    every at, label in axis.labels {
      result.labels[at]
        == if names_label(axis, categories, name, label) { categories[at] } else { label }
    }
  }

  old_label = find_label(axis, categories, name) else fail Rejection.category
  if categories.has(old_label) { fail Rejection.unmerged }

  var labels = axis.labels
  for at, category in categories {
    if labels[at] == old_label { labels[at] = category }
  }

  regrouped = Axis { ..axis, labels }
  prove if axis.is_grouping_of(categories) { regrouped.is_grouping_of(categories) } by {
    splitting_regroups(axis, categories, old_label, regrouped)
  }

  regrouped
}

// ## Counting

// The number of people in the dataset who belong under both headings.
pub spec fn Layout.true_count(self, row: Heading, column: Heading) -> Int {
  @dataset.records().sum(record => {
    if belongs(record, @rows, row) and belongs(record, @columns, column) { record.count } else { 0 }
  })
}

pub spec fn belongs(record: Record, axis: Axis, heading: Heading) -> Bool {
  heading is :total
    or (heading is :group(label) and axis.labels.get(record.categories[axis.dimension]) == label)
}

// What that would be if the dataset's combinations had the counts in `guess`.
pub spec fn Layout.guessed_count(self, guess: [Int], row: Heading, column: Heading) -> Int {
  opaque

  range_list(0, @dataset.combinations().size).sum(at => @guessed_share(guess, at, row, column))
}

pub spec fn Layout.guessed_share(
  self,
  guess: [Int],
  at: Int,
  row: Heading,
  column: Heading,
) -> Int {
  record = @dataset.combinations().get(at) else return 0
  if belongs(record, @rows, row) and belongs(record, @columns, column) {
    guess.get(at) else 0
  } else {
    0
  }
}

pub fn Layout.count(self, row: Heading, column: Heading) -> Int {
  claim result == @true_count(row, column)

  @dataset.records().sum(record => {
    if @rows.covers(row, record) and @columns.covers(column, record) {
      Int(record.count)
    } else {
      0
    }
  })
}

// The whole table, row by row. Its last row and its last column are the totals.
pub fn Layout.counts(self) -> List<List<Int>> {
  claim result.size == @rows.all_headings().size and every r, row in @rows.all_headings() {
    result[r].size == @columns.all_headings().size
      and every c, column in @columns.all_headings() { result[r][c] == @true_count(row, column) }
  }

  column_headings = @columns.headings()
  @rows.headings().map(row => column_headings.map(column => @count(row, column)))
}
