// What a table counts: its dataset, and what its rows and columns stand for.
import server/store
import ./datasets { Dataset, DimensionId, Record }
import ./exposure { Position }
import ./rejection { Rejection }

// `labels` names the row or column that each of the dimension's categories is counted in. So no
// category can be left out of a table, or counted twice.
pub data Axis { dimension: DimensionId, labels: List<Text> }

// What one row or column stands for.
pub type Heading = group(Text) | total

pub Heading is Shown {
  fn text(self) -> Text {
    match self {
      :group(label) => label
      :total => "Total"
    }
  }
}

// The total comes last.
pub fn Axis.headings(self) -> List<Heading> {
  var headings = List<Heading>()
  for label in @labels { headings.push_unique(:group(label)) }
  headings.push(:total)
  headings
}

pub fn Axis.covers(self, heading: Heading, record: Record) -> Bool {
  match heading {
    :group(label) => @labels[record.categories[@dimension]] == label
    :total => true
  }
}

pub type Layout {
  pub readonly dataset: Dataset,
  pub readonly rows: Axis,
  pub readonly columns: Axis,
} where rows.dimension != columns.dimension

pub Layout is store.Row

pub fn Layout.new(dataset: Dataset, rows: Str, columns: Str) -> Layout {
  row_axis = axis_named(dataset, rows)
  column_axis = axis_named(dataset, columns)
  if row_axis.dimension == column_axis.dimension { fail Rejection.same }
  Layout { dataset, rows: row_axis, columns: column_axis }
}

fn axis_named(dataset: Dataset, name: Str) -> Axis {
  dimension = dataset.find_dimension(name) else fail Rejection.dimension
  Axis { dimension, labels: dataset.dimensions()[dimension].categories }
}

pub fn Layout.dimension_name(self, axis: Axis) -> Text {
  @dataset.dimensions()[axis.dimension].name
}

pub fn Layout.title(self) -> Text {
  "{@dataset.name}, {@dimension_name(@rows)} by {@dimension_name(@columns)}"
}

pub fn Layout.cell_name(self, at: Position) -> Text {
  "{@rows.headings()[at.row]}/{@columns.headings()[at.column]}"
}

// ## Editing

pub type Edit = pick(rows: Text, columns: Text) | merge(names: List<Text>) | split(name: Text)

pub fn Layout.edited(self, change: Edit) -> Layout {
  match change {
    :pick(rows, columns) => {
      picked = Layout(@dataset, rows, columns)
      Layout {
        dataset: @dataset,
        rows: @with_merges(picked.rows),
        columns: @with_merges(picked.columns),
      }
    }
    :merge(names) => {
      axis = @axis_with(names.first() else fail Rejection.merge)
      @with_axis(merged(axis, @categories(axis), names))
    }
    :split(name) => {
      axis = @axis_with(name)
      @with_axis(split(axis, @categories(axis), name))
    }
  }
}

fn Layout.categories(self, axis: Axis) -> List<Text> {
  @dataset.dimensions()[axis.dimension].categories
}

// A dimension that stays in the table keeps its merges, even if it moves from rows to columns.
fn Layout.with_merges(self, axis: Axis) -> Axis {
  if axis.dimension == @rows.dimension { return @rows }
  if axis.dimension == @columns.dimension { return @columns }
  axis
}

fn Layout.with_axis(self, axis: Axis) -> Layout {
  if axis.dimension == @rows.dimension { return Layout { ..self, rows: axis } }
  Layout { ..self, columns: axis }
}

fn Layout.axis_with(self, name: Str) -> Axis {
  if find_label(@rows, @categories(@rows), name) is not none { return @rows }
  if find_label(@columns, @categories(@columns), name) is not none { return @columns }
  fail Rejection.category
}

// A row or column can be named by its label, or by any category in it.
fn find_label(axis: Axis, categories: [Text], name: Str) -> Text? {
  at = try (categories.find(name) else axis.labels.find(name))
  axis.labels[at]
}

// The new label lists the categories, so that a reader can always tell what was counted.
fn merged(axis: Axis, categories: [Text], names: [Text]) -> Axis {
  var old_labels = Set<Text>()
  for name in names {
    old_labels.add(find_label(axis, categories, name) else fail Rejection.merge)
  }

  if old_labels.size < 2 { fail Rejection.merge }

  var members = List<Text>()
  for at, category in categories {
    if old_labels.has(axis.labels[at]) { members.push(category) }
  }

  new_label = members.join("+")
  Axis {
    ..axis,
    labels: axis.labels.map(label => if old_labels.has(label) { new_label } else { label }),
  }
}

fn split(axis: Axis, categories: [Text], name: Str) -> Axis {
  old_label = find_label(axis, categories, name) else fail Rejection.category
  if categories.has(old_label) { fail Rejection.unmerged }

  var labels = axis.labels
  for at, category in categories {
    if labels[at] == old_label { labels[at] = category }
  }

  Axis { ..axis, labels }
}

// ## Counting

// The number of people in the dataset who belong under both headings.
pub spec fn Layout.true_count(self, row: Heading, column: Heading) -> Int {
  @dataset.records().sum(record => {
    if belongs(record, @rows, row) and belongs(record, @columns, column) { record.count } else { 0 }
  })
}

spec fn belongs(record: Record, axis: Axis, heading: Heading) -> Bool {
  heading is :total
    or (heading is :group(label) and axis.labels.get(record.categories[axis.dimension]) == label)
}

pub fn Layout.count(self, row: Heading, column: Heading) -> Int {
  claim result == @true_count(row, column)

  @dataset.records().sum(record => {
    if @rows.covers(row, record) and @columns.covers(column, record) {
      Int(record.count)
    } else {
      0
    }
  })
}

// The whole table, row by row. Its last row and its last column are the totals.
pub fn Layout.counts(self) -> List<List<Int>> {
  column_headings = @columns.headings()
  @rows.headings().map(row => column_headings.map(column => @count(row, column)))
}
