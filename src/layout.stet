// What a table counts: its dataset, and what its rows and columns stand for.
import server/store
import ./datasets { Dataset, DimensionId, Record }
import ./rejection { Rejection }

// `labels` names the row or column that each of the dimension's categories is counted in. So no
// category can be left out of a table, or counted twice.
pub data Axis { dimension: DimensionId, labels: List<Text> }

// What one row or column stands for.
pub type Heading = group(Text) | total

pub Heading is Shown {
  fn text(self) -> Text {
    match self {
      :group(label) => label
      :total => "Total"
    }
  }
}

// The total comes last.
pub fn Axis.headings(self) -> List<Heading> {
  var headings = List<Heading>()
  for label in @labels { headings.push_unique(:group(label)) }
  headings.push(:total)
  headings
}

pub fn Axis.covers(self, heading: Heading, record: Record) -> Bool {
  match heading {
    :group(label) => @labels[record.categories[@dimension]] == label
    :total => true
  }
}

pub type Layout {
  pub readonly dataset: Dataset,
  pub readonly rows: Axis,
  pub readonly columns: Axis,
} where rows.dimension != columns.dimension

pub Layout is store.Row

pub fn Layout.new(dataset: Dataset, rows: Str, columns: Str) -> Layout {
  row_axis = axis_named(dataset, rows)
  column_axis = axis_named(dataset, columns)
  if row_axis.dimension == column_axis.dimension { fail Rejection.same }
  Layout { dataset, rows: row_axis, columns: column_axis }
}

fn axis_named(dataset: Dataset, name: Str) -> Axis {
  dimension = dataset.find_dimension(name) else fail Rejection.dimension
  Axis { dimension, labels: dataset.contents().dimensions[dimension].categories }
}

pub fn Layout.dimension_name(self, axis: Axis) -> Text {
  @dataset.contents().dimensions[axis.dimension].name
}

pub fn Layout.title(self) -> Text {
  "{@dataset.name}, {@dimension_name(@rows)} by {@dimension_name(@columns)}"
}

// ## Counting

// The number of people in the dataset who belong under both headings.
pub spec fn Layout.true_count(self, row: Heading, column: Heading) -> Int {
  @dataset.contents().records.sum(record => {
    if belongs(record, @rows, row) and belongs(record, @columns, column) { record.count } else { 0 }
  })
}

spec fn belongs(record: Record, axis: Axis, heading: Heading) -> Bool {
  heading is :total
    or (heading is :group(label) and axis.labels.get(record.categories[axis.dimension]) == label)
}

pub fn Layout.count(self, row: Heading, column: Heading) -> Int {
  claim result == @true_count(row, column)

  @dataset.contents().records.sum(record => {
    if @rows.covers(row, record) and @columns.covers(column, record) {
      Int(record.count)
    } else {
      0
    }
  })
}

// The whole table, row by row. Its last row and its last column are the totals.
pub fn Layout.counts(self) -> List<List<Int>> {
  column_headings = @columns.headings()
  @rows.headings().map(row => column_headings.map(column => @count(row, column)))
}
