// What a table counts: its dataset, and what its rows and columns stand for.
import server/store
import ./datasets { Dataset, DimensionId }
import ./rejection { Rejection }

pub data Axis { dimension: DimensionId }

pub type Layout {
  pub readonly dataset: Dataset,
  pub readonly rows: Axis,
  pub readonly columns: Axis,
} where rows.dimension != columns.dimension

pub Layout is store.Row

pub fn Layout.new(dataset: Dataset, rows: Str, columns: Str) -> Layout {
  row_axis = axis_named(dataset, rows)
  column_axis = axis_named(dataset, columns)
  if row_axis.dimension == column_axis.dimension { fail Rejection.same }
  Layout { dataset, rows: row_axis, columns: column_axis }
}

fn axis_named(dataset: Dataset, name: Str) -> Axis {
  dimension = dataset.find_dimension(name) else fail Rejection.dimension
  Axis { dimension }
}
