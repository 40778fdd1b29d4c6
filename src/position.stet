// Where a cell is in its table.

pub data Position { row: Size, column: Size }

pub spec fn Position.item_of<T: Exact>(self, cells: [List<T>]) -> T? {
  if @row < cells.size and @column < cells[@row].size { some(cells[@row][@column]) } else { none }
}

pub fn positions<T>(cells: [List<T>]) -> List<Position> {
  claim every at: Position {
    result.has(at) == (at.row < cells.size and at.column < cells[at.row].size)
  }

  var all = List<Position>()
  for row, line in cells {
    for column in 0..line.size {
      invariant every at: Position {
        all.has(at)
          == ((at.row < row and at.column < cells[at.row].size)
            or (at.row == row and at.column < column))
      }

      all.push(Position { row, column })
    }
  }

  all
}
