// What statisticians have asked a review to do with particular cells, and how edits affect that.
import server/store
import ./layout { Edit, Layout }
import ./position { Position }
import ./rejection { Rejection }
import ./secrecy { Pattern }
import ./smallness { smallest_safe_count }

pub type Kind = keep | withhold

pub data Instruction { at: Position, kind: Kind }

// All that statisticians decide about a table. A cell has one instruction at most, and they're
// listed row by row.
pub data Design { layout: Layout, instructions: List<Instruction> = [] }

pub Design is store.Row {
  version = 2
  fn upgrade(take old: Layout) -> Design { Design { layout: old } }
}

// The table shows every cell that's kept, and hides every cell that's withheld.
pub spec fn Design.is_followed_by(self, table: Pattern) -> Bool {
  table.layout == @layout and every given in @instructions {
    table.hides(given.at.row, given.at.column) == (given.kind is :withhold)
  }
}

pub type Change =
  | reshape(Edit)
  | instruct(row: Text, column: Text, kind: Kind)
  | clear(row: Text, column: Text)

pub fn Design.edited(self, change: Change) -> Design {
  // No instruction is lost, changed or added unasked.
  claim if succeeds {
    match change {
      :reshape(how) => @layout.edited(how) returns reshaped
        and result.layout == reshaped
        and result.has_all_of(self)
        and result.instructions.size == @instructions.size
      :instruct(row, column, kind) =>
        @layout.cell_named(row, column) returns at and result.differs_at(self, at, kind)
      :clear(row, column) =>
        @layout.cell_named(row, column) returns at and result.differs_at(self, at, none)
    }
  }

  match change {
    :reshape(how) => @with_layout(@layout.edited(how))
    :instruct(row, column, kind) =>
      @with_instruction(Instruction { at: @layout.cell_named(row, column), kind })
    :clear(row, column) => @without_instruction(@layout.cell_named(row, column))
  }
}

// It has each of the other's instructions, on a cell that has the same two labels.
spec fn Design.has_all_of(self, other: Design) -> Bool {
  every given in other.instructions {
    other.layout.rows.all_headings().get(given.at.row) is some(row)
      and other.layout.columns.all_headings().get(given.at.column) is some(column)
      and any moved in @instructions {
        moved.kind == given.kind and @layout.is_under(moved.at, row, column)
      }
  }
}

// It's the same as the other, except that one cell has just this instruction, or none.
spec fn Design.differs_at(self, other: Design, at: Position, kind: Kind?) -> Bool {
  @layout == other.layout and every given: Instruction {
    @instructions.has(given)
      == if given.at == at { kind == given.kind } else { other.instructions.has(given) }
  }
}

fn Design.with_instruction(self, new: Instruction) -> Design {
  if @layout.counts()[new.at.row][new.at.column] < smallest_safe_count { fail Rejection.fixed }
  others = @instructions.filter(given => given.at != new.at)
  Design { ..self, instructions: in_order(others + [new]) }
}

fn Design.without_instruction(self, at: Position) -> Design {
  if not @instructions.any(given => given.at == at) { fail Rejection.uninstructed }
  Design { ..self, instructions: @instructions.filter(given => given.at != at) }
}

// Moves each instruction to the cell of the new layout that has the same two labels.
fn Design.with_layout(self, new: Layout) -> Design {
  claim if succeeds {
    result.layout == new
      and result.has_all_of(self)
      and result.instructions.size == @instructions.size
  }

  (rows, columns) = (@layout.rows.headings(), @layout.columns.headings())
  var moved = List<Instruction>()
  for index, given in @instructions {
    invariant moved.size == index and every done, was in @instructions[..index] {
      was.at.row < rows.size
        and was.at.column < columns.size
        and moved[done].kind == was.kind
        and new.is_under(moved[done].at, rows[was.at.row], columns[was.at.column])
    }

    at = new.cell_under(rows[given.at.row], columns[given.at.column])
      else fail Rejection.instructed(@layout.cell_name(given.at))
    moved.push(Instruction { ..given, at })
  }

  Design { layout: new, instructions: in_order(moved) }
}

fn in_order(instructions: [Instruction]) -> List<Instruction> {
  instructions.sorted_by(given => (given.at.row, given.at.column))
}

// The cells that a table withholds. A release's are saved apart from it, since it's public.
pub data Withheld { layout: Layout, cells: List<Position> }

pub Withheld is store.Row

pub fn Design.withheld(self) -> Withheld? {
  cells = @instructions.filter(given => given.kind is :withhold).map(given => given.at)
  if cells.is_empty() { none } else { Withheld { layout: @layout, cells } }
}

pub spec fn Withheld.is_protected_in(self, tables: [Pattern]) -> Bool {
  every at in @cells { secrecy.is_withheld_in(@layout, at, tables) }
}
