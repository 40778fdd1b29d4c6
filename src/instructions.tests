import random
import ./datasets { Dataset }
import ./helpers { people_under }
import ./layout { Axis }
import ./position { positions }

// The model knows a cell only by its two labels, in either order.
fn labels_of(cell_name: Str) -> List<Text> {
  cell_name.split('/').map(label => copy label).sorted()
}

fn cell_names(layout: Layout) -> List<Text> {
  positions(layout.counts()).map(at => layout.cell_name(at))
}

// A row's or a column's label, and one of the words that name it.
fn any_line(axis: Axis, edit rng: random.Rng) -> (Text, Text) {
  label = "{axis.headings()[rng.below(axis.headings().size)]}"
  words: List<Text> = label.split('+').map(word => copy word) + [label]
  (label, words[rng.below(words.size)])
}

fn any_edit(layout: Layout, edit rng: random.Rng) -> Edit {
  axis = if rng.below(2) == 0 { layout.rows } else { layout.columns }
  dimensions = layout.dataset.dimensions()
  match rng.below(3) {
    0 => :pick(dimensions[rng.below(3)].name, dimensions[rng.below(3)].name)
    1 => :merge([any_line(axis, edit rng).1, any_line(axis, edit rng).1])
    else => :split(any_line(axis, edit rng).1)
  }
}

type Trial { design: Design, model: Map<List<Text>, Kind> = Map() }

fn Trial.instruct(edit self, kind: Kind?, edit rng: random.Rng) {
  (row, row_word) = any_line(@design.layout.rows, edit rng)
  (column, column_word) = any_line(@design.layout.columns, edit rng)
  cell = labels_of("{row}/{column}")
  if kind is some(new) {
    change = Change.instruct(row_word, column_word, new)
    if people_under(@design.layout.dataset, row, column).sum() <= 4 {
      expect @design.edited(change) fails Rejection.fixed
    } else {
      @design = @design.edited(change)
      @model[cell] = new
    }
  } else if @model.swap_remove(cell) is none {
    expect @design.edited(:clear(row_word, column_word)) fails Rejection.uninstructed
  } else {
    @design = @design.edited(:clear(row_word, column_word))
  }
}

fn Trial.reshape(edit self, how: Edit) {
  reshaped = @design.layout.edited(how) catch _ { return }
  left = cell_names(reshaped).map(name => labels_of(name))
  lost = cell_names(@design.layout)
    .filter(name => @model.has(labels_of(name)) and not left.has(labels_of(name)))
  if lost.first() is some(first) {
    expect @design.edited(:reshape(how)) fails Rejection.instructed(first)
  } else {
    @design = @design.edited(:reshape(how))
    expect @design.layout == reshaped
  }
}

test "after any edits, a table has just the instructions that were given, in order" (
  dataset: Dataset,
  seed: u64,
) {
  names = dataset.dimensions().map(dimension => dimension.name)
  var rng = random.new(seed)
  var trial = Trial { design: Design { layout: Layout(dataset, names[0], names[1]) } }
  for _ in 0..40 {
    match rng.below(6) {
      0 => trial.instruct(Kind.all[rng.below(2)], edit rng)
      1 | 2 => trial.instruct(none, edit rng)
      else => trial.reshape(any_edit(trial.design.layout, edit rng))
    }

    expect trial.design.instructions.map(
      given => (trial.design.layout.cell_name(given.at), given.kind)
    )
      == cell_names(trial.design.layout)
        .filter_map(name => (name, try trial.model.get(labels_of(name))))
  }
}
