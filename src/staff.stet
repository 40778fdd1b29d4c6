// The statisticians' commands. A change gets its reply only once it's on disk.
import server/rules
import ./datasets { Dataset }
import ./layout { Layout }
import ./protocol { Name, StaffRequest }
import ./render
import ./sign_in { Statistician }
import ./state { database, Draft }

// Returns the lines of the reply.
pub fn run(_who: Statistician, request: StaffRequest) -> List<Text> {
  match request {
    :datasets => Dataset.all.flat_map(dataset => describe(dataset))
    :tables => list_tables()
    :new(name, dataset, rows, columns) => {
      layout = Layout(dataset, rows, columns)
      show(name, database.change(rules.no_caller(), (state, _) => state.create(name, layout)))
    }
    :draft(name) => show(name, database.state().draft(name))
    :change(name, change) =>
      show(name, database.change(rules.no_caller(), (state, _) => state.change(name, change)))
  }
}

fn describe(dataset: Dataset) -> List<Text> {
  var lines: List<Text> = ["{dataset.name}: {dataset.about}"]
  for dimension in dataset.contents().dimensions {
    lines.push("  {dimension.name}: {dimension.categories.join(" ")}")
  }

  lines
}

fn list_tables() -> List<Text> {
  drafts = database.state().drafts.all().to_list()
  render.listing(drafts.map(((name, draft)) => [name, draft.layout.title()]))
}

fn show(name: Name, draft: Draft) -> List<Text> {
  layout = draft.layout
  var lines: List<Text> = ["{name}: {layout.title()}"]
  lines.append(render.grid(layout, layout.counts().map(row => row.map(count => "{count}"))))
  lines
}
