// The statisticians' commands. A change gets its reply only once it's on disk.
import cores
import server/rules
import ./datasets { Dataset }
import ./drafts { Draft }
import ./instructions { Design, Withheld }
import ./layout { Layout }
import ./protocol { Name, StaffRequest }
import ./rejection { Rejection }
import ./release { Release }
import ./render
import ./review { Review }
import ./sign_in { Statistician }
import ./state { database }
import ./worksheet

// Returns the lines of the reply.
pub fn run(who: Statistician, request: StaffRequest) -> List<Text> {
  match request {
    :datasets => Dataset.all.flat_map(dataset => describe(dataset))
    :tables => list_tables()
    :new(name, dataset_name, rows, columns) => {
      dataset = Dataset.from_name(dataset_name) else fail Rejection.dataset
      layout = Layout(dataset, rows, columns)
      draft = database.change(rules.no_caller(), (state, _) => state.create(name, layout))
      show(name, draft)
    }
    :draft(name) => show(name, database.state().draft_to_show(name))
    :change(name, change) => {
      draft = database.change(rules.no_caller(), (state, _) => state.change(name, change))
      show(name, draft)
    }
    :review(name) => show(name, review_table(name))
    :approve(name, number) => {
      // The review keeps its number only if a new one finds the same.
      if database.state().needs_second_look(name, number) { _ = review_table(name) }

      edition = database.change(rules.no_caller(), (state, tx) => {
        tx.log_after_commit("{who.name} approved review {number} of {name}")
        state.approve(name, number, who.name)
      })

      ["released {name} edition {edition}"]
    }
  }
}

// The state is read last, since other tables may have been instructed while this one was saved.
fn show(name: Name, draft: Draft) -> List<Text> { worksheet.show(name, draft, database.state()) }

// The work is done outside the change, so that other sessions don't wait for it.
fn review_table(name: Name) -> Draft {
  saved = database.state()
  Design { layout, instructions } = saved.draft(name).design()
  earlier = saved.releases_from(layout.dataset)
  withheld = saved.withheld_from(layout.dataset)
  review =
    cores.compute(() => Review(layout, earlier, instructions, withheld)) else fail Rejection.busy
  save_review(name, review, earlier, withheld)
}

fn save_review(
  name: Name,
  review: Review,
  earlier: List<Release>,
  withheld: List<Withheld>,
) -> Draft {
  proved require review.is_safe_after(earlier) and review.obeys_after(earlier, withheld)

  database.change(
    rules.no_caller(),
    (state, _) => state.record_review(name, review, earlier, withheld),
  )
}

fn describe(dataset: Dataset) -> List<Text> {
  var lines: List<Text> = ["{dataset.name}: {dataset.about}"]
  for dimension in dataset.dimensions() {
    lines.push("  {dimension.name}: {dimension.categories.join(" ")}")
  }

  lines
}

fn list_tables() -> List<Text> {
  drafts = database.state().drafts_to_show()
  render.listing(drafts.map(((name, draft)) => [
    name,
    draft.layout().title(),
    worksheet.stage(draft),
  ]))
}
