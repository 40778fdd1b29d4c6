// Shows a draft to a statistician, with its true counts, the reason for each hidden cell, any
// warnings and its instructions.
import ./drafts { Draft }
import ./instructions { Design }
import ./layout { Layout }
import ./position { positions }
import ./protocol { Name }
import ./render
import ./review { Review }
import ./state { State }
import ./suppression { Mark }
import ./warnings { Warning }

pub fn stage(draft: Draft) -> Text {
  match draft {
    :editing(_) => "needs review"
    :reviewed(_, number) => "review {number} awaits approval"
    :released(_, edition, approver) => "edition {edition}, approved by {approver}"
  }
}

pub fn show(name: Name, draft: Draft, state: State) -> List<Text> {
  Design { layout, instructions } = draft.design()
  heading: List<Text> = ["{name}: {layout.title()} ({stage(draft)})"]
  body = match draft {
    :editing(_) => grid(layout, layout.counts().map(row => row.map(count => "{count}")))
    :reviewed(review, _) =>
      show_review(review) + warnings.find(name, review, state).map(found => warning_line(found))
    :released(review, _, _) => show_review(review)
  }

  heading + body + instructions.map(given => "{given.kind.name}: {layout.cell_name(given.at)}")
}

fn warning_line(warning: Warning) -> Text {
  "warning: this gives away {warning.cell_name}, which {warning.table} withholds"
}

fn grid(layout: Layout, cells: [List<Text>]) -> List<Text> {
  render.grid(render.with_headings(layout, cells))
}

fn show_review(review: Review) -> List<Text> {
  counts = review.layout.counts()
  var cells = counts.map(_ => List<Text>()), reasons = List<Text>()
  for at in positions(counts) {
    (count, mark) = (counts[at.row][at.column], review.marks[at.row][at.column])
    cells[at.row].push(marked(count, mark))
    if reason(review.layout, mark) is some(why) {
      reasons.push("  {review.layout.cell_name(at)} {why}")
    }
  }

  small_count = review.marks.sum(row => row.count(mark => mark is :small))
  withheld_count = review.marks.sum(row => row.count(mark => mark is :withheld))
  withheld: Text = if withheld_count == 0 { "" } else { ", {withheld_count} \{withheld}" }
  var lines = grid(review.layout, cells)
  lines.push("hidden: {small_count} [small]{withheld} and {reasons.size} (extra)")
  lines + reasons
}

fn marked(count: Int, mark: Mark) -> Text {
  match mark {
    :shown => "{count}"
    :small => "[{count}]"
    :withheld => "\{{count}}"
    :protects(_) | :protects_elsewhere => "({count})"
  }
}

// Why an extra cell is hidden.
fn reason(layout: Layout, mark: Mark) -> Text? {
  match mark {
    :shown | :small | :withheld => none
    :protects(secret) => "protects {layout.cell_name(secret)}"
    :protects_elsewhere => "protects a count that earlier releases don't show"
  }
}
