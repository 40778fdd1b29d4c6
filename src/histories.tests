// Makes the series of releases that review.tests reviews tables after.
import random
import ./datasets { Dataset }
import ./helpers { layout_of }
import ./instructions { Instruction, Kind, Withheld }
import ./layout { Layout }
import ./position { positions }
import ./release { Release }
import ./review { Review }

// Reviews and releases each layout in turn.
pub fn release_all(layouts: [Layout]) -> List<Release> {
  var releases = List<Release>()
  for layout in layouts { releases.push(Review(layout, releases).release()) }
  releases
}

// Releases each layout that isn't refused. A first release never is.
pub fn release_what_passes(layouts: [Layout]) -> List<Release> {
  var releases = release_all(layouts[..1])
  for layout in layouts[1..] {
    review = Review(layout, releases) catch _ { continue }
    releases.push(review.release())
  }

  releases
}

// Deals each dimension's categories into three groups. Such coarse tables make the hardest
// searches.
pub fn coarse_table(edit rng: random.Rng) -> Layout {
  var dimensions = copy Dataset.clinics.dimensions()
  dimensions.remove(if rng.below(2) == 0 { 2 } else { rng.below(3) })

  var line = "clinics {dimensions[0].name} {dimensions[1].name}"
  for dimension in dimensions {
    var groups = List.filled(3, List<Text>())
    for category in dimension.categories { groups[rng.below(3)].push(category) }
    for group in groups {
      if group.size > 1 { line.add(" {group.join("+")}") }
    }
  }

  layout_of(line)
}

pub fn some_instructions(layout: Layout, edit rng: random.Rng) -> List<Instruction> {
  counts = layout.counts()
  positions(counts)
    .filter(at => counts[at.row][at.column] >= 5 and rng.below(8) == 0)
    .map(at => Instruction { at, kind: Kind.all[rng.below(2)] })
}

// Draws some tables, a few with instructions, and releases those that pass.
pub fn some_history(tables: Int, edit rng: random.Rng) -> (List<Release>, List<Withheld>) {
  var releases = List<Release>(), withheld = List<Withheld>()
  for _ in 0..tables {
    layout = coarse_table(edit rng)
    var instructions = some_instructions(layout, edit rng)
    if rng.below(3) == 0 { instructions.clear() }
    review = Review(layout, releases, instructions, withheld) catch _ { continue }
    releases.push(review.release())
    if review.withheld() is some(cells) { withheld.push(cells) }
  }

  (releases, withheld)
}
