// A model of an early version of the desk, whose unvetted releases could give counts away.
import ./clues
import ./exposure
import ./layout { Layout }
import ./position { Position, positions }
import ./reader { Reader }
import ./release { Release, unvetted }
import ./smallness { is_small }

// What the build of commit a2fdecf would have released. It guarded only against subtraction.
pub fn older_releases(layouts: [Layout]) -> List<Release> {
  var releases = List<Release>()
  for layout in layouts {
    counts = layout.counts()
    var someone = Reader(clues.case_for(layout, releases))
    if exposure.find_exposed(counts, someone.unknown_cells) is not none { continue }

    var is_hidden = counts.map(row => row.map(count => is_small(count)))
    for at in older_candidates(counts) {
      is_risky = someone.would_learn_secret(at)
        or exposure.find_exposed(counts, someone.unknown_cells_if_shown(at)) is not none
      if is_risky { is_hidden[at.row][at.column] = true } else { someone.show(at) }
    }

    releases.push(unvetted(Release(layout, is_hidden)))
  }

  releases
}

fn older_candidates(counts: [List<Int>]) -> List<Position> {
  positions(counts).filter(at => counts[at.row][at.column] >= 5).sorted_by(at => {
    is_inner = at.row < counts.size - 1 and at.column < counts[0].size - 1
    lines = [counts[at.row], counts.map(row => row[at.column])]
    (is_inner, lines.count(line => line.any(count => is_small(count))), -counts[at.row][at.column])
  })
}
