import random
import ./datasets { Dataset }
import ./helpers { care, layout_of, people_under, Plan, Snooper, Step, travel }
import ./histories {
  coarse_table, release_all, release_what_passes, some_history, some_instructions,
}
import ./instructions { Kind }
import ./layout { unmerged_layouts }
import ./older_desk { older_releases }
import ./outsider { given_away, known_as_small, roughly_known }
import ./position { positions }
import ./release { unvetted }
import ./sleuth { Sleuth }

// Its one count is the grand total, which every release shows.
fn everyone() -> Layout {
  conditions = "asthma+diabetes+heart+arthritis+cancer+epilepsy"
  layout_of("clinics condition visits {conditions} once+twice+quarterly+monthly")
}

fn instruction(layout: Layout, kind: Kind, name: Str) -> Instruction {
  at = positions(layout.counts()).first_where(at => layout.cell_name(at) == name)
    else panic("there's no such cell")
  Instruction { at, kind }
}

// Each cell as it's published, and the people who are really in it.
fn published_cells(release: Release) -> List<(Int?, List<Int>)> {
  layout = release.layout
  (rows, columns) = (layout.rows.headings(), layout.columns.headings())
  positions(release.cells).map(at => {
    people = people_under(layout.dataset, "{rows[at.row]}", "{columns[at.column]}")
    (release.cells[at.row][at.column], people)
  })
}

// What a review would mark if it had just this much effort, or none if it would be refused. Few
// histories use up the real allowance, but any will use up a small one.
fn marks_within(
  steps: Int,
  layout: Layout,
  earlier: [Release],
  withheld: [Withheld] = [],
  instructions: [Instruction] = [],
) -> List<List<Mark>>? {
  case = clues.case_for(layout, earlier, withheld)
  some(suppression.choose(layout.counts(), case, instructions, steps)) catch Exposed(_) { none }
}

// ## Subtraction across releases

test "a later edition keeps hiding what an earlier one hid" {
  // By itself, this table has no small count to protect.
  merged = travel("walk+cycle+ferry+bus Holm+Skerry")
  expect Review(merged, []).marks.all(row => row.all(mark => mark is :shown))

  // This one has none either, but it would show Caldmoor's 1 ferry passenger by subtraction.
  revealing = travel("walk+cycle bus+ferry")
  expect Review(revealing, []).release().cells[2] == [172, 146, 114, 432]
  expect release_all([travel(), revealing])[1].cells[2] == [172, none, none, 432]
}

test "a later edition doesn't show that two hidden cells add up to 5" {
  // Skerry has 4 who walk and 1 who cycles.
  merged = travel("walk+cycle bus+ferry")
  expect Review(merged, []).release().cells[6][2] == 5
  expect release_all([travel(), merged])[1].cells[6][2] is none
}

test "two tables that merge a small count away differently can't be subtracted" {
  with_cycle = travel("walk+cycle+ferry")
  with_bus = travel("walk+cycle bus+ferry")
  releases = release_all([with_cycle, with_bus])
  expect releases[0].cells[2] == [172, 145, 115, 432]
  expect releases[1].cells[2] == [172, none, none, 432]
}

test "subtraction doesn't give the small count of a group that no release has" {
  // Holm and Skerry have 4 cyclists between them, and Fernvale has 11.
  releases =
    release_all(["Fernvale", "Dunmere"].map(third => travel("bus+ferry Holm+Skerry+{third}")))
  expect releases[0].cells[4] == [81, 97, 31, 15, 224]
  expect releases[1].cells[4][3] is none
}

test "a total that one table hides isn't shown by another" {
  releases = release_all([care(), layout_of("clinics visits region")])
  by_row = releases[0].cells.map(row => row[row.size - 1])
  expect by_row == [920, 439, 333, 206, 76, none, none, 2018]
  expect releases[1].cells.last() == by_row
}

test "across any releases, what's shown is true and what's hidden can't be worked out" (
  dataset: Dataset,
  plans: [Plan; 4],
  unreleased: Plan,
) {
  set_time_limit(120s)
  releases = release_what_passes(plans.map(plan => plan.layout(dataset)))

  var snooper = Snooper {}
  cells = releases.flat_map(release => published_cells(release))
  for (published, people) in cells {
    count = published else continue
    expect count == people.sum()
    snooper.see(people)
  }

  for (published, people) in cells {
    if published is none { expect not snooper.knows(people) }
  }

  // Nor can they work out a small count of a table that wasn't released.
  for (_, people) in published_cells(Review(unreleased.layout(dataset), []).release()) {
    if 1 <= people.sum() <= 4 { expect not snooper.knows(people) }
  }
}

// ## Sums and differences of hidden cells

// How many independent sums and differences of the hidden cells the releases tell to someone who
// knows which combinations are empty.
fn sums_told(hidden: [List<Int>], releases: [Release]) -> Int {
  var alone = Snooper {}, with_releases = Snooper {}
  for (published, people) in releases.flat_map(release => published_cells(release)) {
    if published is not none { with_releases.see(people) }
  }

  var told = 0
  for people in hidden {
    if with_releases.knows(people) and not alone.knows(people) { told += 1 }
    alone.see(people)
    with_releases.see(people)
  }

  told
}

fn expect_no_new_sums(releases: [Release]) {
  var hidden = List<List<Int>>()
  for at, release in releases {
    expect sums_told(hidden, releases[..at + 1]) == sums_told(hidden, releases[..at])
    for (published, people) in published_cells(release) {
      if published is none { hidden.push(people) }
    }
  }
}

test "no release tells a new sum of earlier hidden cells to someone who knows what's empty" {
  set_time_limit(120s)
  var rng = random.new(u64(each(0..20)))
  expect_no_new_sums(some_history(8, edit rng).0)
}

test "a release may tell a difference that's new only to someone who doesn't know what's empty" {
  // The first two hide Holm/asthma+heart and Holm/asthma, and Skerry has no heart patients.
  releases = release_all([care("asthma+heart"), care("heart+arthritis"), care()])
  expect releases[0].cells[5][0] is none and releases[1].cells[5][0] is none
  expect releases[2].cells[5][2] == 6
  expect_no_new_sums(releases)
}

// ## Bounds across releases

test "the detail can follow a merged table, and gives nothing away" {
  (merged, detail) = each((care("diabetes+epilepsy"), care()), (travel("bus+walk+cycle"), travel()))
  expect given_away(release_all([merged, detail])).keys() == []
}

test "an edition that hides enough leaves room for the next" {
  layouts = ["twice+monthly", "Caldmoor+Skerry", "Fernvale+Holm"].map(
    merge => layout_of("clinics visits region {merge}")
  )
  expect given_away(release_all(layouts)).keys() == []
}

test "three tables that are merged in different ways give nothing away" {
  releases = release_what_passes([
    care("cancer+asthma+epilepsy"),
    care("asthma+epilepsy+heart"),
    care("asthma+arthritis"),
  ])
  expect given_away(releases).keys() == []
}

test "a refusal can name a cell that only an earlier release has" {
  releases = release_all([
    care("Ashford+Skerry Dunmere+Fernvale asthma+diabetes+heart+arthritis cancer+epilepsy"),
    care("Holm+Skerry diabetes+arthritis"),
  ])
  next = care("Ashford+Caldmoor+Holm Brightwater+Fernvale diabetes+heart cancer+epilepsy")
  expect Review(next, releases) fails Rejection.exposed("Holm+Skerry/cancer")
}

test "whatever is released, each hidden cell could be another count, and one that isn't small" (
  dataset: Dataset,
  merges: [Step; 3],
  other: Plan,
  place: u8,
) {
  set_time_limit(120s)

  // Region by the second dimension has the most small counts, and its editions overlap the most.
  var plans = [merges[..2], merges[2..], merges[..1], merges[..0]].map(steps => {
    Plan { rows: 0, uses_next: true, steps }
  })

  plans.insert(Int(place) % 5, other)
  expect given_away(release_what_passes(plans.map(plan => plan.layout(dataset)))).keys() == []
}

// ## Counts that are merged away

// None of these has Fernvale/epilepsy as a cell, which is 3.
fn three_merges() -> List<Layout> {
  [
    care("Dunmere+Skerry asthma+epilepsy"),
    care("Dunmere+Holm asthma+diabetes+heart+cancer+epilepsy"),
    care("Dunmere+Holm Fernvale+Skerry arthritis+epilepsy"),
  ]
}

// A review that protects only the cells that some release hides.
fn narrow_review(layout: Layout, earlier: [Release]) -> Review {
  var case = clues.case_for(layout, earlier)
  case.small = Map()
  marks = suppression.choose(layout.counts(), case)
  Review { layout, marks, releases_seen: earlier.size }
}

test "three tables that each merge a count away don't show that it's small" {
  expect known_as_small(release_all(three_merges())) == []
}

test "whatever is released, each small count of an unmerged table could be 0, or 5 or more" {
  set_time_limit(120s)
  var rng = random.new(u64(each(0..10)))
  releases = release_what_passes(List.filled_by(20, _ => coarse_table(edit rng)))
  expect known_as_small(releases) == []
  expect given_away(releases).keys() == []
  expect Review(everyone(), releases) succeeds
}

test "a review is refused if hiding more can't protect a count that was merged away" {
  releases = release_all(
    [
      "Ashford+Brightwater+Holm+Skerry Caldmoor+Fernvale asthma+arthritis+cancer+epilepsy",
      "Ashford+Brightwater+Holm Dunmere+Fernvale+Skerry diabetes+cancer heart+arthritis+epilepsy",
      "Brightwater+Fernvale+Skerry Caldmoor+Dunmere+Holm asthma+arthritis heart+cancer+epilepsy",
      "Ashford+Caldmoor+Dunmere+Skerry Fernvale+Holm diabetes+arthritis heart+cancer+epilepsy",
      "Ashford+Holm+Skerry Caldmoor+Dunmere+Fernvale asthma+heart+arthritis+cancer diabetes+epilepsy",
    ].map(merges => care(merges))
  )
  next = care(
    "Ashford+Caldmoor Brightwater+Dunmere+Fernvale+Holm asthma+heart+arthritis diabetes+epilepsy"
  )

  expect Review(next, releases) fails Rejection.exposed("Skerry/diabetes")
  expect Review(next, releases, [
    instruction(next, each(Kind.all), "Total/Total"),
  ]) fails Rejection.exposed("Skerry/diabetes")
  expect known_as_small(releases + [narrow_review(next, releases).release()]) == ["Skerry/diabetes"]
  expect Review(everyone(), releases) succeeds
}

test "a first release hides nothing for the sake of a count that it merges away" (
  dataset: Dataset,
  plan: Plan,
) {
  layout = plan.layout(dataset)
  expect Review(layout, []).marks == narrow_review(layout, []).marks
}

test "a review changes for a merged-away count only if it has to, and then only by hiding more" {
  set_time_limit(120s)

  // These seeds soon draw a table that has to.
  var rng = random.new(each(40, 42, 45)), releases = List<Release>(), had_to = false
  for _ in 0..10 {
    layout = coarse_table(edit rng)
    narrow = narrow_review(layout, releases) catch _ { continue }
    at_risk = known_as_small(releases + [narrow.release()])
    had_to = had_to or not at_risk.is_empty()
    review = Review(layout, releases) catch :exposed(cell) {
      expect at_risk.has(cell)
      continue
    }

    changed = positions(review.marks)
      .filter(at => review.marks[at.row][at.column] != narrow.marks[at.row][at.column])
    expect changed.is_empty() == at_risk.is_empty()
    for at in changed {
      expect narrow.marks[at.row][at.column] is :shown
      expect review.marks[at.row][at.column] is :protects_elsewhere
    }

    releases.push(review.release())
  }

  expect had_to
}

// ## Instructions

test "withholding a cell that's hidden anyway keeps anyone from telling roughly what it is" {
  names: List<Text> = ["Dunmere/cancer"]
  health = care("Holm+Skerry")
  expect roughly_known(release_all([health]), names) == names

  review = Review(health, [], [instruction(health, :withhold, names[0])])
  expect roughly_known([review.release()], names) == []
}

test "a withheld 5 could be 10 or more, since a hidden cell isn't 0" {
  homes = layout_of("housing region tenure")
  review = Review(homes, [], [instruction(homes, :withhold, "Skerry/social")])
  expect roughly_known([review.release()], ["Skerry/social"]) == []
}

test "a count that's hidden can't be withheld once a release has told roughly what it is" {
  health = care("Holm+Skerry")
  instructions = [
    instruction(health, :keep, "Ashford/heart"),
    instruction(health, :withhold, "Dunmere/cancer"),
  ]
  expect Review(health, release_all([health]), instructions) fails Rejection.conflict(
    "Dunmere/cancer"
  )
}

test "a later edition hides more for a withheld count that it doesn't have" {
  names: List<Text> = ["Holm/asthma+cancer"]
  lungs = care("asthma+cancer")
  expect roughly_known(release_all([lungs, care()]), names) == names

  first = Review(lungs, [], [instruction(lungs, :withhold, names[0])])
  withheld = first.withheld() else panic("a cell was withheld")
  second = Review(care(), [first.release()], [], [withheld])
  expect roughly_known([first.release(), second.release()], names) == []
}

test "a cell can't be kept if a count that was merged away would then be known as small" {
  releases = release_all(three_merges()[..2])
  third = three_merges()[2]
  counts = third.counts()
  shown = narrow_review(third, releases).release().cells
  instructions = positions(counts)
    .filter(at => shown[at.row][at.column] is some(count) and count > 0)
    .map(at => Instruction { at, kind: :keep })
  expect Review(third, releases, instructions) fails Rejection.conflict("Fernvale+Skerry/asthma")

  // The cell that a review would hide for that count can be kept, and others are hidden in its
  // place.
  kept = Review(third, releases, [instruction(third, :keep, "Dunmere+Holm/arthritis+epilepsy")])
  expect kept.release().cells[3][3] == 32
  expect known_as_small(releases + [kept.release()]) == []
}

test "whatever is instructed and released, instructions are followed and nothing is given away" {
  set_time_limit(120s)
  var rng = random.new(u64(each(0..10)))
  var releases = List<Release>(), withheld = List<Withheld>(), names = List<Text>()
  for _ in 0..14 {
    layout = coarse_table(edit rng)
    instructions = some_instructions(layout, edit rng)
    review = Review(layout, releases, instructions, withheld) catch e {
      plain = some(Review(layout, releases, [], withheld)) catch _ { none }
      expect (plain is none) == (e is :exposed(_))
      if e is :conflict(cell) {
        expect instructions.any(given => layout.cell_name(given.at) == cell)
      }

      continue
    }

    release = review.release()
    for given in instructions {
      expect (release.cells[given.at.row][given.at.column] is none) == (given.kind is :withhold)
      if given.kind is :withhold { names.push(layout.cell_name(given.at)) }
    }

    releases.push(release)
    if review.withheld() is some(cells) { withheld.push(cells) }
  }

  expect roughly_known(releases, names) == []
  expect known_as_small(releases) == []
  expect given_away(releases).keys() == []
  expect Review(everyone(), releases, [], withheld) succeeds
}

// ## The order of the releases

test "a dataset's three unmerged tables hide the same number of cells in any order" {
  (dataset, hidden) = each(
    (Dataset.housing, [7, 0, 0]),
    (Dataset.commuting, [9, 0, 0]),
    (Dataset.clinics, [14, 13, 4]),
  )
  order = each([0, 1, 2], [0, 2, 1], [1, 0, 2], [1, 2, 0], [2, 0, 1], [2, 1, 0])
  releases = release_all(order.map(at => unmerged_layouts(dataset)[at]))
  expect releases.map(release => release.cells.sum(row => row.count(cell => cell is none)))
    == order.map(at => hidden[at])
}

// The store lists releases by their tables' names, and that's all that a review sees of those.
test "however soon the search gives up, the order of the releases changes no review" {
  set_time_limit(120s)
  var rng = random.new(u64(each(0..6)))
  (releases, withheld) = some_history(6, edit rng)
  layout = coarse_table(edit rng)

  // Where the effort only just suffices, any change in the search shows.
  var too_few = 0, enough = 1 << 25
  while enough - too_few > 1_000 {
    steps = (too_few + enough) / 2
    is_refused = marks_within(steps, layout, releases, withheld) is none
    if is_refused { too_few = steps } else { enough = steps }
  }

  var other_releases = copy releases, other_withheld = copy withheld
  for steps in [too_few, enough, 2 * enough] {
    rng.shuffle(edit other_releases)
    rng.shuffle(edit other_withheld)
    expect marks_within(steps, layout, other_releases, other_withheld)
      == marks_within(steps, layout, releases, withheld)
  }
}

// ## Repeats

test "the same table can be released again, with the same cells hidden" {
  layout = unmerged_layouts(each(Dataset.all))[each(0..3)]
  releases = release_all([layout, layout])
  expect releases[0] == releases[1]
}

test "with no search at all, a copy of a release passes, either way round, and hides the same" {
  set_time_limit(120s)
  var rng = random.new(u64(each(0..6)))
  (releases, withheld) = some_history(6, edit rng)
  for original in releases {
    layout = original.layout
    turned = layout.edited(
      :pick(layout.dimension_name(layout.columns), layout.dimension_name(layout.rows))
    )
    marks = marks_within(0, layout, releases, withheld) else panic("a copy was refused")
    turned_marks = marks_within(0, turned, releases, withheld) else panic("a copy was refused")
    for at in positions(original.cells) {
      is_shown = original.cells[at.row][at.column] is not none
      expect (marks[at.row][at.column] is :shown) == is_shown
      expect (turned_marks[at.column][at.row] is :shown) == is_shown
    }
  }
}

test "with no search at all, a table of totals that are shown passes, even in older data" {
  var rng = random.new(u64(each(0..6))), tried = 0
  releases = older_releases(List.filled_by(6, _ => coarse_table(edit rng)))
  for original in releases {
    if original.cells.any(row => row[row.size - 1] is none) { continue }
    layout = original.layout
    totals = layout.edited(:merge(layout.columns.labels)) catch :merge { layout }
    marks = marks_within(0, totals, releases) else panic("public totals were refused")
    expect marks.all(row => row.all(mark => mark is :shown))
    tried += 1
  }

  expect tried > 0
}

test "a copy gets the same marks and reasons that a search gives it" {
  set_time_limit(120s)
  var rng = random.new(u64(each(0..4)))
  (releases, withheld) = some_history(6, edit rng)
  older = releases.map(original => unvetted(original))
  for original in releases {
    expect Review(original.layout, releases, [], withheld).marks
      == Review(original.layout, older, [], withheld).marks
  }
}

test "a copy of an unvetted release isn't taken for safe without a search" {
  expect marks_within(0, travel(), [unvetted(release_all([travel()])[0])]) is none
}

test "with no search, a copy can keep what's shown, and any other instruction is a conflict" {
  releases = release_all([travel()])
  harmless = instruction(travel(), :keep, "Ashford/car")
  expect marks_within(0, travel(), releases, [], [harmless]) == Review(travel(), releases).marks

  given = instruction(travel(), each(Kind.all), "Caldmoor/cycle")
  expect marks_within(0, travel(), releases, [], [harmless, given]) fails Conflict { at: given.at }
}

// ## After unvetted releases

fn expect_open_after(lines: [Str]) {
  earlier = older_releases(lines.map(line => layout_of("clinics {line}")))
  expect Review(everyone(), earlier).release().cells == [[2018, 2018], [2018, 2018]]
}

test "a dataset stays open when unvetted releases have given many of its counts away" {
  set_time_limit(120s)
  expect_open_after([
    "condition region Ashford+Fernvale Caldmoor+Dunmere asthma+diabetes+heart+epilepsy arthritis+cancer",
    "condition region Ashford+Brightwater+Dunmere+Fernvale Caldmoor+Holm+Skerry heart+cancer",
    "condition region Ashford+Skerry Brightwater+Caldmoor asthma+diabetes+heart+arthritis+cancer",
    "condition region Ashford+Fernvale Caldmoor+Dunmere+Holm+Skerry asthma+diabetes+arthritis+cancer heart+epilepsy",
    "condition region Ashford+Caldmoor+Dunmere+Skerry Brightwater+Fernvale asthma+heart+cancer diabetes+arthritis",
    "region condition Ashford+Brightwater+Holm Caldmoor+Fernvale asthma+diabetes+heart+epilepsy arthritis+cancer",
    "region condition Ashford+Holm+Skerry asthma+heart+arthritis+epilepsy diabetes+cancer",
    "condition region Ashford+Dunmere+Holm+Skerry Brightwater+Caldmoor+Fernvale asthma+diabetes+arthritis+cancer+epilepsy",
    "condition region Ashford+Holm+Skerry Brightwater+Caldmoor+Dunmere asthma+epilepsy diabetes+heart+cancer",
    "region condition Ashford+Brightwater+Dunmere+Holm asthma+diabetes+heart+arthritis+epilepsy",
    "condition region Brightwater+Fernvale Caldmoor+Holm+Skerry asthma+heart+arthritis+cancer+epilepsy",
    "region condition Ashford+Caldmoor+Dunmere+Fernvale+Holm Brightwater+Skerry diabetes+heart+arthritis cancer+epilepsy",
    "condition region Brightwater+Holm+Skerry Dunmere+Fernvale asthma+cancer diabetes+epilepsy heart+arthritis",
    "region condition Ashford+Brightwater+Caldmoor+Dunmere+Holm heart+arthritis+epilepsy",
    "condition region Ashford+Caldmoor+Fernvale+Skerry Brightwater+Dunmere asthma+diabetes+heart+arthritis+cancer",
    "visits region Brightwater+Dunmere+Fernvale Caldmoor+Holm once+twice+quarterly+monthly",
  ])
}

test "a dataset stays open when other counts fit its releases easily, but only in fractions" {
  set_time_limit(120s)
  expect_open_after([
    "region condition Ashford+Caldmoor+Dunmere+Fernvale asthma+diabetes+epilepsy heart+cancer",
    "condition region Ashford+Brightwater+Fernvale asthma+diabetes+heart+arthritis cancer+epilepsy",
    "region condition Brightwater+Caldmoor Dunmere+Fernvale Holm+Skerry asthma+arthritis+epilepsy diabetes+heart",
    "region condition Brightwater+Caldmoor+Skerry asthma+heart+cancer+epilepsy diabetes+arthritis",
    "region condition Ashford+Brightwater Dunmere+Fernvale asthma+diabetes+cancer+epilepsy heart+arthritis",
  ])
}

// Few histories use up a review's effort, so this allows a tenth of it, to notice a wasteful
// search.
test "unvetted releases leave most of a review's effort for the new table" {
  set_time_limit(120s)
  var rng = random.new(u64(each(0..40)))
  earlier = older_releases(List.filled_by(25, _ => coarse_table(edit rng)))
  var someone = Sleuth(clues.case_for(everyone(), earlier), steps: 100_000_000)
  expect someone.protect_earlier() succeeds
  expect someone.protect_unmerged(steps: 100_000_000) succeeds
}
