// The warnings that a waiting review would give away what another table withholds.
import random
import tasks
import server/scenarios
import ../datasets { Dataset }
import ../helpers { people_under, Snooper }
import ../main {
  expect_alike_to_public, make_travel, publish, restart, review_number, run_all, send, with_server,
}

with scenarios

const nothing_hidden = "hidden: 0 [small] and 0 (extra)"

fn warning(cell: Str, table: Str) -> Text {
  "warning: this gives away {cell}, which {table} withholds"
}

fn make_travel_and_shifts() {
  make_travel()
  run_all(["NEW shifts commuting region shift"])
}

test "a waiting review warns that it shows a count which another table is to withhold" {
  with_server(() => {
    make_travel_and_shifts()
    run_all(["WITHHOLD travel Dunmere Total"])
    sheet = send("ann", "REVIEW shifts")
    expect review_number(sheet) == "1"
    expect sheet.ends_with("\n{nothing_hidden}\n{warning("Dunmere/Total", "travel")}")
    expect send("bo", "DRAFT shifts") == sheet
    restart()
    expect send("later", "DRAFT shifts") == sheet

    for request in [
      "WITHHOLD shifts Dunmere Total",
      "REVIEW shifts",
      "APPROVE shifts 2",
      "REVIEW travel",
    ] {
      reply = send("later", request)
      expect reply.starts_with("OK ") and not reply.contains("warning")
    }
  })
}

test "warnings follow the instructions as they are now, a table at a time, and change no review" {
  with_server(() => {
    make_travel_and_shifts()
    run_all(["REVIEW shifts", "WITHHOLD travel Dunmere car"])
    expect send("ann", "DRAFT shifts").ends_with(nothing_hidden)

    run_all(["WITHHOLD travel Holm Total", "NEW modes commuting mode region"])
    run_all(["WITHHOLD modes Total Fernvale", "WITHHOLD modes Total Caldmoor"])
    first = "{nothing_hidden}\n{warning("Total/Caldmoor", "modes")}"
    for verb in ["DRAFT", "REVIEW"] {
      sheet = send("ann", "{verb} shifts")
      expect review_number(sheet) == "1"
      expect sheet.ends_with("{first}\n{warning("Holm+Skerry/Total", "travel")}")
    }

    run_all(["CLEAR travel Holm Total"])
    expect send("ann", "DRAFT shifts").ends_with(first)
  })
}

test "a void review has no warning, and a new one's follows the other table's labels" {
  with_server(() => {
    make_travel_and_shifts()
    run_all(["WITHHOLD travel Dunmere Total", "REVIEW shifts", "NEW modes commuting mode shift"])
    _ = publish("modes")
    voided = send("ann", "DRAFT shifts")
    expect voided.contains("(needs review)") and not voided.contains("warning")

    sheet = send("ann", "REVIEW shifts")
    expect review_number(sheet) == "3" and sheet.ends_with(warning("Dunmere/Total", "travel"))

    run_all(["PICK travel mode region"])
    later = send("ann", "DRAFT shifts")
    expect review_number(later) == "3" and later.ends_with(warning("Total/Dunmere", "travel"))
  })
}

test "a warning doesn't stop an approval or reach the public, and ends once the count is public" {
  with_server(() => {
    make_travel_and_shifts()
    run_all(["WITHHOLD travel Dunmere Total", "REVIEW shifts"])
    expect send("ann", "APPROVE shifts 1") == "OK 1\nreleased shifts edition 1"
    expect send("ann", "DRAFT shifts").ends_with(nothing_hidden)

    run_all(["NEW again commuting region shift"])
    expect send("ann", "REVIEW again").ends_with(nothing_hidden)
    expect publish("again").contains("\nDunmere,27,124,96,247\n")
    expect_alike_to_public("shifts", "again")
  })
}

test "a warning allows for empty combinations, and comes between the reasons and the instructions" {
  with_server(() => {
    // Ashford has no ferry, so its cycle+ferry is its cycle.
    make_travel()
    run_all(["WITHHOLD travel Ashford cycle", "NEW t commuting region mode", "MERGE t cycle ferry"])
    run_all(["KEEP t Total Total", "NEW homes housing region age", "WITHHOLD homes Total Total"])
    lines = send("ann", "REVIEW t").lines().map(line => copy line)
    [reason, warned, instructed] = lines.last_items(3) else panic("the review was refused")
    expect reason.contains(" protects ") and instructed == "keep: Total/Total"
    expect warned == warning("Ashford/cycle", "travel")
  })
}

test "a worksheet warns of an instruction that was confirmed while its review was being made" {
  with_server(() => {
    make_travel_and_shifts()
    simulate(only: [], () => {
      (sheet, seen_after) = tasks.all(
        () => send("ann", "REVIEW shifts"),
        () => {
          send("bo", "WITHHOLD travel Dunmere Total\nDRAFT shifts") + send("bo", "")
        },
      )

      expected = warning("Dunmere/Total", "travel")
      expect seen_after.contains("withhold: Dunmere/Total") and seen_after.contains("shifts: ")
      later = if seen_after.contains("awaits approval") { seen_after } else { sheet }
      expect later.ends_with(expected)
    })
  })
}

// ## Against a model

// Each cell of a worksheet's grid, as its row's label, its column's and what's printed there.
fn grid_of(sheet: Str) -> List<(Text, Text, Text)> {
  lines = sheet.lines()[2..].map(line => line.words().map(word => copy word))
  var cells = List<(Text, Text, Text)>()
  for row in lines[1..] {
    for at in 1..row.size { cells.push((row[0], lines[0][at], row[at])) }
    if row[0] == "Total" { break }
  }

  cells
}

fn see_shown(edit snooper: Snooper, sheet: Str) {
  for (row, column, printed) in grid_of(sheet) {
    if printed.to_int() is not none { snooper.see(people_under(:commuting, row, column)) }
  }
}

// The warnings that a table's worksheet should have, going only by the desk's replies. `before` has
// seen every release.
fn expected_warnings(name: Str, sheet: Str, before: Snooper) -> List<Text> {
  if not sheet.contains("awaits approval") { return [] }
  var after = copy before, expected = List<Text>()
  see_shown(edit after, sheet)
  for listed in send("ann", "TABLES").lines()[1..] {
    other = listed.cut(' ').0
    if other == name { continue }
    for line in send("ann", "DRAFT {other}").lines() {
      cell = line.strip_prefix("withhold: ") else continue
      labels = cell.split('/').list()
      people = people_under(:commuting, labels[0], labels[1])
      if before.knows(people) or not after.knows(people) { continue }
      expected.push(warning(cell, other))
      break
    }
  }

  expected
}

fn make_any_table(name: Str, edit rng: random.Rng) {
  var dimensions = copy Dataset.commuting.dimensions()
  rng.shuffle(edit dimensions)
  run_all(["NEW {name} commuting {dimensions[0].name} {dimensions[1].name}"])
  for _ in 0..rng.below(3) {
    var names = copy dimensions[rng.below(2)].categories
    rng.shuffle(edit names)
    _ = send("ann", "MERGE {name} {names[0]} {names[1]}")
  }
}

test "whatever is instructed and released, a worksheet warns of just what it would give away" {
  set_time_limit(120s)
  var rng = random.new(u64(each(0..10)))
  with_server(() => {
    names = ["m", "b", "z", "10", "9", "a-1"]
    for name in names { make_any_table(name, edit rng) }

    var public = Snooper {}, warnings = 0
    for step in 0..60 {
      name = names[rng.below(names.size)]
      cells = grid_of(send("ann", "DRAFT {name}"))
      (row, column, _) = cells[rng.below(cells.size)]
      request: Text = match rng.below(8) {
        0..=2 => "WITHHOLD {name} {row} {column}"
        3 => "KEEP {name} {row} {column}"
        4..=5 => "REVIEW {name}"
        else => "DRAFT {name}"
      }

      sheet = send("ann", request)
      expected = expected_warnings(name, sheet, public)
      expect sheet.lines().filter(line => line.starts_with("warning")).join("\n")
        == expected.join("\n")
      warnings += expected.size

      // Releases come late, since a few of them leave little to give away.
      if step >= 30 and rng.below(4) == 0 and review_number(sheet) is some(number) {
        run_all(["APPROVE {name} {number}"])
        see_shown(edit public, sheet)
      }
    }

    expect warnings > 0
  })
}
