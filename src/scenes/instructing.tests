// KEEP, WITHHOLD and CLEAR.
import tasks
import server/scenarios
import ../main {
  expect_alike_to_public, make_travel, publish, restart, review_number, run_all, send, status,
  with_server,
}

with scenarios

fn instructed(cell: Str) -> Text {
  "ERR instructed the instruction for {cell} would be lost; CLEAR it first"
}

fn conflict(cell: Str) -> Text {
  "ERR conflict the instruction for {cell} can't be followed safely"
}

test "a kept cell is published, and another is hidden in its place" {
  with_server(() => {
    make_travel()
    sheet = send("ann", "KEEP travel Holm ferry")
    expect sheet.contains("(needs review)\n") and sheet.ends_with("3167\nkeep: Holm+Skerry/ferry")
    expect publish("travel") == """
      OK 8
      region,car,bus,walk,cycle,ferry,Total
      Ashford,745,444,250,99,0,1538
      Brightwater,354,143,144,65,20,726
      Caldmoor,172,145,85,x,x,432
      Dunmere,134,46,46,x,x,247
      Fernvale,46,31,x,11,x,111
      Holm+Skerry,35,25,x,x,37,113
      Total,1486,834,556,219,72,3167
      """
    expect send("bo", "DRAFT travel").ends_with("\nkeep: Holm+Skerry/ferry")
  })
}

test "an instruction is an edit, and one that's rejected voids nothing" {
  with_server(() => {
    make_travel()
    reviewed = send("ann", "REVIEW travel")
    for (request, word) in [
      ("KEEP travel Caldmoor ferry", "fixed"),
      ("KEEP travel Ashford ferry", "fixed"),
      ("WITHHOLD travel Ashford ferry", "fixed"),
      ("WITHHOLD travel Fernvale ferry", "fixed"),
      ("KEEP travel ferry Holm", "category"),
      ("KEEP travel total car", "category"),
      ("WITHHOLD travel Total Holm", "category"),
      ("CLEAR travel Holm early", "category"),
      ("CLEAR travel Ashford car", "uninstructed"),
      ("CLEAR travel Caldmoor ferry", "uninstructed"),
      ("KEEP nothing Holm ferry", "missing"),
    ] {
      expect status("ann", request) == word
      expect status("visitor", request) == "denied"
    }

    for verb in ["KEEP", "WITHHOLD", "CLEAR"] {
      expect status("ann", "{verb} travel Holm") == "usage"
      expect send("ann", "HELP").contains("\n{verb} table row column ")
    }

    expect send("ann", "DRAFT travel") == reviewed
    run_all(["KEEP travel Ashford car"])
    expect status("ann", "APPROVE travel 1") == "unreviewed"
    run_all(["REVIEW travel", "{each("KEEP", "WITHHOLD", "CLEAR")} travel Ashford car"])
    expect status("ann", "APPROVE travel 2") == "unreviewed"
  })
}

test "an instruction stays with its cell, and an edit that would lose it is refused" {
  with_server(() => {
    make_travel()
    run_all(["WITHHOLD travel Holm ferry", "KEEP travel Skerry ferry"])
    sheet = send("ann", "KEEP travel Fernvale Total")
    expect sheet.ends_with("3167\nkeep: Fernvale/Total\nkeep: Holm+Skerry/ferry")
    for request in ["MERGE travel cycle ferry", "PICK travel region shift", "SPLIT travel Holm"] {
      expect send("ann", request) == instructed("Holm+Skerry/ferry")
    }

    expect send("ann", "PICK travel shift mode") == instructed("Fernvale/Total")
    expect send("ann", "DRAFT travel") == sheet

    run_all(["MERGE travel walk cycle"])
    turned = send("ann", "PICK travel mode region")
    expect turned.ends_with("3167\nkeep: ferry/Holm+Skerry\nkeep: Total/Fernvale")
    restart()
    expect send("later", "DRAFT travel") == turned

    expect status("later", "CLEAR travel ferry Holm+Skerry") == "OK"
    expect send("later", "PICK travel region shift").ends_with("3167\nkeep: Fernvale/Total")
  })
}

test "an instruction can't undo what an earlier release hid or showed" {
  with_server(() => {
    make_travel()
    first = publish("travel")
    expect first.count("x") == 6
    run_all(["KEEP travel Holm ferry"])
    expect send("ann", "REVIEW travel") == conflict("Holm+Skerry/ferry")
    run_all(["NEW shifts commuting region shift", "WITHHOLD shifts Fernvale Total"])
    expect send("ann", "REVIEW shifts") == conflict("Fernvale/Total")
    expect send("visitor", "DOWNLOAD travel 1") == first
  })
}

test "a copy with its rows and columns swapped has its own reasons, and can't keep what's hidden" {
  with_server(() => {
    make_travel()
    _ = publish("travel")
    run_all(["NEW modes commuting mode region", "MERGE modes Holm Skerry"])
    ending = """
      hidden: 3 [small] and 3 (extra)
        cycle/Caldmoor protects ferry/Caldmoor
        cycle/Fernvale protects ferry/Fernvale
        ferry/Holm+Skerry protects cycle/Holm+Skerry
      """
    expect send("ann", "REVIEW modes").ends_with(ending)

    run_all(["KEEP modes ferry Holm"])
    expect send("ann", "REVIEW modes") == conflict("ferry/Holm+Skerry")
  })
}

test "an extra cell of a release can be withheld from its next edition" {
  with_server(() => {
    make_travel()
    _ = publish("travel")
    run_all(["WITHHOLD travel Caldmoor cycle"])
    sheet = send("ann", "REVIEW travel")
    ending = """
      hidden: 3 [small], 1 \{withheld} and 2 (extra)
        Fernvale/cycle protects Fernvale/ferry
        Holm+Skerry/ferry protects Caldmoor/ferry
      withhold: Caldmoor/cycle
      """
    expect sheet.contains(" \{29} ") and sheet.ends_with(ending)
  })
}

test "kept cells that would give small counts away are a conflict, which changes nothing" {
  with_server(() => {
    make_travel()
    for row in ["Brightwater", "Dunmere", "Holm+Skerry", "Total"] {
      run_all(["KEEP travel {row} ferry"])
    }

    before = send("ann", "DRAFT travel")
    expect send("ann", "REVIEW travel") == conflict("Total/ferry")
    expect send("ann", "DRAFT travel") == before

    run_all(["CLEAR travel Total ferry"])
    sheet = send("ann", "REVIEW travel")
    expect review_number(sheet) == "1"
    expect sheet.lines()[2..10].map(line => line.words().list()[5]).join(" ")
      == "ferry 0 20 [1] 10 [4] 37 (72)"
  })
}

test "a withheld cell is marked for statisticians, and is an x like any other to the public" {
  with_server(() => {
    run_all(["NEW homes housing region tenure", "WITHHOLD homes Skerry social"])
    expect send("ann", "REVIEW homes") == """
      OK 15
      homes: housing, region by tenure (review 1 awaits approval)
      region       owned  rented  social  other  Total
      Ashford        506     329     215     76   1126
      Brightwater    412     198     135     42    787
      Caldmoor       124      79      58     21    282
      Dunmere         98      61      35     12    206
      Fernvale        45      26      18      6     95
      Holm            15    (15)     (9)      0     39
      Skerry          10     (7)     \{5}      0     22
      Total         1210     715     475    157   2557
      hidden: 0 [small], 1 \{withheld} and 3 (extra)
        Holm/rented protects Skerry/social
        Holm/social protects Skerry/social
        Skerry/rented protects Skerry/social
      withhold: Skerry/social
      """
    expect publish("homes")
      .ends_with("\nHolm,15,x,x,0,39\nSkerry,10,x,x,0,22\nTotal,1210,715,475,157,2557")

    // This one hides the same cells, with no instruction or another.
    run_all([
      "NEW again housing region tenure",
      each("DRAFT again", "KEEP again Holm owned", "WITHHOLD again Holm rented"),
    ])
    _ = publish("again")
    expect_alike_to_public("homes", "again")
  })
}

test "once a released cell's instruction is cleared, the next edition still hides the same cells" {
  with_server(() => {
    run_all(["NEW homes housing region tenure", "WITHHOLD homes Skerry social"])
    first = publish("homes")
    run_all(["CLEAR homes Skerry social"])
    ending = """
      hidden: 0 [small] and 4 (extra)
        Holm/rented protects a count that earlier releases don't show
        Holm/social protects a count that earlier releases don't show
        Skerry/rented protects a count that earlier releases don't show
        Skerry/social protects a count that earlier releases don't show
      """
    expect send("ann", "REVIEW homes").ends_with(ending)
    expect publish("homes") == first and send("visitor", "DOWNLOAD homes 2") == first
  })
}

test "a withheld count stays protected after it's cleared, a restart and another edition" {
  with_server(() => {
    run_all(["NEW lungs clinics region condition", "MERGE lungs asthma cancer"])
    run_all(["WITHHOLD lungs Holm cancer"])
    _ = publish("lungs")
    expect send("ann", "SPLIT lungs cancer") == instructed("Holm/asthma+cancer")
    run_all(["CLEAR lungs Holm asthma+cancer"])

    restart()
    expect status("later", "SPLIT lungs cancer") == "OK"
    expect send("later", "REVIEW lungs")
      .contains("\n  Holm/asthma protects a count that earlier releases don't show")
    expect send("later", "APPROVE lungs 2") == "OK 1\nreleased lungs edition 2"
    expect send("later", "DOWNLOAD lungs").contains("\nHolm,x,")
  })
}

test "an instruction affects no other table until it's released, and outlasts a void review" {
  with_server(() => {
    run_all(["NEW one housing region tenure", "NEW two housing region tenure"])
    sheet = send("ann", "WITHHOLD one Skerry social")
    run_all(["REVIEW one"])
    expect not publish("two").has('x')
    expect send("ann", "DRAFT one") == sheet
    expect status("ann", "APPROVE one 1") == "overtaken"
    expect send("ann", "REVIEW one") == conflict("Skerry/social")
  })
}

test "a table that's refused without its instructions gets the same refusal with them" {
  with_server(() => {
    run_all(["NEW care clinics region condition", "MERGE care cancer epilepsy"])
    _ = publish("care")
    run_all(["SPLIT care cancer"])
    refusal = send("ann", "REVIEW care")
    run_all(["{each("KEEP", "WITHHOLD")} care Ashford asthma"])
    expect refusal.starts_with("ERR exposed ") and send("ann", "REVIEW care") == refusal
  })
}

test "a review that overlaps an instruction neither loses it nor ignores it" {
  with_server(() => {
    make_travel()
    simulate(only: [], () => {
      _ = tasks.all(
        () => send("ann", "REVIEW travel"),
        () => send("bo", "WITHHOLD travel Holm car"),
      )
      draft = send("bo", "DRAFT travel")
      expect draft.ends_with("\nwithhold: Holm+Skerry/car")
      expect draft.contains("awaits approval") == draft.contains("\{35}")
    })
  })
}
