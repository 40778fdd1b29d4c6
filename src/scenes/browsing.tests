// What the public sees, and what it can't find out.
import server/scenarios
import ../main { expect_alike_to_public, publish, run_all, send, status, with_server }

with scenarios

fn public_view() -> List<Text> {
  ["RELEASES", "SHOW travel", "DOWNLOAD travel", "SHARES travel", "SHOW travel 2"].map(
    request => send("visitor", request)
  )
}

test "the public browses and downloads a release, in which all hidden cells look alike" {
  with_server(() => {
    run_all(["NEW travel commuting region mode"])
    _ = publish("travel")
    expect send("visitor", "RELEASES") == "OK 1\ntravel  edition 1  commuting, region by mode"
    expect send("visitor", "SHOW travel") == """
      OK 11
      travel: commuting, region by mode (edition 1)
      region        car  bus  walk  cycle  ferry  Total
      Ashford       745  444   250     99      0   1538
      Brightwater   354  143   144     65     20    726
      Caldmoor      172  145    85      x      x    432
      Dunmere       134   46    46     11     10    247
      Fernvale       46   31    19      x      x    111
      Holm           26   20     x      x     20     77
      Skerry          9    5     x      x      x     36
      Total        1486  834   556    219     72   3167
      x = hidden to protect confidentiality
      """
    expect send("visitor", "DOWNLOAD travel") == """
      OK 9
      region,car,bus,walk,cycle,ferry,Total
      Ashford,745,444,250,99,0,1538
      Brightwater,354,143,144,65,20,726
      Caldmoor,172,145,85,x,x,432
      Dunmere,134,46,46,11,10,247
      Fernvale,46,31,19,x,x,111
      Holm,26,20,x,x,20,77
      Skerry,9,5,x,x,x,36
      Total,1486,834,556,219,72,3167
      """
    expect status("visitor", "SHOW travel {each(0, 2, Int.max_value())}") == "unreleased"
    expect status("visitor", "SHOW travel 1 2") == "usage"
  })
}

test "releases are listed by name and then by edition's number, and the latest is shown" {
  with_server(() => {
    for name in ["a-1", "9", "10"] {
      run_all(["NEW {name} commuting region shift"])
      _ = publish(name)
    }

    for _ in 0..10 {
      run_all(["PICK 9 region shift"])
      _ = publish("9")
    }

    listed =
      send("visitor", "RELEASES").lines()[1..].map(line => line.words().list()[..3].join(" "))
    nines = List.filled_by(11, at => "9 edition {at + 1}")
    expect listed.join(", ") == "10 edition 1, {nines.join(", ")}, a-1 edition 1"
    expect send("visitor", "SHOW 9").contains("(edition 11)\n")
  })
}

test "nothing that the public sees changes until an approval, and old editions stay" {
  with_server(() => {
    empty = public_view()
    run_all(["NEW travel commuting region mode", "REVIEW travel"])
    expect public_view() == empty

    run_all(["APPROVE travel 1"])
    first = public_view()
    run_all(["MERGE travel car bus", "REVIEW travel"])
    expect public_view() == first

    expect send("ann", "APPROVE travel 2") == "OK 1\nreleased travel edition 2"
    expect send("visitor", "DOWNLOAD travel").contains("\nAshford,1189,250,99,0,1538\n")
    expect send("visitor", "SHOW travel 1") == first[1]
  })
}

test "a release tells the public nothing of how it was drafted, or who approved it" {
  with_server(() => {
    run_all(["NEW one commuting region mode"])
    _ = publish("one")
    run_all(["NEW two commuting mode shift", "REVIEW two", "MERGE two car bus", "REVIEW two"])
    run_all(["SPLIT two car", "PICK two region mode", "REVIEW two"])
    expect status("bo", "APPROVE two 4") == "OK"

    expect_alike_to_public("one", "two")
  })
}

test "the public can't find out which datasets there are" {
  with_server(() => {
    expect send("visitor", "NEW t prisons a b") == send("visitor", "NEW t clinics a b")
  })
}

test "a statistician's command is denied to the public, whether or not what it names is there" {
  with_server(() => {
    run_all(["NEW travel commuting region mode", "REVIEW travel"])
    table = each("travel", "nothing")
    for word in send("ann", "DATASETS").replace(":", "").words() {
      for request in [
        "NEW {table} {word} region mode",
        "NEW {table} commuting {word} {word}",
        "PICK {table} {word} {word}",
        "MERGE {table} {word} {word}",
        "SPLIT {table} {word}",
        "KEEP {table} {word} Total",
        "WITHHOLD {table} {word} ferry",
        "CLEAR {table} Holm {word}",
      ] {
        expect status("visitor", request) == "denied"
      }
    }
  })
}
