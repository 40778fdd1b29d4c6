// What a review hides, and when it's refused.
import tasks
import server/scenarios
import ../main { make_travel, publish, run_all, send, status, with_server }

with scenarios

test "a review shows the small counts, and the reason for each extra cell" {
  with_server(() => {
    expect status("ann", "NEW travel commuting region mode") == "OK"
    reviewed = send("ann", "REVIEW travel")
    expect reviewed == """
      OK 15
      travel: commuting, region by mode (review 1 awaits approval)
      region        car  bus  walk  cycle  ferry  Total
      Ashford       745  444   250     99      0   1538
      Brightwater   354  143   144     65     20    726
      Caldmoor      172  145    85   (29)    [1]    432
      Dunmere       134   46    46     11     10    247
      Fernvale       46   31    19   (11)    [4]    111
      Holm           26   20   (8)    [3]     20     77
      Skerry          9    5   [4]    [1]   (17)     36
      Total        1486  834   556    219     72   3167
      hidden: 5 [small] and 4 (extra)
        Caldmoor/cycle protects Caldmoor/ferry
        Fernvale/cycle protects Fernvale/ferry
        Holm/walk protects Holm/cycle
        Skerry/ferry protects Caldmoor/ferry
      """
    expect send("bo", "DRAFT travel") == reviewed
    expect send("bo", "REVIEW travel") == reviewed

    expect send("bo", "MERGE travel walk cycle").contains("(needs review)")
    expect send("bo", "REVIEW travel").contains("(review 2 awaits approval)")
  })
}

test "README.md's example, a first release, hides just six cells" {
  with_server(() => {
    make_travel()
    expect publish("travel") == """
      OK 8
      region,car,bus,walk,cycle,ferry,Total
      Ashford,745,444,250,99,0,1538
      Brightwater,354,143,144,65,20,726
      Caldmoor,172,145,85,x,x,432
      Dunmere,134,46,46,11,10,247
      Fernvale,46,31,19,x,x,111
      Holm+Skerry,35,25,12,x,x,113
      Total,1486,834,556,219,72,3167
      """
  })
}

test "a review that overlaps an edit never outlives it" {
  with_server(() => {
    expect status("ann", "NEW travel commuting region mode") == "OK"
    simulate(only: [], () => {
      (review, _) =
        tasks.all(() => send("ann", "REVIEW travel"), () => send("bo", "MERGE travel walk cycle"))
      draft = send("bo", "DRAFT travel")
      expect draft.contains("walk+cycle")
      expect draft.contains("awaits approval") == review.contains("walk+cycle")
    })
  })
}

// ## After other releases

test "a second edition hides more if two hidden cells would have to be 1 each" {
  with_server(() => {
    run_all(["NEW t clinics region condition", "MERGE t diabetes epilepsy"])
    _ = publish("t")
    run_all(["SPLIT t diabetes"])
    expect send("ann", "REVIEW t").contains("\n  Holm/diabetes protects ")
    expect publish("t").contains("\nHolm,x,x,")
  })
}

test "a second edition hides more if two hidden cells would have to add up to 5" {
  with_server(() => {
    run_all(["NEW t commuting region mode", "MERGE t bus walk cycle"])
    expect publish("t").contains("\nSkerry,x,10,x,36\n")
    run_all(["SPLIT t bus"])
    expect publish("t").contains("\nSkerry,x,x,x,x,x,36\n")
  })
}

test "a review hides more if a count that was merged away would have to be small" {
  with_server(() => {
    for name in ["one", "two", "three"] { run_all(["NEW {name} clinics region condition"]) }
    run_all(["MERGE one Dunmere Skerry", "MERGE one asthma epilepsy"])
    expect publish("one").count("x") == 4
    run_all(["MERGE two Dunmere Holm", "MERGE two asthma diabetes heart cancer epilepsy"])
    expect publish("two").count("x") == 7

    run_all(["MERGE three Dunmere Holm", "MERGE three Fernvale Skerry"])
    run_all(["MERGE three arthritis epilepsy"])
    expect send("ann", "REVIEW three").count("protects a count that earlier releases don't show")
      == 8
    expect publish("three")
      .contains("\nDunmere+Holm,79,x,35,x,x,x\nFernvale+Skerry,23,x,17,x,x,x\n")
  })
}

test "a merged edition can follow the detailed one" {
  with_server(() => {
    run_all(["NEW t commuting region mode"])
    _ = publish("t")
    run_all(["MERGE t Caldmoor Fernvale"])
    expect publish("t").contains("\nCaldmoor+Fernvale,218,176,104,x,x,543\n")
  })
}

test "one table under two names has the same download" {
  with_server(() => {
    run_all(["NEW one clinics region condition", "NEW two clinics region condition"])
    expect publish("one") == publish("two")
  })
}

test "a review is refused if earlier releases would give a small count away" {
  with_server(() => {
    run_all(["NEW care clinics region condition", "MERGE care cancer epilepsy"])
    _ = publish("care")
    run_all(["SPLIT care cancer"])
    expect send("ann", "REVIEW care")
      == "ERR exposed earlier releases would give away Holm/cancer; merge it with more"
    expect status("ann", "APPROVE care 2") == "unreviewed"
    run_all(["MERGE care Fernvale Holm Skerry", "REVIEW care"])
  })
}

test "a review is refused if hiding more can't keep a count from being known as small" {
  with_server(() => {
    run_all(["NEW t commuting region mode", "MERGE t Caldmoor Fernvale"])
    expect publish("t").contains("\nCaldmoor+Fernvale,218,176,104,40,5,543\n")
    run_all(["SPLIT t Caldmoor"])
    expect send("ann", "REVIEW t")
      == "ERR exposed earlier releases would give away Caldmoor/ferry; merge it with more"
    expect send("ann", "TABLES").ends_with("needs review")
    expect send("visitor", "RELEASES") == "OK 1\nt  edition 1  commuting, region by mode"

    run_all(["PICK t region shift"])
    expect not publish("t").has('x')
  })
}
