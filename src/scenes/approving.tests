// Which reviews can be approved.
import tasks
import server/scenarios
import ../main { restart, review_number, run_all, send, status, with_server }

with scenarios

test "only a table's latest review can be approved, and any edit requires another" {
  with_server(() => {
    run_all(["NEW travel commuting region mode", "MERGE travel car bus"])
    expect status("ann", "APPROVE travel 1") == "unreviewed"
    expect status("ann", "REVIEW travel") == "OK"
    change = each("MERGE travel walk cycle", "SPLIT travel car", "PICK travel region mode")
    expect status("bo", change) == "OK"
    expect status("ann", "APPROVE travel 1") == "unreviewed"
    expect status("bo", "REVIEW travel") == "OK"
    expect status("ann", "APPROVE travel 1") == "stale"
    expect status("ann", "APPROVE travel two") == "usage"

    expect status("bo", "MERGE travel car car") == "merge"  // This isn't an edit.
    expect send("ann", "APPROVE travel 2") == "OK 1\nreleased travel edition 1"
    expect status("ann", "APPROVE travel 2") == "released"
    expect status("ann", "REVIEW travel") == "released"
    expect send("bo", "TABLES").ends_with("edition 1, approved by ann")
  })
}

test "when two statisticians approve at once, there's one release" {
  with_server(() => {
    run_all(["NEW travel commuting region mode", "REVIEW travel"])
    simulate(only: [], () => {
      replies = tasks.map(["ann", "bo"], name => status(name, "APPROVE travel 1"))
      expect replies.sorted() == ["OK", "released"]
    })
  })
}

// ## Reviews that a release overtakes

fn expect_only_b_needs_review(connection: Str, plain_b: Str) {
  expect send(connection, "TABLES") == """
    OK 3
    a  housing, region by age     edition 1, approved by ann
    b  housing, region by tenure  needs review
    c  commuting, region by mode  review 3 awaits approval
    """
  expect send(connection, "DRAFT b") == plain_b
  expect status(connection, "APPROVE b 2") == "overtaken"
}

test "a table whose review has been overtaken is shown as needing review" {
  with_server(() => {
    plain_b = send("ann", "NEW b housing region tenure")
    expect plain_b.contains("\nb: housing, region by tenure (needs review)\n")
    expect not plain_b.contains("hidden:")
    run_all(["NEW a housing region age", "NEW c commuting region mode"])
    run_all(["REVIEW a", "REVIEW b", "REVIEW c", "APPROVE a 1"])
    expect_only_b_needs_review("ann", plain_b)

    restart("bo")
    expect_only_b_needs_review("later", plain_b)
    expect review_number(send("later", "REVIEW b")) == "4"
  })
}

test "when two tables from one dataset are approved at once, one needs another review" {
  with_server(() => {
    run_all([
      "NEW ann commuting region mode",
      "NEW bo commuting region shift",
      "NEW cy housing age tenure",
      "REVIEW ann",
      "REVIEW bo",
      "REVIEW cy",
    ])
    simulate(only: [], () => {
      replies = tasks.map(
        [("ann", 1), ("bo", 2)],
        ((name, review)) => status(name, "APPROVE {name} {review}"),
      )
      expect replies.sorted() == ["OK", "overtaken"]

      late = if replies[0] == "OK" { "bo" } else { "ann" }
      run_all(["REVIEW {late}", "APPROVE {late} 4", "APPROVE cy 3"])
    })
  })
}
