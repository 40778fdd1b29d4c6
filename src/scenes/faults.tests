// What survives a power cut, a failing disk or a lost connection.
import server/scenarios { set_disk_fault, wait }
import ../main { log_in, publish, restart, run_all, send, status, with_server }

with scenarios

fn status_under_faults(request: Str) -> Text {
  reply = simulate(() => status("ann", request))
  wait(1m)  // If the connection was cut, the change may still be on its way to a slow disk.
  reply
}

test "a release and a waiting review survive a power failure" {
  with_server(() => {
    run_all(["NEW travel commuting region mode"])
    _ = publish("travel")
    run_all(["MERGE travel car bus", "REVIEW travel"])
    (published, draft) = (send("visitor", "SHOW travel"), send("ann", "DRAFT travel"))

    restart("bo")
    expect send("newcomer", "SHOW travel") == published
    expect send("later", "DRAFT travel") == draft
    expect status("later", "APPROVE travel 2") == "OK"
  })
}

test "an approval that can't be saved releases nothing, and can be tried again" {
  with_server(() => {
    run_all(["NEW travel commuting region mode", "REVIEW travel"])
    set_disk_fault(:full)
    expect status("ann", "APPROVE travel 1") == "down"
    expect send("visitor", "RELEASES") == "OK 0"

    set_disk_fault(:ok)
    expect send("ann", "APPROVE travel 1") == "OK 1\nreleased travel edition 1"
  })
}

test "whatever fails, an approval happens whole or not at all, and a confirmed one is kept" {
  with_server(() => {
    run_all(["NEW shifts commuting mode shift", "REVIEW shifts"])
    reply = status_under_faults("APPROVE shifts 1")

    log_in("later", "ann")
    outcome = (status("visitor", "SHOW shifts"), status("later", "APPROVE shifts 1"))
    expect outcome == ("OK", "released") or (outcome == ("unreleased", "OK") and reply != "OK")
  })
}

test "whatever fails, an edit is never kept without voiding the review" {
  with_server(() => {
    run_all(["NEW shifts commuting mode shift", "REVIEW shifts"])
    reply = status_under_faults("MERGE shifts car bus")

    log_in("later", "ann")
    is_edited = send("later", "DRAFT shifts").contains("car+bus")
    expect is_edited or reply != "OK"
    expect status("later", "APPROVE shifts 1") == if is_edited { "unreviewed" } else { "OK" }
  })
}
