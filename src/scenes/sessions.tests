// Beginning and ending a session, and signing in.
import server/scenarios { checkpoint, send_sigterm, set_disk_fault, write_bytes }
import ../main { greeting, log_in, run_all, send, status, with_server, with_tokens }

with scenarios

test "a session begins with a greeting, skips blank lines and ends at QUIT" {
  with_server(() => {
    reply = write_bytes("visitor", "\r\nquit\r\nHELP\r\n", 1s)
    expect reply.bytes() == "{greeting}OK 0\n"
    expect reply.is_closed()
  })
}

test "a line that isn't a command closes a stranger's connection, but not a statistician's" {
  with_server(() => {
    reply = write_bytes("stranger", "HELLO\nHELP\n", 1s)
    expect reply.bytes() == "{greeting}ERR unknown there's no such command; try HELP\n"
    expect reply.is_closed()
    expect status("ann", "HELLO") == "unknown"
    expect status("ann", "HELP") == "OK"
    expect status("talker", "x".repeat(1_025)) == "long"
  })
}

test "a line that isn't UTF-8 is an unknown command" {
  line = concat(["SHOW ", [0xFF], "\n"])
  with_server(() => {
    caller = each("ann", "visitor")
    reply = write_bytes(caller, line, 1s)
    expect reply.bytes().ends_with("ERR unknown there's no such command; try HELP\n")
    expect reply.is_closed() == (caller == "visitor")
    expect status("ann", "TABLES") == "OK"
  })
}

test "a reply doesn't wait for the commands that were sent after it" {
  with_server(() => {
    run_all(["NEW shifts commuting mode shift", "REVIEW shifts"])
    set_disk_fault(:slow(2s))
    expect send("ann", "APPROVE shifts 1\nMERGE shifts car bus")
      == "OK 1\nreleased shifts edition 1"
  })
}

test "a shutdown doesn't wait for an idle client" {
  with_server(() => {
    expect status("visitor", "HELP") == "OK"
    since = checkpoint()
    send_sigterm()
    expect since.exit_codes() == [0]
    elapsed_ms = checkpoint().at - since.at
    expect elapsed_ms < 1000
  })
}

// ## Signing in

test "only a session that's signed in may do a statistician's work" {
  with_server(() => {
    run_all(["NEW travel commuting region mode", "REVIEW travel"])
    for request in [
      "DATASETS",
      "TABLES",
      "NEW homes housing region age",
      "DRAFT travel",
      "DRAFT nothing",
      "PICK travel mode shift",
      "MERGE travel car bus",
      "SPLIT travel car",
      "KEEP travel Holm car",
      "WITHHOLD travel Holm car",
      "CLEAR travel Holm car",
      "REVIEW travel",
      "APPROVE travel 1",
    ] {
      expect status("visitor", request) == "denied"
    }

    expect status("ann", "LOGOUT") == "OK"
    expect status("ann", "NEW homes housing region age") == "denied"
    expect status("bo", "NEW homes housing region age") == "OK"
  })
}

test "a LOGIN with no token changes nothing, and one with another's token signs in as them" {
  with_server(() => {
    expect status("ann", "LOGIN") == "usage"
    run_all(["NEW shifts commuting region shift", "REVIEW shifts"])
    log_in("ann", "bo")
    run_all(["APPROVE shifts 1"])
    expect send("ann", "TABLES")
      == "OK 1\nshifts  commuting, region by shift  edition 1, approved by bo"
  })
}

test "a wrong token closes the connection, even one that was signed in" {
  with_server(() => {
    reply = write_bytes(each("visitor", "ann"), "LOGIN guess\nNEW homes housing region age\n", 1s)
    expect reply.bytes().ends_with("ERR token that token isn't valid\n")
    expect reply.is_closed()
  })
}

test "a token may have spaces, and a wrong one that does is like any other" {
  with_tokens("cy:four words and spaces", () => {
    expect send("cy", "LOGIN four words and spaces") == "OK 1\nsigned in as cy"
    reply = write_bytes("cy", "LOGIN four words\nTABLES\n", 1s)
    expect reply.bytes() == "ERR token that token isn't valid\n"
    expect reply.is_closed()
  })
}
