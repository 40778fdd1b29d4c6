// These tests run the real main on a simulated network, disk and clock.
import tasks
import server/scenarios { checkpoint, power_loss, send_sigterm, start, write_bytes }

with scenarios

const greeting = "OK 1\nPublic Table Release Desk. HELP lists the commands.\n"

fn with_server(scenario: fn()) {
  scenarios.run(main, settings: ["--listen", "127.0.0.1:8090"], scenario)
}

// Sends a request on the named connection, which stays open. Returns the reply without a new
// connection's greeting, or "" if there wasn't one.
fn send(connection: Str, request: Str) -> Text {
  text = write_bytes(connection, "{request}\n", 10s).bytes().utf8_lossy()
  text.trim_prefix(greeting).trim_end()
}

// Returns "OK", or the word that follows "ERR".
fn status(connection: Str, request: Str) -> Text {
  match send(connection, request).words().list() {
    ["OK", ..] => "OK"
    ["ERR", word, ..] => word
    else => "no reply"
  }
}

test "a session begins with a greeting, skips blank lines and ends at QUIT" {
  with_server(() => {
    reply = write_bytes("visitor", "\r\nquit\r\nHELP\r\n", 1s)
    expect reply.bytes() == "{greeting}OK 0\n"
    expect reply.is_closed()
  })
}

test "a new table is saved, and a bad one is told why not" {
  with_server(() => {
    expect status("ann", "NEW homes housing region age") == "OK"
    expect status("ann", "NEW flats housing region") == "usage"
    expect status("ann", "NEW Flats housing region age") == "name"
    expect status("ann", "NEW flats farms region age") == "dataset"
    expect status("ann", "NEW flats housing region shift") == "dimension"
    expect status("ann", "NEW flats housing age age") == "same"

    power_loss()
    start([])
    expect status("later", "NEW homes housing region age") == "exists"
  })
}

test "when several statisticians take one name at once, only one gets it" {
  with_server(() => {
    simulate(only: [], () => {
      replies = tasks.map_index(3, i => status("client-{i}", "NEW homes housing region age"))
      expect replies.sorted() == ["OK", "exists", "exists"]
    })
  })
}

test "a line that isn't a command closes the connection, and the lines after it aren't run" {
  with_server(() => {
    reply = write_bytes("stranger", "HELLO\nHELP\n", 1s)
    expect reply.bytes() == "{greeting}ERR unknown there's no such command; try HELP\n"
    expect reply.is_closed()
    expect status("talker", "x".repeat(1_025)) == "long"
  })
}

test "a shutdown doesn't wait for an idle client" {
  with_server(() => {
    expect status("visitor", "HELP") == "OK"
    since = checkpoint()
    send_sigterm()
    expect since.exit_codes() == [0]
    elapsed_ms = checkpoint().at - since.at
    expect elapsed_ms < 1000
  })
}
