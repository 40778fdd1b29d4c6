// What the tests in scenes/ share. They run the real main on a simulated network, disk and clock.
import server/scenarios { power_loss, start, write_bytes }

// ## Running the desk

pub fn token_of(name: Str) -> Text { "{name}-0123456789abcdef" }

fn settings_with(tokens: Str) -> List<Text> { ["--listen", "127.0.0.1:8090", "TOKENS={tokens}"] }

pub fn with_tokens(tokens: Str, scenario: fn()) {
  settings = settings_with(tokens)
  scenarios.run(main, settings: settings.map(setting => setting[..]), scenario)
}

// The connections "ann" and "bo" begin signed in, and any other is public.
pub fn with_server(scenario: fn()) {
  with_tokens("ann:{token_of("ann")},bo:{token_of("bo")}", () => {
    for name in ["ann", "bo"] { log_in(name, name) }
    scenario()
  })
}

pub const places = 3

pub fn with_few_places(scenario: fn()) {
  settings = settings_with("ann:{token_of("ann")}")
  scenarios.run(small_desk, settings: settings.map(setting => setting[..]), scenario)
}

fn small_desk() -> u8 {
  run_desk(listener.Options { ..talk.options, max_connections: places }) catch _ { return 1 }
  0
}

// Cuts the power, and starts the desk again. Afterward, the connection "later" is signed in.
pub fn restart(statistician: Str = "ann") {
  power_loss()
  start([])
  log_in("later", statistician)
}

// ## Talking to it

pub const greeting = "OK 1\nPublic Table Release Desk. HELP lists the commands.\n"

// Sends a request on the named connection, which stays open. Returns the reply without a new
// connection's greeting, or "" if there wasn't one.
pub fn send(connection: Str, request: Str) -> Text {
  text = write_bytes(connection, "{request}\n", 10s).bytes().utf8_lossy()
  text.trim_prefix(greeting).trim_end()
}

// Returns "OK", or the word that follows "ERR".
pub fn status(connection: Str, request: Str) -> Text {
  match send(connection, request).words().list() {
    ["OK", ..] => "OK"
    ["ERR", word, ..] => word
    else => "no reply"
  }
}

pub fn is_closed(connection: Str) -> Bool { write_bytes(connection, "", 10ms).is_closed() }

pub fn log_in(connection: Str, name: Str) {
  expect send(connection, "LOGIN {token_of(name)}") == "OK 1\nsigned in as {name}"
}

pub fn run_all(requests: [Str]) {
  for request in requests { expect status("ann", request) == "OK" }
}

// ## Tables

pub fn make_travel() {
  run_all(["NEW travel commuting region mode", "MERGE travel Holm Skerry"])
}

// Reads it from a heading that ends "(review 7 awaits approval)".
pub fn review_number(worksheet: Str) -> Text? {
  (_, heading_end) = worksheet.cut_text("(review ")
  try heading_end?.words().first()
}

// Reviews a table and approves it. Returns its download.
pub fn publish(name: Str) -> Text {
  number = review_number(send("ann", "REVIEW {name}")) else panic("the review was refused")
  run_all(["APPROVE {name} {number}"])
  send("visitor", "DOWNLOAD {name}")
}

pub fn expect_alike_to_public(one: Str, other: Str) {
  for verb in ["SHOW", "DOWNLOAD", "SHARES"] {
    expect send("visitor", "{verb} {other}").replace(other, one) == send("visitor", "{verb} {one}")
  }
}
