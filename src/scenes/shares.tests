// SHARES, which shows a release as percentages.
import server/scenarios
import ../main { is_closed, make_travel, publish, restart, run_all, send, status, with_server }

with scenarios

const homes_shares = """
  OK 11
  homes: housing, region by tenure (edition 1), % of each row's total
  region       owned  rented  social  other  Total
  Ashford       44.9    29.2    19.1    6.7  100.0
  Brightwater   52.4    25.2    17.2    5.3  100.0
  Caldmoor      44.0    28.0    20.6    7.4  100.0
  Dunmere       47.6    29.6    17.0    5.8  100.0
  Fernvale      47.4    27.4    18.9    6.3  100.0
  Holm          38.5    38.5    23.1    0.0  100.0
  Skerry        45.5    31.8    22.7    0.0  100.0
  Total         47.3    28.0    18.6    6.1  100.0
  x = hidden to protect confidentiality
  """

fn release_homes() {
  run_all(["NEW homes housing region tenure"])
  _ = publish("homes")
}

// The cells of the row with that heading, with one space between them.
fn row_of(reply: Str, heading: Str) -> Text {
  lines = reply.lines()
  line = lines.first_where(line => line.starts_with("{heading} ")) else panic("there's no such row")
  line.words().list()[1..].join(" ")
}

test "anyone can see a release as percentages, and HELP lists that after DOWNLOAD" {
  with_server(() => {
    release_homes()
    asker = each("visitor", "ann")
    expect send(asker, "SHARES homes") == homes_shares
    expect send(asker, "shares homes 1") == homes_shares

    help = send(asker, "HELP")
    (_, from_download) = help.cut_text("\nDOWNLOAD ")
    expect from_download is some(rest) and rest.lines()[1].starts_with("SHARES table [edition] ")
  })
}

test "a hidden cell's share is hidden, and a row's shares aren't adjusted to add up" {
  with_server(() => {
    make_travel()
    _ = publish("travel")
    reply = send("visitor", "SHARES travel")
    expect row_of(reply, "Dunmere") == "54.3 18.6 18.6 4.5 4.0 100.0"
    expect row_of(reply, "Caldmoor") == "39.8 33.6 19.7 x x 100.0"
    expect row_of(reply, "Brightwater") == "48.8 19.7 19.8 9.0 2.8 100.0"
  })
}

test "a share of exactly 51.25% is rounded up" {
  with_server(() => {
    run_all(["NEW modes commuting mode region", "MERGE modes car bus"])
    _ = publish("modes")
    expect row_of(send("visitor", "SHARES modes"), "car+bus")
      == "51.3 21.4 13.7 7.8 3.3 2.0 0.6 100.0"
  })
}

test "an edition's shares outlast an edit, another edition and a restart" {
  with_server(() => {
    release_homes()
    run_all(["MERGE homes Holm Skerry"])
    expect send("visitor", "SHARES homes") == homes_shares

    _ = publish("homes")
    restart()
    latest = send("newcomer", "SHARES homes")
    expect latest.contains("(edition 2), % of each row's total\n")
    expect row_of(latest, "Holm+Skerry") == "41.0 36.1 23.0 0.0 100.0"
    expect send("newcomer", "SHARES homes 1") == homes_shares
  })
}

test "SHARES is refused as SHOW is, and changes nothing" {
  with_server(() => {
    release_homes()
    run_all(["NEW ages housing age tenure", "REVIEW ages"])
    asker = each("visitor", "ann")
    for (rest, word) in [
      (" ages", "unreleased"),
      (" nope", "unreleased"),
      (" homes 0", "unreleased"),
      (" homes 2", "unreleased"),
      ("", "usage"),
      (" homes one", "usage"),
      (" homes 1 1", "usage"),
      (" Homes", "name"),
      (" Homes one", "name"),
    ] {
      expect status(asker, "SHARES{rest}") == word
      expect send(asker, "SHARES{rest}") == send(asker, "SHOW{rest}")
    }

    expect not is_closed(asker)
    expect send("ann", "DRAFT ages").contains("(review 2 awaits approval)")
  })
}

test "no share gives away a total that protects a small one" {
  with_server(() => {
    run_all(["NEW care clinics region condition"])
    expect publish("care").contains("\nHolm,x,x,6,x,x,x,x\nSkerry,x,x,0,x,0,0,x\n")

    // If 6 were shown as 15.0%, Holm's total would be 40, which leaves 4 for Skerry's.
    reply = send("visitor", "SHARES care")
    expect row_of(reply, "Holm") == "x x x x x x x"
    expect row_of(reply, "Skerry") == "x x 0.0 x 0.0 0.0 x"
    expect send("ann", "SHARES care") == reply
  })
}

test "no share gives away a withheld total" {
  with_server(() => {
    row = each("Dunmere", "Total")
    run_all(["NEW homes housing region tenure", "WITHHOLD homes {row} Total"])
    _ = publish("homes")
    expect row_of(send("visitor", "SHARES homes"), row) == "x x x x x"
  })
}
