// These tests run the real main on a simulated network, disk and clock.
import random
import tasks
import server/scenarios {
  checkpoint, power_loss, send_sigterm, set_disk_fault, start, wait, write_bytes,
}
import ./datasets { Dataset }
import ./helpers { people_under, Snooper }

with scenarios

const greeting = "OK 1\nPublic Table Release Desk. HELP lists the commands.\n"

fn token_of(name: Str) -> Text { "{name}-0123456789abcdef" }

fn settings_with(tokens: Str) -> List<Text> { ["--listen", "127.0.0.1:8090", "TOKENS={tokens}"] }

fn with_tokens(tokens: Str, scenario: fn()) {
  settings = settings_with(tokens)
  scenarios.run(main, settings: settings.map(setting => setting[..]), scenario)
}

// The connections "ann" and "bo" begin signed in, and any other is public.
fn with_server(scenario: fn()) {
  with_tokens("ann:{token_of("ann")},bo:{token_of("bo")}", () => {
    for name in ["ann", "bo"] { log_in(name, name) }
    scenario()
  })
}

// Sends a request on the named connection, which stays open. Returns the reply without a new
// connection's greeting, or "" if there wasn't one.
fn send(connection: Str, request: Str) -> Text {
  text = write_bytes(connection, "{request}\n", 10s).bytes().utf8_lossy()
  text.trim_prefix(greeting).trim_end()
}

// Returns "OK", or the word that follows "ERR".
fn status(connection: Str, request: Str) -> Text {
  match send(connection, request).words().list() {
    ["OK", ..] => "OK"
    ["ERR", word, ..] => word
    else => "no reply"
  }
}

fn log_in(connection: Str, name: Str) {
  expect send(connection, "LOGIN {token_of(name)}") == "OK 1\nsigned in as {name}"
}

fn run_all(requests: [Str]) {
  for request in requests { expect status("ann", request) == "OK" }
}

fn is_closed(connection: Str) -> Bool { write_bytes(connection, "", 10ms).is_closed() }

// Cuts the power, and starts the desk again. Afterward, the connection "later" is signed in.
fn restart(statistician: Str = "ann") {
  power_loss()
  start([])
  log_in("later", statistician)
}

// Reads it from a heading that ends "(review 7 awaits approval)".
fn review_number(worksheet: Str) -> Text? {
  (_, heading_end) = worksheet.cut_text("(review ")
  try heading_end?.words().first()
}

// Reviews a table and approves it. Returns its download.
fn publish(name: Str) -> Text {
  number = review_number(send("ann", "REVIEW {name}")) else panic("the review was refused")
  run_all(["APPROVE {name} {number}"])
  send("visitor", "DOWNLOAD {name}")
}

fn make_travel() {
  run_all(["NEW travel commuting region mode", "MERGE travel Holm Skerry"])
}

fn expect_alike_to_public(one: Str, other: Str) {
  for verb in ["SHOW", "DOWNLOAD", "SHARES"] {
    expect send("visitor", "{verb} {other}").replace(other, one) == send("visitor", "{verb} {one}")
  }
}

test "a session begins with a greeting, skips blank lines and ends at QUIT" {
  with_server(() => {
    reply = write_bytes("visitor", "\r\nquit\r\nHELP\r\n", 1s)
    expect reply.bytes() == "{greeting}OK 0\n"
    expect reply.is_closed()
  })
}

test "a new table is saved, and a bad one is told why not" {
  with_server(() => {
    expect status("ann", "NEW homes housing region age") == "OK"
    expect status("ann", "NEW flats housing region") == "usage"
    expect status("ann", "NEW Flats housing region age") == "name"
    expect status("ann", "NEW flats farms region age") == "dataset"
    expect status("ann", "NEW flats housing region shift") == "dimension"
    expect status("ann", "NEW flats housing age age") == "same"

    restart()
    expect status("later", "NEW homes housing region age") == "exists"
  })
}

test "a statistician browses the datasets, and sees a table's true counts" {
  with_server(() => {
    expect send("ann", "DATASETS").contains("\n  shift: early day late\nclinics: Patients")
    expect send("ann", "TABLES") == "OK 0"
    expect status("ann", "DRAFT shifts") == "missing"

    created = send("ann", "NEW shifts commuting mode shift")
    expect created == """
      OK 8
      shifts: commuting, mode by shift (needs review)
      mode   early   day  late  Total
      car      426   633   427   1486
      bus       14   289   531    834
      walk      53   315   188    556
      cycle     31   122    66    219
      ferry     21    37    14     72
      Total    545  1396  1226   3167
      """
    expect send("bo", "DRAFT shifts") == created
    expect send("bo", "TABLES") == "OK 1\nshifts  commuting, mode by shift  needs review"
  })
}

test "a statistician picks rows and columns, and merges and splits categories" {
  with_server(() => {
    expect status("ann", "NEW shifts commuting region mode") == "OK"
    expect status("ann", "MERGE shifts car") == "usage"
    expect status("ann", "MERGE other car bus") == "missing"
    expect status("ann", "MERGE shifts walk cycle bus ferry") == "OK"
    expect send("bo", "PICK shifts mode shift") == """
      OK 5
      shifts: commuting, mode by shift (needs review)
      mode                  early   day  late  Total
      car                     426   633   427   1486
      bus+walk+cycle+ferry    119   763   799   1681
      Total                   545  1396  1226   3167
      """
    expect send("ann", "SPLIT shifts bus").contains("\nbus       14   289   531    834\n")
  })
}

test "a review shows the small counts, and the reason for each extra cell" {
  with_server(() => {
    expect status("ann", "NEW travel commuting region mode") == "OK"
    reviewed = send("ann", "REVIEW travel")
    expect reviewed == """
      OK 15
      travel: commuting, region by mode (review 1 awaits approval)
      region        car  bus  walk  cycle  ferry  Total
      Ashford       745  444   250     99      0   1538
      Brightwater   354  143   144     65     20    726
      Caldmoor      172  145    85   (29)    [1]    432
      Dunmere       134   46    46     11     10    247
      Fernvale       46   31    19   (11)    [4]    111
      Holm           26   20   (8)    [3]     20     77
      Skerry          9    5   [4]    [1]   (17)     36
      Total        1486  834   556    219     72   3167
      hidden: 5 [small] and 4 (extra)
        Caldmoor/cycle protects Caldmoor/ferry
        Fernvale/cycle protects Fernvale/ferry
        Holm/walk protects Holm/cycle
        Skerry/ferry protects Caldmoor/ferry
      """
    expect send("bo", "DRAFT travel") == reviewed
    expect send("bo", "REVIEW travel") == reviewed

    expect send("bo", "MERGE travel walk cycle").contains("(needs review)")
    expect send("bo", "REVIEW travel").contains("(review 2 awaits approval)")
  })
}

test "a review that overlaps an edit never outlives it" {
  with_server(() => {
    expect status("ann", "NEW travel commuting region mode") == "OK"
    simulate(only: [], () => {
      (review, _) =
        tasks.all(() => send("ann", "REVIEW travel"), () => send("bo", "MERGE travel walk cycle"))
      draft = send("bo", "DRAFT travel")
      expect draft.contains("walk+cycle")
      expect draft.contains("awaits approval") == review.contains("walk+cycle")
    })
  })
}

test "only a table's latest review can be approved, and any edit requires another" {
  with_server(() => {
    run_all(["NEW travel commuting region mode", "MERGE travel car bus"])
    expect status("ann", "APPROVE travel 1") == "unreviewed"
    expect status("ann", "REVIEW travel") == "OK"
    change = each("MERGE travel walk cycle", "SPLIT travel car", "PICK travel region mode")
    expect status("bo", change) == "OK"
    expect status("ann", "APPROVE travel 1") == "unreviewed"
    expect status("bo", "REVIEW travel") == "OK"
    expect status("ann", "APPROVE travel 1") == "stale"
    expect status("ann", "APPROVE travel two") == "usage"

    expect status("bo", "MERGE travel car car") == "merge"  // This isn't an edit.
    expect send("ann", "APPROVE travel 2") == "OK 1\nreleased travel edition 1"
    expect status("ann", "APPROVE travel 2") == "released"
    expect status("ann", "REVIEW travel") == "released"
    expect send("bo", "TABLES").ends_with("edition 1, approved by ann")
  })
}

test "the public browses and downloads a release, in which all hidden cells look alike" {
  with_server(() => {
    run_all(["NEW travel commuting region mode"])
    _ = publish("travel")
    expect send("visitor", "RELEASES") == "OK 1\ntravel  edition 1  commuting, region by mode"
    expect send("visitor", "SHOW travel") == """
      OK 11
      travel: commuting, region by mode (edition 1)
      region        car  bus  walk  cycle  ferry  Total
      Ashford       745  444   250     99      0   1538
      Brightwater   354  143   144     65     20    726
      Caldmoor      172  145    85      x      x    432
      Dunmere       134   46    46     11     10    247
      Fernvale       46   31    19      x      x    111
      Holm           26   20     x      x     20     77
      Skerry          9    5     x      x      x     36
      Total        1486  834   556    219     72   3167
      x = hidden to protect confidentiality
      """
    expect send("visitor", "DOWNLOAD travel") == """
      OK 9
      region,car,bus,walk,cycle,ferry,Total
      Ashford,745,444,250,99,0,1538
      Brightwater,354,143,144,65,20,726
      Caldmoor,172,145,85,x,x,432
      Dunmere,134,46,46,11,10,247
      Fernvale,46,31,19,x,x,111
      Holm,26,20,x,x,20,77
      Skerry,9,5,x,x,x,36
      Total,1486,834,556,219,72,3167
      """
    expect status("visitor", "SHOW travel {each(0, 2, Int.max_value())}") == "unreleased"
    expect status("visitor", "SHOW travel 1 2") == "usage"
  })
}

fn public_view() -> List<Text> {
  ["RELEASES", "SHOW travel", "DOWNLOAD travel", "SHARES travel", "SHOW travel 2"].map(
    request => send("visitor", request)
  )
}

test "nothing that the public sees changes until an approval, and old editions stay" {
  with_server(() => {
    empty = public_view()
    run_all(["NEW travel commuting region mode", "REVIEW travel"])
    expect public_view() == empty

    run_all(["APPROVE travel 1"])
    first = public_view()
    run_all(["MERGE travel car bus", "REVIEW travel"])
    expect public_view() == first

    expect send("ann", "APPROVE travel 2") == "OK 1\nreleased travel edition 2"
    expect send("visitor", "DOWNLOAD travel").contains("\nAshford,1189,250,99,0,1538\n")
    expect send("visitor", "SHOW travel 1") == first[1]
  })
}

type Table = one | two
type Command = new | pick | merge | split | keep | withhold | clear | review | approve
type Work = List<(Command, Table)> where it.size <= 12

// Returns whether the command made a release.
fn carry_out(command: Command, name: Str) -> Bool {
  request: Text = match command {
    :new => "NEW {name} commuting region mode"
    :pick => "PICK {name} mode shift"
    :merge => "MERGE {name} bus ferry"
    :split => "SPLIT {name} bus"
    :keep => "KEEP {name} Holm walk"
    :withhold => "WITHHOLD {name} Total Total"
    :clear => "CLEAR {name} Holm walk"
    :review => "REVIEW {name}"
    :approve => "APPROVE {name} {review_number(send("ann", "DRAFT {name}")) else "0"}"
  }

  status("ann", request) == "OK" and command is :approve
}

// The replies to every command that leaves a public session open, for tables at every stage.
fn all_public_replies(connection: Str) -> Text {
  var requests: List<Text> = ["HELP", "RELEASES", "DATASETS", "TABLES", "LOGOUT"]
  for name in ["one", "two", "none"] {
    for verb in ["SHOW", "DOWNLOAD", "SHARES", "DRAFT", "REVIEW", "APPROVE", "SPLIT"] {
      for rest in ["", "1", "2", "bus"] { requests.push("{verb} {name} {rest}") }
    }

    for verb in ["KEEP", "WITHHOLD", "CLEAR"] { requests.push("{verb} {name} Holm walk") }
    requests.push("NEW {name} housing region age\nPICK {name} mode shift\nMERGE {name} car bus")
  }

  send(connection, requests.join("\n"))
}

test "whatever statisticians do, only an approval changes any reply to the public" (work: Work) {
  set_time_limit(120s)
  with_server(() => {
    expect status("bo", "TABLES") == "OK" and status("bo", "LOGOUT") == "OK"

    var seen = all_public_replies("visitor")
    opening: Work = [(:new, :one), (:review, :one)]
    for (command, name) in opening + work {
      has_released = carry_out(command, name.name)
      replies = all_public_replies("visitor")
      expect (replies != seen) == has_released
      seen = replies
    }

    expect all_public_replies("bo") == seen
  })
}

test "whatever statisticians do, a review is said to await approval just if it can be approved" (
  work: Work,
) {
  set_time_limit(120s)
  asked = each(Table.all)
  with_server(() => {
    opening: Work = [
      (:new, :one),
      (:new, :two),
      (:review, :one),
      (:review, :two),
      (each(Command.approve, Command.merge), :one),
    ]
    for (command, name) in opening + work { _ = carry_out(command, name.name) }

    draft = send("ann", "DRAFT {asked.name}")
    listed = send("ann", "TABLES").lines().filter(line => line.starts_with(asked.name)).join("")
    for number in 1..=opening.size + work.size {
      is_approved = status("ann", "APPROVE {asked.name} {number}") == "OK"
      for text in [draft, listed] {
        expect text.contains("review {number} awaits approval") == is_approved
      }
    }
  })
}

test "a release tells the public nothing of how it was drafted, or who approved it" {
  with_server(() => {
    run_all(["NEW one commuting region mode"])
    _ = publish("one")
    run_all(["NEW two commuting mode shift", "REVIEW two", "MERGE two car bus", "REVIEW two"])
    run_all(["SPLIT two car", "PICK two region mode", "REVIEW two"])
    expect status("bo", "APPROVE two 4") == "OK"

    expect_alike_to_public("one", "two")
  })
}

test "when two tables from one dataset are approved at once, one needs another review" {
  with_server(() => {
    run_all([
      "NEW ann commuting region mode",
      "NEW bo commuting region shift",
      "NEW cy housing age tenure",
      "REVIEW ann",
      "REVIEW bo",
      "REVIEW cy",
    ])
    simulate(only: [], () => {
      replies = tasks.map(
        [("ann", 1), ("bo", 2)],
        ((name, review)) => status(name, "APPROVE {name} {review}"),
      )
      expect replies.sorted() == ["OK", "overtaken"]

      late = if replies[0] == "OK" { "bo" } else { "ann" }
      run_all(["REVIEW {late}", "APPROVE {late} 4", "APPROVE cy 3"])
    })
  })
}

fn expect_only_b_needs_review(connection: Str, plain_b: Str) {
  expect send(connection, "TABLES") == """
    OK 3
    a  housing, region by age     edition 1, approved by ann
    b  housing, region by tenure  needs review
    c  commuting, region by mode  review 3 awaits approval
    """
  expect send(connection, "DRAFT b") == plain_b
  expect status(connection, "APPROVE b 2") == "overtaken"
}

test "a table whose review has been overtaken is shown as needing review" {
  with_server(() => {
    plain_b = send("ann", "NEW b housing region tenure")
    expect plain_b.contains("\nb: housing, region by tenure (needs review)\n")
    expect not plain_b.contains("hidden:")
    run_all(["NEW a housing region age", "NEW c commuting region mode"])
    run_all(["REVIEW a", "REVIEW b", "REVIEW c", "APPROVE a 1"])
    expect_only_b_needs_review("ann", plain_b)

    restart("bo")
    expect_only_b_needs_review("later", plain_b)
    expect review_number(send("later", "REVIEW b")) == "4"
  })
}

test "a review is refused if earlier releases would give a small count away" {
  with_server(() => {
    run_all(["NEW care clinics region condition", "MERGE care cancer epilepsy"])
    _ = publish("care")
    run_all(["SPLIT care cancer"])
    expect send("ann", "REVIEW care")
      == "ERR exposed earlier releases would give away Holm/cancer; merge it with more"
    expect status("ann", "APPROVE care 2") == "unreviewed"
    run_all(["MERGE care Fernvale Holm Skerry", "REVIEW care"])
  })
}

test "a second edition hides more if two hidden cells would have to be 1 each" {
  with_server(() => {
    run_all(["NEW t clinics region condition", "MERGE t diabetes epilepsy"])
    _ = publish("t")
    run_all(["SPLIT t diabetes"])
    expect send("ann", "REVIEW t").contains("\n  Holm/diabetes protects ")
    expect publish("t").contains("\nHolm,x,x,")
  })
}

test "a second edition hides more if two hidden cells would have to add up to 5" {
  with_server(() => {
    run_all(["NEW t commuting region mode", "MERGE t bus walk cycle"])
    expect publish("t").contains("\nSkerry,x,10,x,36\n")
    run_all(["SPLIT t bus"])
    expect publish("t").contains("\nSkerry,x,x,x,x,x,36\n")
  })
}

test "a review is refused if hiding more can't keep a count from being known as small" {
  with_server(() => {
    run_all(["NEW t commuting region mode", "MERGE t Caldmoor Fernvale"])
    expect publish("t").contains("\nCaldmoor+Fernvale,218,176,104,40,5,543\n")
    run_all(["SPLIT t Caldmoor"])
    expect send("ann", "REVIEW t")
      == "ERR exposed earlier releases would give away Caldmoor/ferry; merge it with more"
    expect send("ann", "TABLES").ends_with("needs review")
    expect send("visitor", "RELEASES") == "OK 1\nt  edition 1  commuting, region by mode"

    run_all(["PICK t region shift"])
    expect not publish("t").has('x')
  })
}

test "a review hides more if a count that was merged away would have to be small" {
  with_server(() => {
    for name in ["one", "two", "three"] { run_all(["NEW {name} clinics region condition"]) }
    run_all(["MERGE one Dunmere Skerry", "MERGE one asthma epilepsy"])
    expect publish("one").count("x") == 4
    run_all(["MERGE two Dunmere Holm", "MERGE two asthma diabetes heart cancer epilepsy"])
    expect publish("two").count("x") == 7

    run_all(["MERGE three Dunmere Holm", "MERGE three Fernvale Skerry"])
    run_all(["MERGE three arthritis epilepsy"])
    expect send("ann", "REVIEW three").count("protects a count that earlier releases don't show")
      == 8
    expect publish("three")
      .contains("\nDunmere+Holm,79,x,35,x,x,x\nFernvale+Skerry,23,x,17,x,x,x\n")
  })
}

test "README.md's example, a first release, hides just six cells" {
  with_server(() => {
    make_travel()
    expect publish("travel") == """
      OK 8
      region,car,bus,walk,cycle,ferry,Total
      Ashford,745,444,250,99,0,1538
      Brightwater,354,143,144,65,20,726
      Caldmoor,172,145,85,x,x,432
      Dunmere,134,46,46,11,10,247
      Fernvale,46,31,19,x,x,111
      Holm+Skerry,35,25,12,x,x,113
      Total,1486,834,556,219,72,3167
      """
  })
}

test "a merged edition can follow the detailed one" {
  with_server(() => {
    run_all(["NEW t commuting region mode"])
    _ = publish("t")
    run_all(["MERGE t Caldmoor Fernvale"])
    expect publish("t").contains("\nCaldmoor+Fernvale,218,176,104,x,x,543\n")
  })
}

test "one table under two names has the same download" {
  with_server(() => {
    run_all(["NEW one clinics region condition", "NEW two clinics region condition"])
    expect publish("one") == publish("two")
  })
}

test "when two statisticians approve at once, there's one release" {
  with_server(() => {
    run_all(["NEW travel commuting region mode", "REVIEW travel"])
    simulate(only: [], () => {
      replies = tasks.map(["ann", "bo"], name => status(name, "APPROVE travel 1"))
      expect replies.sorted() == ["OK", "released"]
    })
  })
}

test "when two statisticians take one name at once, only one gets it" {
  with_server(() => {
    simulate(only: [], () => {
      replies = tasks.map(["ann", "bo"], name => status(name, "NEW homes housing region age"))
      expect replies.sorted() == ["OK", "exists"]
    })
  })
}

test "only a session that's signed in may do a statistician's work" {
  with_server(() => {
    run_all(["NEW travel commuting region mode", "REVIEW travel"])
    for request in [
      "DATASETS",
      "TABLES",
      "NEW homes housing region age",
      "DRAFT travel",
      "DRAFT nothing",
      "PICK travel mode shift",
      "MERGE travel car bus",
      "SPLIT travel car",
      "KEEP travel Holm car",
      "WITHHOLD travel Holm car",
      "CLEAR travel Holm car",
      "REVIEW travel",
      "APPROVE travel 1",
    ] {
      expect status("visitor", request) == "denied"
    }

    expect status("ann", "LOGOUT") == "OK"
    expect status("ann", "NEW homes housing region age") == "denied"
    expect status("bo", "NEW homes housing region age") == "OK"
  })
}

test "the public can't find out which datasets there are" {
  with_server(() => {
    expect send("visitor", "NEW t prisons a b") == send("visitor", "NEW t clinics a b")
  })
}

test "a statistician's command is denied to the public, whether or not what it names is there" {
  with_server(() => {
    run_all(["NEW travel commuting region mode", "REVIEW travel"])
    table = each("travel", "nothing")
    for word in send("ann", "DATASETS").replace(":", "").words() {
      for request in [
        "NEW {table} {word} region mode",
        "NEW {table} commuting {word} {word}",
        "PICK {table} {word} {word}",
        "MERGE {table} {word} {word}",
        "SPLIT {table} {word}",
        "KEEP {table} {word} Total",
        "WITHHOLD {table} {word} ferry",
        "CLEAR {table} Holm {word}",
      ] {
        expect status("visitor", request) == "denied"
      }
    }
  })
}

test "a wrong token closes the connection, even one that was signed in" {
  with_server(() => {
    reply = write_bytes(each("visitor", "ann"), "LOGIN guess\nNEW homes housing region age\n", 1s)
    expect reply.bytes().ends_with("ERR token that token isn't valid\n")
    expect reply.is_closed()
  })
}

test "a token may have spaces, and a wrong one that does is like any other" {
  with_tokens("cy:four words and spaces", () => {
    expect send("cy", "LOGIN four words and spaces") == "OK 1\nsigned in as cy"
    reply = write_bytes("cy", "LOGIN four words\nTABLES\n", 1s)
    expect reply.bytes() == "ERR token that token isn't valid\n"
    expect reply.is_closed()
  })
}

test "a line that isn't a command closes a stranger's connection, but not a statistician's" {
  with_server(() => {
    reply = write_bytes("stranger", "HELLO\nHELP\n", 1s)
    expect reply.bytes() == "{greeting}ERR unknown there's no such command; try HELP\n"
    expect reply.is_closed()
    expect status("ann", "HELLO") == "unknown"
    expect status("ann", "HELP") == "OK"
    expect status("talker", "x".repeat(1_025)) == "long"
  })
}

test "a release and a waiting review survive a power failure" {
  with_server(() => {
    run_all(["NEW travel commuting region mode"])
    _ = publish("travel")
    run_all(["MERGE travel car bus", "REVIEW travel"])
    (published, draft) = (send("visitor", "SHOW travel"), send("ann", "DRAFT travel"))

    restart("bo")
    expect send("newcomer", "SHOW travel") == published
    expect send("later", "DRAFT travel") == draft
    expect status("later", "APPROVE travel 2") == "OK"
  })
}

test "an approval that can't be saved releases nothing, and can be tried again" {
  with_server(() => {
    run_all(["NEW travel commuting region mode", "REVIEW travel"])
    set_disk_fault(:full)
    expect status("ann", "APPROVE travel 1") == "down"
    expect send("visitor", "RELEASES") == "OK 0"

    set_disk_fault(:ok)
    expect send("ann", "APPROVE travel 1") == "OK 1\nreleased travel edition 1"
  })
}

test "a reply doesn't wait for the commands that were sent after it" {
  with_server(() => {
    run_all(["NEW shifts commuting mode shift", "REVIEW shifts"])
    set_disk_fault(:slow(2s))
    expect send("ann", "APPROVE shifts 1\nMERGE shifts car bus")
      == "OK 1\nreleased shifts edition 1"
  })
}

fn status_under_faults(request: Str) -> Text {
  reply = simulate(() => status("ann", request))
  wait(1m)  // If the connection was cut, the change may still be on its way to a slow disk.
  reply
}

test "whatever fails, an approval happens whole or not at all, and a confirmed one is kept" {
  with_server(() => {
    run_all(["NEW shifts commuting mode shift", "REVIEW shifts"])
    reply = status_under_faults("APPROVE shifts 1")

    log_in("later", "ann")
    outcome = (status("visitor", "SHOW shifts"), status("later", "APPROVE shifts 1"))
    expect outcome == ("OK", "released") or (outcome == ("unreleased", "OK") and reply != "OK")
  })
}

test "whatever fails, an edit is never kept without voiding the review" {
  with_server(() => {
    run_all(["NEW shifts commuting mode shift", "REVIEW shifts"])
    reply = status_under_faults("MERGE shifts car bus")

    log_in("later", "ann")
    is_edited = send("later", "DRAFT shifts").contains("car+bus")
    expect is_edited or reply != "OK"
    expect status("later", "APPROVE shifts 1") == if is_edited { "unreviewed" } else { "OK" }
  })
}

test "a shutdown doesn't wait for an idle client" {
  with_server(() => {
    expect status("visitor", "HELP") == "OK"
    since = checkpoint()
    send_sigterm()
    expect since.exit_codes() == [0]
    elapsed_ms = checkpoint().at - since.at
    expect elapsed_ms < 1000
  })
}

// ## Instructions

fn instructed(cell: Str) -> Text {
  "ERR instructed the instruction for {cell} would be lost; CLEAR it first"
}

fn conflict(cell: Str) -> Text {
  "ERR conflict the instruction for {cell} can't be followed safely"
}

test "a kept cell is published, and another is hidden in its place" {
  with_server(() => {
    make_travel()
    sheet = send("ann", "KEEP travel Holm ferry")
    expect sheet.contains("(needs review)\n") and sheet.ends_with("3167\nkeep: Holm+Skerry/ferry")
    expect publish("travel") == """
      OK 8
      region,car,bus,walk,cycle,ferry,Total
      Ashford,745,444,250,99,0,1538
      Brightwater,354,143,144,65,20,726
      Caldmoor,172,145,85,x,x,432
      Dunmere,134,46,46,x,x,247
      Fernvale,46,31,x,11,x,111
      Holm+Skerry,35,25,x,x,37,113
      Total,1486,834,556,219,72,3167
      """
    expect send("bo", "DRAFT travel").ends_with("\nkeep: Holm+Skerry/ferry")
  })
}

test "an instruction is an edit, and one that's rejected voids nothing" {
  with_server(() => {
    make_travel()
    reviewed = send("ann", "REVIEW travel")
    for (request, word) in [
      ("KEEP travel Caldmoor ferry", "fixed"),
      ("KEEP travel Ashford ferry", "fixed"),
      ("WITHHOLD travel Ashford ferry", "fixed"),
      ("WITHHOLD travel Fernvale ferry", "fixed"),
      ("KEEP travel ferry Holm", "category"),
      ("KEEP travel total car", "category"),
      ("WITHHOLD travel Total Holm", "category"),
      ("CLEAR travel Holm early", "category"),
      ("CLEAR travel Ashford car", "uninstructed"),
      ("CLEAR travel Caldmoor ferry", "uninstructed"),
      ("KEEP nothing Holm ferry", "missing"),
    ] {
      expect status("ann", request) == word
      expect status("visitor", request) == "denied"
    }

    for verb in ["KEEP", "WITHHOLD", "CLEAR"] {
      expect status("ann", "{verb} travel Holm") == "usage"
      expect send("ann", "HELP").contains("\n{verb} table row column ")
    }

    expect send("ann", "DRAFT travel") == reviewed
    run_all(["KEEP travel Ashford car"])
    expect status("ann", "APPROVE travel 1") == "unreviewed"
    run_all(["REVIEW travel", "{each("KEEP", "WITHHOLD", "CLEAR")} travel Ashford car"])
    expect status("ann", "APPROVE travel 2") == "unreviewed"
  })
}

test "an instruction stays with its cell, and an edit that would lose it is refused" {
  with_server(() => {
    make_travel()
    run_all(["WITHHOLD travel Holm ferry", "KEEP travel Skerry ferry"])
    sheet = send("ann", "KEEP travel Fernvale Total")
    expect sheet.ends_with("3167\nkeep: Fernvale/Total\nkeep: Holm+Skerry/ferry")
    for request in ["MERGE travel cycle ferry", "PICK travel region shift", "SPLIT travel Holm"] {
      expect send("ann", request) == instructed("Holm+Skerry/ferry")
    }

    expect send("ann", "PICK travel shift mode") == instructed("Fernvale/Total")
    expect send("ann", "DRAFT travel") == sheet

    run_all(["MERGE travel walk cycle"])
    turned = send("ann", "PICK travel mode region")
    expect turned.ends_with("3167\nkeep: ferry/Holm+Skerry\nkeep: Total/Fernvale")
    restart()
    expect send("later", "DRAFT travel") == turned

    expect status("later", "CLEAR travel ferry Holm+Skerry") == "OK"
    expect send("later", "PICK travel region shift").ends_with("3167\nkeep: Fernvale/Total")
  })
}

test "an instruction can't undo what an earlier release hid or showed" {
  with_server(() => {
    make_travel()
    first = publish("travel")
    expect first.count("x") == 6
    run_all(["KEEP travel Holm ferry"])
    expect send("ann", "REVIEW travel") == conflict("Holm+Skerry/ferry")
    run_all(["NEW shifts commuting region shift", "WITHHOLD shifts Fernvale Total"])
    expect send("ann", "REVIEW shifts") == conflict("Fernvale/Total")
    expect send("visitor", "DOWNLOAD travel 1") == first
  })
}

test "kept cells that would give small counts away are a conflict, which changes nothing" {
  with_server(() => {
    make_travel()
    for row in ["Brightwater", "Dunmere", "Holm+Skerry", "Total"] {
      run_all(["KEEP travel {row} ferry"])
    }

    before = send("ann", "DRAFT travel")
    expect send("ann", "REVIEW travel") == conflict("Total/ferry")
    expect send("ann", "DRAFT travel") == before

    run_all(["CLEAR travel Total ferry"])
    sheet = send("ann", "REVIEW travel")
    expect review_number(sheet) == "1"
    expect sheet.lines()[2..10].map(line => line.words().list()[5]).join(" ")
      == "ferry 0 20 [1] 10 [4] 37 (72)"
  })
}

test "a withheld cell is marked for statisticians, and is an x like any other to the public" {
  with_server(() => {
    run_all(["NEW homes housing region tenure", "WITHHOLD homes Skerry social"])
    expect send("ann", "REVIEW homes") == """
      OK 15
      homes: housing, region by tenure (review 1 awaits approval)
      region       owned  rented  social  other  Total
      Ashford        506     329     215     76   1126
      Brightwater    412     198     135     42    787
      Caldmoor       124      79      58     21    282
      Dunmere         98      61      35     12    206
      Fernvale        45      26      18      6     95
      Holm            15    (15)     (9)      0     39
      Skerry          10     (7)     \{5}      0     22
      Total         1210     715     475    157   2557
      hidden: 0 [small], 1 \{withheld} and 3 (extra)
        Holm/rented protects Skerry/social
        Holm/social protects Skerry/social
        Skerry/rented protects Skerry/social
      withhold: Skerry/social
      """
    expect publish("homes")
      .ends_with("\nHolm,15,x,x,0,39\nSkerry,10,x,x,0,22\nTotal,1210,715,475,157,2557")

    // This one hides the same cells, with no instruction or another.
    run_all([
      "NEW again housing region tenure",
      each("DRAFT again", "KEEP again Holm owned", "WITHHOLD again Holm rented"),
    ])
    _ = publish("again")
    expect_alike_to_public("homes", "again")
  })
}

test "a withheld count stays protected after it's cleared, a restart and another edition" {
  with_server(() => {
    run_all(["NEW lungs clinics region condition", "MERGE lungs asthma cancer"])
    run_all(["WITHHOLD lungs Holm cancer"])
    _ = publish("lungs")
    expect send("ann", "SPLIT lungs cancer") == instructed("Holm/asthma+cancer")
    run_all(["CLEAR lungs Holm asthma+cancer"])

    restart()
    expect status("later", "SPLIT lungs cancer") == "OK"
    expect send("later", "REVIEW lungs")
      .contains("\n  Holm/asthma protects a count that earlier releases don't show")
    expect send("later", "APPROVE lungs 2") == "OK 1\nreleased lungs edition 2"
    expect send("later", "DOWNLOAD lungs").contains("\nHolm,x,")
  })
}

test "an instruction affects no other table until it's released, and outlasts a void review" {
  with_server(() => {
    run_all(["NEW one housing region tenure", "NEW two housing region tenure"])
    sheet = send("ann", "WITHHOLD one Skerry social")
    run_all(["REVIEW one"])
    expect not publish("two").has('x')
    expect send("ann", "DRAFT one") == sheet
    expect status("ann", "APPROVE one 1") == "overtaken"
    expect send("ann", "REVIEW one") == conflict("Skerry/social")
  })
}

test "a table that's refused without its instructions gets the same refusal with them" {
  with_server(() => {
    run_all(["NEW care clinics region condition", "MERGE care cancer epilepsy"])
    _ = publish("care")
    run_all(["SPLIT care cancer"])
    refusal = send("ann", "REVIEW care")
    run_all(["{each("KEEP", "WITHHOLD")} care Ashford asthma"])
    expect refusal.starts_with("ERR exposed ") and send("ann", "REVIEW care") == refusal
  })
}

test "a review that overlaps an instruction neither loses it nor ignores it" {
  with_server(() => {
    make_travel()
    simulate(only: [], () => {
      _ = tasks.all(
        () => send("ann", "REVIEW travel"),
        () => send("bo", "WITHHOLD travel Holm car"),
      )
      draft = send("bo", "DRAFT travel")
      expect draft.ends_with("\nwithhold: Holm+Skerry/car")
      expect draft.contains("awaits approval") == draft.contains("\{35}")
    })
  })
}

// ## Warnings

const nothing_hidden = "hidden: 0 [small] and 0 (extra)"

fn warning(cell: Str, table: Str) -> Text {
  "warning: this gives away {cell}, which {table} withholds"
}

fn make_travel_and_shifts() {
  make_travel()
  run_all(["NEW shifts commuting region shift"])
}

test "a waiting review warns that it shows a count which another table is to withhold" {
  with_server(() => {
    make_travel_and_shifts()
    run_all(["WITHHOLD travel Dunmere Total"])
    sheet = send("ann", "REVIEW shifts")
    expect review_number(sheet) == "1"
    expect sheet.ends_with("\n{nothing_hidden}\n{warning("Dunmere/Total", "travel")}")
    expect send("bo", "DRAFT shifts") == sheet
    restart()
    expect send("later", "DRAFT shifts") == sheet

    for request in [
      "WITHHOLD shifts Dunmere Total",
      "REVIEW shifts",
      "APPROVE shifts 2",
      "REVIEW travel",
    ] {
      reply = send("later", request)
      expect reply.starts_with("OK ") and not reply.contains("warning")
    }
  })
}

test "warnings follow the instructions as they are now, a table at a time, and change no review" {
  with_server(() => {
    make_travel_and_shifts()
    run_all(["REVIEW shifts", "WITHHOLD travel Dunmere car"])
    expect send("ann", "DRAFT shifts").ends_with(nothing_hidden)

    run_all(["WITHHOLD travel Holm Total", "NEW modes commuting mode region"])
    run_all(["WITHHOLD modes Total Fernvale", "WITHHOLD modes Total Caldmoor"])
    first = "{nothing_hidden}\n{warning("Total/Caldmoor", "modes")}"
    for verb in ["DRAFT", "REVIEW"] {
      sheet = send("ann", "{verb} shifts")
      expect review_number(sheet) == "1"
      expect sheet.ends_with("{first}\n{warning("Holm+Skerry/Total", "travel")}")
    }

    run_all(["CLEAR travel Holm Total"])
    expect send("ann", "DRAFT shifts").ends_with(first)
  })
}

test "a warning doesn't stop an approval or reach the public, and ends once the count is public" {
  with_server(() => {
    make_travel_and_shifts()
    run_all(["WITHHOLD travel Dunmere Total", "REVIEW shifts"])
    expect send("ann", "APPROVE shifts 1") == "OK 1\nreleased shifts edition 1"
    expect send("ann", "DRAFT shifts").ends_with(nothing_hidden)

    run_all(["NEW again commuting region shift"])
    expect send("ann", "REVIEW again").ends_with(nothing_hidden)
    expect publish("again").contains("\nDunmere,27,124,96,247\n")
    expect_alike_to_public("shifts", "again")
  })
}

test "a warning allows for empty combinations, and comes between the reasons and the instructions" {
  with_server(() => {
    // Ashford has no ferry, so its cycle+ferry is its cycle.
    make_travel()
    run_all(["WITHHOLD travel Ashford cycle", "NEW t commuting region mode", "MERGE t cycle ferry"])
    run_all(["KEEP t Total Total", "NEW homes housing region age", "WITHHOLD homes Total Total"])
    lines = send("ann", "REVIEW t").lines().map(line => copy line)
    [reason, warned, instructed] = lines.last_items(3) else panic("the review was refused")
    expect reason.contains(" protects ") and instructed == "keep: Total/Total"
    expect warned == warning("Ashford/cycle", "travel")
  })
}

test "a worksheet warns of an instruction that was confirmed while its review was being made" {
  with_server(() => {
    make_travel_and_shifts()
    simulate(only: [], () => {
      (sheet, seen_after) = tasks.all(
        () => send("ann", "REVIEW shifts"),
        () => {
          send("bo", "WITHHOLD travel Dunmere Total\nDRAFT shifts") + send("bo", "")
        },
      )

      expected = warning("Dunmere/Total", "travel")
      expect seen_after.contains("withhold: Dunmere/Total") and seen_after.contains("shifts: ")
      later = if seen_after.contains("awaits approval") { seen_after } else { sheet }
      expect later.ends_with(expected)
    })
  })
}

// Each cell of a worksheet's grid, as its row's label, its column's and what's printed there.
fn grid_of(sheet: Str) -> List<(Text, Text, Text)> {
  lines = sheet.lines()[2..].map(line => line.words().map(word => copy word))
  var cells = List<(Text, Text, Text)>()
  for row in lines[1..] {
    for at in 1..row.size { cells.push((row[0], lines[0][at], row[at])) }
    if row[0] == "Total" { break }
  }

  cells
}

fn see_shown(edit snooper: Snooper, sheet: Str) {
  for (row, column, printed) in grid_of(sheet) {
    if printed.to_int() is not none { snooper.see(people_under(:commuting, row, column)) }
  }
}

// The warnings that a table's worksheet should have, going only by the desk's replies. `before` has
// seen every release.
fn expected_warnings(name: Str, sheet: Str, before: Snooper) -> List<Text> {
  if not sheet.contains("awaits approval") { return [] }
  var after = copy before, expected = List<Text>()
  see_shown(edit after, sheet)
  for listed in send("ann", "TABLES").lines()[1..] {
    other = listed.cut(' ').0
    if other == name { continue }
    for line in send("ann", "DRAFT {other}").lines() {
      cell = line.strip_prefix("withhold: ") else continue
      labels = cell.split('/').list()
      people = people_under(:commuting, labels[0], labels[1])
      if before.knows(people) or not after.knows(people) { continue }
      expected.push(warning(cell, other))
      break
    }
  }

  expected
}

fn make_any_table(name: Str, edit rng: random.Rng) {
  var dimensions = copy Dataset.commuting.dimensions()
  rng.shuffle(edit dimensions)
  run_all(["NEW {name} commuting {dimensions[0].name} {dimensions[1].name}"])
  for _ in 0..rng.below(3) {
    var names = copy dimensions[rng.below(2)].categories
    rng.shuffle(edit names)
    _ = send("ann", "MERGE {name} {names[0]} {names[1]}")
  }
}

test "whatever is instructed and released, a worksheet warns of just what it would give away" {
  set_time_limit(120s)
  var rng = random.new(u64(each(0..10)))
  with_server(() => {
    names = ["m", "b", "z", "10", "9", "a-1"]
    for name in names { make_any_table(name, edit rng) }

    var public = Snooper {}, warnings = 0
    for step in 0..60 {
      name = names[rng.below(names.size)]
      cells = grid_of(send("ann", "DRAFT {name}"))
      (row, column, _) = cells[rng.below(cells.size)]
      request: Text = match rng.below(8) {
        0..=2 => "WITHHOLD {name} {row} {column}"
        3 => "KEEP {name} {row} {column}"
        4..=5 => "REVIEW {name}"
        else => "DRAFT {name}"
      }

      sheet = send("ann", request)
      expected = expected_warnings(name, sheet, public)
      expect sheet.lines().filter(line => line.starts_with("warning")).join("\n")
        == expected.join("\n")
      warnings += expected.size

      // Releases come late, since a few of them leave little to give away.
      if step >= 30 and rng.below(4) == 0 and review_number(sheet) is some(number) {
        run_all(["APPROVE {name} {number}"])
        see_shown(edit public, sheet)
      }
    }

    expect warnings > 0
  })
}

// ## A crowded desk

const places = 3

fn with_few_places(scenario: fn()) {
  settings = settings_with("ann:{token_of("ann")}")
  scenarios.run(small_desk, settings: settings.map(setting => setting[..]), scenario)
}

fn small_desk() -> u8 {
  run_desk(listener.Options { ..talk.options, max_connections: places }) catch _ { return 1 }
  0
}

data Caller { connection: Text, is_signed_in: Bool = false, is_quiet: Bool = false }

fn Caller.may_give_way(self) -> Bool { @is_quiet and not @is_signed_in }

fn arrive(edit callers: List<Caller>, connection: Str) {
  is_full = callers.size == places
  gets_in = not is_full or callers.any(caller => caller.may_give_way())
  expect status(connection, "RELEASES") == if gets_in { "OK" } else { "busy" }

  gone = callers.filter(caller => is_closed(caller.connection))
  expect gone.size == if is_full and gets_in { 1 } else { 0 }
  expect gone.all(caller => caller.may_give_way())
  callers.retain(caller => not gone.has(caller))
  if gets_in { callers.push(Caller { connection }) }
}

type Line = login | logout | releases
type Move = arrive | pause | say(caller: u8, Line)

// This many take well under 5 seconds, so only a pause makes a caller quiet.
type Moves = List<Move> where it.size <= 12

test "a newcomer to a full desk displaces one quiet public session, and nobody else" (
  moves: Moves,
) {
  with_few_places(() => {
    var callers = List<Caller>()
    for at in 0..places { arrive(edit callers, "early-{at}") }

    ending: List<Move> = [:pause, :arrive]
    for at, move in moves + ending {
      match move {
        :arrive => arrive(edit callers, "late-{at}")
        :pause => {
          wait(5s)
          for edit caller in callers { caller.is_quiet = true }
        }
        :say(who, line) => {
          edit caller = callers[Int(who) % places]
          request: Text = if line is :login { "LOGIN {token_of("ann")}" } else { line.name }
          expect status(caller.connection, request) == "OK"
          caller.is_quiet = false
          if line is not :releases { caller.is_signed_in = line is :login }
        }
      }
    }
  })
}

test "while there's room, a quiet visitor keeps their place for 15 minutes" {
  with_few_places(() => {
    expect status("visitor", "RELEASES") == "OK"
    wait(14m)
    expect status("newcomer", "RELEASES") == "OK"
    expect not is_closed("visitor")
    wait(61s)
    expect is_closed("visitor")
  })
}

test "a statistician and a visitor can each pause for 70 seconds partway through a line" {
  with_few_places(() => {
    log_in("ann", "ann")
    for connection in ["ann", "visitor"] { _ = write_bytes(connection, "REL", 10ms) }
    wait(70s)
    for connection in ["ann", "visitor"] { expect send(connection, "EASES") == "OK 0" }
  })
}

// The caller is signed in, or has sent one public command, or has sent nothing.
fn open_any_session() {
  opening = each("LOGIN {token_of("ann")}\n", "RELEASES\n", "")
  _ = write_bytes("caller", opening, 1s)
}

test "wherever in a line a session pauses, it gets 15 minutes and no more" {
  with_few_places(() => {
    open_any_session()
    line = "RELEASES\r"
    cut = each(0..=9)
    _ = write_bytes("caller", line[..cut], 10ms)
    wait(15m - 10s)
    expect send("caller", line[cut..]) == "OK 0"

    _ = write_bytes("caller", line[..cut], 10ms)
    wait(15m + 10s)
    expect is_closed("caller")
  })
}

test "a line that's never finished doesn't hold a place, even if bytes keep coming" {
  with_few_places(() => {
    open_any_session()
    since = checkpoint()
    while not write_bytes("caller", "x", 10ms).is_closed() { wait(20s) }
    expect checkpoint().at - since.at < 16m.ms()
  })
}

test "partway through a line, a visitor gives way on a full desk, and a statistician doesn't" {
  with_few_places(() => {
    for connection in ["one", "two"] { log_in(connection, "ann") }
    expect status("visitor", "RELEASES") == "OK"
    for connection in ["one", "visitor", "two"] { _ = write_bytes(connection, "REL", 10ms) }
    wait(each(6s, 14m))

    log_in("newcomer", "ann")
    expect is_closed("visitor")
    expect status("latecomer", "RELEASES") == "busy"
    for connection in ["one", "two"] { expect send(connection, "EASES") == "OK 0" }
  })
}

const homes_shares = """
  OK 11
  homes: housing, region by tenure (edition 1), % of each row's total
  region       owned  rented  social  other  Total
  Ashford       44.9    29.2    19.1    6.7  100.0
  Brightwater   52.4    25.2    17.2    5.3  100.0
  Caldmoor      44.0    28.0    20.6    7.4  100.0
  Dunmere       47.6    29.6    17.0    5.8  100.0
  Fernvale      47.4    27.4    18.9    6.3  100.0
  Holm          38.5    38.5    23.1    0.0  100.0
  Skerry        45.5    31.8    22.7    0.0  100.0
  Total         47.3    28.0    18.6    6.1  100.0
  x = hidden to protect confidentiality
  """

fn release_homes() {
  run_all(["NEW homes housing region tenure"])
  _ = publish("homes")
}

// The cells of the row with that heading, with one space between them.
fn row_of(reply: Str, heading: Str) -> Text {
  lines = reply.lines()
  line = lines.first_where(line => line.starts_with("{heading} ")) else panic("there's no such row")
  line.words().list()[1..].join(" ")
}

test "anyone can see a release as percentages, and HELP lists that after DOWNLOAD" {
  with_server(() => {
    release_homes()
    asker = each("visitor", "ann")
    expect send(asker, "SHARES homes") == homes_shares
    expect send(asker, "shares homes 1") == homes_shares

    help = send(asker, "HELP")
    (_, from_download) = help.cut_text("\nDOWNLOAD ")
    expect from_download is some(rest) and rest.lines()[1].starts_with("SHARES table [edition] ")
  })
}

test "a hidden cell's share is hidden, and a row's shares aren't adjusted to add up" {
  with_server(() => {
    make_travel()
    _ = publish("travel")
    reply = send("visitor", "SHARES travel")
    expect row_of(reply, "Dunmere") == "54.3 18.6 18.6 4.5 4.0 100.0"
    expect row_of(reply, "Caldmoor") == "39.8 33.6 19.7 x x 100.0"
    expect row_of(reply, "Brightwater") == "48.8 19.7 19.8 9.0 2.8 100.0"
  })
}

test "a share of exactly 51.25% is rounded up" {
  with_server(() => {
    run_all(["NEW modes commuting mode region", "MERGE modes car bus"])
    _ = publish("modes")
    expect row_of(send("visitor", "SHARES modes"), "car+bus")
      == "51.3 21.4 13.7 7.8 3.3 2.0 0.6 100.0"
  })
}

test "an edition's shares outlast an edit, another edition and a restart" {
  with_server(() => {
    release_homes()
    run_all(["MERGE homes Holm Skerry"])
    expect send("visitor", "SHARES homes") == homes_shares

    _ = publish("homes")
    restart()
    latest = send("newcomer", "SHARES homes")
    expect latest.contains("(edition 2), % of each row's total\n")
    expect row_of(latest, "Holm+Skerry") == "41.0 36.1 23.0 0.0 100.0"
    expect send("newcomer", "SHARES homes 1") == homes_shares
  })
}

test "SHARES is refused as SHOW is, and changes nothing" {
  with_server(() => {
    release_homes()
    run_all(["NEW ages housing age tenure", "REVIEW ages"])
    asker = each("visitor", "ann")
    for (rest, word) in [
      (" ages", "unreleased"),
      (" nope", "unreleased"),
      (" homes 0", "unreleased"),
      (" homes 2", "unreleased"),
      ("", "usage"),
      (" homes one", "usage"),
      (" homes 1 1", "usage"),
      (" Homes", "name"),
      (" Homes one", "name"),
    ] {
      expect status(asker, "SHARES{rest}") == word
      expect send(asker, "SHARES{rest}") == send(asker, "SHOW{rest}")
    }

    expect not is_closed(asker)
    expect send("ann", "DRAFT ages").contains("(review 2 awaits approval)")
  })
}

test "no share gives away a total that protects a small one" {
  with_server(() => {
    run_all(["NEW care clinics region condition"])
    expect publish("care").contains("\nHolm,x,x,6,x,x,x,x\nSkerry,x,x,0,x,0,0,x\n")

    // If 6 were shown as 15.0%, Holm's total would be 40, which leaves 4 for Skerry's.
    reply = send("visitor", "SHARES care")
    expect row_of(reply, "Holm") == "x x x x x x x"
    expect row_of(reply, "Skerry") == "x x 0.0 x 0.0 0.0 x"
    expect send("ann", "SHARES care") == reply
  })
}

test "no share gives away a withheld total" {
  with_server(() => {
    row = each("Dunmere", "Total")
    run_all(["NEW homes housing region tenure", "WITHHOLD homes {row} Total"])
    _ = publish("homes")
    expect row_of(send("visitor", "SHARES homes"), row) == "x x x x x"
  })
}
