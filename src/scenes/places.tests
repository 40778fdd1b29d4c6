// How long a quiet session keeps its place, and who gives way on a crowded desk.
import server/scenarios { checkpoint, wait, write_bytes }
import ../main { is_closed, log_in, places, send, status, token_of, with_few_places }

with scenarios

// ## Pauses

// The caller is signed in, or has sent one public command, or has sent nothing.
fn open_any_session() {
  opening = each("LOGIN {token_of("ann")}\n", "RELEASES\n", "")
  _ = write_bytes("caller", opening, 1s)
}

test "while there's room, a quiet visitor keeps their place for 15 minutes" {
  with_few_places(() => {
    expect status("visitor", "RELEASES") == "OK"
    wait(14m)
    expect status("newcomer", "RELEASES") == "OK"
    expect not is_closed("visitor")
    wait(61s)
    expect is_closed("visitor")
  })
}

test "a statistician and a visitor can each pause for 70 seconds partway through a line" {
  with_few_places(() => {
    log_in("ann", "ann")
    for connection in ["ann", "visitor"] { _ = write_bytes(connection, "REL", 10ms) }
    wait(70s)
    for connection in ["ann", "visitor"] { expect send(connection, "EASES") == "OK 0" }
  })
}

test "wherever in a line a session pauses, it gets 15 minutes and no more" {
  with_few_places(() => {
    open_any_session()
    line = "RELEASES\r"
    cut = each(0..=9)
    _ = write_bytes("caller", line[..cut], 10ms)
    wait(15m - 10s)
    expect send("caller", line[cut..]) == "OK 0"

    _ = write_bytes("caller", line[..cut], 10ms)
    wait(15m + 10s)
    expect is_closed("caller")
  })
}

test "a line that's never finished doesn't hold a place, even if bytes keep coming" {
  with_few_places(() => {
    open_any_session()
    since = checkpoint()
    while not write_bytes("caller", "x", 10ms).is_closed() { wait(20s) }
    expect checkpoint().at - since.at < 16m.ms()
  })
}

// ## A crowded desk

data Caller { connection: Text, is_signed_in: Bool = false, is_quiet: Bool = false }

fn Caller.may_give_way(self) -> Bool { @is_quiet and not @is_signed_in }

fn arrive(edit callers: List<Caller>, connection: Str) {
  is_full = callers.size == places
  gets_in = not is_full or callers.any(caller => caller.may_give_way())
  expect status(connection, "RELEASES") == if gets_in { "OK" } else { "busy" }

  gone = callers.filter(caller => is_closed(caller.connection))
  expect gone.size == if is_full and gets_in { 1 } else { 0 }
  expect gone.all(caller => caller.may_give_way())
  callers.retain(caller => not gone.has(caller))
  if gets_in { callers.push(Caller { connection }) }
}

type Line = login | logout | releases
type Move = arrive | pause | say(caller: u8, Line)

// This many take well under 5 seconds, so only a pause makes a caller quiet.
type Moves = List<Move> where it.size <= 12

test "a newcomer to a full desk displaces one quiet public session, and nobody else" (
  moves: Moves,
) {
  with_few_places(() => {
    var callers = List<Caller>()
    for at in 0..places { arrive(edit callers, "early-{at}") }

    ending: List<Move> = [:pause, :arrive]
    for at, move in moves + ending {
      match move {
        :arrive => arrive(edit callers, "late-{at}")
        :pause => {
          wait(5s)
          for edit caller in callers { caller.is_quiet = true }
        }
        :say(who, line) => {
          edit caller = callers[Int(who) % places]
          request: Text = if line is :login { "LOGIN {token_of("ann")}" } else { line.name }
          expect status(caller.connection, request) == "OK"
          caller.is_quiet = false
          if line is not :releases { caller.is_signed_in = line is :login }
        }
      }
    }
  })
}

test "partway through a line, a visitor gives way on a full desk, and a statistician doesn't" {
  with_few_places(() => {
    for connection in ["one", "two"] { log_in(connection, "ann") }
    expect status("visitor", "RELEASES") == "OK"
    for connection in ["one", "visitor", "two"] { _ = write_bytes(connection, "REL", 10ms) }
    wait(each(6s, 14m))

    log_in("newcomer", "ann")
    expect is_closed("visitor")
    expect status("latecomer", "RELEASES") == "busy"
    for connection in ["one", "two"] { expect send(connection, "EASES") == "OK 0" }
  })
}
