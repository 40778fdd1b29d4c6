// Handles one connection: it reads each line, carries it out, and sends the reply.
import error
import net
import tasks
import server/config
import server/listener
import server/saved_state
import ./datasets
import ./protocol { StaffRequest }
import ./public
import ./rejection { Rejection }
import ./release { Release }
import ./render
import ./sign_in { Statistician }
import ./staff
import ./state { database, State }

const max_line_size = 1_024
const max_quiet_time = 15m  // A person may be reading a table, even partway through a line.

pub const options: listener.Options = listener.Options {
  idle_timeout: max_quiet_time,
  request_read_timeout: max_quiet_time,  // This is for a whole line, from its first byte.
  shutdown_timeout: 4s,
  evict_when_full: :any_idle,  // The listener takes 5 quiet seconds as idle.
  files_per_connection: 0,
  memory_per_connection: 256 << 10,  // A full desk's RELEASES is about 90 KB.
}

// A session is public until it signs in.
type Session { statistician: Statistician? = none }

pub data Reply { text: Text, is_last: Bool = false }

pub fn handle_connection(edit connection: listener.Connection, tokens: config.Tokens) {
  // A statistician's command runs only if this connection's latest LOGIN was theirs.
  claim before staff.run(who, _) { last sign_in.verify returned verified and verified == who }

  // After the greeting, all that's sent is each line's reply.
  claim before listener.Connection.send(_, sent) {
    sent == greeting() or (last Session.respond returned reply and sent == reply.text)
  }

  // Every line is waited for by `next_line`, which decides who may give way meanwhile.
  claim before Session.respond(asker, asked, _, _) {
    last Session.next_line(waiter, _) returned received and waiter == asker and received == asked
  }

  var session = Session {}
  connection.send(greeting())
  loop {
    invariant if session.statistician is some(who) {
      last sign_in.verify returned verified and verified == who
    }

    line = session.next_line(edit connection)
    if line.trim().is_empty() { continue }

    reply = session.respond(line, connection.socket, tokens)
    connection.send(reply.text)
    connection.flush()  // Otherwise it would wait for any commands that have already arrived.
    if reply.is_last { return }
  }
}

fn Session.next_line(self, edit connection: listener.Connection) -> List<u8> {
  // While it waits, an idle public session gives way to a newcomer, and a signed-in one never does.
  claim before listener.Connection.read_line(waiting, _) {
    if @statistician is none {
      waiting.evict_when_full is :any_idle
    } else {
      waiting.evict_when_full is :never
    }
  }

  connection.evict_when_full = if @statistician is none { options.evict_when_full } else { :never }
  connection.mark_idle()  // A shutdown doesn't wait for a connection that is between requests.
  connection.read_line(max_line_size)
}

fn greeting() -> Text { ok(["Public Table Release Desk. HELP lists the commands."]) }

// What a line leads to.
pub type Action = reply(Reply) | login(token: Text) | logout | work(Statistician, StaffRequest)

// Every reply to the public comes from here, apart from those to LOGIN and LOGOUT. It uses no port,
// so that privacy.stet can prove what it depends on.
pub fn decide(state: State, who: Statistician?, line: [u8]) -> Action uses nothing {
  claim if protocol.parse(line) returns :public(request)
      and public.run(state.releases, request) returns lines {
    result is :reply(reply) and reply.text == ok(lines)
  }

  // No reply to the public, not even a refusal, reads a dataset's counts.
  claim datasets.Dataset.records never called
  claim datasets.Dataset.combinations never called

  {
    match protocol.parse(line) {
      :help => Action.reply(Reply { text: ok(render.listing(protocol.help())) })
      :quit => :reply(Reply { text: ok([]), is_last: true })
      :login(token) => :login(token)
      :logout => :logout
      :public(request) => :reply(Reply { text: ok(public.run(state.releases, request)) })
      :staff(request) => :work(who else fail Rejection.denied, request)
    }
  } catch reason {
    :reply(reject(reason, who))
  }
}

fn Session.respond(edit self, line: [u8], socket: net.Conn, tokens: config.Tokens) -> Reply {
  // The public's reply is the one that `decide` gave, or else comes from LOGIN or LOGOUT.
  claim if old @statistician is none {
    last decide(_, who, asked) returned action and who is none and asked == line and match action {
      :reply(reply) => result == reply and @statistician is none
      :login(_) => last Session.log_in returned reply and result == reply
      :logout => result == Reply { text: ok([]) }
      :work(_, _) => false
    }
  }

  claim if protocol.parse(line) returns :logout { @statistician is none }

  match decide(database.state(), @statistician, line) {
    :reply(reply) => reply
    :login(token) => @log_in(token, socket, tokens)
    :logout => {
      @statistician = none
      Reply { text: ok([]) }
    }
    :work(who, request) => work(who, request)
  }
}

fn Session.log_in(edit self, token: Str, socket: net.Conn, tokens: config.Tokens) -> Reply {
  claim never uses saved_state.Store

  @statistician = none
  statistician = sign_in.verify(socket, token, tokens) catch reason { return reject(reason, none) }
  @statistician = statistician
  Reply { text: ok(["signed in as {statistician.name}"]) }
}

fn work(who: Statistician, request: StaffRequest) -> Reply {
  claim before staff.run(sender, _) { sender == who }

  lines = staff.run(who, request) catch e {
    return match e {
      Rejection(reason) => reject(reason, who)
      error.Error(failure) => reject(not_saved(failure), who)
    }
  }

  Reply { text: ok(lines) }
}

fn reject(reason: Rejection, who: Statistician?) -> Reply {
  // A stranger who sends something that isn't a command may be speaking another protocol, so their
  // later lines mustn't run. A statistician has only mistyped.
  is_last = reason is :token or (reason is :unknown and who is none)
  Reply { text: reason.line(), is_last }
}

fn ok(lines: [Text]) -> Text {
  claim result == "OK {lines.size}\n" + lines.flat_map(line => line.bytes + "\n")

  var text = "OK {lines.size}\n"
  for line in lines { text.add("{line}\n") }
  text
}

fn not_saved(failure: error.Error) -> Rejection {
  Log.line("can't save a change: {failure}")
  :down(failure.had_no_effect())
}

// The listener calls this whenever a connection ends, unless handle_connection returned normally.
pub fn send_goodbye(socket: net.Conn, reason: listener.EndReason) {
  match reason {
    :full => _ = Net.write(socket, Rejection.busy.line())
    :too_long => _ = Net.write(socket, Rejection.long(max_line_size).line())
    :draining | :idle | :stopped(_) | :closed | :aborted => {}
  }
}
