// Handles one connection: it reads each line, carries it out, and sends the reply.
import error
import net
import tasks
import server/config
import server/listener
import ./protocol
import ./public
import ./rejection { Rejection }
import ./render
import ./review { Unprotectable }
import ./sign_in { Statistician }
import ./staff
import ./state { database }

const max_line_size = 1_024

pub const options: listener.Options = listener.Options {
  idle_timeout: 15m,  // A person may be reading a table.
  request_read_timeout: 1m,
  shutdown_timeout: 4s,
  files_per_connection: 0,
  memory_per_connection: 256 << 10,  // A full desk's RELEASES is about 90 KB.
}

// A session is public until it signs in.
type Session { statistician: Statistician? = none }

data Reply { text: Text, is_last: Bool = false }

pub fn handle_connection(edit connection: listener.Connection, tokens: config.Tokens) {
  var session = Session {}
  connection.send(ok(["Public Table Release Desk. HELP lists the commands."]))
  loop {
    connection.mark_idle()  // A shutdown doesn't wait for a connection that is between requests.
    line = connection.read_line(max_line_size)
    if line.trim().is_empty() { continue }

    reply = session.respond(line, connection.socket, tokens) catch e {
      match e {
        Rejection(reason) => session.reject(reason)
        Unprotectable(small) => Reply {
          text: "ERR exposed earlier releases would give away {small.cell_name}; merge it with more\n",
        }
        error.Error(failure) => not_saved(failure)
      }
    }

    connection.send(reply.text)
    if reply.is_last { return }
  }
}

fn Session.respond(edit self, line: [u8], socket: net.Conn, tokens: config.Tokens) -> Reply {
  lines: List<Text> = match protocol.parse(line) {
    :help => render.listing(protocol.help())
    :quit => return Reply { text: ok([]), is_last: true }
    :login(token) => {
      @statistician = none
      statistician = sign_in.verify(socket, token, tokens)
      @statistician = statistician
      ["signed in as {statistician.name}"]
    }
    :logout => {
      @statistician = none
      []
    }
    :public(request) => public.run(database.state().releases, request)
    :staff(request) => {
      statistician = @statistician else fail Rejection.denied
      staff.run(statistician, request)
    }
  }

  Reply { text: ok(lines) }
}

fn Session.reject(self, reason: Rejection) -> Reply {
  // A stranger who sends something that isn't a command may be speaking another protocol, so their
  // later lines mustn't run. A statistician has only mistyped.
  is_last = reason is :token or (reason is :unknown and @statistician is none)
  Reply { text: rejected(reason), is_last }
}

fn rejected(reason: Rejection) -> Text { "ERR {reason.name} {reason.message}\n" }

fn ok(lines: [Text]) -> Text {
  var text = "OK {lines.size}\n"
  for line in lines { text.add("{line}\n") }
  text
}

fn not_saved(failure: error.Error) -> Reply {
  Log.line("can't save a change: {failure}")
  outcome = if failure.had_no_effect() { "wasn't saved" } else { "may or may not have been saved" }
  Reply { text: "ERR down the change {outcome}\n" }
}

// The listener calls this whenever a connection ends, unless handle_connection returned normally.
pub fn send_goodbye(socket: net.Conn, reason: listener.EndReason) {
  match reason {
    :full => _ = Net.write(socket, rejected(:busy))
    :too_long => _ = Net.write(socket, "ERR long a line has at most {max_line_size} bytes\n")
    :draining | :idle | :stopped(_) | :closed | :aborted => {}
  }
}
