// Handles one connection: it reads each line, carries it out, and sends the reply.
import error
import net
import tasks
import unicode
import server/listener
import ./protocol
import ./rejection { Rejection }
import ./staff

const max_line_size = 1_024

pub const options: listener.Options = listener.Options {
  idle_timeout: 15m,  // A person may be reading a table.
  request_read_timeout: 1m,
  shutdown_timeout: 4s,
  files_per_connection: 0,
}

pub fn handle_connection(edit connection: listener.Connection) {
  connection.send(ok(["Public Table Release Desk. HELP lists the commands."]))
  loop {
    connection.mark_idle()  // A shutdown doesn't wait for a connection that is between requests.
    line = connection.read_line(max_line_size)
    if line.trim().is_empty() { continue }

    reply = respond(line) catch e {
      match e {
        Rejection(reason) => Reply {
          text: "ERR {reason.name} {reason.message}\n",
          // The client may be speaking another protocol, so its later lines mustn't run.
          is_last: reason is :unknown,
        }
        error.Error(failure) => not_saved(failure)
      }
    }

    connection.send(reply.text)
    if reply.is_last { return }
  }
}

data Reply { text: Text, is_last: Bool = false }

fn respond(line: [u8]) -> Reply {
  match protocol.parse(line) {
    :help => Reply {
      text: ok(unicode.format_table(protocol.help(), []).lines().map(it => copy it)),
    }
    :quit => Reply { text: ok([]), is_last: true }
    :staff(request) => Reply { text: ok(staff.run(request)) }
  }
}

fn ok(lines: [Text]) -> Text {
  var text = "OK {lines.size}\n"
  for line in lines { text.add("{line}\n") }
  text
}

fn not_saved(failure: error.Error) -> Reply {
  Log.line("can't save a change: {failure}")
  outcome = if failure.had_no_effect() { "wasn't saved" } else { "may or may not have been saved" }
  Reply { text: "ERR down the change {outcome}\n" }
}

// The listener calls this whenever a connection ends, unless handle_connection returned normally.
pub fn send_goodbye(socket: net.Conn, reason: listener.EndReason) {
  match reason {
    :full => _ = Net.write(socket, "ERR busy the desk is busy; try again later\n")
    :too_long => _ = Net.write(socket, "ERR long a line has at most {max_line_size} bytes\n")
    :draining | :idle | :stopped(_) | :closed | :aborted => {}
  }
}
