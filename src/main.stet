// TOKENS=name:token,... desk --listen HOST:PORT [--data DIR]
//
// A desk where statisticians review tables of counts and release them to the public. README.md
// lists the commands.
import cli
import net
import system
import tasks
import server/config
import server/listener
import server/saved_state
import ./privacy
import ./review { Review }
import ./state { database, State }
import ./talk

// Every review is given all of its dataset's releases, and all that they withheld.
claim before Review.new(layout, earlier, _, _) {
  any State.releases_from(_, dataset) returned releases {
    dataset == layout.dataset and releases == earlier
  }
}

claim before Review.new(layout, _, _, withheld) {
  any State.withheld_from(_, dataset) returned saved {
    dataset == layout.dataset and saved == withheld
  }
}

data Options is cli.Cli {
  listen: net.Address,  // where clients connect
  data: cli.File?,      // the folder that holds the tables (data by default)
}

fn serve(address: net.Address, tokens: config.Tokens, limits: listener.Options) {
  has_listened = listener.serve(
    address.host,
    address.port,
    limits,
    port => Console.line("listening on {address.line_with_port(port)}"),
    connection => talk.handle_connection(edit connection, tokens),
    talk.send_goodbye,
  )
  if not has_listened { tasks.quit(1) }
}

// The exit code is 2 for a bad setting, 3 if the data is in use, 4 if it's damaged, and 1 for any
// other failure.
fn main() { run_desk(talk.options) }

fn run_desk(limits: listener.Options) {
  system.private_file_modes()  // so that this machine's other users can't read the drafts
  options = cli.read<Options>("desk")
  tokens = config.tokens_from_env("TOKENS")
  data: Path = options.data?.path() else "data"
  with saved_state.Store = database.open_in(data, saved_state.Options {}) {
    database.upkeep().run(() => serve(options.listen, tokens, limits))
  }
}
