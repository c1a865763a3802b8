// TESTERS=NAME:TOKEN,… PROGRAMMERS=NAME:TOKEN,… shaders --listen HOST:PORT [--data DIR]
//
// Collects first-use reports from playtests, and chooses the shaders that each loading screen
// should prepare. README.md has the protocol.
import cli
import net
import system
import tasks
import server/listener
import server/saved_state
import ./access
import ./state { database }
import ./talk

data Options is cli.Cli {
  listen: net.Address,  // where clients connect
  data: cli.File?,      // the folder that holds the reports (data by default)
}

fn run_listener(address: net.Address, tokens: access.Tokens) {
  // A client has no way to the data but through `respond`, whose claims say who may do what.
  claim never uses saved_state.Store except [talk.respond]

  has_listened = listener.serve(
    address.host,
    address.port,
    talk.options,
    port => Console.line("listening on {address.line_with_port(port)}"),
    connection => talk.handle_connection(edit connection, tokens),
    talk.send_goodbye,
  )
  if not has_listened { tasks.quit(1) }
}

// The exit code is 2 for a bad setting, 3 if the data is in use, 4 if it's damaged, and 1 for any
// other failure.
fn main() {
  system.private_file_modes()  // so that this machine's other users can't read what it saves
  options = cli.read<Options>("shaders")
  tokens = access.tokens_from_env()
  data: Path = options.data?.path() else "data"
  with saved_state.Store = database.open_in(data, saved_state.Options {}) {
    database.upkeep().run(() => run_listener(options.listen, tokens))
  }
}
