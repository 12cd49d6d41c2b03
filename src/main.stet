// guess-the-rise --listen HOST:PORT [--data DIR]
//
// A guessing game about an invented satellite, for plain line clients. README.md has the commands.
import cli
import net
import system
import tasks
import server/listener
import server/saved_state
import ./orbit
import ./round { Round }
import ./session { Session }
import ./state { database }
import ./talk

// A satellite only exists while its round is being made, by code that can't send or log anything.
claim never uses orbit.random_satellite except [round.random_round]

// Only a guess can get at a round's answer.
claim never uses Round.judge except [Session.guess]

data Options is cli.Cli {
  listen: net.Address,  // where players connect
  data: cli.File?,      // the folder that holds the best rounds (data by default)
}

fn run_listener(address: net.Address) {
  has_listened = listener.serve(
    address.host,
    address.port,
    talk.options,
    port => Console.line("listening on {address.line_with_port(port)}"),
    connection => talk.handle_connection(edit connection),
    talk.send_goodbye,
  )
  if not has_listened { tasks.quit(1) }
}

fn main() {
  system.private_file_modes()  // so that this machine's other users can't read what it saves
  options = cli.read<Options>("guess-the-rise")
  folder: Path = options.data?.path() else "data"
  with saved_state.Store = database.open_in(folder, saved_state.Options {}) {
    database.upkeep().run(() => run_listener(options.listen))
  }
}
