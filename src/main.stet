// guess-the-rise --listen HOST:PORT [--data DIR] [--contest-minutes N]
//
// A guessing game about an invented satellite, for plain line clients. README.md has the commands.
import cli
import net
import system
import tasks
import server/listener
import server/saved_state
import ./accounts { Accounts }
import ./contest { ContestMinutes, Contests }
import ./key { Key }
import ./orbit
import ./replies
import ./round { Round }
import ./schedule
import ./session { Session }
import ./state { database }
import ./talk

// A satellite only exists while its round is being made, by code that can't send or log anything.
claim never uses orbit.random_satellite except [round.random_round]

// Only a guess can get at a round's answer, unless the round was drawn for a contest.
claim never uses Round.judge except [Session.guess]
claim never uses Round.into_puzzle_and_answer except [contest.random_contest]

// A key is only written out in the reply to its registration.
claim never uses Key.expose except [replies.registered, replies.registration_maybe_saved]

// A login only comes from a key, or from a registration that's being saved.
claim never uses Accounts.register except [Session.register]

// Only a player's own guess is entered for them.
claim never uses Contests.enter except [Session.enter_guess]

data Options is cli.Cli {
  listen: net.Address,  // where players connect
  data: cli.File?,  // the folder that holds what's saved (data by default)
  contest_minutes: ContestMinutes = contest.minutes_per_day,  // how often contests close
}

fn run_listener(address: net.Address, contest_minutes: ContestMinutes) {
  has_listened = listener.serve(
    address.host,
    address.port,
    talk.options,
    port => Console.line("listening on {address.line_with_port(port)}"),
    connection => talk.handle_connection(edit connection, contest_minutes),
    talk.send_goodbye,
    background: () => schedule.keep(contest_minutes),
  )
  if not has_listened { tasks.quit(1) }
}

fn main() {
  system.private_file_modes()  // so that this machine's other users can't read what it saves
  options = cli.read<Options>("guess-the-rise")
  folder: Path = options.data?.path() else "data"
  with saved_state.Store = database.open_in(folder, saved_state.Options {}) {
    database.upkeep().run(() => run_listener(options.listen, options.contest_minutes))
  }
}
