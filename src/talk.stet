// Handles one connection: it reads each line, runs it, and sends the reply.
import net
import server/listener
import server/saved_state
import ./contest { ContestMinutes, Contests }
import ./protocol
import ./replies
import ./round { Round }
import ./schedule
import ./session { Finished, Session }

const max_line_size = 1_024

// `http` has to stay off, since that's what makes the listener hang up on a web browser.
pub const options: listener.Options = listener.Options {
  idle_timeout: 30m,  // A player may take a while to study the sightings.
  shutdown_timeout: 4s,
  files_per_connection: 0,
  memory_per_connection: 160 << 10,  // A client that stops reading fills both of its buffers.
}

pub fn handle_connection(edit connection: listener.Connection, contest_minutes: ContestMinutes) {
  // What's judged is the guess that was just typed, against the puzzle that was last sent.
  claim before Session.guess(visit, guess) {
    last protocol.parse returned :guess(typed) and guess == typed and has_sent_puzzle_of(visit)
  }

  claim before Session.enter_guess(visit, _, guess) {
    last protocol.parse returned :guess(typed) and guess == typed and has_sent_satellite_of(visit)
  }

  // A round is played under the name that was just typed, if there was one.
  claim before Session.play(_, name) { last protocol.parse returned :play(typed) and name == typed }

  // Logging in takes the name and the key that were just typed.
  claim before Session.log_in(_, name, key) {
    last protocol.parse returned :login(typed_name, typed_key)
      and name == typed_name
      and key == typed_key
  }

  // Each round that's judged is then handed to the store, even if the connection fails.
  claim after Session.guess() returned :round(_) { Session.save_round called }

  // The listener may end a connection, but no line that a player types does, except `quit`.
  claim if succeeds { last protocol.parse returned :quit }

  // Nothing is sent but fixed words, and the replies that commands made.
  claim before listener.Connection.send(_, bytes) {
    is_line(bytes, replies.welcome)
      or is_line(bytes, replies.help)
      or is_line(bytes, replies.farewell)
      or is_line(bytes, replies.no_round)
      or is_line(bytes, replies.no_round_or_satellite)
      or (last replies.mistake returned reply and is_line(bytes, reply))
      or (last Session.leaders returned reply and is_line(bytes, reply))
      or (last Session.play returned reply and is_line(bytes, reply))
      or (last Round.judge returned verdict and is_line(bytes, replies.verdict(verdict)))
      or (last Session.save_round returned note and is_line(bytes, "{note} {replies.play_again}"))
      or (last Session.best returned reply and is_line(bytes, reply))
      or (last Session.register returned reply and is_line(bytes, reply))
      or (last Session.log_in returned reply and is_line(bytes, reply))
      or (last Session.contest returned reply and is_line(bytes, reply))
      or (last Session.enter_guess returned reply and is_line(bytes, reply))
      or (last Session.results returned reply and is_line(bytes, reply))
  }

  claim never uses network except [
    listener.Connection.send,
    listener.Connection.flush,
    listener.Connection.fill_buffer,
    listener.Connection.read_line,
    listener.Connection.source,
  ]

  // It only logs when something can't be saved, apart from the listener's own notices.
  claim never uses Log except [
    Session.save_round,
    Session.register,
    Session.enter_guess,
    schedule.catch_up,
    listener.Connection.send,
    listener.Connection.fill_buffer,
    listener.Connection.read_line,
  ]
  claim never uses Stdout

  // These are the only ways to change what's saved.
  claim never uses saved_state.Database.change except [
    Session.save_round,
    Session.register,
    Session.enter_guess,
    schedule.catch_up,
  ]

  connection.send("{replies.welcome}\n")
  skip_preamble(edit connection)

  var visit = Session.new(connection.source(), contest_minutes)
  loop {
    invariant has_sent_puzzle_of(visit)
    invariant has_sent_satellite_of(visit)

    connection.mark_idle()  // A shutdown doesn't wait for a connection that is between requests.
    line = connection.read_line(max_line_size)
    command = protocol.parse(line) catch mistake {
      connection.send("{replies.mistake(mistake)}\n")
      continue
    }

    // A command that may wait for the disk flushes first, so that earlier replies aren't held back.
    reply: Text = match command {
      :blank => continue
      :quit => return connection.send("{replies.farewell}\n")
      :help => replies.help
      :top => visit.leaders()
      :play(name) => visit.play(name)
      :login(name, key) => visit.log_in(name, key)
      :guess(guess) => match visit.guess(guess) {
        :nowhere => visit.nothing_to_guess()
        :round(finished) => "{show_and_save(edit connection, visit, finished)} {replies.play_again}"
        :contest(satellite) => {
          connection.flush()
          visit.enter_guess(satellite, guess)
        }
      }
      :best(name) => {
        if schedule.is_due() { connection.flush() }  // It only waits for a closing.
        visit.best(name)
      }
      :register(name) => {
        connection.flush()
        visit.register(name)
      }
      :contest(picked) => {
        connection.flush()
        visit.contest(picked)
      }
      :results => {
        connection.flush()
        visit.results()
      }
    }

    connection.send("{reply}\n")
  }
}

// This comes before any line is read, since a telnet option can be the same byte as a line ending.
fn skip_preamble(edit connection: listener.Connection) {
  loop {
    connection.mark_idle()
    match protocol.preamble_in(connection.buffered()) {
      :found(size) => connection.skip(size)
      :too_soon_to_tell => connection.fill_buffer()
      :absent => return
    }
  }
}

// Sends the verdict before saving it, since the wait for a disk that hangs can't be cut short.
// Returns what to tell the player about the save.
inline fn show_and_save(
  edit connection: listener.Connection,
  visit: Session,
  take finished: Finished,
) -> Text {
  claim if succeeds {
    any listener.Connection.send(_, bytes) returned _ {
      is_line(bytes, replies.verdict(old finished.verdict))
    }
  }

  {
    connection.send("{replies.verdict(finished.verdict)}\n")
    connection.flush()
  } catch reason {
    _ = visit.save_round(finished)  // The round counts even if the player has gone.
    fail reason
  }

  visit.save_round(finished)
}

spec fn has_sent_puzzle_of(visit: Session) -> Bool {
  if visit.pending_puzzle() is some(puzzle) {
    last Session.play returned reply
      and reply == replies.puzzle(puzzle)
      and any listener.Connection.send(_, bytes) returned _ { is_line(bytes, reply) }
  } else {
    true
  }
}

// A pending satellite has been sent, and `contest` hasn't told the player about any other since.
spec fn has_sent_satellite_of(visit: Session) -> Bool {
  if visit.pending_satellite() is some(satellite) {
    last Contests.look_up_satellite returned told
      and told == :puzzle(satellite)
      and any listener.Connection.send(_, bytes) returned _ {
        is_line(bytes, replies.satellite_lookup(told))
      }
  } else {
    true
  }
}

spec fn is_line(bytes: [u8], text: Str) -> Bool { bytes == text.bytes + ['\n'] }

// The listener calls this whenever a connection ends, unless handle_connection returned normally.
pub fn send_goodbye(socket: net.Conn, reason: listener.EndReason) {
  message = match reason {
    :full => "The server is full. Try again later.\n"
    :idle => "You've been quiet for too long. Goodbye.\n"
    :draining => "The server is shutting down. Goodbye.\n"
    :too_long => "That line is too long. Goodbye.\n"
    :stopped(_) | :closed | :aborted => return
  }

  _ = Net.write(socket, message)
}
