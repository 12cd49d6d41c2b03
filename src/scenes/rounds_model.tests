// Compares two connections' rounds with a plain model of the game.
import server/scenarios { close }
import ../clock { SkyTime }
import ../replies
import ./helpers { best_errors, connect, cutoff_in, send, times_in, with_server }

with scenarios

type Seat = left | right
type Watcher = ann | bo
type MinutesAfterCutoff = Int where -600 <= it <= 600
type Action = play(Watcher?) | guess(MinutesAfterCutoff) | mistype | look_around | reconnect
type Actions = List<(Seat, Action)> where it.size <= 24

// What a player at one connection knows.
data Visit { watcher: Watcher? = none, cutoff: SkyTime? = none }

// Checks a verdict against the rules alone, and returns its error.
fn checked_error(verdict: Str, cutoff: SkyTime, guess: SkyTime) -> Int {
  [rise, said] = times_in(verdict) else panic("a verdict has two times")
  minutes = (F64(rise - guess) / 60.0).abs().round().to_int() else panic("it's a small number")
  expect said == guess and cutoff <= rise < cutoff + 86_400
  expect verdict.contains(" {minutes} minute")
  expect verdict.contains("score of {10_000 / (10 + minutes)}.")
  minutes
}

test "two connections agree with a plain model, whatever order they act in" (actions: Actions) {
  set_time_limit(120s)
  with_server(() => {
    var visits = [Visit {}, Visit {}], errors = [List<Int>(), List<Int>()]
    for seat in Seat.all { connect(seat.name) }

    // Each run ends with a guess from both, so that no open round goes unchecked.
    last_guesses: List<(Seat, Action)> = [(:left, :guess(0)), (:right, :guess(0))]
    for (seat, action) in actions + last_guesses {
      edit visit = visits[Int(seat)]
      match action {
        :play(named) => {
          visit.watcher = named else visit.watcher
          reply = send(seat.name, "play {named?.name else ""}")
          expect (reply == replies.no_name) == (visit.watcher is none)
          visit.cutoff = visit.watcher.map(_ => cutoff_in(reply))
        }
        :guess(minutes) => match (visit.watcher, visit.cutoff.take()) {
          (some(watcher), some(cutoff)) => {
            guess = cutoff + 60 * minutes
            verdict = send(seat.name, clock.show(guess))
            errors[Int(watcher)].push(checked_error(verdict, cutoff, guess))
          }
          (_, _) => expect send(seat.name, "12:00") == replies.no_round
        }
        :mistype => for line in ["12:99", "play b!", "hlep"] {
          expect times_in(send(seat.name, line).replace("day 12 14:05", "")) == []
        }
        :look_around => for line in ["best", "top"] { expect times_in(send(seat.name, line)) == [] }
        :reconnect => {
          close(seat.name)
          connect(seat.name)
          visit = Visit {}
        }
      }

      for watcher in Watcher.all {
        expect best_errors(seat.name, watcher.name) == errors[Int(watcher)].sorted().first_items(5)
      }
    }
  })
}
