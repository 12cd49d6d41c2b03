// These tests run the real main on a simulated network, disk and clock.
import server/scenarios { checkpoint, close, move_clock, send_sigterm, start }
import ../clock { SkyTime }
import ../replies
import ./helpers {
  best_errors, connect, cutoff_in, expect_top_before_and_after_a_restart, fill_table_with_ties,
  numbers_before, play_late, play_off_by, restart_and_reconnect, send, times_in, top_rows,
  top_rows_for, with_old_data, with_server,
}

with scenarios

test "each round lists ten new sightings in order, and then a later cutoff" {
  with_server(() => {
    connect("ann")
    expect send("ann", "play") == replies.no_name
    expect send("ann", "best") == replies.no_name

    first = times_in(send("ann", "play Ann"))
    second = times_in(send("ann", "play"))
    for times in [first, second] {
      expect times.size == 11
      for index in 1..times.size { expect times[index - 1] < times[index] }
    }

    expect first != second
    expect send("ann", "best") == "ann has no rounds yet."
  })
}

test "a round takes one guess, and a mistyped one doesn't count" {
  with_server(() => {
    connect("ann")
    expect send("ann", "12:00") == replies.no_round

    cutoff = cutoff_in(send("ann", "play ann"))
    expect send("ann", "12:99").starts_with("Write a time as")

    reply = send("ann", clock.show(cutoff - 3_600))
    [rise, guess] = times_in(reply) else panic("a verdict has two times")
    minutes = (F64(rise - guess) / 60.0).round()
    expect rise >= cutoff and guess == cutoff - 3_600
    expect reply.contains("You were {minutes} minutes early")

    expect send("ann", clock.show(rise)) == replies.no_round
  })
}

test "a guess is judged against the puzzle that was shown last, and saved under its name" {
  with_server(() => {
    connect("client")
    for line in ["play ann", "play", "play ann"] { _ = send("client", line) }
    cutoff = cutoff_in(send("client", "play bo"))

    verdict = send("client", clock.show(cutoff - 3_600))
    expect cutoff <= times_in(verdict)[0] < cutoff + 86_400
    expect best_errors("client", "bo") == numbers_before("minutes", verdict)
    expect best_errors("client", "ann") == []
  })
}

test "a guess without a day is the first such time from the cutoff on" {
  with_server(() => {
    connect("ann")
    for delay in [0, 60, 43_200, 86_399] {
      meant = cutoff_in(send("ann", "play ann")) + delay
      time_of_day = clock.show(meant).last_bytes(8)
      expect times_in(send("ann", time_of_day))[1] == meant
    }
  })
}

test "one connection can't guess at another's round" {
  with_server(() => {
    for connection in ["ann", "bo"] { connect(connection) }
    _ = send("ann", "play ann")
    expect send("bo", "12:00") == replies.no_round
    expect send("ann", "12:00").starts_with("It rose on")
  })
}

test "the leaders are listed best first, even after a restart" {
  with_server(() => {
    connect("client")
    expect send("client", "top") == "Nobody has finished a round yet."
    _ = play_late("client", "ann", 30)
    _ = play_late("client", "bo", 2)

    send_sigterm()
    start([])
    connect("reader")
    names = send("reader", "top").lines()[1..].map(line => line.words().list()[1])
    expect names == ["bo", "ann"]
  })
}

test "ten perfect totals share first place with an eleventh, and hide nobody's own place" {
  with_server(() => {
    connect("client")
    _ = play_off_by("client", "ann", 10)
    for number in 0..=10 {
      for _ in 0..5 { _ = play_off_by("client", "p{number}", 0) }
    }

    leaders = List.filled_by(10, number => "1. p{number} 5000")
    expect top_rows_for("p3") == leaders
    expect top_rows_for("p10") == leaders + ["...", "1. p10 5000"]
    expect top_rows_for("ann") == leaders + ["...", "12. ann 500"]
  })
}

test "ties keep their order as the table fills, and a round only counts for its own name" {
  with_server(fill_table_with_ties)
}

// A build that didn't number arrivals saved these files. Ann and then Bo had been spot on, and then
// Ann had scored 0, so it listed Bo first.
const older_data = embed "../../test/before-arrivals/"

test "data from before arrivals were numbered opens in its old order, and keeps it" {
  with_old_data(older_data, () => {
    start([])
    connect("client")
    expect best_errors("client", "ann") == [0, 13_878_087] and best_errors("client", "bo") == [0]
    expect top_rows("client") == ["1. bo 1000", "1. ann 1000"]

    expect send("client", "play bo\nday 9999 00:00").contains("for a score of 0.")
    expect_top_before_and_after_a_restart(["1. bo 1000", "1. ann 1000"])

    move_clock(-365 * 24h)
    _ = play_off_by("client", "abe", 0)
    expect_top_before_and_after_a_restart(["1. bo 1000", "1. ann 1000", "1. abe 1000"])
  })
}

// Twelve rivals are more than `top` lists, and these few errors make many ties. They score 1,000,
// 500, 19, 19 and 0.
const rival_count = 12
const tying_errors: List<Size> = [0, 10, 499, 500, 20_000]

type Rival = Int where 0 <= it < rival_count
type ErrorIndex = Int where 0 <= it < 5
type LadderStep = round(Rival, ErrorIndex) | set_clock_back(is_far: Bool) | restart
type LadderSteps = List<LadderStep> where it.size <= 20

// A plain model of the leaders' table. It keeps every score, and lists the names in the order in
// which they reached their totals.
type Ladder { scores: Map<Text, List<Int>> = Map(), arrivals: List<Text> = [] }

fn Ladder.total(self, name: Str) -> Int? {
  @scores.get(name).map(scores => scores.sorted().last_items(5).sum())
}

fn Ladder.record(edit self, name: Str, minutes_off: Size) {
  earlier_total = @total(name)
  @scores.get_or_insert(name, []).push(10_000 / (10 + minutes_off))
  if @total(name) != earlier_total {
    @arrivals.retain(other => other != name)
    @arrivals.push(name)
  }
}

fn Ladder.top_rows(self, asker: Str) -> List<Text> {
  totals = @arrivals.map(name => (name, @total(name) else panic("it has a round")))
  order = totals.sorted_by(((_, total)) => -total)
  rows = order.map(((name, total)) => {
    "{1 + totals.count(((_, other)) => other > total)}. {name} {total}"
  })

  var shown = copy rows.first_items(10)
  if order.find_where(((name, _)) => name == asker) is some(index) and index >= 10 {
    shown.append(["...", rows[index]])
  }

  shown
}

test "whatever is played, and whatever the clock does, 'top' agrees with a plain model" (
  steps: LadderSteps,
) {
  set_time_limit(120s)
  with_server(() => {
    connect("client")
    var ladder = Ladder {}

    // Ten rivals start with a round each, so that the list is full.
    first_rounds = List.filled_by(10, n => LadderStep.round(Rival(n), ErrorIndex(n % 5)))
    for step in first_rounds + steps {
      match step {
        :round(rival, index) => {
          _ = play_off_by("client", "p{rival}", tying_errors[index])
          ladder.record("p{rival}", tying_errors[index])
          expect top_rows("client") == ladder.top_rows("p{rival}")
        }
        // After a short step the store's clock stands still, so rounds share a time.
        :set_clock_back(is_far) => move_clock(if is_far { -1h } else { -30s })
        :restart => restart_and_reconnect("client")
      }
    }

    for rival in 0..rival_count {
      expect top_rows_for("p{rival}") == ladder.top_rows("p{rival}")
    }
  })
}

type Seat = left | right
type Watcher = ann | bo
type MinutesAfterCutoff = Int where -600 <= it <= 600
type Action = play(Watcher?) | guess(MinutesAfterCutoff) | mistype | look_around | reconnect
type Actions = List<(Seat, Action)> where it.size <= 24

// What a player at one connection knows.
data Visit { watcher: Watcher? = none, cutoff: SkyTime? = none }

// Checks a verdict against the rules alone, and returns its error.
fn checked_error(verdict: Str, cutoff: SkyTime, guess: SkyTime) -> Int {
  [rise, said] = times_in(verdict) else panic("a verdict has two times")
  minutes = (F64(rise - guess) / 60.0).abs().round().to_int() else panic("it's a small number")
  expect said == guess and cutoff <= rise < cutoff + 86_400
  expect verdict.contains(" {minutes} minute")
  expect verdict.contains("score of {10_000 / (10 + minutes)}.")
  minutes
}

test "two connections agree with a plain model, whatever order they act in" (actions: Actions) {
  set_time_limit(120s)
  with_server(() => {
    var visits = [Visit {}, Visit {}], errors = [List<Int>(), List<Int>()]
    for seat in Seat.all { connect(seat.name) }

    // Each run ends with a guess from both, so that no open round goes unchecked.
    last_guesses: List<(Seat, Action)> = [(:left, :guess(0)), (:right, :guess(0))]
    for (seat, action) in actions + last_guesses {
      edit visit = visits[Int(seat)]
      match action {
        :play(named) => {
          visit.watcher = named else visit.watcher
          reply = send(seat.name, "play {named?.name else ""}")
          expect (reply == replies.no_name) == (visit.watcher is none)
          visit.cutoff = visit.watcher.map(_ => cutoff_in(reply))
        }
        :guess(minutes) => match (visit.watcher, visit.cutoff.take()) {
          (some(watcher), some(cutoff)) => {
            guess = cutoff + 60 * minutes
            verdict = send(seat.name, clock.show(guess))
            errors[Int(watcher)].push(checked_error(verdict, cutoff, guess))
          }
          (_, _) => expect send(seat.name, "12:00") == replies.no_round
        }
        :mistype => for line in ["12:99", "play b!", "hlep"] {
          expect times_in(send(seat.name, line).replace("day 12 14:05", "")) == []
        }
        :look_around => for line in ["best", "top"] { expect times_in(send(seat.name, line)) == [] }
        :reconnect => {
          close(seat.name)
          connect(seat.name)
          visit = Visit {}
        }
      }

      for watcher in Watcher.all {
        expect best_errors(seat.name, watcher.name) == errors[Int(watcher)].sorted().first_items(5)
      }
    }
  })
}

test "nothing about a round is logged" {
  with_server(() => {
    connect("ann")
    since = checkpoint()
    for line in ["play ann", "play", "12:99", "12:00", "best", "top", "quit"] {
      expect send("ann", line) != ""
    }

    expect since.log_lines() == [] and since.output() == ""
  })
}
