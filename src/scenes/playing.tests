// These tests run the real main on a simulated network, disk and clock.
import tasks
import server/scenarios {
  checkpoint, close, move_clock, power_loss, send_sigterm, set_disk_fault, start, wait, write_bytes,
}
import ../clock { SkyTime }
import ../replies
import ./helpers {
  best_errors, connect, cutoff_in, expect_top_before_and_after_a_restart, fill_table_with_ties,
  numbers_before, play_off_by, receive, restart_and_reconnect, send, times_in, top_rows,
  top_rows_for, with_old_data, with_server,
}

with scenarios

test "each round lists ten new sightings in order, and then a later cutoff" {
  with_server(() => {
    connect("ann")
    expect send("ann", "play") == replies.no_name
    expect send("ann", "best") == replies.no_name

    first = times_in(send("ann", "play Ann"))
    second = times_in(send("ann", "play"))
    for times in [first, second] {
      expect times.size == 11
      for index in 1..times.size { expect times[index - 1] < times[index] }
    }

    expect first != second
    expect send("ann", "best") == "ann has no rounds yet."
  })
}

test "a round takes one guess, and a mistyped one doesn't count" {
  with_server(() => {
    connect("ann")
    expect send("ann", "12:00") == replies.no_round

    cutoff = cutoff_in(send("ann", "play ann"))
    expect send("ann", "12:99").starts_with("Write a time as")

    reply = send("ann", clock.show(cutoff - 3_600))
    [rise, guess] = times_in(reply) else panic("a verdict has two times")
    minutes = (F64(rise - guess) / 60.0).round()
    expect rise >= cutoff and guess == cutoff - 3_600
    expect reply.contains("You were {minutes} minutes early")

    expect send("ann", clock.show(rise)) == replies.no_round
  })
}

test "a guess is judged against the puzzle that was shown last, and saved under its name" {
  with_server(() => {
    connect("client")
    for line in ["play ann", "play", "play ann"] { _ = send("client", line) }
    cutoff = cutoff_in(send("client", "play bo"))

    verdict = send("client", clock.show(cutoff - 3_600))
    expect cutoff <= times_in(verdict)[0] < cutoff + 86_400
    expect best_errors("client", "bo") == numbers_before("minutes", verdict)
    expect best_errors("client", "ann") == []
  })
}

test "a guess without a day is the first such time from the cutoff on" {
  with_server(() => {
    connect("ann")
    for delay in [0, 60, 43_200, 86_399] {
      meant = cutoff_in(send("ann", "play ann")) + delay
      time_of_day = clock.show(meant).last_bytes(8)
      expect times_in(send("ann", time_of_day))[1] == meant
    }
  })
}

test "one connection can't guess at another's round" {
  with_server(() => {
    for connection in ["ann", "bo"] { connect(connection) }
    _ = send("ann", "play ann")
    expect send("bo", "12:00") == replies.no_round
    expect send("ann", "12:00").starts_with("It rose on")
  })
}

// Plays a round with a guess that's days late, and returns the verdict.
fn play_late(connection: Str, name: Str, days_late: Int) -> Text {
  cutoff = cutoff_in(send(connection, "play {name}"))
  send(connection, clock.show(cutoff + days_late * 86_400))
}

test "a player's five best rounds are kept, and survive a power failure" {
  with_server(() => {
    connect("ann")
    var errors = List<Int>()
    for (days_late, expected) in [
      (4, "your best round yet"),
      (8, "number 2 among"),
      (6, "number 2 among"),
      (10, "number 4 among"),
      (12, "number 5 among"),
      (14, "isn't among"),
      (2, "your best round yet"),
    ] {
      verdict = play_late("ann", "ann", days_late)
      expect verdict.contains(expected)
      errors.append(numbers_before("minutes", verdict))
    }

    power_loss()
    start([])
    connect("reader")
    expect best_errors("reader", "ann") == errors.sorted()[..5]
    expect best_errors("reader", "bo") == []
  })
}

test "a best round has the date on which it was played" {
  with_server(() => {
    connect("ann")
    _ = play_late("ann", "ann", 2)
    move_clock(72h)
    _ = play_late("ann", "ann", 4)
    dates = send("ann", "best").lines()[1..].map(line => line.last_bytes(10))
    expect dates == ["2027-03-01", "2027-03-04"]
  })
}

test "the leaders are listed best first, even after a restart" {
  with_server(() => {
    connect("client")
    expect send("client", "top") == "Nobody has finished a round yet."
    _ = play_late("client", "ann", 30)
    _ = play_late("client", "bo", 2)

    send_sigterm()
    start([])
    connect("reader")
    names = send("reader", "top").lines()[1..].map(line => line.words().list()[1])
    expect names == ["bo", "ann"]
  })
}

test "ten perfect totals share first place with an eleventh, and hide nobody's own place" {
  with_server(() => {
    connect("client")
    _ = play_off_by("client", "ann", 10)
    for number in 0..=10 {
      for _ in 0..5 { _ = play_off_by("client", "p{number}", 0) }
    }

    leaders = List.filled_by(10, number => "1. p{number} 5000")
    expect top_rows_for("p3") == leaders
    expect top_rows_for("p10") == leaders + ["...", "1. p10 5000"]
    expect top_rows_for("ann") == leaders + ["...", "12. ann 500"]
  })
}

test "ties keep their order as the table fills, and a round only counts for its own name" {
  with_server(fill_table_with_ties)
}

// A build that didn't number arrivals saved these files. Ann and then Bo had been spot on, and then
// Ann had scored 0, so it listed Bo first.
const older_data = embed "../../test/before-arrivals/"

test "data from before arrivals were numbered opens in its old order, and keeps it" {
  with_old_data(older_data, () => {
    start([])
    connect("client")
    expect best_errors("client", "ann") == [0, 13_878_087] and best_errors("client", "bo") == [0]
    expect top_rows("client") == ["1. bo 1000", "1. ann 1000"]

    expect send("client", "play bo\nday 9999 00:00").contains("for a score of 0.")
    expect_top_before_and_after_a_restart(["1. bo 1000", "1. ann 1000"])

    move_clock(-365 * 24h)
    _ = play_off_by("client", "abe", 0)
    expect_top_before_and_after_a_restart(["1. bo 1000", "1. ann 1000", "1. abe 1000"])
  })
}

// Twelve rivals are more than `top` lists, and these few errors make many ties. They score 1,000,
// 500, 19, 19 and 0.
const rival_count = 12
const tying_errors: List<Size> = [0, 10, 499, 500, 20_000]

type Rival = Int where 0 <= it < rival_count
type ErrorIndex = Int where 0 <= it < 5
type LadderStep = round(Rival, ErrorIndex) | set_clock_back(is_far: Bool) | restart
type LadderSteps = List<LadderStep> where it.size <= 20

// A plain model of the leaders' table. It keeps every score, and lists the names in the order in
// which they reached their totals.
type Ladder { scores: Map<Text, List<Int>> = Map(), arrivals: List<Text> = [] }

fn Ladder.total(self, name: Str) -> Int? {
  @scores.get(name).map(scores => scores.sorted().last_items(5).sum())
}

fn Ladder.record(edit self, name: Str, minutes_off: Size) {
  earlier_total = @total(name)
  @scores.get_or_insert(name, []).push(10_000 / (10 + minutes_off))
  if @total(name) != earlier_total {
    @arrivals.retain(other => other != name)
    @arrivals.push(name)
  }
}

fn Ladder.top_rows(self, asker: Str) -> List<Text> {
  totals = @arrivals.map(name => (name, @total(name) else panic("it has a round")))
  order = totals.sorted_by(((_, total)) => -total)
  rows = order.map(((name, total)) => {
    "{1 + totals.count(((_, other)) => other > total)}. {name} {total}"
  })

  var shown = copy rows.first_items(10)
  if order.find_where(((name, _)) => name == asker) is some(index) and index >= 10 {
    shown.append(["...", rows[index]])
  }

  shown
}

test "whatever is played, and whatever the clock does, 'top' agrees with a plain model" (
  steps: LadderSteps,
) {
  set_time_limit(120s)
  with_server(() => {
    connect("client")
    var ladder = Ladder {}

    // Ten rivals start with a round each, so that the list is full.
    first_rounds = List.filled_by(10, n => LadderStep.round(Rival(n), ErrorIndex(n % 5)))
    for step in first_rounds + steps {
      match step {
        :round(rival, index) => {
          _ = play_off_by("client", "p{rival}", tying_errors[index])
          ladder.record("p{rival}", tying_errors[index])
          expect top_rows("client") == ladder.top_rows("p{rival}")
        }
        // After a short step the store's clock stands still, so rounds share a time.
        :set_clock_back(is_far) => move_clock(if is_far { -1h } else { -30s })
        :restart => restart_and_reconnect("client")
      }
    }

    for rival in 0..rival_count {
      expect top_rows_for("p{rival}") == ladder.top_rows("p{rival}")
    }
  })
}

type Seat = left | right
type Watcher = ann | bo
type MinutesAfterCutoff = Int where -600 <= it <= 600
type Action = play(Watcher?) | guess(MinutesAfterCutoff) | mistype | look_around | reconnect
type Actions = List<(Seat, Action)> where it.size <= 24

// What a player at one connection knows.
data Visit { watcher: Watcher? = none, cutoff: SkyTime? = none }

// Checks a verdict against the rules alone, and returns its error.
fn checked_error(verdict: Str, cutoff: SkyTime, guess: SkyTime) -> Int {
  [rise, said] = times_in(verdict) else panic("a verdict has two times")
  minutes = (F64(rise - guess) / 60.0).abs().round().to_int() else panic("it's a small number")
  expect said == guess and cutoff <= rise < cutoff + 86_400
  expect verdict.contains(" {minutes} minute")
  expect verdict.contains("score of {10_000 / (10 + minutes)}.")
  minutes
}

test "two connections agree with a plain model, whatever order they act in" (actions: Actions) {
  set_time_limit(120s)
  with_server(() => {
    var visits = [Visit {}, Visit {}], errors = [List<Int>(), List<Int>()]
    for seat in Seat.all { connect(seat.name) }

    // Each run ends with a guess from both, so that no open round goes unchecked.
    last_guesses: List<(Seat, Action)> = [(:left, :guess(0)), (:right, :guess(0))]
    for (seat, action) in actions + last_guesses {
      edit visit = visits[Int(seat)]
      match action {
        :play(named) => {
          visit.watcher = named else visit.watcher
          reply = send(seat.name, "play {named?.name else ""}")
          expect (reply == replies.no_name) == (visit.watcher is none)
          visit.cutoff = visit.watcher.map(_ => cutoff_in(reply))
        }
        :guess(minutes) => match (visit.watcher, visit.cutoff.take()) {
          (some(watcher), some(cutoff)) => {
            guess = cutoff + 60 * minutes
            verdict = send(seat.name, clock.show(guess))
            errors[Int(watcher)].push(checked_error(verdict, cutoff, guess))
          }
          (_, _) => expect send(seat.name, "12:00") == replies.no_round
        }
        :mistype => for line in ["12:99", "play b!", "hlep"] {
          expect times_in(send(seat.name, line).replace("day 12 14:05", "")) == []
        }
        :look_around => for line in ["best", "top"] { expect times_in(send(seat.name, line)) == [] }
        :reconnect => {
          close(seat.name)
          connect(seat.name)
          visit = Visit {}
        }
      }

      for watcher in Watcher.all {
        expect best_errors(seat.name, watcher.name) == errors[Int(watcher)].sorted().first_items(5)
      }
    }
  })
}

test "rounds that end at once under one name are all counted" {
  with_server(() => {
    simulate(only: [], () => {
      verdicts = tasks.map_index(3, i => {
        connect("client-{i}")
        play_late("client-{i}", "ann", 2)
      })

      errors = verdicts.flat_map(verdict => numbers_before("minutes", verdict))
      expect errors.size == 3 and best_errors("client-0", "ann") == errors.sorted()
    })
  })
}

test "one address can add 500 names in a day, and its old names can still play" {
  set_time_limit(120s)
  with_server(() => {
    connect("greedy")
    for number in 0..500 {
      expect send("greedy", "play p{number}\n12:00").contains("your best round yet")
    }

    expect play_late("greedy", "ann", 2).contains(replies.too_many_names)
    expect best_errors("greedy", "ann") == []
    expect play_late("greedy", "p0", 4).contains("number 2 among")

    wait(48h)
    connect("later")
    expect play_late("later", "ann", 2).contains("your best round yet")
  })
}

// Plays a first round under each of `count` names, and returns how many of them were saved.
fn try_new_names(connection: Str, count: Size) -> Size {
  verdicts = List.filled_by(count, number => send(connection, "play p{number}\n12:00"))
  verdicts.count(verdict => verdict.contains("your best round yet"))
}

test "a name that couldn't be saved isn't one of an address's 500" {
  set_time_limit(120s)
  with_server(() => {
    connect("school")
    set_disk_fault(:full)
    expect try_new_names("school", 3) == 0

    set_disk_fault(:ok)
    expect try_new_names("school", 501) == 500
  })
}

test "a name that may have been saved is one of an address's 500" {
  set_time_limit(120s)
  with_server(() => {
    connect("school")
    _ = play_late("school", "ann", 2)
    set_disk_fault(:error)
    expect play_late("school", "bo", 2).contains(replies.maybe_saved)

    set_disk_fault(:ok)
    wait(1m)
    expect try_new_names("school", 499) == 498
  })
}

// Opens a round under each name, on a connection of its own. All the guesses then arrive before the
// first is saved. Returns their verdicts.
fn finish_rounds_at_once(names: [Str]) -> List<Text> {
  for index, name in names {
    connect("client-{index}")
    _ = send("client-{index}", "play {name}")
  }

  set_disk_fault(:slow(1s))
  verdicts = tasks.map_index(names.size, index => send("client-{index}", "12:00"))
  set_disk_fault(:ok)
  verdicts
}

test "a name whose first rounds end at once is only one of an address's 500" {
  set_time_limit(120s)
  with_server(() => {
    connect("school")
    _ = play_late("school", "ann", 2)
    _ = finish_rounds_at_once(["bo", "bo", "bo"])
    expect best_errors("school", "bo").size == 3
    expect try_new_names("school", 499) == 498
  })
}

test "rounds that end at once can't take an address past its 500 names" {
  set_time_limit(120s)
  with_server(() => {
    connect("school")
    expect try_new_names("school", 498) == 498

    verdicts = finish_rounds_at_once(["ann", "bo", "cy", "di", "ed"])
    expect verdicts.count(verdict => verdict.contains("your best round yet")) == 2
    expect verdicts.count(verdict => verdict.contains(replies.too_many_names)) == 3
  })
}

test "when the disk is full, a player still gets the verdict, and is told that it wasn't saved" {
  with_server(() => {
    connect("ann")
    set_disk_fault(:full)
    verdict = play_late("ann", "ann", 2)
    expect verdict.starts_with("It rose on") and verdict.contains(replies.not_saved)
    expect best_errors("ann", "ann") == []

    set_disk_fault(:ok)
    expect play_late("ann", "ann", 2).contains("your best round yet")
  })
}

test "when the disk hangs, a player still gets the verdict, and hears later that it was saved" {
  with_server(() => {
    connect("ann")
    _ = play_late("ann", "ann", 4)
    set_disk_fault(:slow(10m))
    verdict = play_late("ann", "ann", 2)
    expect verdict.starts_with("It rose on") and verdict.lines().size == 2

    set_disk_fault(:ok)
    wait(11m)
    expect receive("ann") == "That's your best round yet! {replies.play_again}"
  })
}

test "however the disk behaves, a guess is judged in seconds, and the news of its save is true" {
  with_server(() => {
    connect("reader")
    _ = play_late("reader", "ann", 8)
    set_disk_fault(each(:full, :error, :slow(1s), :slow(4s), :slow(20s), :slow(10m)))

    // The later rounds find the store still busy with the first, or recovering from it.
    rounds = [("first", "ann", 6), ("second", "bo", 4), ("third", "ann", 2)]
    verdicts = rounds.map(((connection, name, days_late)) => {
      connect(connection)
      cutoff = cutoff_in(send(connection, "play {name}"))

      // The blank line stands for input that's typed ahead, which makes the listener hold replies.
      send(connection, "{clock.show(cutoff + days_late * 86_400)}\n")
    })

    set_disk_fault(:ok)
    wait(11m)
    for index, (connection, name, _) in rounds {
      expect verdicts[index].starts_with("It rose on")
      reply = verdicts[index] + receive(connection)
      is_saved = best_errors("reader", name).has(numbers_before("minutes", reply)[0])
      if reply.contains(replies.maybe_saved) { continue }
      expect reply.contains(if is_saved { "your best round yet" } else { replies.not_saved })
    }
  })
}

test "a round is saved even if its verdict can't be sent" {
  with_server(() => {
    connect("ann")
    _ = play_late("ann", "ann", 2)

    // The player leaves during one save, with two guesses still to be read. The first verdict after
    // that draws a reset, and so sending the last one fails.
    set_disk_fault(:slow(1s))
    _ = write_bytes("ann", "play\n12:00\n".repeat(3), 500ms)
    close("ann")
    wait(10s)

    connect("reader")
    expect best_errors("reader", "ann").size == 4
  })
}

// This runs many times, each with a crash, a power loss or a disk fault at a different step.
test "whatever fails, what a player is told about saving is true" {
  with_server(() => {
    connect("ann")
    first = numbers_before("minutes", play_late("ann", "ann", 4))
    cutoff = cutoff_in(send("ann", "play"))
    verdict = simulate(() => send("ann", clock.show(cutoff + 2 * 86_400)))

    connect("reader")
    saved = best_errors("reader", "ann")
    if verdict.contains("your best round yet") {
      expect saved == numbers_before("minutes", verdict) + first
    } else if verdict.contains(replies.not_saved) {
      expect saved == first
    } else {
      expect saved.last_items(1) == first and saved.size <= 2
    }
  })
}

test "nothing about a round is logged" {
  with_server(() => {
    connect("ann")
    since = checkpoint()
    for line in ["play ann", "play", "12:99", "12:00", "best", "top", "quit"] {
      expect send("ann", line) != ""
    }

    expect since.log_lines() == [] and since.output() == ""
  })
}

test "a visitor can ask for help, look up a player and leave" {
  with_server(() => {
    connect("ann")
    expect send("ann", "help").contains("best rounds and best contest total")
    expect send("ann", "  BEST  Bo ") == "bo has no rounds yet."
    expect send("ann", "best b\u{1b}[2J").starts_with("A name is one word")

    reply = write_bytes("ann", "quit\n", 1s)
    expect reply.bytes() == "Clear skies!\n" and reply.is_closed()
  })
}

test "a typo is forgiven" {
  with_server(() => {
    connect("ann")
    expect send("ann", "hlep") == "That isn't a command. Type 'help' for the list."
    expect send("ann", "best bo") == "bo has no rounds yet."
  })
}

test "a line of 1,024 bytes is read, and a longer one ends the connection" {
  with_server(() => {
    connect("ann")
    expect send("ann", "best bo".pad_end(1_024)) == "bo has no rounds yet."
    expect send("ann", "best bo".pad_end(1_025)) == "That line is too long. Goodbye."
  })
}

test "a last line with no line ending isn't a guess" {
  with_server(() => {
    connect("zed")
    _ = send("zed", "play zed")
    expect write_bytes("zed", "12:00", 1s).bytes().is_empty()
    close("zed")
    wait(10s)

    connect("reader")
    expect send("reader", "best zed") == "zed has no rounds yet."
  })
}

test "a player may think for half an hour" {
  with_server(() => {
    connect("ann")
    for _ in 0..2 {
      wait(29m)
      expect send("ann", "best bo") == "bo has no rounds yet."
    }

    wait(31m)
    expect receive("ann") == "You've been quiet for too long. Goodbye."
  })
}

test "a shutdown doesn't wait for an idle player" {
  with_server(() => {
    connect("ann")
    since = checkpoint()
    send_sigterm()
    expect since.exit_codes() == [0]
    expect checkpoint().at - since.at < 1_000
    expect receive("ann") == "The server is shutting down. Goodbye."
  })
}
