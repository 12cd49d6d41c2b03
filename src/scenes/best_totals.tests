// The best contest total, which is the last line of `best`.
import tasks
import server/scenarios { checkpoint, kill, send_sigterm, set_disk_fault, start, wait }
import ./contest_helpers {
  enter_with_a_total_of_0, move_on_to_next_contest, standings_in, with_hourly_contests,
}
import ./helpers { best_of, connect, receive, register, send, set_clock, with_server }

with scenarios

// Returns what follows "Best contest total: " in the reply to `best`, if it has that line.
fn best_total_of(name: Str) -> Text? {
  reply = best_of(name)
  if reply == "{name} has no rounds yet." { return none }

  reply.trim_prefix("{name} has no rounds yet.\nBest contest total: ")
}

test "a closed contest gives a best total to each player with a guess in it, even a total of 0" {
  with_hourly_contests(contest => {
    enter_with_a_total_of_0("eve")
    for name in ["ann", "fay"] { _ = register(name) }
    contest.guess("ann", 1, off_by: 0m)
    contest.guess("ann", 2, off_by: 10m)
    _ = send("fay", "contest 3")
    for name in ["ann", "eve", "fay"] { expect best_total_of(name) is none }

    set_clock("01 10:00:00")
    expect send("fay", "12:00").starts_with("Sorry, that's too late")
    expect best_total_of("ann") == "1500 (2027-03-01 10:00 UTC)."
    expect send("ann", "best") == send("fay", "best ann")
    expect send("eve", "best")
      == "eve has no rounds yet.\nBest contest total: 0 (2027-03-01 10:00 UTC)."
    for name in ["fay", "never-used"] { expect best_total_of(name) is none }
  })
}

test "only a higher total replaces the best, and only once its contest has closed" {
  with_hourly_contests(first => {
    for name in ["lower", "equal", "higher", "newcomer"] { _ = register(name) }
    for name in ["lower", "equal", "higher"] { first.guess(name, 4, off_by: -10m) }

    second = move_on_to_next_contest("01 10:20:00", seed: 200_000)
    second.guess("lower", 1, off_by: 90m)
    second.guess("equal", 2, off_by: 10m)
    for number in 1..=2 { second.guess("higher", number, off_by: 0m) }
    second.guess("newcomer", 3, off_by: 90m)
    earlier = "500 (2027-03-01 10:00 UTC)."
    for name in ["lower", "equal", "higher"] { expect best_total_of(name) == earlier }
    expect best_total_of("newcomer") is none

    set_clock("01 11:05:00")
    expect send("higher", "best").ends_with("\nBest contest total: 2000 (2027-03-01 11:00 UTC).")
    expect best_total_of("newcomer") == "100 (2027-03-01 11:00 UTC)."
    for name in ["lower", "equal"] { expect best_total_of(name) == earlier }
  })
}

test "a contest whose closing time passes while the server is down counts too" {
  with_hourly_contests(first => {
    enter_with_a_total_of_0("eve")
    for name in ["ann", "bo"] { _ = register(name) }
    first.guess("ann", 1, off_by: 0m)

    second = move_on_to_next_contest("01 10:10:00", seed: 200_000)
    for name in ["ann", "bo", "eve"] { second.guess(name, 1, off_by: 30m) }
    if each(true, false) { kill() } else { send_sigterm() }
    set_clock("01 13:30:00")
    start([])
    expect best_total_of("ann") == "1000 (2027-03-01 10:00 UTC)."
    for name in ["bo", "eve"] { expect best_total_of(name) == "250 (2027-03-01 11:00 UTC)." }
  })
}

test "a best total outlasts three worse contests and a restart, whether or not its player enters" {
  with_hourly_contests(first => {
    for name in ["ann", "bo"] {
      _ = register(name)
      first.guess(name, 1, off_by: 0m)
    }

    var contest = move_on_to_next_contest("01 10:00:00", seed: 100_000)
    for later in 1..=3 {
      contest.guess("ann", 1, off_by: 90m)
      contest = move_on_to_next_contest("01 {10 + later}:00:00", seed: 100_000 * (later + 1))
      expect standings_in(send("ann", "results")) == ["1. ann 100"]
    }

    for name in ["ann", "bo"] { expect best_total_of(name) == "1000 (2027-03-01 10:00 UTC)." }
    start([])
    for name in ["ann", "bo"] { expect best_total_of(name) == "1000 (2027-03-01 10:00 UTC)." }
  })
}

const no_total = "ann has no rounds yet."
const total_of_0 = "{no_total}\nBest contest total: 0 (2027-03-02 00:00 UTC)."

// Returns the reply to a line, and how long it took. That leaves out the 150 ms that the scene
// takes over any line.
fn timed_reply(connection: Str, line: Str) -> (Text, Duration) {
  since = checkpoint()
  reply = send(connection, line)
  (reply, Duration.from_ms(checkpoint().at - since.at) - 150ms)
}

test "everyone who asks for 'best' at the closing time gets the new total at once, and no sooner" {
  with_server(() => {
    enter_with_a_total_of_0("ann")
    for index in 0..3 { connect("client-{index}") }
    set_clock("01 23:59:59")
    expect send("ann", "best") == no_total

    set_clock("02 00:00:00")
    for (reply, delay) in tasks.map_index(3, index => timed_reply("client-{index}", "best ann")) {
      expect reply == total_of_0 and delay < 50ms
    }
  })
}

test "while a closing can't be saved, 'best' answers without it, and only an entrant's waits" {
  with_server(() => {
    enter_with_a_total_of_0("ann")
    set_disk_fault(each(:error, :slow(10m)))
    set_clock("02 00:00:00")
    (reply, delay) = timed_reply("ann", "best")
    expect reply == no_total and delay < 1_050ms

    // The first reply waits neither for the disk nor for the second.
    (first, first_delay) = timed_reply("ann", "best bo\nbest")
    expect first == "bo has no rounds yet." and first_delay < 50ms
    wait(1s)
    expect receive("ann") == no_total

    set_disk_fault(:ok)
    wait(11m)
    expect send("ann", "best") == total_of_0
  })
}

test "whatever fails as a contest closes, a best total that was shown stays" {
  with_server(() => {
    enter_with_a_total_of_0("ann")
    shown = simulate(() => {
      set_clock("02 00:00:00")
      send("ann", "best")
    })

    if shown == total_of_0 { set_clock("01 23:00:00") }
    start([])
    connect("visitor")
    expect send("visitor", "best ann") == total_of_0
  })
}
