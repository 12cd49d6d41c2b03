// These tests enter contests on the real main.
import tasks
import server/scenarios { checkpoint, kill, power_loss, run_command, set_disk_fault, start, wait }
import ../clock
import ../main
import ../replies
import ./helpers {
  can_log_in, connect, cutoff_in, is_in, log_in_again, open_and_aim, receive, register,
  save_as_an_earlier_build, saved_guess, send, set_clock, start_with_contest_minutes, times_in,
  with_server,
}

with scenarios

fn all_puzzles(connection: Str) -> List<Text> {
  List.filled_by(5, index => send(connection, "contest {index + 1}"))
}

// Returns the open contest's closing time, as in "03-02 00:00".
fn closing_time(connection: Str) -> Text {
  heading = send(connection, "contest 5").lines()[0]
  heading.trim_prefix("Contest satellite 5 of 5. Entries close at 2027-").trim_suffix(" UTC.")
}

test "the contest needs a login, which only playing under another name ends" {
  with_server(() => {
    key = register("ann")
    for line in ["play", "play ANN", "play b!", "login bo {key}", "login ann x", "register ann"] {
      _ = send("ann", line)
      expect send("ann", "contest").starts_with("Contest satellite 1 of 5.")
    }

    for line in ["play bo", "play ann"] {
      _ = send("ann", line)
      expect send("ann", "contest") == replies.no_login
    }

    expect send("ann", "12:00").starts_with("It rose on")
    expect send("ann", "12:00") == replies.no_round
    expect can_log_in("ann", "ann", key)
    expect send("ann", "contest").starts_with("Contest satellite 1 of 5.")
  })
}

test "everyone gets the same five puzzles, even after a power failure and with another schedule" {
  with_server(() => {
    key = register("ann")
    puzzles = all_puzzles("ann")
    expect Set.of(puzzles.map(puzzle => times_in(puzzle))).size == 5
    expect puzzles[3].starts_with(
      "Contest satellite 4 of 5. Entries close at 2027-03-02 00:00 UTC.\nIts last 10 rises were:\n"
    )

    power_loss()
    start_with_contest_minutes(60)
    log_in_again("ann", key)
    _ = register("bo")
    expect all_puzzles("ann") == puzzles and all_puzzles("bo") == puzzles

    set_clock("02 00:00:00")
    expect closing_time("ann") == "03-02 01:00"
    expect times_in(send("ann", "contest 1")) != times_in(puzzles[0])
  })
}

test "a contest closes while nobody is asking, and setting the clock back doesn't reopen it" {
  with_server(() => {
    key = register("ann")
    set_clock("01 23:59:58")
    wait(4s)
    power_loss()
    set_clock("01 23:30:00")
    start([])
    log_in_again("ann", key)
    expect closing_time("ann") == "03-03 00:00"
  })
}

test "while the next contest can't be saved, nobody is shown it, and the log says so once" {
  with_server(() => {
    _ = register("ann")
    since = checkpoint()
    set_disk_fault(:error)
    set_clock("02 00:00:00")
    wait(10s)
    expect send("ann", "contest") == replies.contest_unavailable
    expect since.log_lines().count(line => line.contains("can't open the next contest")) == 1

    set_disk_fault(:ok)
    wait(1m)
    expect closing_time("ann") == "03-03 00:00"
  })
}

test "the server doesn't start unless the contest's minutes are a positive divisor of 1,440" {
  scenarios.run(main.main, autostart: false, () => {
    ended = run_command("--listen 127.0.0.1:8090 --contest-minutes {each(7, 0, -60, 2_880)}")
    expect ended.exit_code == 2 and ended.stdout == ""
    expect ended.stderr.contains("--contest-minutes") and ended.stderr.contains("divisor of 1,440")
  })
}

test "'contest' opens the first satellite that hasn't been guessed, until all five are in" {
  with_server(() => {
    for name in ["ann", "bo"] { _ = register(name) }
    cutoff = cutoff_in(send("ann", "contest 2"))
    expect send("ann", "12:99").starts_with("Write a time as")
    expect send("ann", clock.show(cutoff + 600).last_bytes(8))
      == "Your guess for satellite 2 is in: {clock.show(cutoff + 600)}. "
        + "Type 'contest' to go on, and 'results' once the contest has closed."
    expect send("ann", "12:00") == replies.nothing_open

    guesses = [1, 3, 4, 5].map(number => {
      puzzle = send("ann", "contest")
      guess = clock.show(cutoff_in(puzzle) + 3_600 * number)
      expect puzzle.starts_with("Contest satellite {number} of 5.") and is_in(send("ann", guess))
      guess
    })

    expect send("ann", "contest").starts_with("All five of your guesses are in.")
    expect saved_guess("ann", 4) == "{guesses[2]}." and saved_guess("bo", 4) is none
    expect send("ann", "best") == "ann has no rounds yet."
    expect send("ann", "top") == "Nobody has finished a round yet."
  })
}

test "a guess is for whatever was opened last, and logging in drops that" {
  with_server(() => {
    key = register("ann")
    for line in ["play", "contest 2", "contest 1", "contest 6"] { _ = send("ann", line) }
    expect send("ann", "12:00").starts_with("Your guess for satellite 1 is in")

    // Satellite 1 has been guessed, so asking for it opens nothing.
    for line in ["contest 2", "play", "contest 1"] { _ = send("ann", line) }
    expect send("ann", "12:00").starts_with("It rose on")

    for line in ["login ann {key}", "register bo"] {
      _ = send("ann", "contest 2")
      _ = send("ann", line)
      expect send("ann", "12:00") == replies.nothing_open
    }
  })
}

test "being told that all five are in drops the open satellite, but not an open round" {
  with_server(() => {
    key = register("ann")
    connect("other")
    expect can_log_in("other", "ann", key)
    _ = send("other", "contest 1")
    for _ in 0..5 {
      for line in ["contest", "12:00"] { _ = send("ann", line) }
    }

    _ = send("ann", "play")
    for connection in ["ann", "other"] {
      expect send(connection, "contest").starts_with("All five of your guesses are in.")
    }

    expect send("other", "13:00") == replies.nothing_open
    expect send("ann", "13:00").starts_with("It rose on")
  })
}

test "of the guesses that a player's connections send at once, just the one that's in is saved" {
  with_server(() => {
    key = register("ann")
    for index in 0..3 {
      connect("client-{index}")
      expect can_log_in("client-{index}", "ann", key) and saved_guess("client-{index}", 1) is none
    }

    simulate(only: [], () => {
      answers = tasks.map_index(3, index => send("client-{index}", "1{index}:00"))
      [taken] = answers.filter(reply => is_in(reply)) else panic("one guess should be in")
      first = clock.show(times_in(taken)[0])
      refusal = "Sorry, the first guess is final. You've already guessed satellite 1: {first}."
      expect answers.count(reply => reply == refusal) == 2
      expect saved_guess("ann", 1) == "{first}."
    })
  })
}

test "a player who's told that they're late finds the contest closed, whatever the clock says" {
  with_server(() => {
    key = register("ann")
    _ = send("ann", "contest")
    set_clock("02 00:00:00")
    expect send("ann", "12:00").contains("too late: entries closed at 2027-03-02 00:00 UTC.")
    expect send("ann", "12:00") == replies.nothing_open

    power_loss()
    set_clock("01 23:00:00")
    start([])
    log_in_again("ann", key)
    expect closing_time("ann") == "03-03 00:00" and saved_guess("ann", 1) is none
  })
}

test "a guess that the disk fails to save can be typed again" {
  with_server(() => {
    _ = register("ann")
    lost = open_and_aim("ann", "contest", 1)
    retyped = open_and_aim("ann", "contest", 2)
    set_disk_fault(:full)
    expect send("ann", lost) == replies.guess_not_saved
    set_disk_fault(:ok)
    expect is_in(send("ann", retyped)) and saved_guess("ann", 1) == "{retyped}."

    unsure = open_and_aim("ann", "contest", 3)
    set_disk_fault(:error)
    expect send("ann", unsure) == replies.guess_maybe_saved
    set_disk_fault(:ok)
    wait(1m)
    _ = send("ann", unsure)
    expect saved_guess("ann", 2) == "{unsure}."
  })
}

test "while the disk hangs, earlier replies arrive, and a guess isn't said to be in" {
  with_server(() => {
    _ = register("ann")
    set_disk_fault(:slow(10m))
    reply = send("ann", "contest\n12:00")
    expect reply.starts_with("Contest satellite 1") and reply.ends_with("(HH:MM)")

    set_disk_fault(:ok)
    wait(11m)
    expect is_in(receive("ann"))
  })
}

test "a guess that can't be right is refused at once, even if the disk fails or hangs" {
  with_server(() => {
    _ = register("ann")
    _ = send("ann", "contest")
    set_disk_fault(each(:full, :slow(10m)), optional: true)
    expect send("ann", "4 16:15").starts_with("That can't be right")

    set_disk_fault(:ok)
    expect is_in(send("ann", "16:15"))
  })
}

test "whatever fails, what two connections are told about their guesses is true" {
  with_server(() => {
    key = register("ann")
    connect("other")
    expect can_log_in("other", "ann", key)
    connections = ["ann", "other"]
    guesses = [open_and_aim("ann", "contest", 7), open_and_aim("other", "contest", 8)]
    answers = simulate(() => tasks.map_index(2, index => send(connections[index], guesses[index])))

    log_in_again("ann", key)
    saved = saved_guess("ann", 1)
    expect saved is none or guesses.any(guess => saved == "{guess}.")
    for index, reply in answers {
      if is_in(reply) { expect saved == "{guesses[index]}." }
      if reply == replies.guess_not_saved { expect saved != "{guesses[index]}." }
      if reply.contains("the first guess is final") { expect saved == "{guesses[1 - index]}." }
    }
  })
}

fn enter_ann_with_a_total_of_0() {
  key = register("ann")
  kill()
  save_as_an_earlier_build("ann", key, 1, clock.on_day(9_999, 0))
  start([])
  log_in_again("ann", key)
}

test "results need no login, and wait until the closing has been saved" {
  with_server(() => {
    enter_ann_with_a_total_of_0()
    connect("visitor")
    set_clock("01 23:59:58")
    expect send("visitor", "results") == replies.no_results

    set_disk_fault(:error)
    set_clock("02 00:00:00")
    expect send("visitor", "results") == replies.contest_unavailable

    set_disk_fault(:ok)
    wait(1m)
    shown = send("visitor", "results")
    expect shown.starts_with("The results of the contest that closed at 2027-03-02 00:00 UTC:")
    expect shown.ends_with("\n   1. ann                      0")

    _ = send("visitor", "play ann")
    expect send("visitor", "results").starts_with("{shown}\nYour guesses:\n  Satellite 1: day 9999")
  })
}

test "a guess that's still being saved at the closing time is in the first results" {
  with_server(() => {
    _ = register("ann")
    _ = send("ann", "contest")
    connect("visitor")
    set_clock("01 23:59:59")
    set_disk_fault(:slow(3s))
    (answer, results) = tasks.all(
      () => send("ann", "12:00"),
      () => {
        wait(1500ms)
        send("visitor", "results")
      },
    )

    expect is_in(answer) and results.contains(" 1. ann ")
  })
}

test "whatever fails as a contest closes, its results are final, and count each guess that's in" {
  with_server(() => {
    key = register("ann")
    first = open_and_aim("ann", "contest", 1)
    _ = send("ann", first)
    second = open_and_aim("ann", "contest", 2)
    (answer, results) = simulate(() => {
      answer = send("ann", second)
      set_clock("02 00:00:00")
      (answer, send("ann", "results"))
    })

    if results.starts_with("The results") { set_clock("01 23:00:00") }
    start([])
    log_in_again("ann", key)
    final = send("ann", "results")
    expect final.contains("Satellite 1: {first}")
    if is_in(answer) { expect final.contains("Satellite 2: {second}") }
    if results.starts_with("The results") { expect final == results }
    expect closing_time("ann") == "03-03 00:00"
  })
}

const no_total = "ann has no rounds yet."
const total_of_0 = "{no_total}\nBest contest total: 0 (2027-03-02 00:00 UTC)."

// Returns the reply to a line, and how long it took. That leaves out the 150 ms that the scene
// takes over any line.
fn timed_reply(connection: Str, line: Str) -> (Text, Duration) {
  since = checkpoint()
  reply = send(connection, line)
  (reply, Duration.from_ms(checkpoint().at - since.at) - 150ms)
}

test "everyone who asks for 'best' at the closing time gets the new total at once, and no sooner" {
  with_server(() => {
    enter_ann_with_a_total_of_0()
    for index in 0..3 { connect("client-{index}") }
    set_clock("01 23:59:59")
    expect send("ann", "best") == no_total

    set_clock("02 00:00:00")
    for (reply, delay) in tasks.map_index(3, index => timed_reply("client-{index}", "best ann")) {
      expect reply == total_of_0 and delay < 50ms
    }
  })
}

test "while a closing can't be saved, 'best' answers without it, and only an entrant's waits" {
  with_server(() => {
    enter_ann_with_a_total_of_0()
    set_disk_fault(each(:error, :slow(10m)))
    set_clock("02 00:00:00")
    (reply, delay) = timed_reply("ann", "best")
    expect reply == no_total and delay < 1_050ms

    // The first reply waits neither for the disk nor for the second.
    (first, first_delay) = timed_reply("ann", "best bo\nbest")
    expect first == "bo has no rounds yet." and first_delay < 50ms
    wait(1s)
    expect receive("ann") == no_total

    set_disk_fault(:ok)
    wait(11m)
    expect send("ann", "best") == total_of_0
  })
}

test "whatever fails as a contest closes, a best total that was shown stays" {
  with_server(() => {
    enter_ann_with_a_total_of_0()
    shown = simulate(() => {
      set_clock("02 00:00:00")
      send("ann", "best")
    })

    if shown == total_of_0 { set_clock("01 23:00:00") }
    start([])
    connect("visitor")
    expect send("visitor", "best ann") == total_of_0
  })
}
