// Entering a contest: its login, its puzzles, and saving one guess at each.
import tasks
import server/scenarios { kill, power_loss, set_disk_fault, wait }
import ../clock
import ../replies
import ./contest_helpers {
  all_puzzles, closing_time, enter_any_guess, is_in, pick_and_aim, saved_guess,
  start_with_contest_minutes, with_hourly_contests,
}
import ./helpers {
  can_log_in, connect, cutoff_in, log_in_again, receive, register, send, set_clock, times_in,
  with_server,
}

with scenarios

test "the contest needs a login, which only playing under another name ends" {
  with_server(() => {
    key = register("ann")
    for line in ["play", "play ANN", "play b!", "login bo {key}", "login ann x", "register ann"] {
      _ = send("ann", line)
      expect send("ann", "contest").starts_with("Contest satellite 1 of 5.")
    }

    for line in ["play bo", "play ann"] {
      _ = send("ann", line)
      expect send("ann", "contest") == replies.no_login
    }

    expect send("ann", "12:00").starts_with("It rose on")
    expect send("ann", "12:00") == replies.no_round
    expect can_log_in("ann", "ann", key)
    expect send("ann", "contest").starts_with("Contest satellite 1 of 5.")
  })
}

test "everyone gets the same five puzzles, even after a power failure and with another schedule" {
  with_server(() => {
    key = register("ann")
    puzzles = all_puzzles("ann")
    expect Set.of(puzzles.map(puzzle => times_in(puzzle))).size == 5
    expect puzzles[3].starts_with(
      "Contest satellite 4 of 5. Entries close at 2027-03-02 00:00 UTC.\nIts last 10 rises were:\n"
    )

    power_loss()
    start_with_contest_minutes(60)
    log_in_again("ann", key)
    _ = register("bo")
    expect all_puzzles("ann") == puzzles and all_puzzles("bo") == puzzles

    set_clock("02 00:00:00")
    expect closing_time("ann") == "03-02 01:00"
    expect times_in(send("ann", "contest 1")) != times_in(puzzles[0])
  })
}

test "'contest' opens the first satellite that hasn't been guessed, until all five are in" {
  with_server(() => {
    for name in ["ann", "bo"] { _ = register(name) }
    cutoff = cutoff_in(send("ann", "contest 2"))
    expect send("ann", "12:99").starts_with("Write a time as")
    expect send("ann", clock.show(cutoff + 600).last_bytes(8))
      == "Your guess for satellite 2 is in: {clock.show(cutoff + 600)}. "
        + "Type 'contest' to go on, and 'results' once the contest has closed."
    expect send("ann", "12:00") == replies.no_round_or_satellite

    guesses = [1, 3, 4, 5].map(number => {
      puzzle = send("ann", "contest")
      guess = clock.show(cutoff_in(puzzle) + 3_600 * number)
      expect puzzle.starts_with("Contest satellite {number} of 5.") and is_in(send("ann", guess))
      guess
    })

    expect send("ann", "contest").starts_with("All five of your guesses are in.")
    expect saved_guess("ann", 4) == "{guesses[2]}." and saved_guess("bo", 4) is none
    expect send("ann", "best") == "ann has no rounds yet."
    expect send("ann", "top") == "Nobody has finished a round yet."
  })
}

test "of the guesses that a player's connections send at once, just the one that's in is saved" {
  with_server(() => {
    key = register("ann")
    for index in 0..3 {
      connect("client-{index}")
      expect can_log_in("client-{index}", "ann", key) and saved_guess("client-{index}", 1) is none
    }

    simulate(only: [], () => {
      answers = tasks.map_index(3, index => send("client-{index}", "1{index}:00"))
      [taken] = answers.filter(reply => is_in(reply)) else panic("one guess should be in")
      first = clock.show(times_in(taken)[0])
      refusal = "Sorry, the first guess is final. You've already guessed satellite 1: {first}."
      expect answers.count(reply => reply == refusal) == 2
      expect saved_guess("ann", 1) == "{first}."
    })
  })
}

test "a guess that the disk fails to save can be typed again" {
  with_server(() => {
    _ = register("ann")
    lost = pick_and_aim("ann", "contest", 1)
    retyped = pick_and_aim("ann", "contest", 2)
    set_disk_fault(:full)
    expect send("ann", lost) == replies.guess_not_saved
    set_disk_fault(:ok)
    expect is_in(send("ann", retyped)) and saved_guess("ann", 1) == "{retyped}."

    unsure = pick_and_aim("ann", "contest", 3)
    set_disk_fault(:error)
    expect send("ann", unsure) == replies.guess_maybe_saved
    set_disk_fault(:ok)
    wait(1m)
    _ = send("ann", unsure)
    expect saved_guess("ann", 2) == "{unsure}."
  })
}

test "while the disk hangs, earlier replies arrive, and a guess isn't said to be in" {
  with_server(() => {
    _ = register("ann")
    set_disk_fault(:slow(10m))
    reply = send("ann", "contest\n12:00")
    expect reply.starts_with("Contest satellite 1") and reply.ends_with("(HH:MM)")

    set_disk_fault(:ok)
    wait(11m)
    expect is_in(receive("ann"))
  })
}

test "whatever fails, what two connections are told about their guesses is true" {
  with_server(() => {
    key = register("ann")
    connect("other")
    expect can_log_in("other", "ann", key)
    connections = ["ann", "other"]
    guesses = [pick_and_aim("ann", "contest", 7), pick_and_aim("other", "contest", 8)]
    answers = simulate(() => tasks.map_index(2, index => send(connections[index], guesses[index])))

    log_in_again("ann", key)
    saved = saved_guess("ann", 1)
    expect saved is none or guesses.any(guess => saved == "{guess}.")
    for index, reply in answers {
      if is_in(reply) { expect saved == "{guesses[index]}." }
      if reply == replies.guess_not_saved { expect saved != "{guesses[index]}." }
      if reply.contains("the first guess is final") { expect saved == "{guesses[1 - index]}." }
    }
  })
}

test "a player's first guess is final, even on another connection that has the satellite open" {
  with_hourly_contests(contest => {
    key = register("ann")
    _ = register("bo")
    connect("other")
    expect can_log_in("other", "ann", key)
    puzzle = send("ann", "contest")
    expect puzzle.starts_with("Contest satellite 1 of 5. Entries close at 2027-03-01 10:00 UTC.")
    expect send("bo", "contest") == puzzle and send("other", "contest") == puzzle

    contest.guess("ann", 1, off_by: 0m)
    second = clock.show(contest.time_off_by(1, 1h))
    expect send("other", second).starts_with("Sorry, the first guess is final")
    expect saved_guess("ann", 1) == "{clock.show(contest.rises[0])}."
    expect send("ann", "contest").starts_with("Contest satellite 2 of 5.")
  })
}

test "each player's guesses and remaining puzzles outlast a crash and a new schedule" {
  with_server(() => {
    keys = Map.of(["ann", "bo", "cy", "fay"], name => (name, register(name)))
    for number in [1, 2] { enter_any_guess("ann", number) }
    for number in [4, 5] { enter_any_guess("bo", number) }
    for number in 1..=5 { enter_any_guess("cy", number) }
    satellites = keys.keys().map(name => all_puzzles(name))

    kill()
    start_with_contest_minutes(60)
    for name, key in keys { log_in_again(name, key) }
    expect keys.keys().map(name => all_puzzles(name)) == satellites
    expect send("cy", "contest").starts_with("All five of your guesses are in.")
    expect send("ann", "results") == replies.no_results
  })
}
