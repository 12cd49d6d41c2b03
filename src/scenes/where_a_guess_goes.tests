// Which round or contest satellite a guess is for, and what drops it.
import server/scenarios
import ../replies
import ./contest_helpers { confirmation, enter_any_guess, pick_and_aim, with_hourly_contests }
import ./helpers { can_log_in, connect, register, send, set_clock, with_server }

with scenarios

test "a guess is for whatever was opened last, and logging in drops that" {
  with_server(() => {
    key = register("ann")
    for line in ["play", "contest 2", "contest 1", "contest 6"] { _ = send("ann", line) }
    expect send("ann", "12:00").starts_with("Your guess for satellite 1 is in")

    // Satellite 1 has been guessed, so asking for it opens nothing.
    for line in ["contest 2", "play", "contest 1"] { _ = send("ann", line) }
    expect send("ann", "12:00").starts_with("It rose on")

    for line in ["login ann {key}", "register bo"] {
      _ = send("ann", "contest 2")
      _ = send("ann", line)
      expect send("ann", "12:00") == replies.no_round_or_satellite
    }
  })
}

test "being told that all five are in drops the open satellite, but not an open round" {
  with_server(() => {
    key = register("ann")
    connect("other")
    expect can_log_in("other", "ann", key)
    _ = send("other", "contest 1")
    for _ in 0..5 {
      for line in ["contest", "12:00"] { _ = send("ann", line) }
    }

    _ = send("ann", "play")
    for connection in ["ann", "other"] {
      expect send(connection, "contest").starts_with("All five of your guesses are in.")
    }

    expect send("other", "13:00") == replies.no_round_or_satellite
    expect send("ann", "13:00").starts_with("It rose on")
  })
}

test "logging in drops the open round, and a refusal leaves it" {
  with_server(() => {
    key = register("ann")
    _ = send("ann", "play bo")
    for line in ["register ann", "login ann wrong", "login ann"] { _ = send("ann", line) }
    expect send("ann", "12:00").starts_with("It rose on")
    expect send("ann", "best").starts_with("The best rounds of bo:")

    for line in ["login ann {key}", "register bo"] {
      _ = send("ann", "play")
      _ = send("ann", line)
      expect send("ann", "12:00") == replies.no_round_or_satellite
    }
  })
}

const nothing_to_guess =
  "There's nothing open to guess at. Type 'contest' for a contest satellite, or 'play' for a round."

test "looking back at a saved guess drops the open satellite" {
  with_server(() => {
    _ = register("ann")
    saved = pick_and_aim("ann", "contest 4", 0)
    expect send("ann", saved) == confirmation(4, saved)

    _ = send("ann", "contest 1")
    expect send("ann", "contest 4") == "You've already guessed satellite 4: {saved}."
    expect send("ann", "16:15") == nothing_to_guess

    expect send("ann", "contest").starts_with("Contest satellite 1 of 5.")
    expect send("ann", "16:15").starts_with("Your guess for satellite 1 is in")
    expect send("ann", "16:15") == nothing_to_guess
  })
}

test "looking back at a saved guess leaves the open round, which takes a guess on any day" {
  with_server(() => {
    _ = register("ann")
    enter_any_guess("ann", 4)
    for line in ["play", "contest 4"] { _ = send("ann", line) }
    expect send("ann", "4 16:15").contains(", and you said day 4 16:15:00.\n")
  })
}

test "asking for a satellite that doesn't exist leaves the open one" {
  with_server(() => {
    _ = register("ann")
    _ = send("ann", "contest 2")
    expect send("ann", "contest 6") == "The contest's satellites are numbered 1 to 5."
    expect send("ann", "16:15").starts_with("Your guess for satellite 2 is in")
  })
}

test "with nothing open, a visitor who isn't logged in is only pointed at 'play'" {
  with_server(() => {
    connect("visitor")
    expect send("visitor", "16:15") == "There's no round to guess at. Type 'play' to start one."
  })
}

// Ann is logged in, and has guessed these satellites of the contest that closes at 14:00. She also
// entered the one before, so there are results. The scene is given her key.
fn with_ann_having_guessed(numbers: [Int], scene: fn(Str)) {
  with_hourly_contests(_ => {
    key = register("ann")
    set_clock("02 12:30:00")
    enter_any_guess("ann", 4)
    set_clock("02 13:10:00")
    for number in numbers { enter_any_guess("ann", number) }
    scene(key)
  })
}

test "a satellite stays open through a mistyped time, an unknown command and every lookup" {
  with_ann_having_guessed([1, 2, 4], _ => {
    expect send("ann", "contest 03").starts_with("Contest satellite 3 of 5.")
    expect send("ann", "day 10000 16:15") == "Write a time as 14:05, 14:05:30 or day 12 14:05."
    for line in ["help", "top", "results", "best bo", "hlep"] { expect send("ann", line) != "" }
    expect send("ann", "GUESS\t16:15").starts_with("Your guess for satellite 3 is in")
  })
}

test "registering another name drops the open satellite, and each name has its own guesses" {
  with_ann_having_guessed([1, 2, 3, 4], key => {
    expect send("ann", "contest").starts_with("Contest satellite 5 of 5.")
    _ = send("ann", "register ann-3")
    expect send("ann", "16:15") == nothing_to_guess
    expect send("ann", "contest").starts_with("Contest satellite 1 of 5.")

    expect can_log_in("ann", "ann", key)
    expect send("ann", "contest").starts_with("Contest satellite 5 of 5.")
  })
}
