// Data that earlier builds saved still opens, and gives the same answers.
import server/scenarios { move_clock, start }
import ../clock
import ./contest_helpers {
  fix_next_contest, is_in, move_on_to_next_contest, pick_and_aim, saved_guess, standings_in,
  start_with_contest_minutes,
}
import ./helpers {
  best_errors, can_log_in, connect, expect_top_before_and_after_a_restart, log_in_again,
  play_off_by, register, send, set_clock, top_rows, with_old_data,
}

with scenarios

// A build that didn't number turns saved these files. Ann and then Bo had been spot on, and then
// Ann had scored 0, so it listed Bo first.
const data_before_turns = embed "../../test/before-turns/"

test "data from before turns were numbered opens in its old order, and keeps it" {
  with_old_data(data_before_turns, () => {
    start([])
    connect("client")
    expect best_errors("client", "ann") == [0, 13_878_087] and best_errors("client", "bo") == [0]
    expect top_rows("client") == ["1. bo 1000", "1. ann 1000"]

    expect send("client", "play bo\nday 9999 00:00").contains("for a score of 0.")
    expect_top_before_and_after_a_restart(["1. bo 1000", "1. ann 1000"])

    move_clock(-365 * 24h)
    _ = play_off_by("client", "abe", 0)
    expect_top_before_and_after_a_restart(["1. bo 1000", "1. ann 1000", "1. abe 1000"])
  })
}

// The last build without contests saved these files. Bo, Ann and Cy had each played a round.
const data_before_contests = embed "../../test/before-contests/"

test "data from before there were contests opens, and its players can register and enter" {
  with_old_data(data_before_contests, () => {
    start([])
    key = register("ann")
    guess = pick_and_aim("ann", "contest", 1)
    expect is_in(send("ann", guess))

    start([])
    log_in_again("ann", key)
    expect saved_guess("ann", 1) == "{guess}." and best_errors("ann", "cy") == [858]
    expect top_rows("ann") == ["1. cy 11", "2. bo 0", "2. ann 0"]
  })
}

test "in data from when turns had another name, they go on from the last that was given" {
  with_old_data(data_before_contests, () => {
    start([])
    connect("client")
    _ = play_off_by("client", "abe", 20_000)
    expect_top_before_and_after_a_restart(["1. cy 11", "2. bo 0", "2. ann 0", "2. abe 0"])
  })
}

// The last build without best totals saved these files, just after the contest of 2027-03-02 00:00
// had closed. The next is open until the following midnight.
const data_before_best_totals = embed "../../test/before-best-totals/"
const older_key_of_ann = "wey4t2pt3uzlkfo0"

fn expect_older_totals() {
  for (name, total) in [("ann", 1_500), ("eve", 0)] {
    expect send("ann", "best {name}")
      == "{name} has no rounds yet.\nBest contest total: {total} (2027-03-02 00:00 UTC)."
  }
}

test "in data from before there were best totals, the results count, and outlast later contests" {
  with_old_data(data_before_best_totals, () => {
    set_clock("03 00:10:00")
    var contest = fix_next_contest(1)
    start_with_contest_minutes(60)
    connect("ann")
    expect can_log_in("ann", "ann", older_key_of_ann)
    expect standings_in(send("ann", "results")) == ["1. ann 1500", "2. eve 0"]
    expect_older_totals()

    for hour in 1..=2 {
      contest.guess("ann", 1, off_by: 90m)
      contest = move_on_to_next_contest("03 0{hour}:00:00", seed: 100_000 * hour)
      expect standings_in(send("ann", "results")) == ["1. ann 100"]
    }

    expect_older_totals()
  })
}

// The last build that took a contest guess on any day saved these files, while the contest of
// 2027-03-02 00:00 was open. Eve had guessed day 9999 00:00 for satellite 1.
const data_before_guess_limits = embed "../../test/before-guess-limits/"
const older_key_of_eve = "wey4t2pt3uzlkfo0"

test "in data from before guesses had to be within a day, one that isn't stays, and is scored" {
  with_old_data(data_before_guess_limits, () => {
    contest = fix_next_contest(1)  // That contest had these draws too.
    start_with_contest_minutes(60)
    connect("eve")
    expect can_log_in("eve", "eve", older_key_of_eve)
    expect send("eve", "contest 1") == "You've already guessed satellite 1: day 9999 00:00:00."
    contest.guess("eve", 2, off_by: 0m)

    set_clock("02 00:00:00")
    results = send("eve", "results")
    expect standings_in(results) == ["1. eve 1000"]
    expect results.ends_with("""
      Your guesses:
        Satellite 1: day 9999 00:00:00, 14386336 minutes off, for a score of 0.
        Satellite 2: {clock.show(contest.rises[1])}, 0 minutes off, for a score of 1000.
      """)
  })
}
