// Data that earlier builds saved still opens, and gives the same answers.
import server/scenarios { move_clock, start }
import ./contest_helpers { is_in, open_and_aim, saved_guess }
import ./helpers {
  best_errors, connect, expect_top_before_and_after_a_restart, log_in_again, play_off_by, register,
  send, top_rows, with_old_data,
}

with scenarios

// A build that didn't number arrivals saved these files. Ann and then Bo had been spot on, and then
// Ann had scored 0, so it listed Bo first.
const data_before_turns = embed "../../test/before-arrivals/"

test "data from before arrivals were numbered opens in its old order, and keeps it" {
  with_old_data(data_before_turns, () => {
    start([])
    connect("client")
    expect best_errors("client", "ann") == [0, 13_878_087] and best_errors("client", "bo") == [0]
    expect top_rows("client") == ["1. bo 1000", "1. ann 1000"]

    expect send("client", "play bo\nday 9999 00:00").contains("for a score of 0.")
    expect_top_before_and_after_a_restart(["1. bo 1000", "1. ann 1000"])

    move_clock(-365 * 24h)
    _ = play_off_by("client", "abe", 0)
    expect_top_before_and_after_a_restart(["1. bo 1000", "1. ann 1000", "1. abe 1000"])
  })
}

// The last build without contests saved these files. Bo, Ann and Cy had each played a round.
const data_before_contests = embed "../../test/before-contests/"

test "data from before there were contests opens, and its players can register and enter" {
  with_old_data(data_before_contests, () => {
    start([])
    key = register("ann")
    guess = open_and_aim("ann", "contest", 1)
    expect is_in(send("ann", guess))

    start([])
    log_in_again("ann", key)
    expect saved_guess("ann", 1) == "{guess}." and best_errors("ann", "cy") == [858]
    expect top_rows("ann") == ["1. cy 11", "2. bo 0", "2. ann 0"]
  })
}
