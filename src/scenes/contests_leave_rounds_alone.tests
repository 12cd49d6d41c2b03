// Registering and contests change neither `top` nor the rounds that `best` lists.
import server/scenarios { kill, start }
import ./contest_helpers { move_on_to_next_contest, with_hourly_contests }
import ./helpers {
  best_of, connect, play_eleven_perfect_totals, play_off_by, register, send, set_clock, top_rows,
  top_rows_for, with_server,
}

with scenarios

test "registering leaves the best rounds and the leaders alone, and anyone can still play" {
  with_server(() => {
    connect("stranger")
    for name in ["ann", "bo"] { _ = play_off_by("stranger", name, 0) }
    best = send("stranger", "best ann")
    for name in ["ann", "eve"] { _ = register(name) }
    expect send("ann", "best") == best and top_rows("eve") == ["1. ann 1000", "1. bo 1000"]

    expect play_off_by("stranger", "eve", 10).contains("That's your best round yet!")
    expect top_rows("eve") == ["1. ann 1000", "1. bo 1000", "3. eve 500"]
  })
}

// Returns the rounds in `best` and the rows of `top`, for players who lead, trail, have no rounds
// or don't exist.
fn rounds_and_leaders() -> List<(Text, List<Text>)> {
  ["ann", "bo", "cy", "eve", "p10", "never-used"].map(name => {
    (copy best_of(name).cut_text("\nBest contest total: ").0, top_rows_for(name))
  })
}

test "no step of a contest changes anyone's best rounds or their place among the leaders" {
  set_time_limit(120s)
  with_hourly_contests(first => {
    connect("client")
    for name in ["bo", "ann"] { _ = play_off_by("client", name, 10) }
    for _ in 0..5 { _ = play_off_by("client", "cy", 500) }
    play_eleven_perfect_totals("client")
    before = rounds_and_leaders()

    entrants = ["ann", "bo", "cy", "eve", "p10"]
    for name in entrants { _ = register(name) }
    expect rounds_and_leaders() == before

    for name in entrants { first.guess(name, 1, off_by: 0m) }
    expect rounds_and_leaders() == before

    second = move_on_to_next_contest("01 10:00:00", seed: 200_000)
    expect send("cy", "best").ends_with("\nBest contest total: 1000 (2027-03-01 10:00 UTC).")
    expect rounds_and_leaders() == before

    // This contest closes while the server is down.
    for number in 1..=2 { second.guess("cy", number, off_by: 0m) }
    kill()
    set_clock("01 12:30:00")
    start([])
    expect rounds_and_leaders() == before
    expect best_of("cy").ends_with("\nBest contest total: 2000 (2027-03-01 11:00 UTC).")
  })
}
