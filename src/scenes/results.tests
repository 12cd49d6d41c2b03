// What `results` shows of the last contest that had a guess.
import tasks
import server/scenarios { send_sigterm, set_disk_fault, start, wait }
import ../clock
import ../replies
import ./contest_helpers {
  closing_time, enter_with_a_total_of_0, is_in, move_on_to_next_contest, pick_and_aim, standings_in,
  with_hourly_contests,
}
import ./helpers { connect, log_in_again, register, send, set_clock, times_in, with_server }

with scenarios

test "the results give the true rises, each entrant's total and the asker's own guesses" {
  with_hourly_contests(contest => {
    enter_with_a_total_of_0("eve")
    for name in ["ann", "bo", "cy", "fay"] { _ = register(name) }
    contest.guess("ann", 1, off_by: 0m)
    contest.guess("ann", 2, off_by: 10m)
    contest.guess("bo", 4, off_by: -570s)
    contest.guess("bo", 5, off_by: 29s)
    for number in 1..=5 { contest.guess("cy", number, off_by: 30m) }

    // Fay's only guess is spot on, but late.
    set_clock("01 09:59:00")
    expect send("fay", "contest 3").starts_with("Contest satellite 3 of 5.")
    set_clock("01 10:00:00")
    expect send("fay", clock.show(contest.rises[2])).starts_with("Sorry, that's too late")

    results = send("fay", "results")
    expect results.starts_with("The results of the contest that closed at 2027-03-01 10:00 UTC:")
    expect times_in(results) == contest.rises and closing_time("fay") == "03-01 11:00"
    expect standings_in(results) == ["1. ann 1500", "1. bo 1500", "3. cy 1250", "4. eve 0"]
    expect send("bo", "results") == """
      {results}
      Your guesses:
        Satellite 4: {clock.show(contest.rises[3] - 570)}, 10 minutes off, for a score of 500.
        Satellite 5: {clock.show(contest.rises[4] + 29)}, 0 minutes off, for a score of 1000.
      """
  })
}

test "the results stay through a clock that's set back, and through a contest with no guess" {
  with_hourly_contests(contest => {
    key = register("bo")
    contest.guess("bo", 4, off_by: 10m)
    set_clock("01 10:00:00")
    results = send("bo", "results")
    expect standings_in(results) == ["1. bo 500"]

    set_clock("01 09:30:00")
    start([])
    log_in_again("bo", key)
    expect send("bo", "results") == results and closing_time("bo") == "03-01 11:00"

    set_clock("01 11:30:00")
    expect send("bo", "results") == results and closing_time("bo") == "03-01 12:00"
  })
}

test "a contest that closed while the server was stopped lists ten rows, and then the asker's" {
  with_hourly_contests(first => {
    keys = Map.of(["ann", "bo"], name => (name, register(name)))
    for name, _ in keys { first.guess(name, 2, off_by: 0m) }

    contest = move_on_to_next_contest("01 10:30:00", seed: 200_000)
    for number in 0..=10 {
      _ = register("p{number}")
      contest.guess("p{number}", 1, off_by: 0m)
    }

    contest.guess("ann", 1, off_by: 90m)
    send_sigterm()
    set_clock("01 14:10:00")
    start([])
    for name, key in keys { log_in_again(name, key) }

    leaders = List.filled_by(10, number => "1. p{number} 1000")
    expect standings_in(send("bo", "results")) == leaders

    results = send("ann", "results")
    guess = clock.show(contest.time_off_by(1, 90m))
    expect results.starts_with("The results of the contest that closed at 2027-03-01 11:00 UTC:")
    expect standings_in(results) == leaders + ["...", "12. ann 100"]
    expect results.ends_with(
      "Your guesses:\n  Satellite 1: {guess}, 90 minutes off, for a score of 100."
    )
    expect closing_time("ann") == "03-01 15:00"
  })
}

test "results need no login, and wait until the closing has been saved" {
  with_server(() => {
    enter_with_a_total_of_0("ann")
    connect("visitor")
    set_clock("01 23:59:58")
    expect send("visitor", "results") == replies.no_results

    set_disk_fault(:error)
    set_clock("02 00:00:00")
    expect send("visitor", "results") == replies.contest_unavailable

    set_disk_fault(:ok)
    wait(1m)
    shown = send("visitor", "results")
    expect shown.starts_with("The results of the contest that closed at 2027-03-02 00:00 UTC:")
    expect shown.ends_with("\n   1. ann                      0")

    _ = send("visitor", "play ann")
    expect send("visitor", "results").starts_with("{shown}\nYour guesses:\n  Satellite 1: day 9999")
  })
}

test "a guess that's still being saved at the closing time is in the first results" {
  with_server(() => {
    _ = register("ann")
    _ = send("ann", "contest")
    connect("visitor")
    set_clock("01 23:59:59")
    set_disk_fault(:slow(3s))
    (answer, results) = tasks.all(
      () => send("ann", "12:00"),
      () => {
        wait(1500ms)
        send("visitor", "results")
      },
    )

    expect is_in(answer) and results.contains(" 1. ann ")
  })
}

test "whatever fails as a contest closes, its results are final, and count each guess that's in" {
  with_server(() => {
    key = register("ann")
    first = pick_and_aim("ann", "contest", 1)
    _ = send("ann", first)
    second = pick_and_aim("ann", "contest", 2)
    (answer, results) = simulate(() => {
      answer = send("ann", second)
      set_clock("02 00:00:00")
      (answer, send("ann", "results"))
    })

    if results.starts_with("The results") { set_clock("01 23:00:00") }
    start([])
    log_in_again("ann", key)
    final = send("ann", "results")
    expect final.contains("Satellite 1: {first}")
    if is_in(answer) { expect final.contains("Satellite 2: {second}") }
    if results.starts_with("The results") { expect final == results }
    expect closing_time("ann") == "03-03 00:00"
  })
}
