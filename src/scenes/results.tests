// What `results` shows of the last contest that had a guess.
import tasks
import server/scenarios { set_disk_fault, start, wait }
import ../replies
import ./contest_helpers { closing_time, enter_with_a_total_of_0, is_in, open_and_aim }
import ./helpers { connect, log_in_again, register, send, set_clock, with_server }

with scenarios

test "results need no login, and wait until the closing has been saved" {
  with_server(() => {
    enter_with_a_total_of_0("ann")
    connect("visitor")
    set_clock("01 23:59:58")
    expect send("visitor", "results") == replies.no_results

    set_disk_fault(:error)
    set_clock("02 00:00:00")
    expect send("visitor", "results") == replies.contest_unavailable

    set_disk_fault(:ok)
    wait(1m)
    shown = send("visitor", "results")
    expect shown.starts_with("The results of the contest that closed at 2027-03-02 00:00 UTC:")
    expect shown.ends_with("\n   1. ann                      0")

    _ = send("visitor", "play ann")
    expect send("visitor", "results").starts_with("{shown}\nYour guesses:\n  Satellite 1: day 9999")
  })
}

test "a guess that's still being saved at the closing time is in the first results" {
  with_server(() => {
    _ = register("ann")
    _ = send("ann", "contest")
    connect("visitor")
    set_clock("01 23:59:59")
    set_disk_fault(:slow(3s))
    (answer, results) = tasks.all(
      () => send("ann", "12:00"),
      () => {
        wait(1500ms)
        send("visitor", "results")
      },
    )

    expect is_in(answer) and results.contains(" 1. ann ")
  })
}

test "whatever fails as a contest closes, its results are final, and count each guess that's in" {
  with_server(() => {
    key = register("ann")
    first = open_and_aim("ann", "contest", 1)
    _ = send("ann", first)
    second = open_and_aim("ann", "contest", 2)
    (answer, results) = simulate(() => {
      answer = send("ann", second)
      set_clock("02 00:00:00")
      (answer, send("ann", "results"))
    })

    if results.starts_with("The results") { set_clock("01 23:00:00") }
    start([])
    log_in_again("ann", key)
    final = send("ann", "results")
    expect final.contains("Satellite 1: {first}")
    if is_in(answer) { expect final.contains("Satellite 2: {second}") }
    if results.starts_with("The results") { expect final == results }
    expect closing_time("ann") == "03-03 00:00"
  })
}
