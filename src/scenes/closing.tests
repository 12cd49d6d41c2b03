// When a contest closes, and the next one opens.
import server/scenarios { checkpoint, power_loss, run_command, set_disk_fault, start, wait }
import ../main
import ../replies
import ./contest_helpers { closing_time, saved_guess }
import ./helpers { log_in_again, register, send, set_clock, with_server }

with scenarios

test "a contest closes while nobody is asking, and setting the clock back doesn't reopen it" {
  with_server(() => {
    key = register("ann")
    set_clock("01 23:59:58")
    wait(4s)
    power_loss()
    set_clock("01 23:30:00")
    start([])
    log_in_again("ann", key)
    expect closing_time("ann") == "03-03 00:00"
  })
}

test "while the next contest can't be saved, nobody is shown it, and the log says so once" {
  with_server(() => {
    _ = register("ann")
    since = checkpoint()
    set_disk_fault(:error)
    set_clock("02 00:00:00")
    wait(10s)
    expect send("ann", "contest") == replies.contest_unavailable
    expect since.log_lines().count(line => line.contains("can't open the next contest")) == 1

    set_disk_fault(:ok)
    wait(1m)
    expect closing_time("ann") == "03-03 00:00"
  })
}

test "the server doesn't start unless the contest's minutes are a positive divisor of 1,440" {
  scenarios.run(main.main, autostart: false, () => {
    ended = run_command("--listen 127.0.0.1:8090 --contest-minutes {each(7, 0, -60, 2_880)}")
    expect ended.exit_code == 2 and ended.stdout == ""
    expect ended.stderr.contains("--contest-minutes") and ended.stderr.contains("divisor of 1,440")
  })
}

test "a player who's told that they're late finds the contest closed, whatever the clock says" {
  with_server(() => {
    key = register("ann")
    _ = send("ann", "contest")
    set_clock("02 00:00:00")
    expect send("ann", "12:00").contains("too late: entries closed at 2027-03-02 00:00 UTC.")
    expect send("ann", "12:00") == replies.no_round_or_satellite

    power_loss()
    set_clock("01 23:00:00")
    start([])
    log_in_again("ann", key)
    expect closing_time("ann") == "03-03 00:00" and saved_guess("ann", 1) is none
  })
}
