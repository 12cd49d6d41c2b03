// These tests enter contests on the real main.
import server/scenarios { checkpoint, power_loss, run_command, set_disk_fault, start, wait }
import ./client {
  can_log_in, connect, log_in_again, register, send, set_clock, start_with_contest_minutes,
  times_in, with_server,
}
import ./main
import ./replies

with scenarios

fn all_puzzles(connection: Str) -> List<Text> {
  List.filled_by(5, index => send(connection, "contest {index + 1}"))
}

// Returns the open contest's closing time, as in "03-02 00:00".
fn closing_time(connection: Str) -> Text {
  heading = send(connection, "contest 5").lines()[0]
  heading.trim_prefix("Contest satellite 5 of 5. Entries close at 2027-").trim_suffix(" UTC.")
}

test "the contest needs a login, which only playing under another name ends" {
  with_server(() => {
    key = register("ann")
    for line in ["play", "play ANN", "play b!", "login bo {key}", "login ann x", "register ann"] {
      _ = send("ann", line)
      expect send("ann", "contest").starts_with("Contest satellite 1 of 5.")
    }

    for line in ["play bo", "play ann"] {
      _ = send("ann", line)
      expect send("ann", "contest") == replies.no_login
    }

    expect send("ann", "12:00").starts_with("It rose on")
    expect can_log_in("ann", "ann", key)
    expect send("ann", "contest").starts_with("Contest satellite 1 of 5.")
  })
}

test "everyone gets the same five puzzles, even after a power failure and with another schedule" {
  with_server(() => {
    key = register("ann")
    puzzles = all_puzzles("ann")
    expect Set.of(puzzles.map(puzzle => times_in(puzzle))).size == 5
    expect puzzles[3].starts_with(
      "Contest satellite 4 of 5. Entries close at 2027-03-02 00:00 UTC.\nIts last 10 rises were:\n"
    )

    power_loss()
    start_with_contest_minutes(60)
    log_in_again("ann", key)
    _ = register("bo")
    expect all_puzzles("ann") == puzzles and all_puzzles("bo") == puzzles

    set_clock("02 00:00:00")
    expect closing_time("ann") == "03-02 01:00"
    expect times_in(send("ann", "contest 1")) != times_in(puzzles[0])
  })
}

test "a contest closes while nobody is asking, and setting the clock back doesn't reopen it" {
  with_server(() => {
    key = register("ann")
    set_clock("01 23:59:58")
    wait(4s)
    power_loss()
    set_clock("01 23:30:00")
    start([])
    log_in_again("ann", key)
    expect closing_time("ann") == "03-03 00:00"
  })
}

test "while the next contest can't be saved, nobody is shown it, and the log says so once" {
  with_server(() => {
    _ = register("ann")
    since = checkpoint()
    set_disk_fault(:error)
    set_clock("02 00:00:00")
    wait(10s)
    expect send("ann", "contest") == replies.contest_unavailable
    expect since.log_lines().count(line => line.contains("can't open the next contest")) == 1

    set_disk_fault(:ok)
    wait(1m)
    expect closing_time("ann") == "03-03 00:00"
  })
}

test "the server doesn't start unless the contest's minutes are a positive divisor of 1,440" {
  scenarios.run(main.main, autostart: false, () => {
    ended = run_command("--listen 127.0.0.1:8090 --contest-minutes {each(7, 0, -60, 2_880)}")
    expect ended.exit_code == 2 and ended.stdout == ""
    expect ended.stderr.contains("--contest-minutes") and ended.stderr.contains("divisor of 1,440")
  })
}
