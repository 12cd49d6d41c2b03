// The leaders that `top` lists: their order, their places and the asker's own row.
import server/scenarios { send_sigterm, start }
import ./helpers {
  best_errors, connect, expect_top_before_and_after_a_restart, play_eleven_perfect_totals,
  play_late, play_off_by, send, top_rows, top_rows_for, with_server,
}

with scenarios

test "the leaders are listed best first, even after a restart" {
  with_server(() => {
    connect("client")
    expect send("client", "top") == "Nobody has finished a round yet."
    _ = play_late("client", "ann", 30)
    _ = play_late("client", "bo", 2)

    send_sigterm()
    start([])
    connect("reader")
    names = send("reader", "top").lines()[1..].map(line => line.words().list()[1])
    expect names == ["bo", "ann"]
  })
}

fn ten_perfect_rows() -> List<Text> { List.filled_by(10, number => "1. p{number} 5000") }

test "ten perfect totals share first place with an eleventh, and hide nobody's own place" {
  with_server(() => {
    connect("client")
    _ = play_off_by("client", "ann", 10)
    play_eleven_perfect_totals("client")

    expect top_rows_for("p3") == ten_perfect_rows()
    expect top_rows_for("p10") == ten_perfect_rows() + ["...", "1. p10 5000"]
    expect top_rows_for("ann") == ten_perfect_rows() + ["...", "12. ann 500"]
  })
}

test "a round that scores nothing leaves its player ahead in a tie, whoever plays it" {
  with_server(() => {
    for connection in ["client", "stranger"] { connect(connection) }
    for name in ["ann", "bo"] { _ = play_off_by("client", name, 0) }
    expect send("stranger", "play ann\nday 9999 00:00").contains("for a score of 0.")
    expect_top_before_and_after_a_restart(["1. ann 1000", "1. bo 1000"])
  })
}

test "a better round with the same score leaves a tie as it was, and a new total starts it anew" {
  with_server(() => {
    connect("client")
    for name in ["ann", "bo"] { _ = play_off_by("client", name, 0) }

    // Errors of 499 and 500 minutes both score 19.
    for name in ["cy", "di"] {
      for _ in 0..5 { _ = play_off_by("client", name, 500) }
    }

    expect play_off_by("client", "cy", 499).contains("That's your best round yet!")
    expect_top_before_and_after_a_restart(["1. ann 1000", "1. bo 1000", "3. cy 95", "3. di 95"])

    for name in ["bo", "ann"] { _ = play_off_by("client", name, 10) }
    expect top_rows("client") == ["1. bo 1500", "1. ann 1500", "3. cy 95", "3. di 95"]
  })
}

test "the asker's own row has the place that their tie shares, and takes a name with rounds" {
  with_server(() => {
    connect("client")
    for (name, minutes_off) in [("bo", 10), ("ann", 10), ("cy", 500), ("di", 500)] {
      _ = play_off_by("client", name, minutes_off)
    }

    play_eleven_perfect_totals("client")
    expect top_rows_for("ann") == ten_perfect_rows() + ["...", "12. ann 500"]
    expect top_rows_for("di") == ten_perfect_rows() + ["...", "14. di 19"]
    expect top_rows_for("eve") == ten_perfect_rows()
    connect("nameless")
    expect top_rows("nameless") == ten_perfect_rows()
  })
}

test "a round only counts for its own name, and not for one that begins the same way" {
  with_server(() => {
    connect("client")
    play_eleven_perfect_totals("client")
    _ = play_off_by("client", "ann", 10)
    _ = play_off_by("client", "ann-2", 30)
    _ = play_off_by("client", "ann", 0)
    expect best_errors("client", "ann-2") == [30]
    expect top_rows_for("ann-2") == ten_perfect_rows() + ["...", "13. ann-2 250"]
  })
}
