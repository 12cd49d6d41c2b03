// The leaders that `top` lists: their order, their places and the asker's own row.
import server/scenarios { send_sigterm, start }
import ./helpers {
  connect, fill_table_with_ties, play_late, play_off_by, send, top_rows_for, with_server,
}

with scenarios

test "the leaders are listed best first, even after a restart" {
  with_server(() => {
    connect("client")
    expect send("client", "top") == "Nobody has finished a round yet."
    _ = play_late("client", "ann", 30)
    _ = play_late("client", "bo", 2)

    send_sigterm()
    start([])
    connect("reader")
    names = send("reader", "top").lines()[1..].map(line => line.words().list()[1])
    expect names == ["bo", "ann"]
  })
}

test "ten perfect totals share first place with an eleventh, and hide nobody's own place" {
  with_server(() => {
    connect("client")
    _ = play_off_by("client", "ann", 10)
    for number in 0..=10 {
      for _ in 0..5 { _ = play_off_by("client", "p{number}", 0) }
    }

    leaders = List.filled_by(10, number => "1. p{number} 5000")
    expect top_rows_for("p3") == leaders
    expect top_rows_for("p10") == leaders + ["...", "1. p10 5000"]
    expect top_rows_for("ann") == leaders + ["...", "12. ann 500"]
  })
}

test "ties keep their order as the table fills, and a round only counts for its own name" {
  with_server(fill_table_with_ties)
}
