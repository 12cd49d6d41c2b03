// The best rounds that are kept for each player, and that `best` lists.
import tasks
import server/scenarios { move_clock, power_loss, start }
import ./helpers { best_errors, connect, numbers_before, play_late, send, with_server }

with scenarios

test "a player's five best rounds are kept, and survive a power failure" {
  with_server(() => {
    connect("ann")
    var errors = List<Int>()
    for (days_late, expected) in [
      (4, "your best round yet"),
      (8, "number 2 among"),
      (6, "number 2 among"),
      (10, "number 4 among"),
      (12, "number 5 among"),
      (14, "isn't among"),
      (2, "your best round yet"),
    ] {
      verdict = play_late("ann", "ann", days_late)
      expect verdict.contains(expected)
      errors.append(numbers_before("minutes", verdict))
    }

    power_loss()
    start([])
    connect("reader")
    expect best_errors("reader", "ann") == errors.sorted()[..5]
    expect best_errors("reader", "bo") == []
  })
}

test "a best round has the date on which it was played" {
  with_server(() => {
    connect("ann")
    _ = play_late("ann", "ann", 2)
    move_clock(72h)
    _ = play_late("ann", "ann", 4)
    dates = send("ann", "best").lines()[1..].map(line => line.last_bytes(10))
    expect dates == ["2027-03-01", "2027-03-04"]
  })
}

test "rounds that end at once under one name are all counted" {
  with_server(() => {
    simulate(only: [], () => {
      verdicts = tasks.map_index(3, i => {
        connect("client-{i}")
        play_late("client-{i}", "ann", 2)
      })

      errors = verdicts.flat_map(verdict => numbers_before("minutes", verdict))
      expect errors.size == 3 and best_errors("client-0", "ann") == errors.sorted()
    })
  })
}
