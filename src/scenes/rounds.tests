// A round from `play`: its puzzle, its one guess and its verdict.
import server/scenarios { checkpoint }
import ../clock
import ../replies
import ./helpers { best_errors, connect, cutoff_in, numbers_before, send, times_in, with_server }

with scenarios

test "each round lists ten new sightings in order, and then a later cutoff" {
  with_server(() => {
    connect("ann")
    expect send("ann", "play") == replies.no_name
    expect send("ann", "best") == replies.no_name

    first = times_in(send("ann", "play Ann"))
    second = times_in(send("ann", "play"))
    for times in [first, second] {
      expect times.size == 11
      for index in 1..times.size { expect times[index - 1] < times[index] }
    }

    expect first != second
    expect send("ann", "best") == "ann has no rounds yet."
  })
}

test "a round takes one guess, and a mistyped one doesn't count" {
  with_server(() => {
    connect("ann")
    expect send("ann", "12:00") == replies.no_round

    cutoff = cutoff_in(send("ann", "play ann"))
    expect send("ann", "12:99").starts_with("Write a time as")

    reply = send("ann", clock.show(cutoff - 3_600))
    [rise, guess] = times_in(reply) else panic("a verdict has two times")
    minutes = (F64(rise - guess) / 60.0).round()
    expect rise >= cutoff and guess == cutoff - 3_600
    expect reply.contains("You were {minutes} minutes early")

    expect send("ann", clock.show(rise)) == replies.no_round
  })
}

test "a guess is judged against the puzzle that was shown last, and saved under its name" {
  with_server(() => {
    connect("client")
    for line in ["play ann", "play", "play ann"] { _ = send("client", line) }
    cutoff = cutoff_in(send("client", "play bo"))

    verdict = send("client", clock.show(cutoff - 3_600))
    expect cutoff <= times_in(verdict)[0] < cutoff + 86_400
    expect best_errors("client", "bo") == numbers_before("minutes", verdict)
    expect best_errors("client", "ann") == []
  })
}

test "a guess without a day is the first such time from the cutoff on" {
  with_server(() => {
    connect("ann")
    for delay in [0, 60, 43_200, 86_399] {
      meant = cutoff_in(send("ann", "play ann")) + delay
      time_of_day = clock.show(meant).last_bytes(8)
      expect times_in(send("ann", time_of_day))[1] == meant
    }
  })
}

test "one connection can't guess at another's round" {
  with_server(() => {
    for connection in ["ann", "bo"] { connect(connection) }
    _ = send("ann", "play ann")
    expect send("bo", "12:00") == replies.no_round
    expect send("ann", "12:00").starts_with("It rose on")
  })
}

test "nothing about a round is logged" {
  with_server(() => {
    connect("ann")
    since = checkpoint()
    for line in ["play ann", "play", "12:99", "12:00", "best", "top", "quit"] {
      expect send("ann", line) != ""
    }

    expect since.log_lines() == [] and since.output() == ""
  })
}

test "a name may look like a command or a guess" {
  with_server(() => {
    connect("client")
    for name in ["quit", "day", "12"] {
      expect send("client", "play {name}").starts_with("A new satellite!")
    }

    expect send("client", "best") == "12 has no rounds yet."
  })
}
