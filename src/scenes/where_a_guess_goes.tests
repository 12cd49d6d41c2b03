// Which round or contest satellite a guess is for, and what drops it.
import server/scenarios
import ../replies
import ./helpers { can_log_in, connect, register, send, with_server }

with scenarios

test "a guess is for whatever was opened last, and logging in drops that" {
  with_server(() => {
    key = register("ann")
    for line in ["play", "contest 2", "contest 1", "contest 6"] { _ = send("ann", line) }
    expect send("ann", "12:00").starts_with("Your guess for satellite 1 is in")

    // Satellite 1 has been guessed, so asking for it opens nothing.
    for line in ["contest 2", "play", "contest 1"] { _ = send("ann", line) }
    expect send("ann", "12:00").starts_with("It rose on")

    for line in ["login ann {key}", "register bo"] {
      _ = send("ann", "contest 2")
      _ = send("ann", line)
      expect send("ann", "12:00") == replies.nothing_open
    }
  })
}

test "being told that all five are in drops the open satellite, but not an open round" {
  with_server(() => {
    key = register("ann")
    connect("other")
    expect can_log_in("other", "ann", key)
    _ = send("other", "contest 1")
    for _ in 0..5 {
      for line in ["contest", "12:00"] { _ = send("ann", line) }
    }

    _ = send("ann", "play")
    for connection in ["ann", "other"] {
      expect send(connection, "contest").starts_with("All five of your guesses are in.")
    }

    expect send("other", "13:00") == replies.nothing_open
    expect send("ann", "13:00").starts_with("It rose on")
  })
}

test "logging in drops the open round, and a refusal leaves it" {
  with_server(() => {
    key = register("ann")
    _ = send("ann", "play bo")
    for line in ["register ann", "login ann wrong", "login ann"] { _ = send("ann", line) }
    expect send("ann", "12:00").starts_with("It rose on")
    expect send("ann", "best").starts_with("The best rounds of bo:")

    for line in ["login ann {key}", "register bo"] {
      _ = send("ann", "play")
      _ = send("ann", line)
      expect send("ann", "12:00") == replies.nothing_open
    }
  })
}
