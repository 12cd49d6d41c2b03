// These tests run the real main on a simulated network, disk and clock.
import server/scenarios { checkpoint, send_sigterm, wait, write_bytes }
import ./clock { SkyTime }
import ./replies

with scenarios

fn with_server(scenario: fn()) {
  scenarios.run(main, settings: ["--listen", "127.0.0.1:8090"], scenario)
}

// Returns what arrives on the named connection within a second, without the last line ending.
fn receive(connection: Str) -> Text {
  write_bytes(connection, "", 1s).bytes().utf8_lossy().trim_end()
}

fn connect(connection: Str) { expect receive(connection) == replies.welcome }

// Sends a line, and returns the reply, which is empty if there wasn't one.
fn send(connection: Str, line: Str) -> Text {
  write_bytes(connection, "{line}\r\n", 10s).bytes().utf8_lossy().trim_end()
}

// Returns every time in a reply, in order.
fn times_in(reply: Str) -> List<SkyTime> {
  words = reply.words().map(word => word.trim_chars(ascii_set(".,")))
  var times = List<SkyTime>()
  for index, word in words {
    if word != "day" { continue }
    day = clock.parse_day(words[index + 1]) else panic("a day should follow")
    time = clock.parse_time_of_day(words[index + 2]) else panic("a time should follow")
    times.push(clock.on_day(day, time))
  }

  times
}

test "each round lists ten new sightings in order, and then a later cutoff" {
  with_server(() => {
    connect("ann")
    expect send("ann", "play") == replies.no_name
    expect send("ann", "best") == replies.no_name

    first = times_in(send("ann", "play Ann"))
    second = times_in(send("ann", "play"))
    for times in [first, second] {
      expect times.size == 11
      for index in 1..times.size { expect times[index - 1] < times[index] }
    }

    expect first != second
    expect send("ann", "best") == "ann has no rounds yet."
  })
}

test "a round takes one guess, and a mistyped one doesn't count" {
  with_server(() => {
    connect("ann")
    expect send("ann", "12:00") == replies.no_round

    cutoff = times_in(send("ann", "play ann"))[10]
    expect send("ann", "12:99").starts_with("Write a time as")

    reply = send("ann", clock.show(cutoff - 3_600))
    [rise, guess] = times_in(reply) else panic("a verdict has two times")
    minutes = (F64(rise - guess) / 60.0).round()
    expect rise >= cutoff and guess == cutoff - 3_600
    expect reply.contains("You were {minutes} minutes early")

    expect send("ann", clock.show(rise)) == replies.no_round
  })
}

test "a guess without a day is the first such time from the cutoff on" {
  with_server(() => {
    connect("ann")
    for delay in [0, 60, 43_200, 86_399] {
      meant = times_in(send("ann", "play ann"))[10] + delay
      time_of_day = clock.show(meant).last_bytes(8)
      expect times_in(send("ann", time_of_day))[1] == meant
    }
  })
}

test "one connection can't guess at another's round" {
  with_server(() => {
    for connection in ["ann", "bo"] { connect(connection) }
    _ = send("ann", "play ann")
    expect send("bo", "12:00") == replies.no_round
    expect send("ann", "12:00").starts_with("It rose on")
  })
}

test "a visitor can ask for help, look up a player and leave" {
  with_server(() => {
    connect("ann")
    expect send("ann", "help").contains("best")
    expect send("ann", "  BEST  Bo ") == "bo has no rounds yet."
    expect send("ann", "best b\u{1b}[2J").starts_with("A name is one word")

    reply = write_bytes("ann", "quit\n", 1s)
    expect reply.bytes() == "Clear skies!\n" and reply.is_closed()
  })
}

test "a client that doesn't open with a command is dropped, but a later typo is forgiven" {
  with_server(() => {
    connect("stranger")
    reply = write_bytes("stranger", "\nEHLO there\nhelp\n", 1s)
    expect reply.bytes() == "{replies.stranger}\n" and reply.is_closed()

    connect("ann")
    _ = send("ann", "help")
    expect send("ann", "hlep") == "That isn't a command. Type 'help' for the list."
    expect send("ann", "best bo") == "bo has no rounds yet."
  })
}

test "a line of 1,024 bytes is read, and a longer one ends the connection" {
  with_server(() => {
    connect("ann")
    expect send("ann", "best bo".pad_end(1_024)) == "bo has no rounds yet."
    expect send("ann", "best bo".pad_end(1_025)) == "That line is too long. Goodbye."
  })
}

test "a player may think for half an hour" {
  with_server(() => {
    connect("ann")
    _ = send("ann", "help")
    wait(29m)
    expect send("ann", "best bo") == "bo has no rounds yet."
    wait(31m)
    expect receive("ann") == "You've been quiet for too long. Goodbye."
  })
}

test "a shutdown doesn't wait for an idle player" {
  with_server(() => {
    connect("ann")
    since = checkpoint()
    send_sigterm()
    expect since.exit_codes() == [0]
    expect checkpoint().at - since.at < 1_000
    expect receive("ann") == "The server is shutting down. Goodbye."
  })
}
