// Helpers for the scenes, which run the real main on a simulated network, disk and clock, and talk
// to it as a player would.
import time
import server/scenarios {
  checkpoint, close, move_clock, start, write_bytes, write_bytes_until, write_file,
}
import ../clock { SkyTime }
import ../main
import ../replies

pub const address = "127.0.0.1:8090"

pub fn with_server(scene: fn()) {
  scenarios.run(main.main, settings: ["--listen", address], scene)
}

// The scene has to start the server, which then finds these files in its data folder.
pub fn with_old_data(files: [(Str, [u8])], scene: fn()) {
  scenarios.run(main.main, autostart: false, settings: ["--listen", address], () => {
    for (name, bytes) in files { write_file("data/{name}", bytes) }
    scene()
  })
}

// Returns what arrives on the named connection within a second, without the last line ending.
pub fn receive(connection: Str) -> Text {
  write_bytes(connection, "", 1s).bytes().utf8_lossy().trim_end()
}

pub fn connect(connection: Str) { expect receive(connection) == replies.welcome }

// Sends a line, and returns the reply, which is empty if there wasn't one. After a verdict, it
// waits for the news of the save too.
pub fn send(connection: Str, line: Str) -> Text {
  reply = write_bytes_until(connection, "{line}\r\n", 10s, so_far => {
    not so_far.bytes().contains("It rose on") or so_far.bytes().contains(replies.play_again)
  })

  reply.bytes().utf8_lossy().trim_end()
}

// Returns every time in a reply, in order.
pub fn times_in(reply: Str) -> List<SkyTime> {
  words = reply.words().map(word => word.trim_chars(ascii_set(".,")))
  var times = List<SkyTime>()
  for index, word in words {
    if word != "day" { continue }
    day = clock.parse_day(words[index + 1]) else panic("a day should follow")
    time = clock.parse_time_of_day(words[index + 2]) else panic("a time should follow")
    times.push(clock.on_day(day, time))
  }

  times
}

pub fn cutoff_in(puzzle: Str) -> SkyTime {
  times_in(puzzle.cut_text("The cutoff is ").1 else panic("a puzzle has a cutoff"))[0]
}

// Returns the number that comes before each `word` in a reply.
pub fn numbers_before(word: Str, reply: Str) -> List<Int> {
  words = reply.words().list()
  var numbers = List<Int>()
  for index in 1..words.size {
    if words[index] == word {
      numbers.push(words[index - 1].to_int() else panic("no number"))
    }
  }

  numbers
}

pub fn best_errors(connection: Str, name: Str) -> List<Int> {
  numbers_before("min", send(connection, "best {name}"))
}

// Fixes the five draws of the next round: its cutoff and its satellite's four elements.
pub fn fix_draws(seed: Int) {
  for _ in 0..5 { Random.below.answer_next(seed) }
}

// Plays a round with a guess that's this many minutes late, and returns the verdict. The round's
// draws are fixed, so that its answer is known.
pub fn play_off_by(connection: Str, name: Str, minutes: Size) -> Text {
  fix_draws(0)
  _ = send(connection, "play {name}")
  rise = times_in("day 8 11:44:07")[0]
  verdict = send(connection, clock.show(rise + 60 * minutes))
  expect times_in(verdict)[0] == rise
  verdict
}

// Returns the lines under the heading of `top`, with their words one space apart.
pub fn top_rows(connection: Str) -> List<Text> {
  send(connection, "top").lines()[1..].map(line => line.words().list().join(" "))
}

pub fn top_rows_for(name: Str) -> List<Text> {
  connect("asker")
  _ = send("asker", "play {name}")
  rows = top_rows("asker")
  close("asker")
  rows
}

pub fn restart_and_reconnect(connection: Str) {
  close(connection)
  start([])
  connect(connection)
}

pub fn expect_top_before_and_after_a_restart(expected: [Text]) {
  expect top_rows("client") == expected
  restart_and_reconnect("client")
  expect top_rows("client") == expected
}

// Returns the key that a reply shows, if there's one.
pub fn key_in(reply: Str) -> Text? { copy (try reply.cut_text("Your key is ").1).cut('\n').0 }

// Registers on a new connection that has the same name, and returns the key.
pub fn register(name: Str) -> Text {
  connect(name)
  reply = send(name, "register {name}")
  expect reply.starts_with("You're registered and logged in as {name}.")
  key_in(reply) else panic("a registration shows its key")
}

pub fn can_log_in(connection: Str, name: Str, key: Str) -> Bool {
  send(connection, "login {name} {key}") == "You're logged in as {name}."
}

// Sets the server's clock to a time in March 2027, such as "01 23:59:00".
pub fn set_clock(day_and_time: Str) {
  wanted = time.parse("2027-03-{day_and_time.replace(" ", "T")}Z") else panic("that isn't a time")
  move_clock(wanted - Moment.from_ms(checkpoint().at))
}

// Logs in on a new connection that has the same name, in place of one that a restart has ended.
pub fn log_in_again(name: Str, key: Str) {
  close(name)
  connect(name)
  expect can_log_in(name, name, key)
}

// Plays a round with a guess that's days late, and returns the verdict.
pub fn play_late(connection: Str, name: Str, days_late: Int) -> Text {
  cutoff = cutoff_in(send(connection, "play {name}"))
  send(connection, clock.show(cutoff + days_late * 86_400))
}

// Returns a player's `best`, which has to be the same whether or not it's asked under their name.
pub fn best_of(name: Str) -> Text {
  connect("asker")
  reply = send("asker", "best {name}")
  _ = send("asker", "play {name}")
  expect send("asker", "best") == reply
  close("asker")
  reply
}

// Gives p0 to p10, in that order, five rounds that are spot on. That's one more than `top` lists.
pub fn play_eleven_perfect_totals(connection: Str) {
  for number in 0..=10 {
    for _ in 0..5 { _ = play_off_by(connection, "p{number}", 0) }
  }
}
