// One long story on the real main, in which each part goes on from the one before.
import server/scenarios { close, kill, send_sigterm, start }
import ../clock { SkyTime }
import ../replies
import ./contest_helpers {
  confirmation, fix_next_contest, save_as_an_earlier_build, standings_in,
  start_with_contest_minutes,
}
import ./helpers {
  can_log_in, connect, fill_table_with_ties, log_in_again, register, send, set_clock, times_in,
  with_server,
}

with scenarios

fn guess(name: Str, number: Int, time: SkyTime) {
  expect send(name, "contest {number}").starts_with("Contest satellite {number} of 5.")
  expect send(name, clock.show(time)) == confirmation(number, clock.show(time))
}

fn heading(number: Int, closing_time: Str) -> Text {
  "Contest satellite {number} of 5. Entries close at 2027-03-02 {closing_time} UTC."
}

// Returns the replies to `best` and `top` on a connection with this name.
fn best_and_top(name: Str) -> (Text, Text) {
  connect("reader")
  for_anyone = send("reader", "best {name}")
  _ = send("reader", "play {name}")
  shown = (send("reader", "best"), send("reader", "top"))
  close("reader")
  expect shown.0 == for_anyone
  shown
}

const watched: List<Text> = ["ann", "bo", "cy", "eve", "fay", "p10", "never-used"]

type Story {
  before_contests: Map<Text, (Text, Text)>,
  best_totals: Map<Text, Text> = Map(),
  keys: Map<Text, Text> = Map(),
}

fn Story.new() -> Story {
  Story { before_contests: Map.of(watched, name => (name, best_and_top(name))) }
}

fn Story.set_best_total(edit self, name: Str, total: Int, closing_time: Str) {
  @best_totals[name] = "\nBest contest total: {total} (2027-03-02 {closing_time} UTC)."
}

// `best` and `top` are as they were before the contests, apart from the best totals.
fn Story.check_best_and_top(self) {
  for name, (best, top) in @before_contests {
    expect best_and_top(name) == ("{best}{@best_totals.get(name) else ""}", top)
  }
}

fn Story.key(self, name: Str) -> Text { @keys.get(name) else panic("it's registered") }

fn Story.reconnect(self) {
  for name, key in @keys { log_in_again(name, key) }
}

fn Story.register_five(edit self) {
  connect("second")
  expect send("second", "results") == replies.no_results
  expect send("second", "contest") == replies.no_login

  @keys["ann"] = register("ann")
  expect send("second", "register ANN") == replies.name_taken
  expect send("second", "login ann 0123456789abcdef") == replies.login_refusal(:wrong_key)
  expect send("second", "play ann").starts_with("A new satellite!")
  expect send("second", "contest") == replies.no_login
  expect can_log_in("second", "ann", @key("ann").upper_ascii())
  expect send("second", "12:00") == replies.nothing_open

  for name in ["bo", "cy", "eve", "fay"] { @keys[name] = register(name) }
  expect send("second", "best eve") == "eve has no rounds yet."
}

fn Story.guess_from_two_connections(self, rises: [SkyTime]) {
  puzzle = send("ann", "contest")
  expect puzzle.starts_with(heading(1, "00:00"))
  expect send("bo", "contest") == puzzle and send("second", "contest") == puzzle

  guess("ann", 1, rises[0])
  expect send("second", clock.show(rises[0] + 3_600)).starts_with("Sorry, the first guess is final")
  expect send("ann", "contest 1") == "You've already guessed satellite 1: {clock.show(rises[0])}."
  expect send("ann", "contest").starts_with(heading(2, "00:00"))
  expect send("ann", "contest 6") == "The contest's satellites are numbered 1 to 5."

  _ = send("ann", "play bo")
  expect send("ann", "contest") == replies.no_login
  expect can_log_in("ann", "ann", @key("ann"))
}

// Returns each entrant's puzzles and saved guesses, which also have the closing time.
fn Story.satellites(self) -> List<Text> {
  @keys.keys().flat_map(name => List.filled_by(5, index => send(name, "contest {index + 1}")))
}

fn Story.guess_and_crash(self, rises: [SkyTime]) {
  guess("ann", 2, rises[1] + 600)
  guess("bo", 4, rises[3] - 570)
  guess("bo", 5, rises[4] + 29)
  for index, rise in rises { guess("cy", index + 1, rise + 1_800) }
  expect send("cy", "contest").starts_with("All five of your guesses are in.")

  kill()
  save_as_an_earlier_build("eve", @key("eve"), 1, clock.on_day(9_999, 0))
  start([])
  @reconnect()

  satellites = @satellites()
  kill()
  start_with_contest_minutes(60)
  @reconnect()
  expect @satellites() == satellites and send("ann", "results") == replies.no_results
}

fn close_at_midnight(rises: [SkyTime]) {
  set_clock("01 23:59:00")
  expect send("fay", "contest 3").starts_with(heading(3, "00:00"))
  set_clock("02 00:00:00")
  expect send("fay", clock.show(rises[2])).starts_with("Sorry, that's too late")

  results = send("fay", "results")
  expect results.starts_with("The results of the contest that closed at 2027-03-02 00:00 UTC:")
  expect times_in(results) == rises
  expect standings_in(results) == ["1. ann 1500", "1. bo 1500", "3. cy 1250", "4. eve 0"]
  expect send("bo", "results") == """
    {results}
    Your guesses:
      Satellite 4: {clock.show(rises[3] - 570)}, 10 minutes off, for a score of 500.
      Satellite 5: {clock.show(rises[4] + 29)}, 0 minutes off, for a score of 1000.
    """

  expect send("fay", "contest 3").starts_with(heading(3, "01:00"))
}

// Returns the rises of the contest that's open at 01:30.
fn Story.skip_a_contest(self) -> List<SkyTime> {
  results = send("bo", "results")
  set_clock("01 23:30:00")
  start([])
  @reconnect()
  expect send("bo", "results") == results and send("bo", "contest").starts_with(heading(1, "01:00"))

  rises = fix_next_contest(200_000).rises
  set_clock("02 01:30:00")
  expect send("bo", "results") == results
  rises
}

// Returns the rises of the contest that's open at 05:10.
fn Story.close_while_stopped(self, rises: [SkyTime]) -> List<SkyTime> {
  for number in 0..=10 {
    _ = register("p{number}")
    guess("p{number}", 1, rises[0])
  }

  guess("ann", 1, rises[0] + 5_400)
  send_sigterm()
  set_clock("02 05:10:00")
  next_rises = fix_next_contest(300_000).rises
  start([])
  @reconnect()

  leaders = List.filled_by(10, number => "1. p{number} 1000")
  expect standings_in(send("bo", "results")) == leaders

  results = send("ann", "results")
  expect results.starts_with("The results of the contest that closed at 2027-03-02 02:00 UTC:")
  expect standings_in(results) == leaders + ["...", "12. ann 100"]
  expect results.ends_with(
    "Your guesses:\n  Satellite 1: {clock.show(rises[0] + 5_400)}, 90 minutes off, for a score of 100."
  )
  expect send("ann", "contest").starts_with(heading(1, "06:00"))
  next_rises
}

test "contests are held and best totals kept, through a crash, a new schedule and a clock that's set back" {
  set_time_limit(120s)
  rises = fix_next_contest(1).rises
  with_server(() => {
    set_clock("01 10:00:00")
    fill_table_with_ties()

    var story = Story()
    story.register_five()
    story.check_best_and_top()

    story.guess_from_two_connections(rises)
    story.guess_and_crash(rises)
    story.check_best_and_top()

    close_at_midnight(rises)
    for (name, total) in [("ann", 1_500), ("bo", 1_500), ("cy", 1_250), ("eve", 0)] {
      story.set_best_total(name, total, "00:00")
    }

    story.check_best_and_top()

    _ = story.close_while_stopped(story.skip_a_contest())
    story.set_best_total("p10", 1_000, "02:00")
    story.check_best_and_top()
  })
}
