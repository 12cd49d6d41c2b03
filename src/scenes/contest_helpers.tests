// Helpers for the scenes that enter contests.
import server/rules
import server/saved_state
import server/scenarios { kill, main_host, start }
import ../clock { SkyTime }
import ../key { Key }
import ../main
import ../player { Name }
import ../round
import ../satellite_number { SatelliteNumber }
import ../state { database }
import ./helpers { address, cutoff_in, fix_draws, log_in_again, register, send, set_clock }

pub fn start_with_contest_minutes(minutes: Int) {
  start(["--listen", address, "--contest-minutes", "{minutes}"])
}

pub fn is_in(reply: Str) -> Bool { reply.starts_with("Your guess for satellite ") }

// Asks for a satellite, and returns the time that's this many hours after its cutoff.
pub fn pick_and_aim(connection: Str, line: Str, hours: Int) -> Text {
  clock.show(cutoff_in(send(connection, line)) + 3_600 * hours)
}

// Returns the saved guess for a satellite, and otherwise leaves it pending.
pub fn saved_guess(connection: Str, number: Int) -> Text? {
  reply = send(connection, "contest {number}")
  copy try reply.strip_prefix("You've already guessed satellite {number}: ")
}

// Saves a guess straight to the stopped server's data, as builds that took any day did.
pub fn save_as_an_earlier_build(name: Name, key: Str, number: SatelliteNumber, guess: SkyTime) {
  main_host().run_function(() => {
    with saved_state.Store = database.open_in("data") {
      login = database.state().accounts.log_in(name, Key(key))
      :puzzle(satellite) =
        database.state().contests.look_up_satellite(login, number) else panic("it's guessed")
      outcome = database.change(rules.no_caller(), (state, tx) => {
        state.contests.enter(login, satellite, guess, tx.now)
      })

      expect outcome == :saved
      database.close()
    } catch e {
      panic("can't save the guess: {e}")
    }
  })
}

// Returns the standings in the reply to `results`, with their words one space apart.
pub fn standings_in(results: Str) -> List<Text> {
  results.cut_text("\nYour guesses:").0.lines()[7..].map(line => line.words().list().join(" "))
}

pub fn all_puzzles(connection: Str) -> List<Text> {
  List.filled_by(5, index => send(connection, "contest {index + 1}"))
}

// Returns the open contest's closing time, as in "03-02 00:00".
pub fn closing_time(connection: Str) -> Text {
  heading = send(connection, "contest 5").lines()[0]
  heading.trim_prefix("Contest satellite 5 of 5. Entries close at 2027-").trim_suffix(" UTC.")
}

pub fn confirmation(number: Int, time: Str) -> Text {
  "Your guess for satellite {number} is in: {time}. "
    + "Type 'contest' to go on, and 'results' once the contest has closed."
}

fn enter_guess(connection: Str, number: Int, time: SkyTime) {
  expect send(connection, "contest {number}").starts_with("Contest satellite {number} of 5.")
  expect send(connection, clock.show(time)) == confirmation(number, clock.show(time))
}

// Guesses that a satellite rises right at its cutoff.
pub fn enter_any_guess(connection: Str, number: Int) {
  enter_guess(connection, number, cutoff_in(send(connection, "contest {number}")))
}

// A contest whose draws were fixed, so that a test knows its answers.
pub data KnownContest { rises: List<SkyTime> }

// Fixes the draws of the next contest to open, and works out its rises as `play` would. No round
// may be played before it opens, since that would use the draws up.
pub fn fix_next_contest(first_seed: Int) -> KnownContest {
  seeds = List.filled_by(5, index => first_seed + 10_000 * index)
  rises = seeds.map(seed => {
    fix_draws(seed)
    round.random_round().judge(0).rise
  })

  for seed in seeds { fix_draws(seed) }
  KnownContest { rises }
}

pub fn KnownContest.time_off_by(self, number: Int, error: Duration) -> SkyTime {
  @rises[number - 1] + error.seconds()
}

// A guess scores 1,000 if it's spot on, 500 at 10 minutes off, 250 at 30 and 100 at 90.
pub fn KnownContest.guess(self, connection: Str, number: Int, off_by: Duration) {
  enter_guess(connection, number, @time_off_by(number, off_by))
}

// The scene is given the first contest, which closes at "01 10:00:00".
pub fn with_hourly_contests(scene: fn(KnownContest)) {
  first = fix_next_contest(1)
  settings = ["--listen", address, "--contest-minutes", "60"]
  scenarios.run(main.main, settings: settings, () => scene(first))
}

// Sets the clock to a time by which the open contest is due, and returns the next one. Each seed
// gives other satellites.
pub fn move_on_to_next_contest(day_and_time: Str, seed: Int) -> KnownContest {
  next = fix_next_contest(seed)
  set_clock(day_and_time)
  next
}

// Registers, and guesses day 9999 for satellite 1. Only an earlier build took a guess that scores
// nothing, so this restarts the server, and ends every other connection.
pub fn enter_with_a_total_of_0(name: Name) {
  key = register(name)
  kill()
  save_as_an_earlier_build(name, key, 1, clock.on_day(9_999, 0))
  start([])
  log_in_again(name, key)
}
