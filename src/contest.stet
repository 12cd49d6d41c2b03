// The contests. Only this module can see the open one's answers.
import server/store
import ./accounts { Login }
import ./clock { SkyTime }
import ./player { Name }
import ./round { Puzzle }

pub const satellite_count = 5
pub const minutes_per_day = 1_440

pub type SatelliteNumber = Int where 1 <= it <= satellite_count

// How often contests close, counting from midnight UTC.
pub type ContestMinutes = Int
  where it > 0 and minutes_per_day % it == 0, "has to be a positive divisor of 1,440"

// Each contest closes later than the one before, so that time also tells them apart.
type Contest { closes_at: Moment, puzzles: List<Puzzle>, rises: List<SkyTime> }
  where puzzles.size == satellite_count, rises.size == satellite_count

pub Contest is store.Row

fn random_contest(closes_at: Moment) -> Contest uses Random {
  var puzzles = List<Puzzle>(), rises = List<SkyTime>()
  for _ in 0..satellite_count {
    (puzzle, rise) = round.random_round().into_puzzle_and_answer()
    puzzles.push(puzzle)
    rises.push(rise)
  }

  Contest { closes_at, puzzles, rises }
}

fn next_closing_time(now: Moment, minutes: ContestMinutes) -> Moment {
  now.round_down(minutes * 1m) + minutes * 1m
}

type Guesses = [SkyTime?; satellite_count]

// One player's part in one contest.
data Entry { guesses: Guesses }

pub type Contests {
  open: Contest? = none,
  entries: store.Table<(Name, Moment), Entry> = store.Table(),  // by player and closing time
}

pub Contests is store.Tables

pub fn Contests.new() -> Contests { Contests {} }

// Returns whether it's time for the next contest.
pub fn Contests.is_due(self, now: Moment) -> Bool {
  if @open is some(contest) { now >= contest.closes_at } else { true }
}

// Closes the open contest if it's due, and opens the next.
pub fn Contests.keep_schedule(edit self, now: Moment, minutes: ContestMinutes) {
  if not @is_due(now) { return }

  @open = random_contest(next_closing_time(now, minutes))
}

// One satellite of the open contest, as a player sees it.
pub data ContestPuzzle { closes_at: Moment, number: SatelliteNumber, puzzle: Puzzle }

pub type Opening = puzzle(ContestPuzzle) | guessed(SatelliteNumber, SkyTime) | all_guessed

// Finds the satellite that was picked, or else the first that the player hasn't guessed.
pub fn Contests.opening(self, login: Login, picked: SatelliteNumber?) -> Opening {
  contest = @open else panic("the schedule is kept before a satellite is opened")
  guesses = @guesses(login.name, contest.closes_at)
  index = match picked {
    some(number) => number - 1
    none => guesses.find_where(guess => guess is none) else return :all_guessed
  }

  number = index + 1
  if guesses[index] is some(guess) { return :guessed(number, guess) }

  :puzzle(ContestPuzzle { closes_at: contest.closes_at, number, puzzle: contest.puzzles[index] })
}

fn Contests.guesses(self, name: Name, closes_at: Moment) -> Guesses {
  @entries.get((name, closes_at))?.guesses else [none; satellite_count]
}

// What became of a guess. None of these says how good it was.
pub type Entered = saved | already_guessed(SkyTime) | late

pub fn Contests.enter(
  edit self,
  login: Login,
  opened: ContestPuzzle,
  guess: SkyTime,
  now: Moment,
) -> Entered {
  contest = @open else return :late
  if contest.closes_at != opened.closes_at or now >= contest.closes_at { return :late }

  var guesses = @guesses(login.name, contest.closes_at)
  if guesses[opened.number - 1] is some(first) { return :already_guessed(first) }

  guesses[opened.number - 1] = guess
  @entries.put((login.name, contest.closes_at), Entry { guesses })
  :saved
}
