// The contests. Only this module can see the open one's answers.
import server/store
import ./clock { SkyTime }
import ./round { Puzzle }

pub const satellite_count = 5
pub const minutes_per_day = 1_440

pub type SatelliteNumber = Int where 1 <= it <= satellite_count

// How often contests close, counting from midnight UTC.
pub type ContestMinutes = Int
  where it > 0 and minutes_per_day % it == 0, "has to be a positive divisor of 1,440"

// Each contest closes later than the one before, so that time also tells them apart.
type Contest { closes_at: Moment, puzzles: List<Puzzle>, rises: List<SkyTime> }
  where puzzles.size == satellite_count, rises.size == satellite_count

pub Contest is store.Row

fn random_contest(closes_at: Moment) -> Contest uses Random {
  var puzzles = List<Puzzle>(), rises = List<SkyTime>()
  for _ in 0..satellite_count {
    (puzzle, rise) = round.random_round().into_puzzle_and_answer()
    puzzles.push(puzzle)
    rises.push(rise)
  }

  Contest { closes_at, puzzles, rises }
}

fn next_closing_time(now: Moment, minutes: ContestMinutes) -> Moment {
  now.round_down(minutes * 1m) + minutes * 1m
}

pub type Contests { open: Contest? = none }

pub Contests is store.Tables

pub fn Contests.new() -> Contests { Contests {} }

// Returns whether it's time for the next contest.
pub fn Contests.is_due(self, now: Moment) -> Bool {
  if @open is some(contest) { now >= contest.closes_at } else { true }
}

// Closes the open contest if it's due, and opens the next.
pub fn Contests.keep_schedule(edit self, now: Moment, minutes: ContestMinutes) {
  if not @is_due(now) { return }

  @open = random_contest(next_closing_time(now, minutes))
}

// One satellite of the open contest, as a player sees it.
pub data ContestPuzzle { closes_at: Moment, number: SatelliteNumber, puzzle: Puzzle }

pub fn Contests.puzzle(self, picked: SatelliteNumber?) -> ContestPuzzle {
  contest = @open else panic("the schedule is kept before a satellite is opened")
  number = picked else 1
  ContestPuzzle { closes_at: contest.closes_at, number, puzzle: contest.puzzles[number - 1] }
}
