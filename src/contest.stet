// The contests. Only this module can see the open one's answers.
import server/store
import ./accounts { Login }
import ./clock { SkyTime }
import ./player { Name }
import ./round { Puzzle, Verdict }
import ./satellite_number { SatelliteNumber, satellite_count }
import ./scoring
import ./standings { Leaders, Standing, leaders_shown }

pub const minutes_per_day = 1_440

// How often contests close, counting from midnight UTC.
pub type ContestMinutes = Int
  where it > 0 and minutes_per_day % it == 0, "has to be a positive divisor of 1,440"

// Each contest closes later than the one before, so that time also tells them apart.
type Contest { closes_at: Moment, puzzles: List<Puzzle>, rises: List<SkyTime> }
  where puzzles.size == satellite_count, rises.size == satellite_count

pub Contest is store.Row

fn random_contest(closes_at: Moment) -> Contest uses Random {
  var puzzles = List<Puzzle>(), rises = List<SkyTime>()
  for _ in 0..satellite_count {
    (puzzle, rise) = round.random_round().into_puzzle_and_answer()
    puzzles.push(puzzle)
    rises.push(rise)
  }

  Contest { closes_at, puzzles, rises }
}

fn next_closing_time(now: Moment, minutes: ContestMinutes) -> Moment {
  claim now < result and result.seconds() - now.seconds() <= 60 * minutes
  claim result.micros() % (60_000_000 * minutes) == 0

  length = 60 * minutes
  Moment.from_seconds((now.seconds().floor_div(length) + 1) * length)
}

type Guesses = [SkyTime?; satellite_count]

fn total_score(guesses: Guesses, rises: [SkyTime]) -> Int {
  claim result == scores_before(satellite_count, guesses, rises)

  var total = 0
  for index, guess in guesses {
    invariant total == scores_before(index, guesses, rises)

    if guess is some(time) {
      total += scoring.score(scoring.minutes_off(time, rises[index]))
    }
  }

  total
}

spec fn scores_before(end: Int, guesses: Guesses, rises: [SkyTime]) -> Int {
  range_list(0, end).sum(i => match (guesses.get(i), rises.get(i)) {
    (some(some(guess)), some(rise)) => scoring.score(scoring.minutes_off(guess, rise))
    (_, _) => 0
  })
}

// One player's part in one contest. `turn` is the number of their last guess among all of its
// guesses. The total is worked out as they guess, so that closing a contest takes no work.
data Entry { guesses: Guesses, total: Int, turn: Size }

// Within a contest, the highest total comes first, and then the earliest turn.
data EntryIndexes { rank: store.Index<(Moment, Int, Size)> }

EntryIndexes is store.Indexes<(Name, Moment), Entry> {
  fn add_keys(edit self, key: (Name, Moment), entry: Entry) {
    @rank.add((key.1, -entry.total, entry.turn))
  }
}

// All that's kept of a closed contest, apart from its entries.
pub data Closed { at: Moment, rises: List<SkyTime> } where rises.size == satellite_count

pub type Contests {
  open: Contest? = none,
  guess_count: Size = 0,   // in the open contest
  closed: Closed? = none,  // the latest that had a guess

  // These are keyed by player and closing time.
  entries: store.Table<(Name, Moment), Entry, store.InMemory, EntryIndexes> = store.Table(),
}

pub Contests is store.Tables

pub fn Contests.new() -> Contests { Contests {} }

// Returns whether it's time for the next contest.
pub fn Contests.is_due(self, now: Moment) -> Bool {
  if @open is some(contest) { now >= contest.closes_at } else { true }
}

// Closes the open contest if it's due, and opens the next.
pub fn Contests.keep_schedule(edit self, now: Moment, minutes: ContestMinutes) {
  if not @is_due(now) { return }

  if @open is some(contest) and @guess_count > 0 {
    @closed = Closed { at: contest.closes_at, rises: contest.rises }
  }

  @open = random_contest(next_closing_time(now, minutes))
  @guess_count = 0
}

// One satellite of the open contest, as a player sees it.
pub data ContestPuzzle { closes_at: Moment, number: SatelliteNumber, puzzle: Puzzle }

pub type Opening = puzzle(ContestPuzzle) | guessed(SatelliteNumber, SkyTime) | all_guessed

// Finds the satellite that was picked, or else the first that the player hasn't guessed.
pub fn Contests.opening(self, login: Login, picked: SatelliteNumber?) -> Opening {
  contest = @open else panic("the schedule is kept before a satellite is opened")
  guesses = @guesses(login.name, contest.closes_at)
  index = match picked {
    some(number) => number - 1
    none => guesses.find_where(guess => guess is none) else return :all_guessed
  }

  number = index + 1
  if guesses[index] is some(guess) { return :guessed(number, guess) }

  :puzzle(ContestPuzzle { closes_at: contest.closes_at, number, puzzle: contest.puzzles[index] })
}

fn Contests.guesses(self, name: Name, closes_at: Moment) -> Guesses {
  @entries.get((name, closes_at))?.guesses else [none; satellite_count]
}

// What became of a guess. None of these says how good it was.
pub type Entered = saved | already_guessed(SkyTime) | late

pub fn Contests.enter(
  edit self,
  login: Login,
  opened: ContestPuzzle,
  guess: SkyTime,
  now: Moment,
) -> Entered {
  contest = @open else return :late
  if contest.closes_at != opened.closes_at or now >= contest.closes_at { return :late }

  var guesses = @guesses(login.name, contest.closes_at)
  if guesses[opened.number - 1] is some(first) { return :already_guessed(first) }

  guesses[opened.number - 1] = guess
  @guess_count += 1
  entry = Entry { guesses, total: total_score(guesses, contest.rises), turn: @guess_count }
  @entries.put((login.name, contest.closes_at), entry)
  @forget_old_entries(login.name)
  :saved
}

// Doing this at each guess leaves a player two entries at most, and spares a long pause at closing.
fn Contests.forget_old_entries(edit self, name: Name) {
  latest = @closed?.at else return
  _ = @entries.remove_range(:between(name, (name, latest)))
}

// `verdicts` has an item for each satellite if the asker took part, and is otherwise empty.
pub data Results { contest: Closed, leaders: Leaders, verdicts: List<Verdict?> }

// Returns none until a contest that had a guess has closed.
pub fn Contests.results(self, asker: Name?) -> Results? {
  contest = try @closed
  first_rows = @entries.all_by(it => it.rank).under(contest.at).limit(leaders_shown).to_list()
  listed = first_rows.map(((key, entry)) => @standing(key.0, contest.at, entry.total))
  if asker is some(name) and @entries.get((name, contest.at)) is some(entry) {
    leaders = Leaders(listed, @standing(name, contest.at, entry.total))
    return Results { contest, leaders, verdicts: contest.verdicts(entry.guesses) }
  }

  Results { contest, leaders: Leaders(listed, none), verdicts: [] }
}

// Equal totals share a place. The index counts the higher ones without visiting them.
fn Contests.standing(self, name: Name, closed_at: Moment, total: Int) -> Standing {
  higher = @entries.all_by(it => it.rank).under(closed_at).before((closed_at, -total)).count()
  Standing { place: higher + 1, name, total }
}

fn Closed.verdicts(self, guesses: Guesses) -> List<Verdict?> {
  List.filled_by(satellite_count, index => {
    guess = try guesses[index]
    rise = @rises[index]
    Verdict { guess, rise, minutes_off: scoring.minutes_off(guess, rise) }
  })
}

// The rest is the store's rules, which compare the contests with how they were before a change.

// Returns whether the open contest is as it was, unless its time has come and a later one has
// opened. Its answers only go into the results then, and always do if it had a guess.
pub fn Contests.has_kept_schedule(self, earlier: Contests, now: Moment) -> Bool {
  if @open == earlier.open {
    return @closed == earlier.closed and @guess_count >= earlier.guess_count
  }

  next = @open else return false
  ended = earlier.open else return @closed == earlier.closed
  has_right_results = if earlier.guess_count > 0 {
    @closed is some(closed) and closed.at == ended.closes_at and closed.rises == ended.rises
  } else {
    @closed == earlier.closed
  }

  ended.closes_at <= now < next.closes_at and has_right_results
}

// Returns whether every saved guess is as it was, apart from those that are older than the results.
pub inline fn Contests.has_kept_guesses(self, earlier: Contests) -> Bool {
  @entries.all_changes(earlier.entries, (key, was, is_now) => match (was, is_now) {
    (none, _) => true
    (some(_), none) => @closed is some(closed) and key.1 < closed.at
    (some(first), some(later)) => every i in 0..satellite_count {
      first.guesses[i] is none or later.guesses[i] == first.guesses[i]
    }
  })
}

// Returns whether each entry that was added or edited is for the open contest, in time, scored
// against that contest's rises, and the latest in turn.
pub inline fn Contests.has_fair_entries(self, earlier: Contests, now: Moment) -> Bool {
  @entries.all_changes(earlier.entries, (key, _, is_now) => match (is_now, @open) {
    (none, _) => true
    (some(_), none) => false
    (some(entry), some(contest)) => key.1 == contest.closes_at
      and now < contest.closes_at
      and entry.total == total_score(entry.guesses, contest.rises)
      and earlier.guess_count < entry.turn <= @guess_count
  })
}
