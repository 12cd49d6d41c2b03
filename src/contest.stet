// The contests. Only this module can see the open one's answers.
import server/store
import ./accounts { Login }
import ./clock { SkyTime }
import ./player { Name }
import ./round { Puzzle, Round, Verdict }
import ./satellite_number { SatelliteNumber, satellite_count }
import ./scoring
import ./standings { Leaders, Standing, leaders_shown }

pub const minutes_per_day = 1_440

// How often contests close, counting from midnight UTC.
pub type ContestMinutes = Int
  where it > 0 and minutes_per_day % it == 0, "has to be a positive divisor of 1,440"

// Each contest closes later than the one before, so that time also tells them apart.
type Contest { closes_at: Moment, puzzles: List<Puzzle>, rises: List<SkyTime> }
  where puzzles.size == satellite_count, rises.size == satellite_count

pub Contest is store.Row

fn random_contest(closes_at: Moment) -> Contest uses Random {
  // Each puzzle is saved with its own answer.
  claim result.closes_at == closes_at and are_from_rounds(result.puzzles, result.rises)

  // The right answer is never refused as a guess.
  claim every i in 0..satellite_count { result.puzzles[i].could_rise_at(result.rises[i]) }

  var puzzles = List<Puzzle>(), rises = List<SkyTime>()
  for drawn in 0..satellite_count {
    invariant puzzles.size == drawn and are_from_rounds(puzzles, rises)

    (puzzle, rise) = round.random_round().into_puzzle_and_answer()
    puzzles.push(puzzle)
    rises.push(rise)
  }

  Contest { closes_at, puzzles, rises }
}

spec fn are_from_rounds(puzzles: [Puzzle], rises: [SkyTime]) -> Bool {
  puzzles.size == rises.size and every i in 0..puzzles.size {
    any Round.into_puzzle_and_answer() returned pair { pair.0 == puzzles[i] and pair.1 == rises[i] }
  }
}

fn next_closing_time(now: Moment, minutes: ContestMinutes) -> Moment {
  claim now < result and result.seconds() - now.seconds() <= 60 * minutes
  claim result.micros() % (60_000_000 * minutes) == 0

  length = 60 * minutes
  Moment.from_seconds((now.seconds().floor_div(length) + 1) * length)
}

type Guesses = [SkyTime?; satellite_count]

fn total_score(guesses: Guesses, rises: [SkyTime]) -> Int {
  claim result == scores_before(satellite_count, guesses, rises)

  var total = 0
  for index, guess in guesses {
    if guess is some(time) {
      total += scoring.score(scoring.minutes_off(time, rises[index]))
    }
  }

  total
}

spec fn scores_before(end: Int, guesses: Guesses, rises: [SkyTime]) -> Int {
  range_list(0, end).sum(i => match (guesses.get(i), rises.get(i)) {
    (some(some(guess)), some(rise)) => scoring.score(scoring.minutes_off(guess, rise))
    (_, _) => 0
  })
}

// One player's part in one contest. `turn` is the number of their last guess among all of its
// guesses. The total is worked out as they guess, so that closing a contest takes no work.
data Entry { guesses: Guesses, total: Int, turn: Size }

// Within a contest, the highest total comes first, and then the earliest turn.
data EntryIndexes { rank: store.Index<(Moment, Int, Size)> }

EntryIndexes is store.Indexes<(Name, Moment), Entry> {
  fn add_keys(edit self, key: (Name, Moment), entry: Entry) {
    @rank.add((key.1, -entry.total, entry.turn))
  }
}

// All that's kept of a closed contest, apart from its entries.
pub data Closed { at: Moment, rises: List<SkyTime> } where rises.size == satellite_count

pub type Contests {
  open: Contest? = none,
  guess_count: Size = 0,   // in the open contest
  closed: Closed? = none,  // the latest that had a guess

  // These are keyed by player and closing time.
  entries: store.Table<(Name, Moment), Entry, store.InMemory, EntryIndexes> = store.Table(),
}

pub Contests is store.Tables

pub fn Contests.new() -> Contests { Contests {} }

// Returns whether it's time for the next contest.
pub fn Contests.is_due(self, now: Moment) -> Bool {
  if @open is some(contest) { now >= contest.closes_at } else { true }
}

// Returns whether this player has a guess in a contest that's due to close.
pub fn Contests.is_due_for(self, name: Name, now: Moment) -> Bool {
  @is_due(now) and @open is some(contest) and @entries.has((name, contest.closes_at))
}

// Closes the open contest if it's due, and opens the next.
pub fn Contests.keep_schedule(edit self, now: Moment, minutes: ContestMinutes) {
  claim if old @open is some(contest) and now < contest.closes_at {
    identical(self, old self)
  } else {
    any random_contest() returned drawn {
      @open == drawn and drawn.closes_at == next_closing_time(now, minutes)
    }
  }

  if not @is_due(now) { return }

  if @open is some(contest) and @guess_count > 0 {
    @closed = Closed { at: contest.closes_at, rises: contest.rises }
  }

  @open = random_contest(next_closing_time(now, minutes))
  @guess_count = 0
}

// One satellite of the open contest, as a player sees it.
pub data ContestPuzzle { closes_at: Moment, number: SatelliteNumber, puzzle: Puzzle }

pub type Opening = puzzle(ContestPuzzle) | guessed(SatelliteNumber, SkyTime) | all_guessed

// Finds the satellite that was picked, or else the first that the player hasn't guessed.
pub fn Contests.opening(self, login: Login, picked: SatelliteNumber?) -> Opening {
  // Everyone gets the open contest's own puzzles, and no guesses but their own.
  claim @open is some(open) and match result {
    :puzzle(opened) => opened.closes_at == open.closes_at
      and opened.puzzle == open.puzzles[opened.number - 1]
      and @saved_guess(login, opened) is none
      and (picked is none or picked == opened.number)
    :guessed(number, guess) =>
      picked == number and @guesses(login.name, open.closes_at)[number - 1] == guess
    :all_guessed =>
      picked is none and @guesses(login.name, open.closes_at).all(guess => guess is not none)
  }

  contest = @open else panic("the schedule is kept before a satellite is opened")
  guesses = @guesses(login.name, contest.closes_at)
  index = match picked {
    some(number) => number - 1
    none => guesses.find_where(guess => guess is none) else return :all_guessed
  }

  number = index + 1
  if guesses[index] is some(guess) { return :guessed(number, guess) }

  :puzzle(ContestPuzzle { closes_at: contest.closes_at, number, puzzle: contest.puzzles[index] })
}

fn Contests.guesses(self, name: Name, closes_at: Moment) -> Guesses {
  @entries.get((name, closes_at))?.guesses else [none; satellite_count]
}

spec fn Contests.saved_guess(self, login: Login, opened: ContestPuzzle) -> SkyTime? {
  (try @entries.row((login.name, opened.closes_at))).guesses[opened.number - 1]
}

// What became of a guess. None of these says how good it was.
pub type Entered = saved | already_guessed(SkyTime) | late

pub fn Contests.enter(
  edit self,
  login: Login,
  opened: ContestPuzzle,
  guess: SkyTime,
  now: Moment,
) -> Entered {
  // The outcome is settled by the time and by any earlier guess, and so not by the answer.
  claim (result is :late)
    == not (old @open is some(open) and open.closes_at == opened.closes_at and now < open.closes_at)
  claim match result {
    :saved => (old self).saved_guess(login, opened) is none and @saved_guess(login, opened) == guess
    :already_guessed(first) =>
      (old self).saved_guess(login, opened) == first and identical(self, old self)
    :late => identical(self, old self)
  }

  // Nobody else's entry changes, and nor does the player's guess at any other satellite.
  claim every key: (Name, Moment) {
    if key.0 != login.name { @entries.row(key) == old @entries.row(key) }
  }

  claim if result is :saved and @entries.row((login.name, opened.closes_at)) is some(entry) {
    every i in 0..satellite_count {
      i == opened.number - 1
        or entry.guesses[i] == (old self).guesses(login.name, opened.closes_at)[i]
    }
  }

  contest = @open else return :late
  if contest.closes_at != opened.closes_at or now >= contest.closes_at { return :late }

  var guesses = @guesses(login.name, contest.closes_at)
  if guesses[opened.number - 1] is some(first) { return :already_guessed(first) }

  @forget_old_entries(login.name)
  guesses[opened.number - 1] = guess
  @guess_count += 1
  entry = Entry { guesses, total: total_score(guesses, contest.rises), turn: @guess_count }
  @entries.put((login.name, contest.closes_at), entry)
  :saved
}

// Removes those that are older than the results, apart from the player's best. Doing this at each
// guess leaves a player three entries at most, and spares a long pause at closing.
fn Contests.forget_old_entries(edit self, name: Name) {
  claim @has_only_forgotten(old self, name, (old self).best_total(name))

  latest = @closed?.at else return
  best = @best_total(name)
  for key in @entries.keys_in(:between(name, (name, latest))) {
    invariant @has_only_forgotten(old self, name, best)

    if key.1 != best?.closed_at { @entries.remove(key) }
  }
}

spec fn Contests.has_only_forgotten(
  self,
  earlier: Contests,
  name: Name,
  best: ContestTotal?,
) -> Bool {
  identical(self, Contests { ..earlier, entries: @entries }) and every key: (Name, Moment) {
    is_old = key.0 == name and @closed is some(closed) and key.1 < closed.at
    identical(@entries.row(key), earlier.entries.row(key))
      or (@entries.row(key) is none and is_old and key.1 != best?.closed_at)
  }
}

// What a player scored in a contest that has closed.
pub data ContestTotal { total: Int, closed_at: Moment }

// Returns none unless the player has a guess in a closed contest. The open one is left out, since
// its total would hint at its answers. Between equal totals, the earlier contest stays.
pub fn Contests.best_total(self, name: Name) -> ContestTotal? {
  claim @is_best_total(name, result)

  contest = try @open
  closed_entries = @entries.all().under(name).before((name, contest.closes_at)).to_list()
  (key, entry) = try closed_entries.max_by(row => row.1.total)
  ContestTotal { total: entry.total, closed_at: key.1 }
}

// Returns none if the player has no entry at that time, or its contest is still open.
spec fn Contests.closed_total(self, name: Name, at: Moment) -> Int? {
  if @open is some(open) and at < open.closes_at { @entries.row((name, at))?.total } else { none }
}

// It's the player's own total in the closed contest that it names, and each of their others is
// lower, or equal and later.
spec fn Contests.is_best_total(self, name: Name, found: ContestTotal?) -> Bool {
  match found {
    none => every at: Moment { @closed_total(name, at) is none }
    some(best) => @closed_total(name, best.closed_at) == best.total and every at: Moment {
      if @closed_total(name, at) is some(total) {
        total < best.total or (total == best.total and best.closed_at <= at)
      }
    }
  }
}

// `verdicts` has an item for each satellite if the asker took part, and is otherwise empty.
pub data Results { contest: Closed, leaders: Leaders, verdicts: List<Verdict?> }

// Returns none until a contest that had a guess has closed.
pub fn Contests.results(self, asker: Name?) -> Results? {
  // The rises are the closed contest's, and so are the totals and the guesses.
  claim result?.contest == @closed
  claim if result is some(shown) {
    every row in shown.leaders.listed { @is_true_total(row, shown.contest) }
      and (if shown.leaders.own is some(row) {
        row.name == asker and @is_true_total(row, shown.contest)
      })
      and shown.verdicts == match asker {
        some(name) if @entries.row((name, shown.contest.at)) is some(entry) =>
          shown.contest.verdicts(entry.guesses)
        else => []
      }
  }

  contest = try @closed
  first_rows = @entries.all_by(it => it.rank).under(contest.at).limit(leaders_shown).to_list()
  listed = first_rows.map(((key, entry)) => @standing(key.0, contest.at, entry.total))
  if asker is some(name) and @entries.get((name, contest.at)) is some(entry) {
    leaders = Leaders(listed, @standing(name, contest.at, entry.total))
    return Results { contest, leaders, verdicts: contest.verdicts(entry.guesses) }
  }

  Results { contest, leaders: Leaders(listed, none), verdicts: [] }
}

spec fn Contests.is_true_total(self, row: Standing, contest: Closed) -> Bool {
  @entries.row((row.name, contest.at))?.total == row.total
}

// Equal totals share a place. The index counts the higher ones without visiting them.
fn Contests.standing(self, name: Name, closed_at: Moment, total: Int) -> Standing {
  higher = @entries.all_by(it => it.rank).under(closed_at).before((closed_at, -total)).count()
  Standing { place: higher + 1, name, total }
}

fn Closed.verdicts(self, guesses: Guesses) -> List<Verdict?> {
  claim result.size == satellite_count
  claim every i in 0..satellite_count {
    result[i]?.guess == guesses[i]
      and if result[i] is some(verdict) {
        verdict.rise == @rises[i]
          and verdict.minutes_off == scoring.minutes_off(verdict.guess, verdict.rise)
      }
  }

  List.filled_by(satellite_count, index => {
    guess = try guesses[index]
    rise = @rises[index]
    Verdict { guess, rise, minutes_off: scoring.minutes_off(guess, rise) }
  })
}

// The open contest's answers, and the totals that come from them, make no difference to which
// satellite a player is shown.
pub proof fn opening_ignores_the_answers(
  one: Contests,
  other: Contests,
  login: Login,
  picked: SatelliteNumber?,
) {
  claim if one.open is some(a)
      and other.open is some(b)
      and a.closes_at == b.closes_at
      and a.puzzles == b.puzzles
      and one.guesses(login.name, a.closes_at) == other.guesses(login.name, b.closes_at) {
    one.opening(login, picked) == other.opening(login, picked)
  }
}

// Nothing in the open contest makes a difference to a best total, not even having a guess in it.
pub proof fn best_total_ignores_the_open_contest(one: Contests, other: Contests, name: Name) {
  require one.open is some(open) and other.open?.closes_at == open.closes_at and every at: Moment {
    at == open.closes_at or one.entries.row((name, at)) == other.entries.row((name, at))
  }

  claim one.best_total(name) == other.best_total(name)
}

// The rest is the store's rules, which compare the contests with how they were before a change.

// Returns whether the open contest is as it was, unless its time has come and a later one has
// opened. Its answers only go into the results then, and always do if it had a guess.
pub fn Contests.has_kept_schedule(self, earlier: Contests, now: Moment) -> Bool {
  if @open == earlier.open {
    return @closed == earlier.closed and @guess_count >= earlier.guess_count
  }

  next = @open else return false
  ended = earlier.open else return @closed == earlier.closed
  has_right_results = if earlier.guess_count > 0 {
    @closed is some(closed) and closed.at == ended.closes_at and closed.rises == ended.rises
  } else {
    @closed == earlier.closed
  }

  ended.closes_at <= now < next.closes_at and has_right_results
}

// Returns whether every saved guess is as it was, apart from those that are older than the results.
pub inline fn Contests.has_kept_guesses(self, earlier: Contests) -> Bool {
  @entries.all_changes(earlier.entries, (key, was, is_now) => match (was, is_now) {
    (none, _) => true
    (some(_), none) => @closed is some(closed) and key.1 < closed.at
    (some(first), some(later)) => every i in 0..satellite_count {
      first.guesses[i] is none or later.guesses[i] == first.guesses[i]
    }
  })
}

// Returns whether each entry that was added or edited is for the open contest, in time, scored
// against that contest's rises, and the latest in turn.
pub inline fn Contests.has_fair_entries(self, earlier: Contests, now: Moment) -> Bool {
  @entries.all_changes(earlier.entries, (key, _, is_now) => match (is_now, @open) {
    (none, _) => true
    (some(_), none) => false
    (some(entry), some(contest)) => key.1 == contest.closes_at
      and now < contest.closes_at
      and entry.total == total_score(entry.guesses, contest.rises)
      and earlier.guess_count < entry.turn <= @guess_count
  })
}

// Returns whether each entry that held a player's best total is still here.
pub inline fn Contests.has_kept_best_entries(self, earlier: Contests) -> Bool {
  @entries.all_changes(earlier.entries, (key, _, is_now) => {
    is_now is not none or earlier.best_total(key.0)?.closed_at != key.1
  })
}

// Each player still has the total that was their best, and has gained none in an earlier contest.
pub spec fn Contests.has_kept_best_totals(self, earlier: Contests) -> Bool {
  every name: Name {
    every was: ContestTotal {
      if earlier.is_best_total(name, was) {
        @closed_total(name, was.closed_at) == was.total and every at: Moment {
          if at < was.closed_at and @closed_total(name, at) is some(total) { total < was.total }
        }
      }
    }
  }
}

// So a best total never falls, and only a higher one replaces it.
pub proof fn best_total_only_rises(earlier: Contests, later: Contests, name: Name) {
  require later.has_kept_best_totals(earlier)

  claim if earlier.best_total(name) is some(was) {
    later.best_total(name) is some(best) and (best == was or best.total > was.total)
  }
}
