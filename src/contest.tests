import time
import ./accounts { Accounts }
import ./key { Key }

fn at(text: Str) -> Moment { time.parse(text) else panic("that isn't a time") }

test "a contest closes at the first closing time after it opens, counting from midnight" {
  expect next_closing_time(at("2027-03-01T10:00:00Z"), 1_440) == at("2027-03-02T00:00:00Z")
  expect next_closing_time(at("2027-03-01T23:59:59.999Z"), 1_440) == at("2027-03-02T00:00:00Z")
  expect next_closing_time(at("2027-03-02T00:00:00Z"), 1_440) == at("2027-03-03T00:00:00Z")
  expect next_closing_time(at("2027-03-02T05:10:00Z"), 60) == at("2027-03-02T06:00:00Z")
  expect next_closing_time(at("2027-03-02T05:10:00Z"), 96) == at("2027-03-02T06:24:00Z")
  expect next_closing_time(at("1969-12-31T23:58:30Z"), 1) == at("1969-12-31T23:59:00Z")
}

test "a contest has five different satellites, and the next has five more" {
  puzzles = random_contest(Moment.epoch()).puzzles + random_contest(Moment.epoch()).puzzles
  expect Set.of(puzzles.map(puzzle => copy puzzle.sightings)).size == 10
}

fn login_of(name: Name) -> Login {
  var registered = Accounts.new()
  registered.register(name, Key("0123456789abcdef")) else panic("the name is new")
}

fn Contests.puzzle_for(self, login: Login, number: SatelliteNumber) -> ContestPuzzle {
  :puzzle(opened) = @opening(login, number) else panic("it hasn't been guessed")
  opened
}

test "a guess is in time until the last moment, and never passes to the next contest" {
  var contests = Contests.new()
  contests.keep_schedule(at("2027-03-01T10:00:00Z"), 1_440)
  ann = login_of("ann")
  first = contests.puzzle_for(ann, 1)
  second = contests.puzzle_for(ann, 2)
  expect contests.enter(ann, first, 7, at("2027-03-01T23:59:59.999Z")) == :saved
  expect contests.enter(ann, second, 7, at("2027-03-02T00:00:00Z")) == :late

  contests.keep_schedule(at("2027-03-02T00:00:00Z"), 1_440)
  expect contests.enter(ann, second, 7, at("2027-03-01T23:00:00Z")) == :late
  expect contests.opening(ann, each(1, 2)) is :puzzle(_)
}

// Guesses a satellite of the open contest this many minutes late.
fn Contests.miss_by(edit self, name: Name, number: SatelliteNumber, minutes: Size) {
  contest = @open else panic("a contest should be open")
  login = login_of(name)
  guess = contest.rises[number - 1] + 60 * minutes
  expect @enter(login, @puzzle_for(login, number), guess, contest.closes_at - 1s) == :saved
}

fn Contests.open_next(edit self) { @keep_schedule(@open?.closes_at else Moment.epoch(), 60) }

fn Contests.rows(self) -> List<Text> {
  listed = @results(none)?.leaders.listed else []
  listed.map(row => "{row.place}. {row.name} {row.total}")
}

test "among equals, whoever's last guess came first is first, even if it scored nothing" {
  var contests = Contests.new()
  contests.open_next()
  for name in ["ann", "zed", "bo"] { contests.miss_by(name, 1, 0) }
  contests.miss_by("ann", 2, 20_000)
  contests.miss_by("cy", 2, 10)
  expect contests.results("ann") is none

  contests.open_next()
  expect contests.rows() == ["1. zed 1000", "1. bo 1000", "1. ann 1000", "4. cy 500"]
}

test "results only count their own contest, and a player keeps three entries at most" {
  var contests = Contests.new()
  contests.open_next()
  contests.miss_by("zed", 1, 0)
  for _ in 0..4 {
    contests.miss_by("ann", 1, 10)
    contests.open_next()
  }

  contests.miss_by("ann", 1, 0)
  expect contests.rows() == ["1. ann 500"] and contests.entries.count_under("ann") == 3
  expect contests.results("zed") == contests.results(none)
}

fn total_at_hour(total: Int, hour: Int) -> ContestTotal {
  ContestTotal { total, closed_at: Moment.epoch() + 1h * hour }
}

test "a contest only counts toward the best total once it has closed, even with a total of 0" {
  var contests = Contests.new()
  expect contests.best_total("ann") is none

  contests.open_next()
  contests.miss_by("ann", 1, 20_000)
  contests.miss_by("ann-2", 1, 0)
  expect contests.best_total("ann") is none

  contests.open_next()
  contests.miss_by("ann", 1, 0)
  expect contests.best_total("ann") == total_at_hour(0, 1) and contests.best_total("an") is none

  contests.open_next()
  expect contests.best_total("ann") == total_at_hour(1_000, 2)
}

// A player skips a contest, or scores 1,000, 500, 333 or 250 in it.
type TensOfMinutes = Int where 0 <= it <= 3
type Season = List<(TensOfMinutes?, TensOfMinutes?)> where it.size <= 10

test "the best total is the first of a player's highest, whatever contests follow" (
  season: Season,
) {
  var contests = Contests.new(), bests = Map<Text, ContestTotal>()
  contests.open_next()
  for index, (ann, bo) in season {
    for (name, miss) in [("ann", ann), ("bo", bo)] {
      tens = miss else continue
      contests.miss_by(name, 1, 10 * tens)
      expect contests.best_total(name) == bests.get(name)
      expect contests.entries.count_under(name) <= 3

      total = 1_000 / (1 + tens)
      if total > (bests.get(name)?.total else -1) { bests[name] = total_at_hour(total, index + 1) }
    }

    contests.open_next()
    for name in ["ann", "bo"] { expect contests.best_total(name) == bests.get(name) }
  }
}

// This would run out of time if finding a place meant walking the entries.
test "with 100,000 entrants, results are quick wherever the asker stands" {
  set_time_limit(120s)
  var contests = Contests.new()
  contests.open_next()
  closes_at = contests.open?.closes_at else panic("a contest is open")
  for number in 0..100_000 {
    entry = Entry { guesses: [0; 5], total: 5_000 - number / 1_000, turn: number }
    contests.entries.put(("{number}", closes_at), entry)
  }

  contests.guess_count = 100_000
  contests.open_next()
  for number in 1_000..100_000 by 9 {
    expect contests.results("{number}")?.leaders.own?.place == number / 1_000 * 1_000 + 1
  }
}

const second_closing = Moment.epoch() + 2h

// Returns whether the store's rules allow this edit. Ann guessed satellite 1 in the contest that
// closed at 01:00, and has done so again in the one that closes at 02:00.
fn is_allowed(now: Moment, make_edit: fn(edit Contests)) -> Bool {
  var before = Contests.new()
  for _ in 0..2 {
    before.open_next()
    before.miss_by("ann", 1, 10)
  }

  var after = copy before
  make_edit(edit after)
  after.has_kept_schedule(before, now)
    and after.has_kept_guesses(before)
    and after.has_fair_entries(before, now)
    and after.has_kept_best_entries(before)
}

test "no change may close a contest early, redraw it, reopen it or lose its results" {
  expect is_allowed(second_closing, contests => contests.open_next())
  expect not is_allowed(second_closing - 1ms, contests => contests.open_next())
  expect not is_allowed(second_closing, contests => {
    contests.open = random_contest(each(second_closing, second_closing - 1h))
  })

  expect not is_allowed(second_closing, contests => {
    contests.guess_count = 0
    contests.open_next()
  })

  expect not is_allowed(second_closing - 1s, contests => { contests.guess_count = 0 })
  expect not is_allowed(second_closing - 1s, contests => {
    contests.closed = contests.open.map(open => Closed { at: open.closes_at, rises: open.rises })
  })
}

test "no change may replace or lose a guess, take a late one, or give a wrong total" {
  in_time = second_closing - 1s
  expect is_allowed(in_time, contests => contests.miss_by("ann", 2, 0))
  expect not is_allowed(second_closing, contests => contests.miss_by("ann", 2, 0))
  expect not is_allowed(in_time, contests => {
    contests.entries.remove(("ann", each(second_closing, second_closing - 1h)))
  })

  expect not is_allowed(in_time, contests => {
    contests.entries.remove(("ann", second_closing))
    contests.miss_by("ann", 1, 0)
  })

  expect not is_allowed(in_time, contests => {
    contests.miss_by("bo", 1, 10)
    _ = contests.entries.update(("bo", second_closing), entry => { entry.total += 1 })
  })
}

test "a change may remove an old entry, unless it's the player's best" {
  var before = Contests.new()
  before.open_next()
  for minutes in [10, 0, 0, 10] {
    before.miss_by("ann", 1, minutes)
    before.open_next()
  }

  hour = each(2, 3)
  var after = copy before
  after.entries.remove(("ann", Moment.epoch() + 1h * hour))
  expect after.entries.size() == 2 and after.has_kept_guesses(before)
  expect after.has_kept_best_entries(before) == (hour == 3)
}
