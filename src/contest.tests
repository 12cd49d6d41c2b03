import time
import ./accounts { Accounts, Key }

fn at(text: Str) -> Moment { time.parse(text) else panic("that isn't a time") }

test "a contest closes at the first closing time after it opens, counting from midnight" {
  expect next_closing_time(at("2027-03-01T10:00:00Z"), 1_440) == at("2027-03-02T00:00:00Z")
  expect next_closing_time(at("2027-03-01T23:59:59.999Z"), 1_440) == at("2027-03-02T00:00:00Z")
  expect next_closing_time(at("2027-03-02T00:00:00Z"), 1_440) == at("2027-03-03T00:00:00Z")
  expect next_closing_time(at("2027-03-02T05:10:00Z"), 60) == at("2027-03-02T06:00:00Z")
  expect next_closing_time(at("2027-03-02T05:10:00Z"), 96) == at("2027-03-02T06:24:00Z")
  expect next_closing_time(at("1969-12-31T23:58:30Z"), 1) == at("1969-12-31T23:59:00Z")
}

test "a contest has five different satellites, and the next has five more" {
  puzzles = random_contest(Moment.epoch()).puzzles + random_contest(Moment.epoch()).puzzles
  expect Set.of(puzzles.map(puzzle => copy puzzle.sightings)).size == 10
}

fn login_of(name: Name) -> Login {
  var registered = Accounts.new()
  registered.register(name, Key("0123456789abcdef")) else panic("the name is new")
}

fn Contests.puzzle_for(self, login: Login, number: SatelliteNumber) -> ContestPuzzle {
  :puzzle(opened) = @opening(login, number) else panic("it hasn't been guessed")
  opened
}

test "a guess is in time until the last moment, and never passes to the next contest" {
  var contests = Contests.new()
  contests.keep_schedule(at("2027-03-01T10:00:00Z"), 1_440)
  ann = login_of("ann")
  first = contests.puzzle_for(ann, 1)
  second = contests.puzzle_for(ann, 2)
  expect contests.enter(ann, first, 7, at("2027-03-01T23:59:59.999Z")) == :saved
  expect contests.enter(ann, second, 7, at("2027-03-02T00:00:00Z")) == :late

  contests.keep_schedule(at("2027-03-02T00:00:00Z"), 1_440)
  expect contests.enter(ann, second, 7, at("2027-03-01T23:00:00Z")) == :late
  expect contests.opening(ann, each(1, 2)) is :puzzle(_)
}
