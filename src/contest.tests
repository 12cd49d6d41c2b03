// Helpers for the tests of the parts, which are beside them in contest/.
import time
import ./accounts { Accounts }
import ./key { Key }

fn at(text: Str) -> Moment { time.parse(text) else panic("that isn't a time") }

fn login_of(name: Name) -> Login {
  var registered = Accounts.new()
  registered.register(name, Key("0123456789abcdef")) else panic("the name is new")
}

fn Contests.puzzle_for(self, login: Login, number: SatelliteNumber) -> ContestPuzzle {
  :puzzle(satellite) = @look_up_satellite(login, number) else panic("it hasn't been guessed")
  satellite
}

// Guesses a satellite of the open contest this many minutes late.
fn Contests.miss_by(edit self, name: Name, number: SatelliteNumber, minutes: Size) {
  contest = @open else panic("a contest should be open")
  login = login_of(name)
  guess = contest.rises[number - 1] + 60 * minutes
  expect @enter(login, @puzzle_for(login, number), guess, contest.closes_at - 1s) == :saved
}

fn Contests.open_next(edit self) { @keep_schedule(@open?.closes_at else Moment.epoch(), 60) }
