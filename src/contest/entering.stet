// Enters a guess, and keeps its player's total.
part of contest

// What became of a guess. None of these says how good it was.
pub type Entered = saved | already_guessed(SkyTime) | late

pub fn Contests.enter(
  edit self,
  login: Login,
  satellite: ContestPuzzle,
  guess: SkyTime,
  now: Moment,
) -> Entered {
  // The outcome is settled by the time and by any earlier guess, and so not by the answer.
  claim (result is :late)
    == not (old @open is some(open)
      and open.closes_at == satellite.closes_at
      and now < open.closes_at)
  claim match result {
    :saved =>
      (old self).saved_guess(login, satellite) is none and @saved_guess(login, satellite) == guess
    :already_guessed(first) =>
      (old self).saved_guess(login, satellite) == first and identical(self, old self)
    :late => identical(self, old self)
  }

  // Nobody else's entry changes, and nor does the player's guess at any other satellite.
  claim every key: (Name, Moment) {
    if key.0 != login.name { @entries.row(key) == old @entries.row(key) }
  }

  claim if result is :saved and @entries.row((login.name, satellite.closes_at)) is some(entry) {
    every i in 0..satellite_count {
      i == satellite.number - 1
        or entry.guesses[i] == (old self).guesses(login.name, satellite.closes_at)[i]
    }
  }

  contest = @open else return :late
  if contest.closes_at != satellite.closes_at or now >= contest.closes_at { return :late }

  var guesses = @guesses(login.name, contest.closes_at)
  if guesses[satellite.number - 1] is some(first) { return :already_guessed(first) }

  @forget_old_entries(login.name)
  guesses[satellite.number - 1] = guess
  @guess_count += 1
  entry = Entry { guesses, total: total_score(guesses, contest.rises), turn: @guess_count }
  @entries.put((login.name, contest.closes_at), entry)
  :saved
}

fn total_score(guesses: Guesses, rises: [SkyTime]) -> Int {
  claim result == scores_before(satellite_count, guesses, rises)

  var total = 0
  for index, guess in guesses {
    if guess is some(time) {
      total += scoring.score(scoring.minutes_off(time, rises[index]))
    }
  }

  total
}

spec fn scores_before(end: Int, guesses: Guesses, rises: [SkyTime]) -> Int {
  range_list(0, end).sum(i => match (guesses.get(i), rises.get(i)) {
    (some(some(guess)), some(rise)) => scoring.score(scoring.minutes_off(guess, rise))
    (_, _) => 0
  })
}
