// Finds what to show a player who asks for one of the open contest's satellites.
part of contest

// One satellite of the open contest, as a player sees it.
pub data ContestPuzzle { closes_at: Moment, number: SatelliteNumber, puzzle: Puzzle }

// What a player finds when they ask for a satellite.
pub type SatelliteLookup = puzzle(ContestPuzzle) | guessed(SatelliteNumber, SkyTime) | all_guessed

// Finds the satellite that was picked, or else the first that the player hasn't guessed.
pub fn Contests.look_up_satellite(self, login: Login, picked: SatelliteNumber?) -> SatelliteLookup {
  // Everyone gets the open contest's own puzzles, and no guesses but their own.
  claim @open is some(open) and match result {
    :puzzle(satellite) => satellite.closes_at == open.closes_at
      and satellite.puzzle == open.puzzles[satellite.number - 1]
      and @saved_guess(login, satellite) is none
      and (picked is none or picked == satellite.number)
    :guessed(number, guess) =>
      picked == number and @guesses(login.name, open.closes_at)[number - 1] == guess
    :all_guessed =>
      picked is none and @guesses(login.name, open.closes_at).all(guess => guess is not none)
  }

  contest = @open else panic("the schedule is kept before a satellite is looked up")
  guesses = @guesses(login.name, contest.closes_at)
  index = match picked {
    some(number) => number - 1
    none => guesses.find_where(guess => guess is none) else return :all_guessed
  }

  number = index + 1
  if guesses[index] is some(guess) { return :guessed(number, guess) }

  :puzzle(ContestPuzzle { closes_at: contest.closes_at, number, puzzle: contest.puzzles[index] })
}
