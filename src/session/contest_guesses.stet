// Shows a contest satellite, and enters the guess at it.
part of session

// Shows a contest satellite, which takes the place of any pending round. If it has been guessed, or
// they all have, a pending round stays, but an earlier satellite doesn't.
pub fn Session.contest(edit self, picked: SatelliteNumber?) -> Text {
  claim @name == old @name and @login == old @login

  // The reply is what was looked up for this login, and a satellite is only left pending if it's
  // shown.
  claim ((result == replies.no_login or result == replies.contest_unavailable)
      and identical(self, old self))
    or any Contests.look_up_satellite(_, login, number) returned found {
      login == @login
        and number == picked
        and result == replies.satellite_lookup(found)
        and if found is :puzzle(satellite) {
          @pending_satellite() == satellite
        } else if old @pending is :satellite(_) {
          @pending is :nothing
        } else {
          identical(self, old self)
        }
    }

  login = @login else return replies.no_login
  schedule.catch_up(@contest_minutes) catch _ { return replies.contest_unavailable }

  found = database.state().contests.look_up_satellite(login, picked)
  match found {
    :puzzle(satellite) => @pending = :satellite(satellite)
    :guessed(_, _) | :all_guessed => if @pending is :satellite(_) { @pending = :nothing }
  }

  replies.satellite_lookup(found)
}

// Guesses the pending satellite, and waits until that's on disk. If the guess can't be right, or
// the disk fails, the satellite stays pending.
pub fn Session.enter_guess(edit self, satellite: ContestPuzzle, guess: Guess) -> Text {
  proved require @pending_satellite() == satellite

  claim @name == old @name and @login == old @login
  claim @pending is :nothing or identical(self, old self)

  // What's entered is this guess, at the pending satellite, for the player who's logged in.
  claim before Contests.enter(_, login, entered_for, time, _) {
    old @login == login and entered_for == satellite and time == time_meant(guess, satellite.puzzle)
  }

  // A player's one guess is never spent on a time that can't be right.
  claim before Contests.enter(_, _, entered_for, time, _) {
    0 <= time - entered_for.puzzle.cutoff < 24 * 3_600
  }

  // The puzzle alone decides whether a guess is refused as impossible. The player only hears that
  // one is in once the store has saved it.
  claim if is_impossible(guess, satellite.puzzle) {
    result == replies.impossible_guess(satellite.puzzle) and identical(self, old self)
  } else {
    any saved_state.Database<State>.change<Entered>() returned outcome {
      result == replies.entered(satellite, time_meant(guess, satellite.puzzle), outcome)
        and Contests.enter returned outcome
    }
      or (saved_state.Database.change failed _
        and (result == replies.guess_not_saved or result == replies.guess_maybe_saved))
  }

  login = @login else panic("a satellite is only pending while the player is logged in")
  time = time_meant(guess, satellite.puzzle)
  if not satellite.puzzle.could_rise_at(time) { return replies.impossible_guess(satellite.puzzle) }

  minutes = @contest_minutes
  outcome = database.change(rules.no_caller(), (state, tx) => {
    claim state.has_same_rounds(old state)

    entered = state.contests.enter(login, satellite, time, tx.now)

    // Nobody is told that they're late while a clock that's set back could reopen the contest.
    state.contests.keep_schedule(tx.now, minutes)
    entered
  }) catch e {
    Log.line("can't save a guess: {e}")
    return if e.had_no_effect() { replies.guess_not_saved } else { replies.guess_maybe_saved }
  }

  reply = replies.entered(satellite, time, outcome)
  @pending = :nothing
  reply
}

spec fn is_impossible(guess: Guess, puzzle: Puzzle) -> Bool {
  guess is :exact(time) and not (0 <= time - puzzle.cutoff < 24 * 3_600)
}
