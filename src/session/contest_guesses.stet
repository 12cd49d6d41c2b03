// Shows a contest satellite, and enters the guess at it.
part of session

// Opens a contest satellite, in place of any open round. If it has been guessed, or they all have,
// an open round stays, but an earlier satellite doesn't.
pub fn Session.contest(edit self, picked: SatelliteNumber?) -> Text {
  claim @name == old @name and @login == old @login

  // The reply is what was looked up for this login, and a satellite is only left open if it's
  // shown.
  claim ((result == replies.no_login or result == replies.contest_unavailable)
      and identical(self, old self))
    or any Contests.opening(_, login, number) returned opening {
      login == @login
        and number == picked
        and result == replies.opening(opening)
        and if opening is :puzzle(opened) {
          @open_satellite() == opened
        } else if old @open is :satellite(_) {
          @open is :nothing
        } else {
          identical(self, old self)
        }
    }

  login = @login else return replies.no_login
  schedule.catch_up(@contest_minutes) catch _ { return replies.contest_unavailable }

  opening = database.state().contests.opening(login, picked)
  match opening {
    :puzzle(opened) => @open = :satellite(opened)
    :guessed(_, _) | :all_guessed => if @open is :satellite(_) { @open = :nothing }
  }

  replies.opening(opening)
}

// Guesses the open contest satellite, and waits until that's on disk. If the guess can't be right,
// or the disk fails, the satellite stays open.
pub fn Session.enter_guess(edit self, opened: ContestPuzzle, guess: Guess) -> Text {
  proved require @open_satellite() == opened

  claim @name == old @name and @login == old @login
  claim @open is :nothing or identical(self, old self)

  // What's entered is this guess, at the open satellite, for the player who's logged in.
  claim before Contests.enter(_, login, entered_for, time, _) {
    old @login == login and entered_for == opened and time == time_meant(guess, opened.puzzle)
  }

  // A player's one guess is never spent on a time that can't be right.
  claim before Contests.enter(_, _, entered_for, time, _) {
    0 <= time - entered_for.puzzle.cutoff < 24 * 3_600
  }

  // The puzzle alone decides whether a guess is refused as impossible. The player only hears that
  // one is in once the store has saved it.
  claim if is_impossible(guess, opened.puzzle) {
    result == replies.impossible_guess(opened.puzzle) and identical(self, old self)
  } else {
    any saved_state.Database<State>.change<Entered>() returned outcome {
      result == replies.entered(opened, time_meant(guess, opened.puzzle), outcome)
        and Contests.enter returned outcome
    }
      or (saved_state.Database.change failed _
        and (result == replies.guess_not_saved or result == replies.guess_maybe_saved))
  }

  login = @login else panic("a satellite is only open while the player is logged in")
  time = time_meant(guess, opened.puzzle)
  if not opened.puzzle.could_rise_at(time) { return replies.impossible_guess(opened.puzzle) }

  minutes = @contest_minutes
  outcome = database.change(rules.no_caller(), (state, tx) => {
    claim state.has_same_rounds(old state)

    entered = state.contests.enter(login, opened, time, tx.now)

    // Nobody is told that they're late while a clock that's set back could reopen the contest.
    state.contests.keep_schedule(tx.now, minutes)
    entered
  }) catch e {
    Log.line("can't save a guess: {e}")
    return if e.had_no_effect() { replies.guess_not_saved } else { replies.guess_maybe_saved }
  }

  reply = replies.entered(opened, time, outcome)
  @open = :nothing
  reply
}

spec fn is_impossible(guess: Guess, puzzle: Puzzle) -> Bool {
  guess is :exact(time) and not (0 <= time - puzzle.cutoff < 24 * 3_600)
}
