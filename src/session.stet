// One player's visit: who they are, and where their next guess goes. The parts run their commands.
part session/rounds, session/logins, session/contest_guesses, session/lookups

import server/rate
import server/rules
import server/saved_state
import ./accounts { Accounts, Login }
import ./allowance
import ./clock { SkyTime }
import ./contest { ContestMinutes, ContestPuzzle, Contests, Entered }
import ./key { Key, random_key }
import ./player { Name, PlayedRound }
import ./protocol { Guess }
import ./replies
import ./round { Puzzle, Round, Verdict }
import ./satellite_number { SatelliteNumber }
import ./schedule
import ./state { Recorded, Registration, State, database }

// What's waiting for this player's guess. Players read that it's "open", but in the code only a
// contest is.
unique type Pending = nothing | round(Round) | satellite(ContestPuzzle)

// `source` stands for the client's address.
pub type Session {
  source: u64,
  contest_minutes: ContestMinutes,
  name: Name? = none,
  login: Login? = none,
  pending: Pending = :nothing,
}
  claim if @login is some(login) { @name == login.name }
  claim if @pending is :round(_) { @name is not none }
  claim if @pending is :satellite(_) { @login is not none }

pub fn Session.new(source: u64, contest_minutes: ContestMinutes) -> Session {
  Session { source, contest_minutes }
}

pub spec fn Session.pending_puzzle(self) -> Puzzle? {
  if @pending is :round(unjudged) { unjudged.puzzle } else { none }
}

pub spec fn Session.pending_satellite(self) -> ContestPuzzle? {
  if @pending is :satellite(satellite) { satellite } else { none }
}

// The reply to a guess when nothing is pending.
pub fn Session.nothing_to_guess(self) -> Text {
  if @login is none { replies.no_round } else { replies.no_round_or_satellite }
}

fn time_meant(guess: Guess, puzzle: Puzzle) -> SkyTime {
  claim if guess is :exact(time) { result == time }
  claim if guess is :after_cutoff(time_of_day) {
    result % clock.seconds_per_day == time_of_day
      and 0 <= result - puzzle.cutoff < clock.seconds_per_day
  }

  match guess {
    :exact(time) => time
    :after_cutoff(time_of_day) => puzzle.next_time_at(time_of_day)
  }
}

spec fn due_verdict(unjudged: Round, guess: Guess) -> Verdict {
  match guess {
    :exact(time) => unjudged.verdict_on(time)
    :after_cutoff(time_of_day) => unjudged.verdict_on(unjudged.puzzle.next_time_at(time_of_day))
  }
}

// Where a guess goes. A round is judged at once, and a contest guess has yet to be entered.
pub unique type Destination = nowhere | round(Finished) | contest(ContestPuzzle)

// This alone decides where a guess goes.
pub fn Session.guess(edit self, guess: Guess) -> Destination {
  // A guess always ends a round, and leaves anything else as it was.
  claim @name == old @name and @login == old @login
  claim if old @pending is :round(_) { @pending is :nothing } else { identical(self, old self) }

  // It gets the pending round's own verdict, under the player's own name, or goes to the pending
  // satellite.
  claim match old @pending {
    :round(unjudged) => result is :round(finished)
      and finished.verdict == due_verdict(unjudged, guess)
      and last Round.judge returned judged
      and finished.verdict == judged
      and old @name == finished.name
    :satellite(satellite) => result is :contest(found) and found == satellite
    :nothing => result is :nowhere
  }

  match replace(edit @pending, :nothing) {
    :nothing => :nowhere
    :round(unjudged) => {
      name = @name else panic("a round only starts once the player has a name")
      time = time_meant(guess, unjudged.puzzle)
      :round(Finished { name, verdict: unjudged.judge(time) })
    }
    :satellite(satellite) => {
      // It stays until `enter_guess` has an answer from the store.
      @pending = :satellite(satellite)
      :contest(satellite)
    }
  }
}
