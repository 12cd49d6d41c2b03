// One player's visit: who they are, and where their next guess goes. The parts run their commands.
part session/rounds, session/logins, session/contest_guesses, session/lookups

import server/rate
import server/rules
import server/saved_state
import ./accounts { Accounts, Login }
import ./allowance
import ./clock { SkyTime }
import ./contest { ContestMinutes, ContestPuzzle, Contests, Entered }
import ./key { Key, random_key }
import ./player { Name, PlayedRound }
import ./protocol { Guess }
import ./replies
import ./round { Puzzle, Round, Verdict }
import ./satellite_number { SatelliteNumber }
import ./schedule
import ./state { Recorded, Registration, State, database }

// What a guess would be for.
unique type Open = nothing | round(Round) | satellite(ContestPuzzle)

// `source` stands for the client's address.
pub type Session {
  source: u64,
  contest_minutes: ContestMinutes,
  name: Name? = none,
  login: Login? = none,
  open: Open = :nothing,
}
  claim if @login is some(login) { @name == login.name }
  claim if @open is :round(_) { @name is not none }
  claim if @open is :satellite(_) { @login is not none }

pub fn Session.new(source: u64, contest_minutes: ContestMinutes) -> Session {
  Session { source, contest_minutes }
}

pub spec fn Session.open_puzzle(self) -> Puzzle? {
  if @open is :round(open) { open.puzzle } else { none }
}

pub spec fn Session.open_satellite(self) -> ContestPuzzle? {
  if @open is :satellite(opened) { opened } else { none }
}

// The reply to a guess when nothing is open.
pub fn Session.nothing_to_guess(self) -> Text {
  if @login is none { replies.no_round } else { replies.nothing_open }
}

fn time_meant(guess: Guess, puzzle: Puzzle) -> SkyTime {
  claim if guess is :exact(time) { result == time }
  claim if guess is :after_cutoff(time_of_day) {
    result % clock.seconds_per_day == time_of_day
      and 0 <= result - puzzle.cutoff < clock.seconds_per_day
  }

  match guess {
    :exact(time) => time
    :after_cutoff(time_of_day) => puzzle.next_time_at(time_of_day)
  }
}

spec fn due_verdict(open: Round, guess: Guess) -> Verdict {
  match guess {
    :exact(time) => open.verdict_on(time)
    :after_cutoff(time_of_day) => open.verdict_on(open.puzzle.next_time_at(time_of_day))
  }
}

// Where a guess goes. A round is judged at once, and a contest guess has yet to be entered.
pub unique type Destination = nowhere | round(Finished) | contest(ContestPuzzle)

// This alone decides where a guess goes.
pub fn Session.guess(edit self, guess: Guess) -> Destination {
  // A guess always ends a round, and leaves anything else as it was.
  claim @name == old @name and @login == old @login
  claim if old @open is :round(_) { @open is :nothing } else { identical(self, old self) }

  // It gets the open round's own verdict, under the player's own name, or goes to the open
  // satellite.
  claim match old @open {
    :round(open) => result is :round(finished)
      and finished.verdict == due_verdict(open, guess)
      and last Round.judge returned judged
      and finished.verdict == judged
      and old @name == finished.name
    :satellite(opened) => result is :contest(found) and found == opened
    :nothing => result is :nowhere
  }

  match replace(edit @open, :nothing) {
    :nothing => :nowhere
    :round(open) => {
      name = @name else panic("a round only starts once the player has a name")
      time = time_meant(guess, open.puzzle)
      :round(Finished { name, verdict: open.judge(time) })
    }
    :satellite(opened) => {
      @open = :satellite(opened)  // It stays until `enter_guess` has an answer from the store.
      :contest(opened)
    }
  }
}
