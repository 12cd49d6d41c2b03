// One player's visit: who they are, and the round that they're playing.
import ./player { Name }
import ./protocol { Guess }
import ./replies
import ./round { Round }
import ./state { database }

pub type Session { name: Name? = none, open_round: Round? = none }

pub fn Session.new() -> Session { Session {} }

// Starts a round, and drops any that's still open.
pub fn Session.play(edit self, new_name: Name?) -> Text {
  if new_name is some(name) { @name = name }
  if @name is none { return replies.no_name }

  new_round = round.random_round()
  reply = replies.puzzle(new_round.puzzle)
  @open_round = new_round
  reply
}

pub fn Session.guess(edit self, guess: Guess) -> Text {
  // A guess always ends the round.
  claim @open_round is none

  finished = @open_round.take() else return replies.no_round
  time = match guess {
    :exact(time) => time
    :after_cutoff(time_of_day) => finished.puzzle.next_time_at(time_of_day)
  }

  replies.verdict(finished.judge(time))
}

pub fn Session.best_rounds(self, asked_for: Name?) -> Text {
  name = asked_for else @name else return replies.no_name
  replies.best_rounds(name, database.state().best_rounds(name))
}
