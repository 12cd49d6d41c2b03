// One player's visit: who they are, and the round that they're playing.
import ./player { Name }
import ./replies
import ./round { Round }
import ./state { database }

pub type Session { name: Name? = none, open_round: Round? = none }

pub fn Session.new() -> Session { Session {} }

// Starts a round, and drops any that's still open.
pub fn Session.play(edit self, new_name: Name?) -> Text {
  if new_name is some(name) { @name = name }
  if @name is none { return replies.no_name }

  new_round = round.random_round()
  reply = replies.puzzle(new_round.puzzle)
  @open_round = new_round
  reply
}

pub fn Session.best_rounds(self, asked_for: Name?) -> Text {
  name = asked_for else @name else return replies.no_name
  replies.best_rounds(name, database.state().best_rounds(name))
}
