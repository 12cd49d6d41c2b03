// The words that players read. A reply has no line ending after its last line.
import time
import ./player { Name, PlayedRound, max_name_size }
import ./protocol { Mistake }

pub const welcome = "Welcome to Guess the Rise. Type 'help' for the commands."

pub const help = """
  best NAME   show a player's best rounds
  help        show this list
  quit        leave
  """

pub const farewell = "Clear skies!"

pub const stranger = "That isn't a command. Connect again, and type 'help' for the list."

pub fn mistake(kind: Mistake) -> Text {
  match kind {
    :unknown_command => "That isn't a command. Type 'help' for the list."
    :bad_name => "A name is one word of 1 to {max_name_size} letters (a to z), digits, - or _."
  }
}

pub fn best_rounds(name: Name, rounds: [PlayedRound]) -> Text {
  if rounds.is_empty() { return "{name} has no rounds yet." }

  var reply = "The best rounds of {name}:"
  for index, round in rounds {
    reply.add("\n  {index + 1}. {time.date(round.at)}  {round.minutes_off} min off")
  }

  reply
}
