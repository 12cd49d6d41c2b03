// The words that players read. A reply has no line ending after its last line.
import time
import ./clock
import ./player { Name, PlayedRound, max_name_size }
import ./protocol { Mistake }
import ./round { Puzzle, Verdict }
import ./scoring

pub const welcome = """
  Welcome to Guess the Rise. There's a satellite up there: can you tell when it will next rise?
  Type 'play' and your name to begin, or 'help' for the commands.
  """

pub const help = """
  play [NAME]    start a round (your name is only needed the first time)
  14:05          guess the next rise, as HH:MM or HH:MM:SS: the first such time from the cutoff on
  day 12 14:05   guess a time on a given day
  best [NAME]    show your best rounds, or another player's
  help           show this list
  quit           leave
  """

pub const farewell = "Clear skies!"

pub const stranger = "That isn't a command. Connect again, and type 'help' for the list."

pub const no_name = "Who's watching? Type 'play' and your name, as in 'play ann'."

pub const no_round = "There's no round to guess at. Type 'play' to start one."

pub fn mistake(kind: Mistake) -> Text {
  match kind {
    :unknown_command => "That isn't a command. Type 'help' for the list."
    :bad_name => "A name is one word of 1 to {max_name_size} letters (a to z), digits, - or _."
    :bad_time => "Write a time as 14:05, 14:05:30 or day 12 14:05."
  }
}

pub fn puzzle(puzzle: Puzzle) -> Text {
  var reply = "A new satellite! Its last {puzzle.sightings.size} rises were:"
  for index, sighting in puzzle.sightings {
    reply.add("\n  {clock.show(sighting).pad_start(16)}")
    if index > 0 {
      gap = clock.show_gap(sighting - puzzle.sightings[index - 1])
      reply.add("  {gap.pad_start(11)} later")
    }
  }

  reply + "\nThe cutoff is {clock.show(puzzle.cutoff)}. When does it next rise? (HH:MM)"
}

pub fn verdict(verdict: Verdict) -> Text {
  Verdict { guess, rise, minutes_off } = verdict
  direction = if guess < rise { "early" } else { "late" }
  error: Text = if minutes_off == 0 {
    "Spot on: 0 minutes off"
  } else {
    "You were {minutes_off.with_noun("minute", "minutes")} {direction}"
  }

  "It rose on {clock.show(rise)}, and you said {clock.show(guess)}.\n"
    + "{error}, for a score of {scoring.score(minutes_off)}."
}

pub fn best_rounds(name: Name, rounds: [PlayedRound]) -> Text {
  if rounds.is_empty() { return "{name} has no rounds yet." }

  var reply = "The best rounds of {name}:"
  for index, played in rounds {
    reply.add("\n  {index + 1}. {time.date(played.at)}  {played.minutes_off} min off")
  }

  reply
}
