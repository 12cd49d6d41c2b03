// The words that players read. A reply has no line ending after its last line.
import time
import ./accounts { LoginRefusal }
import ./clock { SkyTime }
import ./contest { ContestPuzzle, ContestTotal, Entered, SatelliteLookup, Results }
import ./key { Key }
import ./player { Name, PlayedRound, max_name_size, rounds_kept }
import ./protocol { Mistake }
import ./round { Puzzle, Verdict }
import ./satellite_number { SatelliteNumber, satellite_count }
import ./scoring
import ./standings { Leaders, Standing }
import ./state { Recorded }

pub const welcome = """
  Welcome to Guess the Rise. There's a satellite up there: can you tell when it will next rise?
  Type 'play' and your name to begin, 'contest' for the contest, or 'help' for the commands.
  """

pub const help = """
  play [NAME]     start a round (your name is only needed the first time)
  14:05           guess the next rise, as HH:MM or HH:MM:SS: the first such time from the cutoff on
  day 12 14:05    guess a time on a given day
  best [NAME]     show your best rounds and best contest total, or another player's
  top             show the leading players
  register NAME   claim a name for the contest, and get its key
  login NAME KEY  log in with that key
  contest [1-5]   open a contest satellite: the same five for everyone, and one guess at each
  results         show the answers and standings of the last contest
  help            show this list
  quit            leave
  """

pub const farewell = "Clear skies!"

pub const no_name = "Who's watching? Type 'play' and your name, as in 'play ann'."

pub const no_round = "There's no round to guess at. Type 'play' to start one."

pub const no_round_or_satellite =
  "There's nothing open to guess at. Type 'contest' for a contest satellite, or 'play' for a round."

pub fn mistake(kind: Mistake) -> Text {
  match kind {
    :unknown_command => "That isn't a command. Type 'help' for the list."
    :bad_name => "A name is one word of 1 to {max_name_size} letters (a to z), digits, - or _."
    :bad_time => "Write a time as 14:05, 14:05:30 or day 12 14:05."
    :bad_login => "To log in, type 'login', your name and your key."
    :bad_satellite => "The contest's satellites are numbered 1 to {satellite_count}."
  }
}

pub fn puzzle(puzzle: Puzzle) -> Text {
  claim lists_times_of(result, puzzle)

  with_sightings("A new satellite! ", puzzle)
}

fn contest_puzzle(satellite: ContestPuzzle) -> Text {
  claim lists_times_of(result, satellite.puzzle)

  heading = "Contest satellite {satellite.number} of {satellite_count}. "
    + "Entries close at {show_utc(satellite.closes_at)}.\n"
  with_sightings(heading, satellite.puzzle)
}

spec fn lists_times_of(reply: Str, puzzle: Puzzle) -> Bool {
  every sighting in puzzle.sightings { reply.contains(clock.show(sighting)) }
    and reply.contains("The cutoff is {clock.show(puzzle.cutoff)}.")
}

fn with_sightings(heading: Str, puzzle: Puzzle) -> Text {
  claim lists_times_of(result, puzzle)

  var reply = "{heading}Its last {puzzle.sightings.size} rises were:"
  for index, sighting in puzzle.sightings {
    invariant every i in 0..index { reply.contains(clock.show(puzzle.sightings[i])) }

    reply.add("\n  {clock.show(sighting).pad_start(16)}")
    if index > 0 {
      gap = clock.show_gap(sighting - puzzle.sightings[index - 1])
      reply.add("  {gap.pad_start(11)} later")
    }
  }

  reply + "\nThe cutoff is {clock.show(puzzle.cutoff)}. When does it next rise? (HH:MM)"
}

pub fn verdict(verdict: Verdict) -> Text {
  // The words give the verdict's own rise, guess, error and score.
  claim result.starts_with(
    "It rose on {clock.show(verdict.rise)}, and you said {clock.show(verdict.guess)}.\n"
  )
  claim result.ends_with(
    " {verdict.minutes_off} {unit_and_side(verdict)}, "
      + "for a score of {scoring.score(verdict.minutes_off)}."
  )

  Verdict { guess, rise, minutes_off } = verdict
  direction = if guess < rise { "early" } else { "late" }
  error: Text = match minutes_off {
    0 => "Spot on: 0 minutes off"
    1 => "You were 1 minute {direction}"
    else => "You were {minutes_off} minutes {direction}"
  }

  "It rose on {clock.show(rise)}, and you said {clock.show(guess)}.\n"
    + "{error}, for a score of {scoring.score(minutes_off)}."
}

spec fn unit_and_side(verdict: Verdict) -> Str {
  match (verdict.minutes_off, verdict.guess < verdict.rise) {
    (0, _) => "minutes off"
    (1, true) => "minute early"
    (1, false) => "minute late"
    (_, true) => "minutes early"
    (_, false) => "minutes late"
  }
}

pub fn recorded(outcome: Recorded) -> Text {
  match outcome {
    :added_name | :kept(0) => "That's your best round yet!"
    :kept(index) => "That's number {index + 1} among your best rounds."
    :not_among_best => "That isn't among your best {rounds_kept} rounds."
    :table_full => "The table has no room for new players, so this round wasn't saved."
  }
}

pub const too_many_names =
  "Your address has added too many names today, so this round wasn't saved."

pub const round_not_saved = "Sorry, this round couldn't be saved."
pub const round_maybe_saved = "Sorry, this round may not have been saved. Type 'best' to check."
pub const play_again = "Type 'play' for another satellite."

pub fn registered(name: Name, key: Key) -> Text {
  "You're registered and logged in as {name}. {show_key(name, key)}"
}

pub fn registration_maybe_saved(name: Name, key: Key) -> Text {
  "Sorry, this registration may not have been saved. Log in to check. {show_key(name, key)}"
}

fn show_key(name: Name, key: Key) -> Text {
  "Your key is {key.expose()}\n"
    + "Keep it safe, since it won't be shown again. To log in, type 'login {name}' and the key."
}

pub const registration_not_saved = "Sorry, this registration wasn't saved. Try again later."
pub const name_taken = "That name is already registered. If it's yours, log in with its key."
pub const no_room_to_register = "The table has no room for new players, so you can't register."

pub const too_many_registrations =
  "Your address has added too many names today, so you can't register another."

pub fn logged_in(name: Name) -> Text { "You're logged in as {name}." }

pub fn login_refusal(reason: LoginRefusal) -> Text {
  match reason {
    :unknown_name => "That name isn't registered. Type 'register' and the name to claim it."
    :wrong_key => "That's the wrong key for that name."
  }
}

pub const no_login =
  "The contest needs a login. Type 'register' and a name, or 'login', your name and your key."

pub const contest_unavailable =
  "Sorry, the next contest is due, but the server can't save that. Try again later."

pub fn satellite_lookup(found: SatelliteLookup) -> Text {
  match found {
    :puzzle(satellite) => contest_puzzle(satellite)
    :guessed(number, guess) => already_guessed(number, guess)
    :all_guessed => "All five of your guesses are in. Type 'results' once the contest has closed."
  }
}

pub fn impossible_guess(puzzle: Puzzle) -> Text {
  "That can't be right: it next rises within 24 hours of the cutoff, "
    + "{clock.show(puzzle.cutoff)}. Your guess wasn't entered, so type another."
}

pub fn entered(satellite: ContestPuzzle, guess: SkyTime, outcome: Entered) -> Text {
  match outcome {
    :saved => "Your guess for satellite {satellite.number} is in: {clock.show(guess)}. "
      + "Type 'contest' to go on, and 'results' once the contest has closed."
    :already_guessed(first) =>
      "Sorry, the first guess is final. {already_guessed(satellite.number, first)}"
    :late => "Sorry, that's too late: entries closed at {show_utc(satellite.closes_at)}. "
      + "Type 'contest' for the next one."
  }
}

fn already_guessed(number: SatelliteNumber, guess: SkyTime) -> Text {
  "You've already guessed satellite {number}: {clock.show(guess)}."
}

pub const guess_not_saved = "Sorry, this guess wasn't saved. Type it again to retry."

pub const guess_maybe_saved =
  "Sorry, this guess may not have been saved. Type it again to make sure."

pub const no_results = "There are no results yet, since no contest with a guess has closed."

pub fn results(shown: Results) -> Text {
  var reply = "The results of the contest that closed at {show_utc(shown.contest.at)}:"
  for index, rise in shown.contest.rises {
    reply.add("\n  Satellite {index + 1} rose on {clock.show(rise)}.")
  }

  reply.add("\nThe standings, by the total of their scores:{leader_rows(shown.leaders)}")
  if not shown.verdicts.is_empty() { reply.add("\nYour guesses:") }
  for index, judged in shown.verdicts {
    some(Verdict { guess, minutes_off, .. }) = judged else continue
    unit = if minutes_off == 1 { "minute" } else { "minutes" }
    reply.add("\n  Satellite {index + 1}: {clock.show(guess)}, {minutes_off} {unit} off, ")
    reply.add("for a score of {scoring.score(minutes_off)}.")
  }

  reply
}

// Writes a time as "2027-03-02 00:00 UTC".
fn show_utc(moment: Moment) -> Text {
  time_of_day = time.time_of_day(moment)
  "{time.date(moment)} {time_of_day.hour.zero_pad(2)}:{time_of_day.minute.zero_pad(2)} UTC"
}

pub fn best(name: Name, rounds: [PlayedRound], contest_total: ContestTotal?) -> Text {
  // A contest total adds one line, and without one there's nothing but the rounds.
  claim result == match contest_total {
    some(scored) => best_rounds(name, rounds)
      + "\nBest contest total: {scored.total} ({show_utc(scored.closed_at)})."
    none => best_rounds(name, rounds)
  }

  reply = best_rounds(name, rounds)
  ContestTotal { total, closed_at } = contest_total else return reply
  "{reply}\nBest contest total: {total} ({show_utc(closed_at)})."
}

fn best_rounds(name: Name, rounds: [PlayedRound]) -> Text {
  if rounds.is_empty() { return "{name} has no rounds yet." }

  var reply = "The best rounds of {name}:"
  for index, played in rounds {
    score = column(scoring.score(played.minutes_off), 4)
    error = column(played.minutes_off, 4)
    reply.add("\n  {index + 1}. score {score}  {error} min off  {time.date(played.at)}")
  }

  reply
}

pub fn leaders(shown: Leaders) -> Text {
  if shown.listed.is_empty() { return "Nobody has finished a round yet." }

  "The leaders, by the total of their best {rounds_kept} scores:{leader_rows(shown)}"
}

// Each row comes after a line ending.
fn leader_rows(shown: Leaders) -> Text {
  var rows = ""
  for leader in shown.listed { rows.add("\n  {leader_row(leader)}") }
  if shown.own is some(own) { rows.add("\n  ...\n  {leader_row(own)}") }

  rows
}

fn leader_row(standing: Standing) -> Text {
  Standing { place, name, total } = standing
  "{column(place, 2)}. {name.pad_end(max_name_size)}  {column(total, 4)}"
}

fn column(number: Int, width: Size) -> Text { "{number}".pad_start(width) }
