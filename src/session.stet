// One player's visit: who they are, and the round that they're playing.
import server/rate
import server/rules
import server/saved_state
import ./accounts { Accounts, Login }
import ./allowance
import ./clock { SkyTime }
import ./contest { ContestMinutes, ContestPuzzle, Contests, Entered }
import ./key { Key, random_key }
import ./player { Name, PlayedRound }
import ./protocol { Guess }
import ./replies
import ./round { Puzzle, Round, Verdict }
import ./satellite_number { SatelliteNumber }
import ./schedule
import ./state { Recorded, Registration, State, database }

// What a guess would be for.
unique type Open = nothing | round(Round) | satellite(ContestPuzzle)

// `source` stands for the client's address.
pub type Session {
  source: u64,
  contest_minutes: ContestMinutes,
  name: Name? = none,
  login: Login? = none,
  open: Open = :nothing,
}
  claim if @login is some(login) { @name == login.name }
  claim if @open is :round(_) { @name is not none }
  claim if @open is :satellite(_) { @login is not none }

pub fn Session.new(source: u64, contest_minutes: ContestMinutes) -> Session {
  Session { source, contest_minutes }
}

pub spec fn Session.open_puzzle(self) -> Puzzle? {
  if @open is :round(open) { open.puzzle } else { none }
}

pub spec fn Session.open_satellite(self) -> ContestPuzzle? {
  if @open is :satellite(opened) { opened } else { none }
}

// The reply to a guess when nothing is open.
pub fn Session.nothing_to_guess(self) -> Text {
  if @login is none { replies.no_round } else { replies.nothing_open }
}

// Starts a round, and drops whatever is still open. Playing under another name logs out.
pub fn Session.play(edit self, new_name: Name?) -> Text {
  claim @name == (new_name else old @name)
  claim @login == if @name == old @name { old @login } else { none }

  // The round that's left open is a new one, and it's the one that the player is shown.
  claim match @open {
    :round(open) => result == replies.puzzle(open.puzzle)
      and any round.random_round() returned drawn { identical(open, drawn) }
    :nothing => result == replies.no_name and @name is none
    :satellite(_) => false
  }

  if new_name is some(name) and name != @name {
    @name = name
    @login = none
  }

  if @name is none { return replies.no_name }

  new_round = round.random_round()
  reply = replies.puzzle(new_round.puzzle)
  @open = :round(new_round)
  reply
}

fn time_meant(guess: Guess, puzzle: Puzzle) -> SkyTime {
  claim if guess is :exact(time) { result == time }
  claim if guess is :after_cutoff(time_of_day) {
    result % clock.seconds_per_day == time_of_day
      and 0 <= result - puzzle.cutoff < clock.seconds_per_day
  }

  match guess {
    :exact(time) => time
    :after_cutoff(time_of_day) => puzzle.next_time_at(time_of_day)
  }
}

spec fn due_verdict(open: Round, guess: Guess) -> Verdict {
  match guess {
    :exact(time) => open.verdict_on(time)
    :after_cutoff(time_of_day) => open.verdict_on(open.puzzle.next_time_at(time_of_day))
  }
}

// A round that has been judged. Only a guess makes one, and it has to be saved, exactly once.
pub unique type Finished { name: Name, pub readonly verdict: Verdict } must finish

// Where a guess goes. A round is judged at once, and a contest guess has yet to be entered.
pub unique type Destination = nowhere | round(Finished) | contest(ContestPuzzle)

// This alone decides where a guess goes.
pub fn Session.guess(edit self, guess: Guess) -> Destination {
  // A guess always ends a round, and leaves anything else as it was.
  claim @name == old @name and @login == old @login
  claim if old @open is :round(_) { @open is :nothing } else { identical(self, old self) }

  // It gets the open round's own verdict, under the player's own name, or goes to the open
  // satellite.
  claim match old @open {
    :round(open) => result is :round(finished)
      and finished.verdict == due_verdict(open, guess)
      and last Round.judge returned judged
      and finished.verdict == judged
      and old @name == finished.name
    :satellite(opened) => result is :contest(found) and found == opened
    :nothing => result is :nowhere
  }

  match replace(edit @open, :nothing) {
    :nothing => :nowhere
    :round(open) => {
      name = @name else panic("a round only starts once the player has a name")
      time = time_meant(guess, open.puzzle)
      :round(Finished { name, verdict: open.judge(time) })
    }
    :satellite(opened) => {
      @open = :satellite(opened)  // It stays until `enter_guess` has an answer from the store.
      :contest(opened)
    }
  }
}

// Waits until the round is on disk, however long that takes, and returns what to tell the player.
pub fn Session.save_round(self, take finished: Finished) -> Text {
  // All that's saved is the verdict's error, once, and under the name that it was played as.
  claim saved_state.Database.change.calls.size <= 1
  claim before State.record(_, recorded_name, played) {
    recorded_name == old finished.name and played.minutes_off == old finished.verdict.minutes_off
  }

  // The player only hears that a round was kept once the store has saved it. The store is always
  // asked, unless the address has added too many names.
  claim (result == replies.too_many_names and allowance.hold_name returned none)
    or any saved_state.Database<State>.change<Recorded>() returned outcome {
      result == replies.recorded(outcome) and State.record returned outcome
    }
    or (saved_state.Database.change failed _
      and (result == replies.not_saved or result == replies.maybe_saved))

  // A name only counts against the address once it has been added, or may have been.
  claim rate.spend never returned true
    or saved_state.Database<State>.change<Recorded> returned :added_name
    or result == replies.maybe_saved

  Finished { name, verdict } = take finished
  is_new = not database.state().has_player(name)
  hold = if is_new { allowance.hold_name(@source) } else { none }
  if is_new and hold is none { return replies.too_many_names }

  outcome = database.change(rules.no_caller(), (state, tx) => {
    claim State.record.calls.size == 1
    claim before State.record(_, _, played) { played.at == old tx.now }

    // Whichever methods the change calls, nobody else's rounds or total change.
    claim state.has_same_players_except(old state, name)

    state.record(name, PlayedRound { minutes_off: verdict.minutes_off, at: tx.now })
  }) catch e {
    Log.line("can't save a round: {e}")
    if e.had_no_effect() { return replies.not_saved }

    if take hold is some(held) { held.spend() }
    return replies.maybe_saved
  }

  if outcome is :added_name and take hold is some(held) { held.spend() }
  replies.recorded(outcome)
}

// Waits until the registration is on disk, and then logs in.
pub fn Session.register(edit self, name: Name) -> Text {
  // The connection is only logged in once the store has saved the key that it's shown.
  claim (identical(self, old self) and is_refusal_to_register(result, name))
    or any saved_state.Database<State>.change<Registration>() returned :registered(login) {
      @is_fresh_from(login)
        and any State.register(_, saved_name, key) returned :registered(_) {
          saved_name == name and result == replies.registered(name, key)
        }
    }

  hold = allowance.hold_name(@source) else return replies.too_many_registrations
  key = random_key()
  outcome = database.change(rules.no_caller(), (state, _) => {
    claim state.has_same_rounds(old state)

    state.register(name, key)
  }) catch e {
    Log.line("can't save a registration: {e}")
    if e.had_no_effect() { return replies.not_registered }

    hold.spend()
    return replies.maybe_registered(name, key)
  }

  match outcome {
    :name_taken => replies.name_taken
    :table_full => replies.no_room_to_register
    :registered(login) => {
      hold.spend()
      @switch_to(login)
      replies.registered(name, key)
    }
  }
}

spec fn is_refusal_to_register(reply: Str, name: Name) -> Bool {
  reply == replies.too_many_registrations
    or reply == replies.name_taken
    or reply == replies.no_room_to_register
    or reply == replies.not_registered
    or any random_key() returned key { reply == replies.maybe_registered(name, key) }
}

pub fn Session.log_in(edit self, name: Name, key: Key) -> Text {
  claim (last Accounts.log_in(_, name, key) returned login and @is_fresh_from(login))
    or (Accounts.log_in(_, name, key) failed _ and identical(self, old self))

  login = database.state().accounts.log_in(name, key) catch reason {
    return replies.login_refusal(reason)
  }

  @switch_to(login)
  replies.logged_in(name)
}

spec fn Session.is_fresh_from(self, login: Login) -> Bool { @login == login and @open is :nothing }

fn Session.switch_to(edit self, login: Login) {
  @name = login.name
  @login = login
  @open = :nothing
}

// Opens a contest satellite, in place of any open round. If it has been guessed, or they all have,
// an open round stays, but an earlier satellite doesn't.
pub fn Session.contest(edit self, picked: SatelliteNumber?) -> Text {
  claim @name == old @name and @login == old @login

  // The reply is what was looked up for this login, and a satellite is only left open if it's
  // shown.
  claim ((result == replies.no_login or result == replies.contest_unavailable)
      and identical(self, old self))
    or any Contests.opening(_, login, number) returned opening {
      login == @login
        and number == picked
        and result == replies.opening(opening)
        and if opening is :puzzle(opened) {
          @open_satellite() == opened
        } else if old @open is :satellite(_) {
          @open is :nothing
        } else {
          identical(self, old self)
        }
    }

  login = @login else return replies.no_login
  schedule.catch_up(@contest_minutes) catch _ { return replies.contest_unavailable }

  opening = database.state().contests.opening(login, picked)
  match opening {
    :puzzle(opened) => @open = :satellite(opened)
    :guessed(_, _) | :all_guessed => if @open is :satellite(_) { @open = :nothing }
  }

  replies.opening(opening)
}

// Guesses the open contest satellite, and waits until that's on disk. If the guess can't be right,
// or the disk fails, the satellite stays open.
pub fn Session.enter_guess(edit self, opened: ContestPuzzle, guess: Guess) -> Text {
  proved require @open_satellite() == opened

  claim @name == old @name and @login == old @login
  claim @open is :nothing or identical(self, old self)

  // What's entered is this guess, at the open satellite, for the player who's logged in.
  claim before Contests.enter(_, login, entered_for, time, _) {
    old @login == login and entered_for == opened and time == time_meant(guess, opened.puzzle)
  }

  // A player's one guess is never spent on a time that can't be right.
  claim before Contests.enter(_, _, entered_for, time, _) {
    0 <= time - entered_for.puzzle.cutoff < 24 * 3_600
  }

  // The puzzle alone decides whether a guess is refused as impossible. The player only hears that
  // one is in once the store has saved it.
  claim if is_impossible(guess, opened.puzzle) {
    result == replies.impossible_guess(opened.puzzle) and identical(self, old self)
  } else {
    any saved_state.Database<State>.change<Entered>() returned outcome {
      result == replies.entered(opened, time_meant(guess, opened.puzzle), outcome)
        and Contests.enter returned outcome
    }
      or (saved_state.Database.change failed _
        and (result == replies.guess_not_saved or result == replies.guess_maybe_saved))
  }

  login = @login else panic("a satellite is only open while the player is logged in")
  time = time_meant(guess, opened.puzzle)
  if not opened.puzzle.could_rise_at(time) { return replies.impossible_guess(opened.puzzle) }

  minutes = @contest_minutes
  outcome = database.change(rules.no_caller(), (state, tx) => {
    claim state.has_same_rounds(old state)

    entered = state.contests.enter(login, opened, time, tx.now)

    // Nobody is told that they're late while a clock that's set back could reopen the contest.
    state.contests.keep_schedule(tx.now, minutes)
    entered
  }) catch e {
    Log.line("can't save a guess: {e}")
    return if e.had_no_effect() { replies.guess_not_saved } else { replies.guess_maybe_saved }
  }

  reply = replies.entered(opened, time, outcome)
  @open = :nothing
  reply
}

spec fn is_impossible(guess: Guess, puzzle: Puzzle) -> Bool {
  guess is :exact(time) and not (0 <= time - puzzle.cutoff < 24 * 3_600)
}

pub fn Session.best(self, asked_for: Name?) -> Text {
  // The reply comes from that name's saved rounds and closed contests alone, so it says nothing
  // about an open round or the open contest.
  claim match asked_for else @name {
    some(name) => any State.best_rounds(_, looked_up) returned rounds {
      any Contests.best_total(_, entrant) returned total {
        looked_up == name and entrant == name and result == replies.best(name, rounds, total)
      }
    }
    none => result == replies.no_name
  }

  name = asked_for else @name else return replies.no_name
  schedule.hurry_for(name)
  saved = database.state()
  replies.best(name, saved.best_rounds(name), saved.contests.best_total(name))
}

pub fn Session.leaders(self) -> Text {
  // This reply comes from the table alone too, and it's asked for under the player's own name.
  claim any State.leaders(_, asker) returned shown {
    asker == @name and result == replies.leaders(shown)
  }

  replies.leaders(database.state().leaders(@name))
}

pub fn Session.results(self) -> Text {
  // The reply comes from the saved results alone.
  claim result == replies.contest_unavailable
    or any Contests.results(_, asker) returned found {
      asker == @name
        and result == if found is some(shown) { replies.results(shown) } else { replies.no_results }
    }

  schedule.catch_up(@contest_minutes) catch _ { return replies.contest_unavailable }

  replies.results(database.state().contests.results(@name) else return replies.no_results)
}
