// Starts a round from `play`, and saves it once it has been judged.
part of session

// Starts a round, and drops whatever is still pending. Playing under another name logs out.
pub fn Session.play(edit self, new_name: Name?) -> Text {
  claim @name == (new_name else old @name)
  claim @login == if @name == old @name { old @login } else { none }

  // The round that's left pending is a new one, and it's the one that the player is shown.
  claim match @pending {
    :round(unjudged) => result == replies.puzzle(unjudged.puzzle)
      and any round.random_round() returned drawn { identical(unjudged, drawn) }
    :nothing => result == replies.no_name and @name is none
    :satellite(_) => false
  }

  if new_name is some(name) and name != @name {
    @name = name
    @login = none
  }

  if @name is none { return replies.no_name }

  new_round = round.random_round()
  reply = replies.puzzle(new_round.puzzle)
  @pending = :round(new_round)
  reply
}

// A round that has been judged. Only a guess makes one, and it has to be saved, exactly once.
pub unique type Finished { name: Name, pub readonly verdict: Verdict } must finish

// Waits until the round is on disk, however long that takes, and returns what to tell the player.
pub fn Session.save_round(self, take finished: Finished) -> Text {
  // All that's saved is the verdict's error, once, and under the name that it was played as.
  claim saved_state.Database.change.calls.size <= 1
  claim before State.record(_, recorded_name, played) {
    recorded_name == old finished.name and played.minutes_off == old finished.verdict.minutes_off
  }

  // The player only hears that a round was kept once the store has saved it. The store is always
  // asked, unless the address has added too many names.
  claim (result == replies.too_many_names and allowance.hold_name returned none)
    or any saved_state.Database<State>.change<Recorded>() returned outcome {
      result == replies.recorded(outcome) and State.record returned outcome
    }
    or (saved_state.Database.change failed _
      and (result == replies.round_not_saved or result == replies.round_maybe_saved))

  // A name only counts against the address once it has been added, or may have been.
  claim rate.spend never returned true
    or saved_state.Database<State>.change<Recorded> returned :added_name
    or result == replies.round_maybe_saved

  Finished { name, verdict } = take finished
  is_new = not database.state().has_player(name)
  hold = if is_new { allowance.hold_name(@source) } else { none }
  if is_new and hold is none { return replies.too_many_names }

  outcome = database.change(rules.no_caller(), (state, tx) => {
    claim State.record.calls.size == 1
    claim before State.record(_, _, played) { played.at == old tx.now }

    // Whichever methods the change calls, nobody else's rounds or total change.
    claim state.has_same_players_except(old state, name)

    state.record(name, PlayedRound { minutes_off: verdict.minutes_off, at: tx.now })
  }) catch e {
    Log.line("can't save a round: {e}")
    if e.had_no_effect() { return replies.round_not_saved }

    if take hold is some(held) { held.spend() }
    return replies.round_maybe_saved
  }

  if outcome is :added_name and take hold is some(held) { held.spend() }
  replies.recorded(outcome)
}
