// What no saved change may do.
part of state

pub State is saved_state.Stored {
  // Each rule takes two steps. `keeps_rule` checks it as a change is saved, and `proved require`
  // has it proved of every change in the program. A `proved require` never runs, so it can't hold
  // the call itself. A helper could take both steps, but `stet review` would then see just one
  // rule, and wouldn't stop a change that dropped one.
  fn rules(before: State, after: State, edit tx: saved_state.Tx) {
    only_improves =
      tx.keeps_rule("a player's best rounds never get worse", after.has_no_worse_rounds(before))
    proved require only_improves

    only_better_pushes_out =
      tx.keeps_rule("only a better round pushes one out", after.has_kept_or_beaten_rounds(before))
    proved require only_better_pushes_out

    nobody_drops = tx.keeps_rule(
      "a player's total rises, or they keep their turn among equals",
      after.has_dropped_nobody(before),
    )
    proved require nobody_drops

    new_totals_go_last =
      tx.keeps_rule("a new total gets the latest turn", after.has_put_new_totals_last(before))
    proved require new_totals_go_last

    one_player =
      tx.keeps_rule("a change edits one player at most", after.has_edited_one_at_most(before))
    proved require one_player

    keys_stay = tx.keeps_rule(
      "a name's key never changes",
      after.accounts.has_kept_every_key(before.accounts),
    )
    proved require keys_stay

    on_schedule = tx.keeps_rule(
      "a contest only changes by closing on time",
      after.contests.has_kept_schedule(before.contests, tx.now),
    )
    proved require on_schedule

    guesses_stay =
      tx.keeps_rule("a contest guess is final", after.contests.has_kept_guesses(before.contests))
    proved require guesses_stay

    entries_are_fair = tx.keeps_rule(
      "an entry is in time, and scored by its contest's rises",
      after.contests.has_fair_entries(before.contests, tx.now),
    )
    proved require entries_are_fair

    best_entries_stay = tx.keeps_rule(
      "a player's best entry is kept",
      after.contests.has_kept_best_entries(before.contests),
    )
    proved require best_entries_stay

    // This is about every player, even in a closing that edits no rows, so it's only proved.
    if not tx.skips_proof {
      proved require after.contests.has_kept_best_totals(before.contests)
    }
  }
}

inline fn State.has_no_worse_rounds(self, earlier: State) -> Bool {
  @players.all_changes(earlier.players, (_, was, now) => match (was, now) {
    (none, _) => true
    (some(_), none) => false
    (some(first), some(later)) => later.is_at_least_as_good_as(first)
  })
}

inline fn State.has_kept_or_beaten_rounds(self, earlier: State) -> Bool {
  @players.all_changes(earlier.players, (_, was, now) => match (was, now) {
    (some(first), some(later)) => later.has_kept_or_beaten(first)
    (_, _) => true
  })
}

inline fn State.has_dropped_nobody(self, earlier: State) -> Bool {
  @players.all_changes(earlier.players, (_, was, now) => match (was, now) {
    (some(first), some(later)) => later.has_risen_or_stayed(first)
    (_, _) => true
  })
}

inline fn State.has_put_new_totals_last(self, earlier: State) -> Bool {
  @last_turn >= earlier.last_turn and @players.all_changes(earlier.players, (_, was, now) => {
    now?.turn() is none
      or (was?.turn() is not none and now?.total_score() == was?.total_score())
      or (now?.turn() is some(turn) and earlier.last_turn < turn.number <= @last_turn)
  })
}

// Session.save_round claims which player it is. This rule also covers the edits that its claim
// can't see, such as those of an `add_to_change`.
inline fn State.has_edited_one_at_most(self, earlier: State) -> Bool {
  @players.all_changes(earlier.players, (name, _, _) => {
    @players.all_changes(earlier.players, (other, _, _) => other == name)
  })
}
