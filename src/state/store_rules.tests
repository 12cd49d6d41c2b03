// Returns whether the rules allow this edit, starting from a State in which Ann was 5 minutes off.
fn is_allowed(make_edit: fn(edit State)) -> Bool {
  var before = State {}
  _ = before.record("ann", missed_by(5))

  var after = copy before, tx = saved_state.fake_tx("", Moment.epoch())
  make_edit(edit after)
  saved_state.run_rules(before, after, edit tx)
  tx.broken_rule is none
}

test "no change may remove a best round or make it worse" {
  expect is_allowed(state => { _ = state.record("ann", missed_by(9)) })
  expect not is_allowed(state => state.players.remove("ann"))
  expect not is_allowed(state => state.players.put("ann", Player.new()))
  expect not is_allowed(state => {
    state.players.remove("ann")
    _ = state.record("ann", missed_by(6))
  })
}

fn replace_rounds_of_ann(edit state: State, errors: [Size]) {
  state.players.remove("ann")
  for minutes_off in errors {
    _ = state.record("ann", PlayedRound { minutes_off, at: Moment.from_seconds(60) })
  }
}

test "a round may only be pushed out by better ones, and not while there's room for it" {
  errors: List<Size> = each([4], [4, 4, 4, 4], [5, 5, 5, 5, 5], [4, 4, 4, 4, 6])
  expect not is_allowed(state => replace_rounds_of_ann(edit state, errors))
  expect is_allowed(state => replace_rounds_of_ann(edit state, [4, 4, 4, 4, 4]))
}

test "no change may give a new turn to a total that stays, or an old turn to a new total" {
  expect is_allowed(state => { _ = state.record("ann", missed_by(20_000)) })
  expect not is_allowed(state => {
    state.players.remove("ann")
    _ = state.record("ann", missed_by(5))
  })

  expect is_allowed(state => { _ = state.record("bo", missed_by(5)) })
  expect not is_allowed(state => {
    state.last_turn = 0
    _ = state.record("bo", missed_by(5))
  })
}

test "no change may edit two players" {
  expect not is_allowed(state => {
    _ = state.record("ann", missed_by(0))
    _ = state.record("bo", missed_by(0))
  })
}

test "a change may register a name that has no rounds" {
  expect is_allowed(state => { _ = state.register("bo", Key("0123456789abcdef")) })
}
