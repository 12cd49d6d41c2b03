fn missed_by(minutes_off: Size) -> PlayedRound { PlayedRound { minutes_off, at: Moment.epoch() } }

test "a full table turns away new names, and still serves the players in it" {
  set_time_limit(120s)
  var state = State {}
  for number in 0..max_players { expect state.record("{number}", missed_by(5)) == :added_name }

  expect state.record("ann", missed_by(0)) == :table_full
  expect state.record("7", missed_by(0)) == :kept(0)
}

// This would run out of time if finding a place meant walking the table.
test "in a full table, a place is quick to find wherever the asker stands" {
  set_time_limit(120s)
  var state = State {}
  for number in 0..max_players { _ = state.record("{number}", missed_by(number / 1_000)) }

  for number in 1_000..max_players by 3 {
    expect state.leaders("{number}").own?.place == number / 1_000 * 1_000 + 1
  }
}

test "the leaders are the ten highest totals, and a tie goes to whoever was first" {
  var state = State {}
  for number in 0..12 { _ = state.record("p{number}", missed_by(20 + number)) }
  for (second, name, minutes_off) in [
    (1, "zed", 0),
    (2, "ann", 10),
    (3, "ann", 10),
    (4, "p11", 1),
  ] {
    _ = state.record(name, PlayedRound { minutes_off, at: Moment.from_seconds(second) })
  }

  expect state.leaders(none).listed.map(leader => leader.name).join(" ")
    == "p11 zed ann p0 p1 p2 p3 p4 p5 p6"
}

test "a kept round that scores nothing leaves its player ahead in a tie" {
  var state = State {}
  for (second, name, minutes_off) in [(1, "ann", 0), (2, "bo", 0), (3, "ann", 20_000)] {
    _ = state.record(name, PlayedRound { minutes_off, at: Moment.from_seconds(second) })
  }

  expect state.leaders(none).listed.map(leader => "{leader.name} {leader.total}")
    == ["ann 1000", "bo 1000"]
}

test "ties go by the order of the rounds, even if the clock stood still or went back" {
  var state = State {}
  for (second, name) in [(5, "zed"), (5, "cy"), (1, "bo"), (1, "ann")] {
    _ = state.record(name, PlayedRound { minutes_off: 0, at: Moment.from_seconds(second) })
  }

  expect state.leaders(none).listed.map(leader => leader.name).join(" ") == "zed cy bo ann"
}

test "a registered name takes one place in the table, with or without rounds" {
  set_time_limit(120s)
  var state = State {}
  for number in 1..max_players { _ = state.record("{number}", missed_by(5)) }

  key = Key("0123456789abcdef")
  expect state.register("ann", key) is :registered(_)
  expect state.register("bo", key) is :table_full
  expect state.accounts.log_in("bo", key) fails :unknown_name
  expect state.record("bo", missed_by(0)) == :table_full

  expect state.register("7", key) is :registered(_)
  expect state.best_rounds("7") == [missed_by(5)]
  expect state.record("ann", missed_by(0)) == :kept(0)
}

test "a registered name joins the leaders with its first round, even one that scores nothing" {
  var state = State {}
  _ = state.register("ann", Key("0123456789abcdef"))
  expect state.leaders("ann") == Leaders { listed: [], own: none }

  for name in ["bo", "ann"] { _ = state.record(name, missed_by(20_000)) }
  expect state.leaders("ann").listed.map(leader => leader.name) == ["bo", "ann"]
}
