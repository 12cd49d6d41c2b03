fn Contests.rows(self) -> List<Text> {
  listed = @results(none)?.leaders.listed else []
  listed.map(row => "{row.place}. {row.name} {row.total}")
}

test "among equals, whoever's last guess came first is first, even if it scored nothing" {
  var contests = Contests.new()
  contests.open_next()
  for name in ["ann", "zed", "bo"] { contests.miss_by(name, 1, 0) }
  contests.miss_by("ann", 2, 20_000)
  contests.miss_by("cy", 2, 10)
  expect contests.results("ann") is none

  contests.open_next()
  expect contests.rows() == ["1. zed 1000", "1. bo 1000", "1. ann 1000", "4. cy 500"]
}

test "results only count their own contest, and a player keeps three entries at most" {
  var contests = Contests.new()
  contests.open_next()
  contests.miss_by("zed", 1, 0)
  for _ in 0..4 {
    contests.miss_by("ann", 1, 10)
    contests.open_next()
  }

  contests.miss_by("ann", 1, 0)
  expect contests.rows() == ["1. ann 500"] and contests.entries.count_under("ann") == 3
  expect contests.results("zed") == contests.results(none)
}

// This would run out of time if finding a place meant walking the entries.
test "with 100,000 entrants, results are quick wherever the asker stands" {
  set_time_limit(120s)
  var contests = Contests.new()
  contests.open_next()
  closes_at = contests.open?.closes_at else panic("a contest is open")
  for number in 0..100_000 {
    entry = Entry { guesses: [0; 5], total: 5_000 - number / 1_000, turn: number }
    contests.entries.put(("{number}", closes_at), entry)
  }

  contests.guess_count = 100_000
  contests.open_next()
  for number in 1_000..100_000 by 9 {
    expect contests.results("{number}")?.leaders.own?.place == number / 1_000 * 1_000 + 1
  }
}
