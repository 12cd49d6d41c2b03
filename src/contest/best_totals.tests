fn total_at_hour(total: Int, hour: Int) -> ContestTotal {
  ContestTotal { total, closed_at: Moment.epoch() + 1h * hour }
}

test "a contest only counts toward the best total once it has closed, even with a total of 0" {
  var contests = Contests.new()
  expect contests.best_total("ann") is none

  contests.open_next()
  contests.miss_by("ann", 1, 20_000)
  contests.miss_by("ann-2", 1, 0)
  expect contests.best_total("ann") is none

  contests.open_next()
  contests.miss_by("ann", 1, 0)
  expect contests.best_total("ann") == total_at_hour(0, 1) and contests.best_total("an") is none

  contests.open_next()
  expect contests.best_total("ann") == total_at_hour(1_000, 2)
}

// A player skips a contest, or scores 1,000, 500, 333 or 250 in it.
type TensOfMinutes = Int where 0 <= it <= 3
type Season = List<(TensOfMinutes?, TensOfMinutes?)> where it.size <= 10

test "the best total is the first of a player's highest, whatever contests follow" (
  season: Season,
) {
  var contests = Contests.new(), bests = Map<Text, ContestTotal>()
  contests.open_next()
  for index, (ann, bo) in season {
    for (name, miss) in [("ann", ann), ("bo", bo)] {
      tens = miss else continue
      contests.miss_by(name, 1, 10 * tens)
      expect contests.best_total(name) == bests.get(name)
      expect contests.entries.count_under(name) <= 3

      total = 1_000 / (1 + tens)
      if total > (bests.get(name)?.total else -1) { bests[name] = total_at_hour(total, index + 1) }
    }

    contests.open_next()
    for name in ["ann", "bo"] { expect contests.best_total(name) == bests.get(name) }
  }
}
