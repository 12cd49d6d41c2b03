const second_closing = Moment.epoch() + 2h

// Returns whether the store's rules allow this edit. Ann guessed satellite 1 in the contest that
// closed at 01:00, and has done so again in the one that closes at 02:00.
fn is_allowed(now: Moment, make_edit: fn(edit Contests)) -> Bool {
  var before = Contests.new()
  for _ in 0..2 {
    before.open_next()
    before.miss_by("ann", 1, 10)
  }

  var after = copy before
  make_edit(edit after)
  after.has_kept_schedule(before, now)
    and after.has_kept_guesses(before)
    and after.has_fair_entries(before, now)
    and after.has_kept_best_entries(before)
}

test "no change may close a contest early, redraw it, reopen it or lose its results" {
  expect is_allowed(second_closing, contests => contests.open_next())
  expect not is_allowed(second_closing - 1ms, contests => contests.open_next())
  expect not is_allowed(second_closing, contests => {
    contests.open = random_contest(each(second_closing, second_closing - 1h))
  })

  expect not is_allowed(second_closing, contests => {
    contests.guess_count = 0
    contests.open_next()
  })

  expect not is_allowed(second_closing - 1s, contests => { contests.guess_count = 0 })
  expect not is_allowed(second_closing - 1s, contests => {
    contests.closed = contests.open.map(open => Closed { at: open.closes_at, rises: open.rises })
  })
}

test "no change may replace or lose a guess, take a late one, or give a wrong total" {
  in_time = second_closing - 1s
  expect is_allowed(in_time, contests => contests.miss_by("ann", 2, 0))
  expect not is_allowed(second_closing, contests => contests.miss_by("ann", 2, 0))
  expect not is_allowed(in_time, contests => {
    contests.entries.remove(("ann", each(second_closing, second_closing - 1h)))
  })

  expect not is_allowed(in_time, contests => {
    contests.entries.remove(("ann", second_closing))
    contests.miss_by("ann", 1, 0)
  })

  expect not is_allowed(in_time, contests => {
    contests.miss_by("bo", 1, 10)
    _ = contests.entries.update(("bo", second_closing), entry => { entry.total += 1 })
  })
}

test "a change may remove an old entry, unless it's the player's best" {
  var before = Contests.new()
  before.open_next()
  for minutes in [10, 0, 0, 10] {
    before.miss_by("ann", 1, minutes)
    before.open_next()
  }

  hour = each(2, 3)
  var after = copy before
  after.entries.remove(("ann", Moment.epoch() + 1h * hour))
  expect after.entries.size() == 2 and after.has_kept_guesses(before)
  expect after.has_kept_best_entries(before) == (hour == 3)
}
