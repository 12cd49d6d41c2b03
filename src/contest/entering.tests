test "a guess is in time until the last moment, and never passes to the next contest" {
  var contests = Contests.new()
  contests.keep_schedule(at("2027-03-01T10:00:00Z"), 1_440)
  ann = login_of("ann")
  first = contests.puzzle_for(ann, 1)
  second = contests.puzzle_for(ann, 2)
  expect contests.enter(ann, first, 7, at("2027-03-01T23:59:59.999Z")) == :saved
  expect contests.enter(ann, second, 7, at("2027-03-02T00:00:00Z")) == :late

  contests.keep_schedule(at("2027-03-02T00:00:00Z"), 1_440)
  expect contests.enter(ann, second, 7, at("2027-03-01T23:00:00Z")) == :late
  expect contests.look_up_satellite(ann, each(1, 2)) is :puzzle(_)
}
