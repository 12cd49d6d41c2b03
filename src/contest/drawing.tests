test "a contest has five different satellites, and the next has five more" {
  puzzles = random_contest(Moment.epoch()).puzzles + random_contest(Moment.epoch()).puzzles
  expect Set.of(puzzles.map(puzzle => copy puzzle.sightings)).size == 10
}
