import ./player { Player }
import ./round

test "a puzzle lists just its sightings, in order, each with the gap since the one before" {
  for _ in 0..20 {
    drawn = round.random_round()
    sightings = drawn.puzzle.sightings
    lines = puzzle(drawn.puzzle).lines().map(line => line.words().list().join(" "))
    expect lines.size == 12 and lines[1] == clock.show(sightings[0])
    for index in 1..10 {
      gap = clock.show_gap(sightings[index] - sightings[index - 1])
      expect lines[index + 1] == "{clock.show(sightings[index])} {gap} later"
    }
  }
}

test "a verdict says which way the guess was off" {
  expect verdict(Verdict { guess: 3_000, rise: 3_600, minutes_off: 10 }) == """
    It rose on day 1 01:00:00, and you said day 1 00:50:00.
    You were 10 minutes early, for a score of 500.
    """
  expect verdict(Verdict { guess: 3_630, rise: 3_600, minutes_off: 1 })
    .ends_with("\nYou were 1 minute late, for a score of 909.")
  expect verdict(Verdict { guess: 3_629, rise: 3_600, minutes_off: 0 })
    .ends_with("\nSpot on: 0 minutes off, for a score of 1000.")
}

test "the tables line up" {
  var ann = Player.new()
  for minutes_off in [90, 0] {
    _ = ann.record(PlayedRound { minutes_off, at: Moment.epoch() }, 1)
  }

  expect best_rounds("ann", ann.best) == """
    The best rounds of ann:
      1. score 1000     0 min off  1970-01-01
      2. score  100    90 min off  1970-01-01
    """

  listed = [Standing { place: 1, name: "ann", total: 1_100 }]
  expect leaders(Leaders { listed, own: none }) == """
    The leaders, by the total of their best 5 scores:
       1. ann                   1100
    """
  expect leaders(Leaders { listed, own: Standing { place: 12, name: "bo", total: 95 } }) == """
    The leaders, by the total of their best 5 scores:
       1. ann                   1100
      ...
      12. bo                      95
    """
}
