import ./contest { Closed }
import ./player { Player }
import ./round

test "a puzzle lists just its sightings, in order, each with the gap since the one before" {
  for _ in 0..20 {
    drawn = round.random_round()
    sightings = drawn.puzzle.sightings
    lines = puzzle(drawn.puzzle).lines().map(line => line.words().list().join(" "))
    expect lines.size == 12 and lines[1] == clock.show(sightings[0])
    for index in 1..10 {
      gap = clock.show_gap(sightings[index] - sightings[index - 1])
      expect lines[index + 1] == "{clock.show(sightings[index])} {gap} later"
    }
  }
}

test "a verdict says which way the guess was off" {
  expect verdict(Verdict { guess: 3_000, rise: 3_600, minutes_off: 10 }) == """
    It rose on day 1 01:00:00, and you said day 1 00:50:00.
    You were 10 minutes early, for a score of 500.
    """
  expect verdict(Verdict { guess: 3_630, rise: 3_600, minutes_off: 1 })
    .ends_with("\nYou were 1 minute late, for a score of 909.")
  expect verdict(Verdict { guess: 3_629, rise: 3_600, minutes_off: 0 })
    .ends_with("\nSpot on: 0 minutes off, for a score of 1000.")
}

test "the tables line up" {
  var ann = Player.new()
  for minutes_off in [90, 0] {
    _ = ann.record(PlayedRound { minutes_off, at: Moment.epoch() }, 1)
  }

  expect best_rounds("ann", ann.best) == """
    The best rounds of ann:
      1. score 1000     0 min off  1970-01-01
      2. score  100    90 min off  1970-01-01
    """

  listed = [Standing { place: 1, name: "ann", total: 1_100 }]
  expect leaders(Leaders { listed, own: none }) == """
    The leaders, by the total of their best 5 scores:
       1. ann                   1100
    """
  expect leaders(Leaders { listed, own: Standing { place: 12, name: "bo", total: 95 } }) == """
    The leaders, by the total of their best 5 scores:
       1. ann                   1100
      ...
      12. bo                      95
    """
}

test "the best contest total follows the rounds, or the line that says there are none" {
  rounds: List<PlayedRound> = each([], [PlayedRound { minutes_off: 0, at: Moment.epoch() }])
  scored = ContestTotal { total: 1_500, closed_at: Moment.from_seconds(3_900) }
  expect best("ann", rounds, none) == best_rounds("ann", rounds)
  expect best("ann", rounds, scored)
    == "{best_rounds("ann", rounds)}\nBest contest total: 1500 (1970-01-01 01:05 UTC)."
}

test "the results give the rises, the standings and the asker's guesses" {
  closed = Closed { at: Moment.from_seconds(3_900), rises: [0, 60, 120, 180, 86_400] }
  listed = [Standing { place: 1, name: "ann", total: 1_500 }]
  standings = Leaders { listed, own: Standing { place: 12, name: "bo", total: 915 } }
  verdicts: List<Verdict?> = [
    none,
    Verdict { guess: 0, rise: 60, minutes_off: 1 },
    none,
    none,
    Verdict { guess: 0, rise: 86_400, minutes_off: 1_440 },
  ]

  expect results(Results { contest: closed, leaders: standings, verdicts }) == """
    The results of the contest that closed at 1970-01-01 01:05 UTC:
      Satellite 1 rose on day 1 00:00:00.
      Satellite 2 rose on day 1 00:01:00.
      Satellite 3 rose on day 1 00:02:00.
      Satellite 4 rose on day 1 00:03:00.
      Satellite 5 rose on day 2 00:00:00.
    The standings, by the total of their scores:
       1. ann                   1500
      ...
      12. bo                     915
    Your guesses:
      Satellite 2: day 1 00:00:00, 1 minute off, for a score of 909.
      Satellite 5: day 1 00:00:00, 1440 minutes off, for a score of 6.
    """
}
