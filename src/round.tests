const some_cutoff = 10 * seconds_per_day

// Returns a rise for each of these hours, which count from the cutoff.
fn rises_at(hours: [Int]) -> List<SkyTime> { hours.map(hour => some_cutoff + 3_600 * hour) }

test "the last ten rises are listed, and the guess is judged against the next" {
  rises = rises_at([-30, -20, -9, -8, -7, -6, -5, -4, -3, -2, -1, 2, 3])
  round = split_at_cutoff(rises, some_cutoff) else panic("there are enough rises")
  expect round.puzzle.sightings == rises_at([-20, -9, -8, -7, -6, -5, -4, -3, -2, -1])
  expect round.judge(rises[12]) == Verdict { guess: rises[12], rise: rises[11], minutes_off: 60 }
}

test "a rise right at the cutoff is the answer, and not a sighting" {
  rises = rises_at([-10, -9, -8, -7, -6, -5, -4, -3, -2, -1, 0, 1])
  round = split_at_cutoff(rises, some_cutoff) else panic("there are enough rises")
  expect round.puzzle.sightings == rises[..10] and round.next_rise == some_cutoff
}

test "there's no round without ten sightings and a rise to come" {
  expect split_at_cutoff([], some_cutoff) is none
  expect split_at_cutoff(rises_at([-9, -8, -7, -6, -5, -4, -3, -2, -1, 1]), some_cutoff) is none
  expect split_at_cutoff(rises_at([-10, -9, -8, -7, -6, -5, -4, -3, -2, -1]), some_cutoff) is none
}

test "there's no round whose answer a contest would refuse" {
  sightings = rises_at([-10, -9, -8, -7, -6, -5, -4, -3, -2, -1])
  expect split_at_cutoff(sightings + [some_cutoff + 86_399], some_cutoff) is not none
  expect split_at_cutoff(sightings + [some_cutoff + 86_400], some_cutoff) is none
}

// That's what lets a player leave the day out of a guess.
test "the next rise is always within a day of the cutoff" {
  for _ in 0..300 {
    round = random_round()
    expect round.next_rise - round.puzzle.cutoff < seconds_per_day
  }
}

test "there's a round at each end of the calendar" {
  cutoff: Cutoff = each(search_span, latest_cutoff)
  expect round_for(orbit.random_satellite(), cutoff).puzzle.cutoff == cutoff
}

test "cutoffs are whole minutes, spread over days 8 to 365 and over the hours of the day" {
  cutoffs = List.filled_by(300, _ => random_round().puzzle.cutoff)
  days = cutoffs.map(cutoff => cutoff / seconds_per_day + 1)
  expect cutoffs.all(cutoff => cutoff % 60 == 0)
  expect days.min() is some(8..=25) and days.max() is some(348..=365)
  expect Set.of(days).size > 150
  expect Set.of(cutoffs.map(cutoff => cutoff / 3_600 % 24)).size == 24
}
