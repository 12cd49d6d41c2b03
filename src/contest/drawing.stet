// Draws a contest's satellites.
part of contest

fn random_contest(closes_at: Moment) -> Contest uses Random {
  // Each puzzle is saved with its own answer.
  claim result.closes_at == closes_at and are_from_rounds(result.puzzles, result.rises)

  // The right answer is never refused as a guess.
  claim every i in 0..satellite_count { result.puzzles[i].could_rise_at(result.rises[i]) }

  var puzzles = List<Puzzle>(), rises = List<SkyTime>()
  for drawn in 0..satellite_count {
    invariant puzzles.size == drawn and are_from_rounds(puzzles, rises)

    (puzzle, rise) = round.random_round().into_puzzle_and_answer()
    puzzles.push(puzzle)
    rises.push(rise)
  }

  Contest { closes_at, puzzles, rises }
}

spec fn are_from_rounds(puzzles: [Puzzle], rises: [SkyTime]) -> Bool {
  puzzles.size == rises.size and every i in 0..puzzles.size {
    any Round.into_puzzle_and_answer() returned pair { pair.0 == puzzles[i] and pair.1 == rises[i] }
  }
}
