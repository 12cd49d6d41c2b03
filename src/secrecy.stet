// Proves that a round gives away nothing about its satellite but the times that it's meant to.
// Each lemma compares two satellites, whose elements may differ in any way.
part of round

import ./replies

// Before the guess, only the sightings make a difference to what the player reads. So the answer
// makes none, and nor do the elements.
pub proof fn puzzle_shows_only_the_sightings(one: Satellite, other: Satellite, cutoff: Cutoff) {
  claim if round_for(one, cutoff) returns a and round_for(other, cutoff) returns b {
    if a.puzzle.sightings == b.puzzle.sightings {
      replies.puzzle(a.puzzle) == replies.puzzle(b.puzzle)
    }
  }
}

// The satellite is dropped once its round is made, so this leaves no later reply or log line
// anything else to show.
pub proof fn round_keeps_only_the_sightings_and_the_answer(
  one: Satellite,
  other: Satellite,
  cutoff: Cutoff,
) {
  claim if round_for(one, cutoff) returns a and round_for(other, cutoff) returns b {
    if a.puzzle.sightings == b.puzzle.sightings and a.next_rise == b.next_rise { identical(a, b) }
  }
}
