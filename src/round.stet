// One round: the puzzle that the player sees, and the answer that they don't.
part secrecy

must only panic explicitly

import server/store
import ./clock { SkyTime, TimeOfDay, seconds_per_day }
import ./orbit { Satellite }
import ./scoring

pub const sighting_count = 10

// Every satellite rises at least twice a day, so a week on each side of the cutoff is plenty.
const search_span = 7 * seconds_per_day
const latest_cutoff = 365 * seconds_per_day

pub type Cutoff = Int where search_span <= it <= latest_cutoff

pub type Puzzle { pub readonly sightings: List<SkyTime>, pub readonly cutoff: Cutoff }
  claim @sightings.size == sighting_count
  claim every i in 1..@sightings.size { @sightings[i - 1] < @sightings[i] }
  claim every sighting in @sightings { sighting < @cutoff }

pub Puzzle is store.Row

// A round can't be copied, and each way to learn its answer uses it up.
pub unique type Round { pub readonly puzzle: Puzzle, next_rise: SkyTime }
  claim 0 <= @next_rise - @puzzle.cutoff < seconds_per_day

pub data Verdict { guess: SkyTime, rise: SkyTime, minutes_off: Size }

// The sightings and the answer are all among these rises, and no rise between them is left out.
spec fn Round.is_honest_about(self, rises: [SkyTime]) -> Bool {
  rises.has(@next_rise)
    and every sighting in @puzzle.sightings { rises.has(sighting) }
    and every rise in rises {
      if @puzzle.sightings[0] <= rise < @next_rise { @puzzle.sightings.has(rise) }
    }
}

pub fn random_round() -> Round uses Random {
  // The round is about a satellite that was drawn just for it.
  claim any orbit.random_satellite() returned satellite {
    result.is_honest_about(rises_around(satellite, result.puzzle.cutoff))
  }

  // The cutoff is drawn without looking at the satellite, and neither is drawn again to suit the
  // other, so it's no hint about the next rise.
  claim random_cutoff.calls.size == 1 and orbit.random_satellite.calls.size == 1

  // Nothing is added to what round_for makes, which is what secrecy.stet is about.
  claim any random_cutoff() returned cutoff {
    any orbit.random_satellite() returned satellite {
      identical(result, round_for(satellite, cutoff))
    }
  }

  cutoff = random_cutoff()
  round_for(orbit.random_satellite(), cutoff)
}

fn random_cutoff() -> Cutoff {
  claim result % 60 == 0 and 8 <= result / seconds_per_day + 1 <= 365

  search_span + 60 * Random.below((latest_cutoff - search_span) / 60)
}

fn round_for(satellite: Satellite, cutoff: Cutoff) -> Round {
  claim result.puzzle.cutoff == cutoff and result.is_honest_about(rises_around(satellite, cutoff))

  rises = rises_around(satellite, cutoff)
  split_at_cutoff(rises, cutoff) else panic("no satellite goes a day without rising")
}

fn rises_around(satellite: Satellite, cutoff: Cutoff) -> List<SkyTime> {
  // The claims above call this too, so they wouldn't notice if it left a rise out.
  claim result == satellite.rises_between(cutoff - search_span, cutoff + search_span)

  satellite.rises_between(cutoff - search_span, cutoff + search_span)
}

// Returns none if there are too few rises before the cutoff, or none within a day after it.
fn split_at_cutoff(rises: [SkyTime], cutoff: Cutoff) -> Round? {
  proved require every i in 1..rises.size { rises[i - 1] < rises[i] }

  claim if result is some(round) {
    round.puzzle.cutoff == cutoff and round.is_honest_about(rises)
  }

  next = try rises.find_where(rise => rise >= cutoff)
  if next < sighting_count or rises[next] >= cutoff + seconds_per_day { return none }

  puzzle = Puzzle { sightings: copy rises[next - sighting_count..next], cutoff }
  Round { puzzle, next_rise: rises[next] }
}

// Goes by the cutoff alone, so it gives no hint of the answer.
pub fn Puzzle.could_rise_at(self, time: SkyTime) -> Bool {
  @cutoff <= time < @cutoff + seconds_per_day
}

// Returns when a clock next shows this time, counting from the cutoff.
pub fn Puzzle.next_time_at(self, time: TimeOfDay) -> SkyTime {
  claim result % seconds_per_day == time and @cutoff <= result < @cutoff + seconds_per_day

  @cutoff + (time - @cutoff).floor_mod(seconds_per_day)
}

// What a guess deserves. Only claims can ask this without using the round up.
pub spec fn Round.verdict_on(self, guess: SkyTime) -> Verdict {
  Verdict { guess, rise: @next_rise, minutes_off: scoring.minutes_off(guess, @next_rise) }
}

pub fn Round.judge(take self, guess: SkyTime) -> Verdict {
  claim result == (old self).verdict_on(guess)

  Verdict { guess, rise: @next_rise, minutes_off: scoring.minutes_off(guess, @next_rise) }
}

// This is for a contest, which saves the answer and judges many guesses against it.
pub fn Round.into_puzzle_and_answer(take self) -> (Puzzle, SkyTime) {
  claim result.0 == old @puzzle and result.1 == old @next_rise

  (@puzzle, @next_rise)
}
