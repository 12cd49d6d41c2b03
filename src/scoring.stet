// How far off a guess is, and what it scores.
must not panic

import ./clock { SkyTime }

pub const max_score = 1_000
const minutes_off_for_half_score = 10

pub type Score = Int where 0 <= it <= max_score

pub fn minutes_off(guess: SkyTime, rise: SkyTime) -> Size {
  // The error is the nearest whole minute, and exactly half a minute counts as the larger one.
  claim 60 * result - 30 <= max(guess - rise, rise - guess) < 60 * result + 30

  ((guess - rise).abs() + 30) / 60
}

pub proof fn early_and_late_cost_the_same(early: SkyTime, rise: SkyTime, late: SkyTime) {
  require rise - early == late - rise

  claim minutes_off(early, rise) == minutes_off(late, rise)
}

// The score falls steeply at first, so that each minute matters to a good guess. Its long tail
// still tells a guess that missed by one lap from a wild one.
pub fn score(minutes_off: Size) -> Score {
  claim (result == max_score) == (minutes_off == 0)

  max_score * minutes_off_for_half_score / (minutes_off_for_half_score + minutes_off)
}

pub proof fn score_never_rises_with_the_error(smaller: Size, larger: Size) {
  require smaller <= larger

  claim score(larger) <= score(smaller)
}

pub proof fn closer_guess_never_loses(closer: SkyTime, farther: SkyTime, rise: SkyTime) {
  require (closer - rise).abs() <= (farther - rise).abs()

  claim score(minutes_off(closer, rise)) >= score(minutes_off(farther, rise))
}
