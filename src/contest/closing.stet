// When the open contest closes, and the next takes its place.
part of contest

pub const minutes_per_day = 1_440

// How often contests close, counting from midnight UTC.
pub type ContestMinutes = Int
  where it > 0 and minutes_per_day % it == 0, "has to be a positive divisor of 1,440"

fn next_closing_time(now: Moment, minutes: ContestMinutes) -> Moment {
  claim now < result and result.seconds() - now.seconds() <= 60 * minutes
  claim result.micros() % (60_000_000 * minutes) == 0

  length = 60 * minutes
  Moment.from_seconds((now.seconds().floor_div(length) + 1) * length)
}

// Returns whether it's time for the next contest.
pub fn Contests.is_due(self, now: Moment) -> Bool {
  if @open is some(contest) { now >= contest.closes_at } else { true }
}

// Returns whether this player has a guess in a contest that's due to close.
pub fn Contests.is_due_for(self, name: Name, now: Moment) -> Bool {
  @is_due(now) and @open is some(contest) and @entries.has((name, contest.closes_at))
}

// Closes the open contest if it's due, and opens the next.
pub fn Contests.keep_schedule(edit self, now: Moment, minutes: ContestMinutes) {
  claim if old @open is some(contest) and now < contest.closes_at {
    identical(self, old self)
  } else {
    any random_contest() returned drawn {
      @open == drawn and drawn.closes_at == next_closing_time(now, minutes)
    }
  }

  if not @is_due(now) { return }

  if @open is some(contest) and @guess_count > 0 {
    @closed = Closed { at: contest.closes_at, rises: contest.rises }
  }

  @open = random_contest(next_closing_time(now, minutes))
  @guess_count = 0
}
