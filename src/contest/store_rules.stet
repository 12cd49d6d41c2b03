// The contests' share of `State.rules`. Each compares them with how they were before a change.
part of contest

// Returns whether the open contest is as it was, unless its time has come and a later one has
// opened. Its answers only go into the results then, and always do if it had a guess.
pub fn Contests.has_kept_schedule(self, earlier: Contests, now: Moment) -> Bool {
  if @open == earlier.open {
    return @closed == earlier.closed and @guess_count >= earlier.guess_count
  }

  next = @open else return false
  ended = earlier.open else return @closed == earlier.closed
  has_right_results = if earlier.guess_count > 0 {
    @closed is some(closed) and closed.at == ended.closes_at and closed.rises == ended.rises
  } else {
    @closed == earlier.closed
  }

  ended.closes_at <= now < next.closes_at and has_right_results
}

// Returns whether every saved guess is as it was, apart from those that are older than the results.
pub inline fn Contests.has_kept_guesses(self, earlier: Contests) -> Bool {
  @entries.all_changes(earlier.entries, (key, was, is_now) => match (was, is_now) {
    (none, _) => true
    (some(_), none) => @closed is some(closed) and key.1 < closed.at
    (some(first), some(later)) => every i in 0..satellite_count {
      first.guesses[i] is none or later.guesses[i] == first.guesses[i]
    }
  })
}

// Returns whether each entry that was added or edited is for the open contest, in time, scored
// against that contest's rises, and the latest in turn.
pub inline fn Contests.has_fair_entries(self, earlier: Contests, now: Moment) -> Bool {
  @entries.all_changes(earlier.entries, (key, _, is_now) => match (is_now, @open) {
    (none, _) => true
    (some(_), none) => false
    (some(entry), some(contest)) => key.1 == contest.closes_at
      and now < contest.closes_at
      and entry.total == total_score(entry.guesses, contest.rises)
      and earlier.guess_count < entry.turn <= @guess_count
  })
}

// Returns whether each entry that held a player's best total is still here.
pub inline fn Contests.has_kept_best_entries(self, earlier: Contests) -> Bool {
  @entries.all_changes(earlier.entries, (key, _, is_now) => {
    is_now is not none or earlier.best_total(key.0)?.closed_at != key.1
  })
}

// Each player still has the total that was their best, and has gained none in an earlier contest.
pub spec fn Contests.has_kept_best_totals(self, earlier: Contests) -> Bool {
  every name: Name {
    every was: ContestTotal {
      if earlier.is_best_total(name, was) {
        @closed_total(name, was.closed_at) == was.total and every at: Moment {
          if at < was.closed_at and @closed_total(name, at) is some(total) { total < was.total }
        }
      }
    }
  }
}

// So a best total never falls, and only a higher one replaces it.
pub proof fn best_total_only_rises(earlier: Contests, later: Contests, name: Name) {
  require later.has_kept_best_totals(earlier)

  claim if earlier.best_total(name) is some(was) {
    later.best_total(name) is some(best) and (best == was or best.total > was.total)
  }
}
