// A player's highest total in any closed contest.
part of contest

// What a player scored in a contest that has closed.
pub data ContestTotal { total: Int, closed_at: Moment }

// Returns none unless the player has a guess in a closed contest. The open one is left out, since
// its total would hint at its answers. Between equal totals, the earlier contest stays.
pub fn Contests.best_total(self, name: Name) -> ContestTotal? {
  claim @is_best_total(name, result)

  contest = try @open
  closed_entries = @entries.all().under(name).before((name, contest.closes_at)).to_list()
  (key, entry) = try closed_entries.max_by(row => row.1.total)
  ContestTotal { total: entry.total, closed_at: key.1 }
}

// Returns none if the player has no entry at that time, or its contest is still open.
spec fn Contests.closed_total(self, name: Name, at: Moment) -> Int? {
  if @open is some(open) and at < open.closes_at { @entries.row((name, at))?.total } else { none }
}

// It's the player's own total in the closed contest that it names, and each of their others is
// lower, or equal and later.
spec fn Contests.is_best_total(self, name: Name, found: ContestTotal?) -> Bool {
  match found {
    none => every at: Moment { @closed_total(name, at) is none }
    some(best) => @closed_total(name, best.closed_at) == best.total and every at: Moment {
      if @closed_total(name, at) is some(total) {
        total < best.total or (total == best.total and best.closed_at <= at)
      }
    }
  }
}
