// Removes the entries that nobody can be shown any more.
part of contest

// Removes those that are older than the results, apart from the player's best. Doing this at each
// guess leaves a player three entries at most, and spares a long pause at closing.
fn Contests.forget_old_entries(edit self, name: Name) {
  claim @has_only_forgotten(old self, name, (old self).best_total(name))

  latest = @closed?.at else return
  best = @best_total(name)
  for key in @entries.keys_in(:between(name, (name, latest))) {
    invariant @has_only_forgotten(old self, name, best)

    if key.1 != best?.closed_at { @entries.remove(key) }
  }
}

spec fn Contests.has_only_forgotten(
  self,
  earlier: Contests,
  name: Name,
  best: ContestTotal?,
) -> Bool {
  identical(self, Contests { ..earlier, entries: @entries }) and every key: (Name, Moment) {
    is_old = key.0 == name and @closed is some(closed) and key.1 < closed.at
    identical(@entries.row(key), earlier.entries.row(key))
      or (@entries.row(key) is none and is_old and key.1 != best?.closed_at)
  }
}
