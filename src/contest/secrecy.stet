// Proves that neither a puzzle nor a best total gives away the open contest's answers.
part of contest

// The open contest's answers, and the totals that come from them, make no difference to which
// satellite a player is shown.
pub proof fn satellite_lookup_ignores_the_answers(
  one: Contests,
  other: Contests,
  login: Login,
  picked: SatelliteNumber?,
) {
  claim if one.open is some(a)
      and other.open is some(b)
      and a.closes_at == b.closes_at
      and a.puzzles == b.puzzles
      and one.guesses(login.name, a.closes_at) == other.guesses(login.name, b.closes_at) {
    one.look_up_satellite(login, picked) == other.look_up_satellite(login, picked)
  }
}

// Nothing in the open contest makes a difference to a best total, not even having a guess in it.
pub proof fn best_total_ignores_the_open_contest(one: Contests, other: Contests, name: Name) {
  require one.open is some(open) and other.open?.closes_at == open.closes_at and every at: Moment {
    at == open.closes_at or one.entries.row((name, at)) == other.entries.row((name, at))
  }

  claim one.best_total(name) == other.best_total(name)
}
