// Answers `best`, `top` and `results`, none of which changes the session.
part of session

pub fn Session.best(self, asked_for: Name?) -> Text {
  // The reply comes from that name's saved rounds and closed contests alone, so it says nothing
  // about a pending round or the open contest.
  claim match asked_for else @name {
    some(name) => any State.best_rounds(_, looked_up) returned rounds {
      any Contests.best_total(_, entrant) returned total {
        looked_up == name and entrant == name and result == replies.best(name, rounds, total)
      }
    }
    none => result == replies.no_name
  }

  name = asked_for else @name else return replies.no_name
  schedule.hurry_for(name)
  saved = database.state()
  replies.best(name, saved.best_rounds(name), saved.contests.best_total(name))
}

pub fn Session.leaders(self) -> Text {
  // This reply comes from the table alone too, and it's asked for under the player's own name.
  claim any State.leaders(_, asker) returned shown {
    asker == @name and result == replies.leaders(shown)
  }

  replies.leaders(database.state().leaders(@name))
}

pub fn Session.results(self) -> Text {
  // The reply comes from the saved results alone.
  claim result == replies.contest_unavailable
    or any Contests.results(_, asker) returned found {
      asker == @name
        and result == if found is some(shown) { replies.results(shown) } else { replies.no_results }
    }

  schedule.catch_up(@contest_minutes) catch _ { return replies.contest_unavailable }

  replies.results(database.state().contests.results(@name) else return replies.no_results)
}
