// The answers and standings of the last contest that had a guess.
part of contest

// `verdicts` has an item for each satellite if the asker took part, and is otherwise empty.
pub data Results { contest: Closed, leaders: Leaders, verdicts: List<Verdict?> }

// Returns none until a contest that had a guess has closed.
pub fn Contests.results(self, asker: Name?) -> Results? {
  // The rises are the closed contest's, and so are the totals and the guesses.
  claim result?.contest == @closed
  claim if result is some(shown) {
    every row in shown.leaders.listed { @is_true_total(row, shown.contest) }
      and (if shown.leaders.own is some(row) {
        row.name == asker and @is_true_total(row, shown.contest)
      })
      and shown.verdicts == match asker {
        some(name) if @entries.row((name, shown.contest.at)) is some(entry) =>
          shown.contest.verdicts(entry.guesses)
        else => []
      }
  }

  contest = try @closed
  first_rows = @entries.all_by(it => it.rank).under(contest.at).limit(leaders_shown).to_list()
  listed = first_rows.map(((key, entry)) => @standing(key.0, contest.at, entry.total))
  if asker is some(name) and @entries.get((name, contest.at)) is some(entry) {
    leaders = Leaders(listed, @standing(name, contest.at, entry.total))
    return Results { contest, leaders, verdicts: contest.verdicts(entry.guesses) }
  }

  Results { contest, leaders: Leaders(listed, none), verdicts: [] }
}

spec fn Contests.is_true_total(self, row: Standing, contest: Closed) -> Bool {
  @entries.row((row.name, contest.at))?.total == row.total
}

// Equal totals share a place. The index counts the higher ones without visiting them.
fn Contests.standing(self, name: Name, closed_at: Moment, total: Int) -> Standing {
  higher = @entries.all_by(it => it.rank).under(closed_at).before((closed_at, -total)).count()
  Standing { place: higher + 1, name, total }
}

fn Closed.verdicts(self, guesses: Guesses) -> List<Verdict?> {
  claim result.size == satellite_count
  claim every i in 0..satellite_count {
    result[i]?.guess == guesses[i]
      and if result[i] is some(verdict) {
        verdict.rise == @rises[i]
          and verdict.minutes_off == scoring.minutes_off(verdict.guess, verdict.rise)
      }
  }

  List.filled_by(satellite_count, index => {
    guess = try guesses[index]
    rise = @rises[index]
    Verdict { guess, rise, minutes_off: scoring.minutes_off(guess, rise) }
  })
}
