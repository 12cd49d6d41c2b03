// What's saved of the contests. The code is in parts, and not in modules of their own, so that the
// open contest's answers can stay private to this module.
part contest/closing
part contest/drawing
part contest/puzzles
part contest/entering
part contest/pruning
part contest/best_totals
part contest/results
part contest/store_rules
part contest/secrecy

import server/store
import ./accounts { Login }
import ./clock { SkyTime }
import ./player { Name }
import ./round { Puzzle, Round, Verdict }
import ./satellite_number { SatelliteNumber, satellite_count }
import ./scoring
import ./standings { Leaders, Standing, leaders_shown }

// Each contest closes later than the one before, so that time also tells them apart.
type Contest { closes_at: Moment, puzzles: List<Puzzle>, rises: List<SkyTime> }
  where puzzles.size == satellite_count, rises.size == satellite_count

pub Contest is store.Row

type Guesses = [SkyTime?; satellite_count]

// One player's part in one contest. `turn` is the number of their last guess among all of its
// guesses. The total is worked out as they guess, so that closing a contest takes no work.
data Entry { guesses: Guesses, total: Int, turn: Size }

// Within a contest, the highest total comes first, and then the earliest turn.
data EntryIndexes { rank: store.Index<(Moment, Int, Size)> }

EntryIndexes is store.Indexes<(Name, Moment), Entry> {
  fn add_keys(edit self, key: (Name, Moment), entry: Entry) {
    @rank.add((key.1, -entry.total, entry.turn))
  }
}

// All that's kept of a closed contest, apart from its entries.
pub data Closed { at: Moment, rises: List<SkyTime> } where rises.size == satellite_count

pub type Contests {
  open: Contest? = none,
  guess_count: Size = 0,   // in the open contest
  closed: Closed? = none,  // the latest that had a guess

  // These are keyed by player and closing time.
  entries: store.Table<(Name, Moment), Entry, store.InMemory, EntryIndexes> = store.Table(),
}

pub Contests is store.Tables

pub fn Contests.new() -> Contests { Contests {} }

fn Contests.guesses(self, name: Name, closes_at: Moment) -> Guesses {
  @entries.get((name, closes_at))?.guesses else [none; satellite_count]
}

spec fn Contests.saved_guess(self, login: Login, satellite: ContestPuzzle) -> SkyTime? {
  (try @entries.row((login.name, satellite.closes_at))).guesses[satellite.number - 1]
}
