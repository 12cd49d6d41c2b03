// The saved data: each player's best rounds, the registered names and the contests.
part state/store_rules

import server/saved_state
import server/store
import ./accounts { Accounts, Login }
import ./contest { Contests }
import ./key { Key }
import ./player { Name, PlayedRound, Player, rounds_kept }
import ./standings { Leaders, Standing, leaders_shown }

const max_players = 100_000

// The highest total comes first. In a tie, so does the player who reached it first.
data PlayerIndexes { rank: store.Index<(Int, Size, Moment)> }

PlayerIndexes is store.Indexes<Name, Player> {
  fn add_keys(edit self, _name: Name, holder: Player) {
    if holder.turn() is some(turn) { @rank.add((-holder.total_score(), turn.number, turn.at)) }
  }
}

pub type State {
  // A registered name has a row here even before it has rounds, which keeps its room in the table.
  players: store.Table<Name, Player, store.InMemory, PlayerIndexes> =
    store.Table(max_rows: max_players),
  last_turn: Size = 0,  // No player's turn is later than this.
  pub readonly accounts: Accounts = Accounts.new(),
  pub contests: Contests = Contests.new(),
}

pub State is store.Tables { last_turn as "last_number" }

pub const database = saved_state.Database<State>.new()

// What became of a finished round.
pub type Recorded =
  | added_name         // The name is new, so the round is its best.
  | kept(index: Size)  // The best of the rounds has index 0.
  | not_among_best
  | table_full

pub fn State.record(edit self, name: Name, played: PlayedRound) -> Recorded {
  // Each outcome is true, so a round is only turned away for the reason that it gives.
  claim match result {
    :added_name => old @players.row(name) is none
      and @players.row(name) is some(holder)
      and holder.best == [played]
    :kept(index) => old @players.row(name) is not none
      and @players.row(name) is some(holder)
      and holder.best.get(index) == played
    :not_among_best => @players.row(name) is some(holder)
      and holder.best.size == rounds_kept
      and holder.best.all(kept => kept.minutes_off <= played.minutes_off)
    :table_full => @players.row(name) is none and @players.size() >= max_players
  }

  // Nobody else's rounds change, and nor do this player's unless the round is kept.
  claim if result is :added_name | :kept(_) {
    @players.differs_only_at(old @players, name)
  } else {
    identical(self, old self)
  }

  is_new = not @players.has(name)
  if is_new and @players.size() >= max_players { return :table_full }

  var holder = @players.get(name) else Player.new()
  index = holder.record(played, @last_turn + 1) else return :not_among_best
  @last_turn += 1
  @players.put(name, holder)
  if is_new { :added_name } else { :kept(index) }
}

pub type Registration = registered(Login) | name_taken | table_full

pub fn State.register(edit self, name: Name, key: Key) -> Registration {
  // A registration is only turned away for the reason that it gives, and then changes nothing.
  claim match result {
    :registered(login) => Accounts.register(_, name, key) returned some(_) and login.name == name
    :name_taken => Accounts.register(_, name, key) returned none and identical(self, old self)
    :table_full =>
      @players.row(name) is none and @players.size() >= max_players and identical(self, old self)
  }

  is_new = not @players.has(name)
  if is_new and @players.size() >= max_players { return :table_full }

  login = @accounts.register(name, key) else return :name_taken
  if is_new { @players.insert(name, Player.new()) }
  :registered(login)
}

pub spec fn State.has_same_players_except(self, earlier: State, name: Name) -> Bool {
  every other: Name {
    if other != name { identical(@players.row(other), earlier.players.row(other)) }
  }
}

// Everyone has the same best rounds, and the same turn among equals.
pub spec fn State.has_same_rounds(self, earlier: State) -> Bool {
  every name: Name {
    identical(@players.row(name), earlier.players.row(name))
      or (earlier.players.row(name) is none
        and @players.row(name) is some(holder)
        and holder.best.is_empty()
        and holder.turn() is none)
  }
}

pub fn State.has_player(self, name: Name) -> Bool { @players.has(name) }

pub fn State.best_rounds(self, name: Name) -> List<PlayedRound> { @players.get(name)?.best else [] }

pub fn State.leaders(self, asker: Name?) -> Leaders {
  first_rows = @players.all_by(it => it.rank).limit(leaders_shown).to_list()
  listed = first_rows.map(((name, holder)) => @standing(name, holder))
  if asker is some(name) and @players.get(name) is some(holder) and not holder.best.is_empty() {
    return Leaders(listed, @standing(name, holder))
  }

  Leaders(listed, none)
}

// Equal totals share a place. The index counts the higher ones without visiting them.
fn State.standing(self, name: Name, holder: Player) -> Standing {
  total = holder.total_score()
  higher = @players.all_by(it => it.rank).before(-total).count()
  Standing { place: higher + 1, name, total }
}
