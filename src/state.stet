// The saved data, which is the table of each player's best rounds.
import server/saved_state
import server/store
import ./player { Name, PlayedRound, Player }

const max_players = 100_000

pub type State { players: store.Table<Name, Player> = store.Table(max_rows: max_players) }

pub State is store.Tables

pub const database = saved_state.Database<State>.new()

pub State is saved_state.Stored {
  fn rules(_before: State, _after: State, edit _tx: saved_state.Tx) {}
}

pub fn State.best_rounds(self, name: Name) -> List<PlayedRound> { @players.get(name)?.best else [] }
