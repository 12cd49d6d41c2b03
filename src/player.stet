// A player's name and best rounds.
import server/store

pub const max_name_size = 20

// Names are shown to other players, so they can't hold anything that a terminal would act on.
pub type Name = Text where is_name(it)

fn is_name(text: Str) -> Bool {
  1 <= text.size <= max_name_size and text.bytes.all(c => c is 'a'..='z' | '0'..='9' | '-' | '_')
}

pub data PlayedRound { minutes_off: Size, at: Moment }

pub type Player { pub readonly best: List<PlayedRound> = [] }

pub Player is store.Row
