// A player's name and best rounds.
must not panic

import server/store
import ./scoring

pub const max_name_size = 20
pub const rounds_kept = 5

// Names are shown to other players, so they can't hold anything that a terminal would act on.
pub type Name = Text where is_name(it)

fn is_name(text: Str) -> Bool {
  1 <= text.size <= max_name_size and text.bytes.all(c => c is 'a'..='z' | '0'..='9' | '-' | '_')
}

pub data PlayedRound { minutes_off: Size, at: Moment }

// A player is given a turn when they reach a new total, and equal totals are listed by turn. Turns
// are numbered from 1, since rounds can share a time and a clock can be set back.
pub data Turn { number: Size, at: Moment }

pub type Player { pub readonly best: List<PlayedRound> = [], saved_turn: Turn? = none }
  claim @best.size <= rounds_kept
  claim every i in 1..@best.size { @best[i - 1].minutes_off <= @best[i].minutes_off }

pub Player is store.Row { saved_turn as "saved_arrival" }

pub fn Player.new() -> Player { Player {} }

// Returns the index that a round would take among the best, or none if it isn't good enough. In a
// tie, the earlier round stays ahead.
pub fn Player.index_for(self, minutes_off: Size) -> Size? {
  claim (result is none)
    == (@best.size == rounds_kept and @best.all(kept => kept.minutes_off <= minutes_off))

  index = @best.find_where(kept => kept.minutes_off > minutes_off) else @best.size
  if index < rounds_kept { index } else { none }
}

// Keeps a round if it's among the best, and returns its index there. If it brings the player to a
// new total, they're given the next turn.
pub fn Player.record(edit self, played: PlayedRound, next_turn: Size) -> Size? {
  claim result == (old self).index_for(played.minutes_off)
  claim match result {
    some(index) =>
      @best == ((old @best)[..index] + [played] + (old @best)[index..]).first_items(rounds_kept)
    none => @best == old @best
  }

  // The best rounds never get worse, and a round only makes way for a better one.
  claim @is_at_least_as_good_as(old self)
  claim @has_kept_or_beaten(old self)
  claim every kept in old @best { @best.has(kept) or played.minutes_off < kept.minutes_off }

  // No round moves the player down the leaders' table.
  claim @has_risen_or_stayed(old self)

  index = try @index_for(played.minutes_off)
  earlier_total = @total_score()
  earlier_turn = @turn()
  @best.insert(index, played)
  @best.truncate(rounds_kept)
  proof better_rounds_never_total_less(@best, old @best)

  has_new_total = earlier_turn is none or @total_score() != earlier_total
  @saved_turn = if has_new_total { Turn { number: next_turn, at: played.at } } else { earlier_turn }
  index
}

pub fn Player.total_score(self) -> Int { @best.sum(played => scoring.score(played.minutes_off)) }

// Returns none if the player has no rounds. Those who were saved before turns were numbered come
// first, in the order in which their best rounds last changed.
pub fn Player.turn(self) -> Turn? {
  @saved_turn else Turn { number: 0, at: try @best.map(played => played.at).max() }
}

pub fn Player.is_at_least_as_good_as(self, other: Player) -> Bool {
  @best.size >= other.best.size
    and every i in 0..other.best.size { @best[i].minutes_off <= other.best[i].minutes_off }
}

proof fn better_rounds_never_total_less(later: [PlayedRound], earlier: [PlayedRound]) {
  require later.size >= earlier.size
  require every i in 0..earlier.size { later[i].minutes_off <= earlier[i].minutes_off }

  claim later.sum(played => scoring.score(played.minutes_off))
    >= earlier.sum(played => scoring.score(played.minutes_off))

  if earlier.is_empty() { return }

  // The first round scores at least as much, and so do the rest together.
  scoring.score_never_rises_with_the_error(later[0].minutes_off, earlier[0].minutes_off)
  better_rounds_never_total_less(later[1..], earlier[1..])
}

// Returns whether the total has risen, or else it and the player's turn among equals are unchanged.
pub fn Player.has_risen_or_stayed(self, earlier: Player) -> Bool {
  earlier.best.is_empty()
    or @total_score() > earlier.total_score()
    or (@total_score() == earlier.total_score() and @turn() == earlier.turn())
}

// Returns whether each of the earlier best rounds is still here, unless more rounds beat it now
// and there's no room left for it.
pub fn Player.has_kept_or_beaten(self, earlier: Player) -> Bool {
  earlier.best.all(kept => {
    is_beaten = @best.size == rounds_kept
      and @best.all(other => other.minutes_off <= kept.minutes_off)
      and @count_better_than(kept) > earlier.count_better_than(kept)
    @best.has(kept) or is_beaten
  })
}

fn Player.count_better_than(self, played: PlayedRound) -> Size {
  @best.count(other => other.minutes_off < played.minutes_off)
}
