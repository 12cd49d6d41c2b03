// How many names an address may add. The table never drops a player, so without a limit one client
// could fill it in minutes.
//
// A name only counts once it's saved. Until then it has a hold on the allowance, so that rounds
// which end at once can't go over the limit.
must not panic

import server/rate

const new_names = rate.Rate { name: "new names", n: 500, per: 24h }

// Dropping a hold gives it back.
pub unique type Hold { id: Int, source: u64 } cleanup Holds.release(id)

// Returns none if the address has no names left for today.
pub fn hold_name(source: u64) -> Hold? {
  id = try Holds.reserve(source, rate.remaining(new_names, "{source}").n)
  Hold { id, source }
}

// The hold has kept room for this, so it isn't refused.
pub fn Hold.spend(take self) { _ = rate.spend(new_names, "{@source}", 1) }

shared port Holds = UnspentHolds { reserve, release }

default Holds = UnspentHolds {}

type UnspentHolds { sources: Map<Int, u64> = Map(), last_id: Int = 0 }

fn UnspentHolds.reserve(edit self, source: u64, names_left: Int) -> Int? {
  if @sources.count((_, holder) => holder == source) >= names_left { return none }

  @last_id = @last_id +% 1
  @sources[@last_id] = source
  @last_id
}

fn UnspentHolds.release(edit self, id: Int) { _ = @sources.swap_remove(id) }
