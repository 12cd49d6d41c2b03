// Which of a contest's satellites is meant. This isn't in contest.stet because the parser needs it.
// The parser is proved never to panic, along with all that it imports, so it can't import a module
// that uses the store.
pub const satellite_count = 5

pub type SatelliteNumber = Int where 1 <= it <= satellite_count
