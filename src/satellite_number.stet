// Which of a contest's satellites is meant.
pub const satellite_count = 5

pub type SatelliteNumber = Int where 1 <= it <= satellite_count
