// All times and lengths are in whole minutes.

// A timestamp's year has four digits, so no log is longer than this, whatever its time zones.
pub const max_minutes = 10_001 * 366 * 24 * 60

pub type Minutes = Int where 0 <= it <= max_minutes
