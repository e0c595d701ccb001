// The time that the user wants a hood's answers for.
import ./minutes { Timestamp }

// It includes `from` and not `until`. An end that's left out is each hood's own.
pub data Period { from: Timestamp? = none, until: Timestamp? = none }

pub const whole_log = Period {}

// Counts the minutes from `start` up to `end` that are in the period.
pub inline fn Period.minutes_within(self, start: Int, end: Int) -> Int {
  max(min(end, @until?.time else end) - max(start, @from?.time else start), 0)
}
