// The answer to a query for one length, of a hood or of a fan.
import ./sliding { total_in }

// The highest and lowest totals of any window: a hood's open minutes, or the counts in a tally.
pub data Extremes { most: Int, fewest: Int }

// Whether these are the extremes of the windows that start from minute 0 through `last`.
pub spec fn Extremes.is_of(self, counts: [Int], length: Int, last: Int) -> Bool {
  (every start in 0..=last { @fewest <= total_in(counts, start, length) <= @most })
    and (any start in 0..=last { total_in(counts, start, length) == @most })
    and (any start in 0..=last { total_in(counts, start, length) == @fewest })
}
