// Answers for one window length straight from a log, which is much quicker than an index.
//
// As in busiest.stet, only windows that begin with a run are tried, and one that hangs off the end
// of the log counts the part that's inside.
import masks
import ./coverage { Coverage, lane_minutes }
import ./minutes { Minutes }

// This many lanes of starts are bounded at once.
const lanes = 32
const step_minutes = lanes * lane_minutes

pub data Excess { start: Minutes, length: Minutes }

// Returns the most covered minutes in any window of this length.
pub fn most(log: Coverage, length: Minutes) -> Minutes {
  var best: Minutes = 0, from: Size = 0
  while first_excess(log, from, length, best) is some(start) {
    best = log.in_window(start, length)
    from = start + 1
  }

  best
}

// Returns the first of the shortest windows that cover more than `allowed` minutes, unless they're
// longer than `longest`.
pub fn shortest_excess(log: Coverage, allowed: Minutes, longest: Minutes) -> Excess? {
  var found: Excess? = none, length = longest, from: Size = 0
  while first_excess(log, from, length, allowed) is some(start) {
    var passing = allowed, failing = length
    while failing - passing > 1 {
      middle = (passing + failing) / 2
      if log.in_window(start, middle) > allowed { failing = middle } else { passing = middle }
    }

    found = Excess { start, length: failing }
    length = passing
    from = start + 1
  }

  found
}

// Returns the first start of a run, from `from` on, whose window covers more than `allowed`
// minutes.
simd fn first_excess(log: Coverage, from: Size, length: Minutes, allowed: Minutes) -> Minutes? {
  if length <= allowed { return none }

  // A window lies within this many lanes, from the one that it starts in.
  reach = (length + lane_minutes - 1).ceil_div(lane_minutes)
  last_lane = log.minutes.ceil_div(lane_minutes)
  for first in from / lane_minutes..last_lane by lanes {
    end = min(first + reach, last_lane)
    spare = allowed - (log.before_lane(end) - log.before_lane(first))
    if spare >= step_minutes { continue }

    // No lane's bound is as much as a step from the first one's, so their low bits compare them.
    (starts, ends) = (log.low_counts[first..first + lanes], log.low_counts[end..end + lanes])
    (at_first, enough) = (ends[0] -% starts[0], i16(max(spare, -step_minutes)))
    var suspects = masks.bitmask_x32(k => i16.wrap(ends[k] -% starts[k] -% at_first) > enough)
    while suspects != 0 {
      lane = first + suspects.trailing_zeros()
      var rest = log.starts_in_lane(lane)
      while rest != 0 {
        start = lane * lane_minutes + rest.trailing_zeros()
        if start >= from and log.in_window(start, length) > allowed { return start }
        rest &= rest - 1
      }

      suspects &= suspects - 1
    }
  }

  none
}
