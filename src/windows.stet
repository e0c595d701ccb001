// Answers for a few window lengths straight from a log, which is much quicker than an index.
//
// As in busiest.stet, only windows that begin with a run are tried, and one that hangs off the end
// of the log counts the part that's inside.
import masks
import ./coverage { Coverage, lane_minutes }
import ./limits { Limit }
import ./minutes { Minutes }
import ./timeline { Place, Timeline }

// This many lanes of starts are bounded at once.
const lanes = 32
const step_minutes = lanes * lane_minutes

// A log is searched in parts of about this many minutes, so that only one's bits are in memory.
const usual_part = 1 << 19

pub data Excess { start: Minutes, length: Minutes }

// The most open minutes in a limit's window, and the first of the shortest windows that exceed it.
pub data Worst { most: Minutes = 0, excess: Excess? = none }

pub fn worst(hood: Timeline, given: [Limit], part_minutes: Minutes = usual_part) -> List<Worst> {
  require part_minutes > 0

  // The parts overlap, so that every window lies within one.
  overlap = given.map(limit => limit.window).max() else 0
  step = max(part_minutes, 2 * overlap)
  var found = List.filled(given.size, Worst {}), place = Place {}
  for start in 0..hood.minutes by step {
    hood.seek(edit place, start)
    part = Coverage.new(hood.part(place, start + step + overlap))
    for i, limit in given {
      found[i].raise_most(part, limit.window)
      found[i].shorten_excess(part, place.minute, limit)
    }
  }

  found
}

fn Worst.raise_most(edit self, part: Coverage, length: Minutes) {
  var from: Size = 0
  while first_excess(part, from, length, @most) is some(start) {
    @most = part.in_window(start, length)
    from = start + 1
  }
}

fn Worst.shorten_excess(edit self, part: Coverage, origin: Minutes, limit: Limit) {
  var length = @excess.map(best => best.length - 1) else limit.window, from: Size = 0
  while first_excess(part, from, length, limit.allowed) is some(start) {
    var passing = limit.allowed, failing = length
    while failing - passing > 1 {
      middle = (passing + failing) / 2
      if part.in_window(start, middle) > limit.allowed {
        failing = middle
      } else {
        passing = middle
      }
    }

    @excess = Excess { start: origin + start, length: failing }
    length = passing
    from = start + 1
  }
}

// Returns the first start of a run, from `from` on, whose window covers more than `allowed`
// minutes.
simd fn first_excess(log: Coverage, from: Size, length: Minutes, allowed: Minutes) -> Minutes? {
  if length <= allowed { return none }

  // A window lies within this many lanes, from the one that it starts in.
  reach = (length + lane_minutes - 1).ceil_div(lane_minutes)
  last_lane = log.minutes.ceil_div(lane_minutes)
  for first in from / lane_minutes..last_lane by lanes {
    end = min(first + reach, last_lane)
    spare = allowed - (log.before_lane(end) - log.before_lane(first))
    if spare >= step_minutes { continue }

    // No lane's bound is as much as a step from the first one's, so their low bits compare them.
    (starts, ends) = (log.low_counts[first..first + lanes], log.low_counts[end..end + lanes])
    (at_first, enough) = (ends[0] -% starts[0], i16(max(spare, -step_minutes)))
    var suspects = masks.bitmask_x32(k => i16.wrap(ends[k] -% starts[k] -% at_first) > enough)
    while suspects != 0 {
      lane = first + suspects.trailing_zeros()
      var rest = log.starts_in_lane(lane)
      while rest != 0 {
        start = lane * lane_minutes + rest.trailing_zeros()
        if start >= from and log.in_window(start, length) > allowed { return start }
        rest &= rest - 1
      }

      suspects &= suspects - 1
    }
  }

  none
}
