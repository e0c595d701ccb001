// Answers for a few window lengths straight from a log, which is much quicker than an index.
//
// For a limit, as in busiest.stet, only windows that begin with a run are tried, and one that hangs
// off the end of the log counts the part that's inside.
part proofs/windows

import masks
import ./coverage { Coverage, lane_minutes, lowest_of_16, lowest_of_32 }
import ./extremes { Extremes }
import ./limits { Limit }
import ./minutes { Minutes }
import ./sliding {
  at_most, best_start, count_grows, count_in, count_in_part, fewest_in, fewest_up_to, is_met_before,
  most_in, most_up_to, only_runs_matter, runs_meet, starts_run,
}
import ./timeline { Place, Timeline, marks_of_span }

// This many lanes of starts are bounded at once.
const lanes = 32
const step_minutes = lanes * lane_minutes

// A log is searched in parts of about this many minutes, so that only one's bits are in memory.
const usual_part = 1 << 19

pub data Excess { start: Minutes, length: Minutes }

// The most open minutes in a limit's window, and the first of the shortest windows that exceed it.
pub data Worst { most: Minutes = 0, excess: Excess? = none }

// Whether this window is in the log, has too many open minutes, and is the first such of its
// length.
pub spec fn is_first_excess(marks: [Bool], start: Int, length: Int, allowed: Int) -> Bool {
  0 <= start
    and 0 < length
    and start + length <= marks.size
    and count_in(marks, start, length) > allowed
    and is_met_before(marks, start, length, allowed)
}

// The longest length that isn't known to exceed the limit.
pub spec fn Worst.longest_met(self, limit: Limit) -> Int {
  if @excess is some(excess) { excess.length - 1 } else { limit.window }
}

pub spec fn Worst.is_right(self, marks: [Bool], limit: Limit) -> Bool {
  @most == most_in(marks, limit.window)
    and most_in(marks, @longest_met(limit)) <= limit.allowed
    and if @excess is some(excess) {
      excess.length <= limit.window
        and is_first_excess(marks, excess.start, excess.length, limit.allowed)
    }
}

pub fn worst(hood: Timeline, given: [Limit], part_minutes: Minutes = usual_part) -> List<Worst> {
  require part_minutes > 0
  claim result.size == given.size
  claim every i in 0..given.size { result[i].is_right(hood.marks(), given[i]) }

  // The parts overlap, so that every window lies within one.
  overlap = given.map(limit => limit.window).max() else 0
  step = max(part_minutes, 2 * overlap)
  var found = List.filled(given.size, Worst {}), place = Place {}
  var start: Size = 0
  proof nothing_is_known(found, hood.marks(), given)
  while start < hood.minutes {
    invariant every i in 0..given.size { found[i].is_right_before(hood.marks(), given[i], start) }

    hood.seek(edit place, start)
    part = Coverage.new(hood.part(place, start + step + overlap))
    for i, limit in given {
      invariant every k in 0..given.size {
        found[k].is_right_before(hood.marks(), given[k], if k < i { start + step } else { start })
      }

      spec before = found[i]
      found[i].raise_most(part, limit.window)
      found[i].shorten_excess(part, place.minute, limit)
      proof one_more_part(
        before,
        found[i],
        hood.marks(),
        limit,
        place.minute,
        place.minute + part.minutes,
        start,
        start + step,
      )
    }

    start += step
  }

  prove every i in 0..given.size { found[i].is_right(hood.marks(), given[i]) } by {
    all_parts_are_done(found[i], hood.marks(), given[i], start)
  }

  found
}

fn Worst.raise_most(edit self, part: Coverage, length: Minutes) {
  claim @most == max(old @most, most_in(part.marks, length)) and @excess == old @excess

  var from: Size = 0
  while first_excess(part, from, length, @most) is some(start) {
    invariant old @most <= @most <= max(old @most, most_in(part.marks, length))
    invariant runs_meet(part.marks, 0, from, length, @most)

    proof at_most(part.marks, start, length)
    @most = part.in_window(start, length)
    from = start + 1
  }

  proof only_runs_matter(part.marks, length, @most)
}

fn Worst.shorten_excess(edit self, part: Coverage, origin: Minutes, limit: Limit) {
  claim @most == old @most and is_shortened(old self, self, part.marks, origin, limit)

  var length = @excess.map(best => best.length - 1) else limit.window, from: Size = 0
  while first_excess(part, from, length, limit.allowed) is some(start) {
    invariant length == @longest_met(limit) and length <= (old self).longest_met(limit)
    invariant runs_meet(part.marks, 0, from, length, limit.allowed)
    invariant @excess == old @excess
      or (@excess is some(best)
        and best.length <= (old self).longest_met(limit)
        and is_first_run_to_exceed(part.marks, best.start - origin, best.length, limit.allowed))

    var passing = limit.allowed, failing = length
    while failing - passing > 1 {
      invariant count_in(part.marks, start, passing)
        <= limit.allowed
        < count_in(part.marks, start, failing)

      middle = (passing + failing) / 2
      if part.in_window(start, middle) > limit.allowed {
        failing = middle
      } else {
        passing = middle
      }
    }

    proof shorter_runs_meet(part.marks, start, length, failing, limit.allowed)
    proof sliding.count_next(part.marks, start + passing)
    @excess = Excess { start: origin + start, length: failing }
    length = passing
    from = start + 1
  }

  proof only_runs_matter(part.marks, length, limit.allowed)
  proof if @excess != old @excess and @excess is some(best) {
    first_run_is_first(part.marks, best.start - origin, best.length, limit.allowed)
  }
}

// Returns the first start of a run, from `from` on, whose window covers more than `allowed`
// minutes.
simd fn first_excess(log: Coverage, from: Size, length: Minutes, allowed: Minutes) -> Minutes? {
  claim if result is some(start) {
    start >= from and count_in(log.marks, start, length) > allowed
  }

  claim runs_meet(log.marks, from, result else log.minutes, length, allowed)

  if length <= allowed { return none }

  // A window lies within this many lanes, from the one that it starts in.
  reach = (length + lane_minutes - 1).ceil_div(lane_minutes)
  last_lane = log.minutes.ceil_div(lane_minutes)
  for first in from / lane_minutes..last_lane by lanes {
    invariant runs_meet(log.marks, from, first * lane_minutes, length, allowed)

    end = min(first + reach, last_lane)
    spare = allowed - (log.before_lane(end) - log.before_lane(first))
    proof lanes_bound_windows(log.marks, first, end, length)
    if spare >= step_minutes { continue }

    // No lane's bound is as much as a step from the first one's, so their low bits compare them.
    (starts, ends) = (log.low_counts[first..first + lanes], log.low_counts[end..end + lanes])
    (at_first, enough) = (ends[0] -% starts[0], i16(max(spare, -step_minutes)))
    var suspects = masks.bitmask_x32(k => i16.wrap(ends[k] -% starts[k] -% at_first) > enough)
    prove every k in 0..lanes {
      has_bit(suspects, k) or lane_bound(log.marks, first, end, k) <= allowed
    } by {
      low_bits_compare(log.marks, first, end, k, starts[0], ends[0], starts[k], ends[k])
    }

    while suspects != 0 {
      invariant every minute in max(from, first * lane_minutes)..(first + lanes) * lane_minutes {
        has_bit(suspects, minute / lane_minutes - first)
          or not starts_run(log.marks, minute)
          or count_in(log.marks, minute, length) <= allowed
      }

      proof lowest_of_32(suspects)
      lane = first + suspects.trailing_zeros()
      var rest = log.starts_in_lane(lane)
      while rest != 0 {
        invariant every minute in max(from, lane * lane_minutes)..(lane + 1) * lane_minutes {
          has_bit(rest, minute - lane * lane_minutes)
            or not starts_run(log.marks, minute)
            or count_in(log.marks, minute, length) <= allowed
        }

        proof lowest_of_16(rest)
        start = lane * lane_minutes + rest.trailing_zeros()
        if start >= from and log.in_window(start, length) > allowed { return start }
        rest &= rest - 1
      }

      suspects &= suspects - 1
    }
  }

  none
}

// The window stops only where one of its ends comes to a new span. Tally.extremes does the same,
// but a log's tally would take eight times the memory of its spans.
pub fn extremes(hood: Timeline, length: Minutes) -> Extremes {
  require length <= hood.minutes
  claim result.most == most_in(hood.marks(), length)
  claim result.fewest == fewest_in(hood.marks(), length)

  // The next minutes to leave and enter the window are in these spans.
  var back = Place {}, front = Place {}
  var start = 0, count = hood.seek(edit front, length)
  var found = Extremes { most: count, fewest: count }
  while start + length < hood.minutes {
    invariant 0 <= start <= hood.minutes - length
    invariant hood.is_place_of(back, start) and hood.is_place_of(front, start + length)
    invariant count == count_in(hood.marks(), start, length)
    invariant found.most == most_up_to(hood.marks(), length, start)
    invariant found.fewest == fewest_up_to(hood.marks(), length, start)

    (leaving, entering) = (hood.spans[back.span], hood.spans[front.span])
    (next_back, next_front) = (back.past(leaving), front.past(entering))
    stop = min(next_back.minute, next_front.minute - length)
    (loses, gains) = (leaving.state() is :open, entering.state() is :open)
    proof marks_of_span(hood.spans, back.span)
    proof marks_of_span(hood.spans, front.span)
    proof sliding.slide_through_runs(hood.marks(), start, stop, length, loses, gains)
    count += (stop - start) * (Int(gains) - Int(loses))
    found = Extremes { most: max(found.most, count), fewest: min(found.fewest, count) }
    if next_back.minute == stop { back = next_back }
    if next_front.minute - length == stop { front = next_front }
    start = stop
  }

  found
}
