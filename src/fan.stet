// Lines up the logs of hoods that share a fan, and answers for them together.
import ./extremes { Extremes }
import ./limits { Finding, Limit }
import ./logs { Fill, HoodLog, was_open }
import ./minutes { Minutes, Timestamp }
import ./tally { Tally, marks_above, ones_from }
import ./walks { Walk }

pub type Problem = mixed_zones | no_overlap | starts_late(Minutes) | ends_early(Minutes)

// The positions of a log that doesn't line up, and of the one that it's at odds with.
pub data Error { log: Size, other: Size, problem: Problem }

// All the hoods' minutes outside their own logs, which can be more than the calendar has.
pub data Outside { method: Fill, minutes: Size }

// `open` has the number of open hoods in each minute of the span, which begins at `start`.
pub data Fan { hoods: Size, start: Timestamp, open: Tally, outside: Outside? }

spec fn is_span(given: [HoodLog], overlap: Bool, start: Int, end: Int) -> Bool {
  (any log in given { log.start.time == start })
    and (any log in given { log.start.time + log.timeline.minutes == end })
    and every log in given {
      if overlap {
        log.start.time <= start and end <= log.start.time + log.timeline.minutes
      } else {
        start <= log.start.time and log.start.time + log.timeline.minutes <= end
      }
    }
}

spec fn open_at(given: [HoodLog], time: Int, fill: Fill?) -> Int {
  given.count(log => was_open(log, time, fill) == true)
}

spec fn can_line_up(given: [HoodLog], fill: Fill?, start: Int, end: Int) -> Bool {
  start < end and every log in given {
    log.start.has_zone == given[0].start.has_zone
      and every time in start..end { was_open(log, time, fill) is not none }
  }
}

// Whether a fan has these logs' span, counts each hood once a minute, and says how much it filled.
pub spec fn Fan.is_of(self, given: [HoodLog], fill: Fill?, overlap: Bool) -> Bool {
  unlogged = if overlap { 0 } else { given.sum(log => @open.minutes - log.timeline.minutes) }
  @hoods == given.size
    and is_span(given, overlap, @start.time, @start.time + @open.minutes)
    and (every log in given { log.start.has_zone == @start.has_zone })
    and (every minute in 0..@open.minutes {
      @open.counts()[minute] == open_at(given, @start.time + minute, fill)
    })
    and match @outside {
      some(outside) => fill == outside.method and outside.minutes == unlogged and unlogged > 0
      none => unlogged == 0
    }
}

pub proof fn order_does_not_matter(
  one: Fan,
  other: Fan,
  given: [HoodLog],
  reordered: [HoodLog],
  fill: Fill?,
  overlap: Bool,
) {
  require is_permutation(given, reordered)
  require one.is_of(given, fill, overlap), other.is_of(reordered, fill, overlap)
  claim one.hoods == other.hoods and one.start == other.start and one.outside == other.outside
  claim one.open.counts() == other.open.counts()
}

pub fn Fan.of(given: [HoodLog], fill: Fill?, overlap: Bool) -> Fan {
  require given.size > 0
  claim if succeeds { result.is_of(given, fill, overlap) }
  claim every start: Int {
    every end: Int {
      if is_span(given, overlap, start, end) { succeeds == can_line_up(given, fill, start, end) }
    }
  }

  // With no way to fill, every minute that's answered for is in every log.
  claim if succeeds and fill is none {
    every log in given {
      0 <= result.start.time - log.start.time <= log.timeline.minutes - result.open.minutes
    }
  }

  if given.find_where(log => log.start.has_zone != given[0].start.has_zone) is some(log) {
    fail Error { log, other: 0, problem: :mixed_zones }
  }

  (first, last) = span_setters(given, overlap)
  (start, end) = (given[first].start.time, given[last].end())
  if end <= start { fail Error { log: first, other: last, problem: :no_overlap } }

  var outside: Outside? = none
  for i, log in given {
    // Each hood so far has a state in every minute of the span.
    invariant every earlier in given[..i] {
      every time in start..end { was_open(earlier, time, fill) is not none }
    }

    invariant (outside?.minutes else 0)
      == if overlap {
        0
      } else {
        given[..i].sum(earlier => end - start - earlier.timeline.minutes)
      }

    invariant if outside is some(filled) { fill == filled.method and filled.minutes > 0 }

    (late, early) = (max(log.start.time - start, 0), max(end - log.end(), 0))
    if late > 0 and (fill is none or fill == :previous) {
      fail Error { log: i, other: first, problem: :starts_late(late) }
    }

    if late + early > 0 {
      method = fill else fail Error { log: i, other: last, problem: :ends_early(early) }
      outside = Outside { method, minutes: (outside?.minutes else 0) + late + early }
    }
  }

  open = count_open(given, fill, start, end - start)
  Fan { hoods: given.size, start: given[first].start, open, outside }
}

// Returns the positions of the logs that the span starts and ends with.
fn span_setters(given: [HoodLog], overlap: Bool) -> (Size, Size) {
  (first, last) = if overlap {
    (given.find_max_by(log => log.start.time), given.find_min_by(log => log.end()))
  } else {
    (given.find_min_by(log => log.start.time), given.find_max_by(log => log.end()))
  }

  (first else panic("there's a log"), last else panic("there's a log"))
}

// Adding by halves copies each run only a few times, however many hoods there are.
fn count_open(given: [HoodLog], fill: Fill?, start: Int, minutes: Minutes) -> Tally {
  require given.size > 0
  claim result.minutes == minutes
  claim every minute in 0..minutes {
    result.counts()[minute] == open_at(given, start + minute, fill)
  }

  if given.size == 1 { return count_one(given[0], fill, start, minutes) }
  half = given.size / 2
  count_open(given[..half], fill, start, minutes)
    .plus(count_open(given[half..], fill, start, minutes))
}

fn count_one(log: HoodLog, fill: Fill?, start: Int, minutes: Minutes) -> Tally {
  claim result.minutes == minutes
  claim every minute in 0..minutes {
    result.counts()[minute] == Int(was_open(log, start + minute, fill) == true)
  }

  var open = Tally.new(), walk = Walk.new(log, fill, start, minutes)
  while walk.next() is some((end, state)) {
    invariant open.minutes == walk.done
    invariant every minute in 0..open.minutes {
      open.counts()[minute] == Int(was_open(log, start + minute, fill) == true)
    }

    open.extend_to(end, Int(state is :open))
  }

  open
}

// The extremes for each of some lengths, or none where that's longer than the span.
pub type ByLength = List<Extremes?>

// Item i of `at_least` is for the minutes with at least i + 1 hoods open, as far as the peak.
pub data Answers { at_least: List<ByLength>, sum: ByLength }

spec fn are_extremes_of(found: [Extremes?], counts: [Int], lengths: [Minutes]) -> Bool {
  found.size == lengths.size and every i, length in lengths {
    match found[i] {
      some(extremes) => extremes.is_of(counts, length, counts.size - length)
      none => length > counts.size
    }
  }
}

pub fn Fan.query(self, lengths: [Minutes]) -> Answers {
  claim @open.counts().max() == result.at_least.size
  claim every i, found in result.at_least {
    are_extremes_of(found, ones_from(@open.counts(), i + 1), lengths)
  }

  claim are_extremes_of(result.sum, @open.counts(), lengths)

  Answers {
    at_least: List.filled_by(@open.peak().count, i => by_length(@open.at_least(i + 1), lengths)),
    sum: by_length(@open, lengths),
  }
}

fn by_length(counted: Tally, lengths: [Minutes]) -> ByLength {
  claim are_extremes_of(result, counted.counts(), lengths)

  lengths.map(length => if length <= counted.minutes { counted.extremes(length) } else { none })
}

// How many open hoods a fan can serve.
pub type Capacity = Int where it >= 0

// Judges the overloaded minutes as a hood's open ones are judged.
pub fn Fan.check(self, capacity: Capacity, given: [Limit]) -> List<Finding> {
  claim result.size == given.size
  claim every i, finding in result {
    finding.is_right(marks_above(@open.counts(), capacity), given[i])
      and (finding.verdict is :failed(_)) == (finding.starting_at is not none)
  }

  limits.check_log(@open.above(capacity), given)
}
