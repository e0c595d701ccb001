// Lines up the logs of hoods that share a fan, and answers for them together.
import ./limits { Finding, Limit }
import ./logs { Fill, HoodLog }
import ./minutes { Minutes, Timestamp }
import ./tally { Extremes, Tally }

pub type Problem = mixed_zones | no_overlap | starts_late(Minutes) | ends_early(Minutes)

// The positions of a log that doesn't line up, and of the one that it's at odds with.
pub data Error { log: Size, other: Size, problem: Problem }

// All the hoods' minutes outside their own logs, which can be more than the calendar has.
pub data Outside { method: Fill, minutes: Size }

// `open` has the number of open hoods in each minute of the span, which begins at `start`.
pub data Fan { hoods: Size, start: Timestamp, open: Tally, outside: Outside? }

fn end_of(log: HoodLog) -> Int { log.start.time + log.timeline.minutes }

pub fn Fan.of(given: [HoodLog], fill: Fill?, overlap: Bool) -> Fan {
  require given.size > 0

  if given.find_where(log => log.start.has_zone != given[0].start.has_zone) is some(log) {
    fail Error { log, other: 0, problem: :mixed_zones }
  }

  (first, last) = span_setters(given, overlap)
  (start, end) = (given[first].start.time, end_of(given[last]))
  if end <= start { fail Error { log: first, other: last, problem: :no_overlap } }

  var outside: Outside? = none
  for i, log in given {
    (late, early) = (max(log.start.time - start, 0), max(end - end_of(log), 0))
    if late > 0 and (fill is none or fill == :previous) {
      fail Error { log: i, other: first, problem: :starts_late(late) }
    }

    if late + early > 0 {
      method = fill else fail Error { log: i, other: last, problem: :ends_early(early) }
      outside = Outside { method, minutes: (outside?.minutes else 0) + late + early }
    }
  }

  open = count_open(given, fill, start, end - start)
  Fan { hoods: given.size, start: given[first].start, open, outside }
}

// Returns the positions of the logs that the span starts and ends with.
fn span_setters(given: [HoodLog], overlap: Bool) -> (Size, Size) {
  (first, last) = if overlap {
    (given.find_max_by(log => log.start.time), given.find_min_by(log => end_of(log)))
  } else {
    (given.find_min_by(log => log.start.time), given.find_max_by(log => end_of(log)))
  }

  (first else panic("there's a log"), last else panic("there's a log"))
}

// Adding by halves copies each run only a few times, however many hoods there are.
fn count_open(given: [HoodLog], fill: Fill?, start: Int, minutes: Minutes) -> Tally {
  require given.size > 0

  if given.size == 1 { return count_one(given[0], fill, start, minutes) }
  half = given.size / 2
  count_open(given[..half], fill, start, minutes)
    .plus(count_open(given[half..], fill, start, minutes))
}

fn count_one(log: HoodLog, fill: Fill?, start: Int, minutes: Minutes) -> Tally {
  var open = Tally.new(), end = log.start.time - start
  open.extend_to(min(end, minutes), Int(fill == :open))
  for run in log.timeline.spans {
    end += run.minutes()
    open.extend_to(min(end, minutes), Int(run.state() is :open))
  }

  is_left_open = fill == :open or (fill == :previous and log.timeline.last_state() is :open)
  open.extend_to(minutes, Int(is_left_open))
  open
}

// The extremes for each of some lengths, or none where that's longer than the span.
pub type ByLength = List<Extremes?>

// Item i of `at_least` is for the minutes with at least i + 1 hoods open, as far as the peak.
pub data Answers { at_least: List<ByLength>, sum: ByLength }

pub fn Fan.query(self, lengths: [Minutes]) -> Answers {
  Answers {
    at_least: List.filled_by(@open.peak().count, i => by_length(@open.at_least(i + 1), lengths)),
    sum: by_length(@open, lengths),
  }
}

fn by_length(counted: Tally, lengths: [Minutes]) -> ByLength {
  lengths.map(length => if length <= counted.minutes { counted.extremes(length) } else { none })
}

// How many open hoods a fan can serve.
pub type Capacity = Int where it >= 0

// Judges the overloaded minutes as a hood's open ones are judged.
pub fn Fan.check(self, capacity: Capacity, given: [Limit]) -> List<Finding> {
  limits.check_log(@open.above(capacity), given)
}
