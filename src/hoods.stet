// What's known about one hood, which is all that the commands answer from.
import ./extremes { Extremes }
import ./index { Index }
import ./limits { Finding, Limit }
import ./logs { Filled, HoodLog }
import ./minutes { Minutes, Timestamp }
import ./sliding { fewest_in, most_in }
import ./timeline { Timeline }
import ./windows

// The time that a log covers.
pub data Extent { start: Timestamp, minutes: Minutes, filled: Filled? }

pub fn Extent.of(log: HoodLog) -> Extent {
  Extent { start: log.start, minutes: log.timeline.minutes, filled: log.filled }
}

// The index may leave out lengths that weren't asked for.
pub data Hood { extent: Extent, index: Index }

// Whether a hood answers for this log, at its lengths up to `longest`.
pub spec fn Hood.is_of(self, log: HoodLog, longest: Int) -> Bool {
  @extent == Extent { start: log.start, minutes: log.timeline.minutes, filled: log.filled }
    and @index.minutes == min(log.timeline.minutes, longest)
    and @index.is_of(log.timeline.marks())
    and @index.has_two_bits_a_length()
}

pub fn Hood.of(log: HoodLog, longest: Minutes) -> Hood {
  claim result.is_of(log, longest)

  Hood { extent: Extent.of(log), index: Index.of(log.timeline, longest) }
}

// What a file turned out to hold.
pub type Source = log(HoodLog) | saved(Hood)

// Whether this is the log itself, or its index as far as `longest`.
pub spec fn Source.is_of(self, log: HoodLog, longest: Int) -> Bool {
  match self {
    :log(own) => own == log
    :saved(hood) => hood.is_of(log, longest)
  }
}

pub fn Source.extent(self) -> Extent {
  match self {
    :log(log) => Extent.of(log)
    :saved(hood) => hood.extent
  }
}

pub fn Source.indexed(take self, longest: Minutes) -> Hood {
  claim every log: HoodLog {
    if @is_of(log, longest) { result.is_of(log, longest) }
  }

  match take self {
    :log(log) => Hood.of(log, longest)
    :saved(hood) => hood
  }
}

// Whether each length has what sliding a window finds, or none if it's longer than the log.
spec fn are_extremes_of(found: [Extremes?], marks: [Bool], lengths: [Minutes]) -> Bool {
  found.size == lengths.size and every i, length in lengths {
    match found[i] {
      some(extremes) => length <= marks.size
        and extremes.most == most_in(marks, length)
        and extremes.fewest == fewest_in(marks, length)
      none => length > marks.size
    }
  }
}

pub fn Source.query(self, lengths: [Minutes]) -> List<Extremes?> {
  claim every log: HoodLog {
    if @is_of(log, lengths.max() else 0) { are_extremes_of(result, log.timeline.marks(), lengths) }
  }

  match self {
    :log(log) => query_log(log.timeline, lengths)
    :saved(hood) => query_index(hood.index, lengths)
  }
}

fn query_log(hood: Timeline, lengths: [Minutes]) -> List<Extremes?> {
  claim are_extremes_of(result, hood.marks(), lengths)

  longest = lengths.max() else 0
  if is_worth_indexing(hood, lengths.size, longest) {
    return query_index(Index.of(hood, longest), lengths)
  }

  lengths.map(length => if length <= hood.minutes { windows.extremes(hood, length) } else { none })
}

// In the time that a window takes to slide past a span, an index covers about this many minutes, or
// on the worst logs, tries one span at this many lengths.
const minutes_per_span = 8
const lengths_per_span = 64

// For more lengths than this, sliding is slow enough to risk that the log is one of the worst.
const few_lengths = 32

// Both ways give the same answers, so this affects only time and memory.
fn is_worth_indexing(hood: Timeline, lengths: Size, longest: Minutes) -> Bool {
  hood.minutes < lengths * hood.spans.size * minutes_per_span
    and (longest < lengths * lengths_per_span or lengths > few_lengths)
}

fn query_index(index: Index, lengths: [Minutes]) -> List<Extremes?> {
  lengths.map(length => {
    if length > index.minutes { return none }
    Extremes { most: index.most(length), fewest: index.fewest(length) }
  })
}

pub fn Source.check(self, given: [Limit]) -> List<Finding> {
  spec longest = given.map(limit => limit.window).max() else 0
  claim result.size == given.size
  claim every log: HoodLog {
    if @is_of(log, longest) {
      every i in 0..given.size { result[i].is_right(log.timeline.marks(), given[i]) }
    }
  }

  // A right finding may lack a time, but not one from a log.
  claim if self is :log(_) {
    every finding in result {
      (finding.verdict is :failed(_)) == (finding.starting_at is not none)
    }
  }

  match self {
    :log(log) => limits.check_log(log.timeline, given)
    :saved(hood) => limits.check_index(hood.index, given)
  }
}
