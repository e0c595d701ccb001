// What's known about one hood, which is all that the commands answer from.
import ./index { Index }
import ./logs { Filled, HoodLog }
import ./minutes { Minutes, Timestamp }
import ./timeline { Timeline }

// The time that a log covers.
pub data Extent { start: Timestamp, minutes: Minutes, filled: Filled? }

pub fn Extent.of(log: HoodLog) -> Extent {
  Extent { start: log.start, minutes: log.timeline.minutes, filled: log.filled }
}

// The index may leave out lengths that weren't asked for. A hood that was read from a saved index
// has no timeline.
pub data Hood { extent: Extent, index: Index, timeline: Timeline? }

pub fn Hood.of(take log: HoodLog, longest: Minutes) -> Hood {
  Hood { extent: Extent.of(log), index: Index.of(log.timeline, longest), timeline: log.timeline }
}

// Returns when the first window of a limit's shortest failing length begins. It's found in the log
// and not in the index, so it also shows that the failure is real.
pub fn Hood.failure_time(self, shortest: Minutes, allowed: Minutes) -> Timestamp? {
  recorded = try @timeline
  start = recorded.first_excess(shortest, allowed)
    else panic("the index has a window that the log doesn't")
  @extent.start.plus(start)
}
