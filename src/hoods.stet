// What's known about one hood, which is all that the commands answer from.
import ./index { Index }
import ./limits { Finding, Limit }
import ./logs { Filled, HoodLog }
import ./minutes { Minutes, Timestamp }

// The time that a log covers.
pub data Extent { start: Timestamp, minutes: Minutes, filled: Filled? }

pub fn Extent.of(log: HoodLog) -> Extent {
  Extent { start: log.start, minutes: log.timeline.minutes, filled: log.filled }
}

// The index may leave out lengths that weren't asked for.
pub data Hood { extent: Extent, index: Index }

pub fn Hood.of(log: HoodLog, longest: Minutes) -> Hood {
  Hood { extent: Extent.of(log), index: Index.of(log.timeline, longest) }
}

// What a file turned out to hold.
pub type Source = log(HoodLog) | saved(Hood)

pub fn Source.extent(self) -> Extent {
  match self {
    :log(log) => Extent.of(log)
    :saved(hood) => hood.extent
  }
}

pub fn Source.indexed(take self, longest: Minutes) -> Hood {
  match take self {
    :log(log) => Hood.of(log, longest)
    :saved(hood) => hood
  }
}

pub fn Source.check(self, given: [Limit]) -> List<Finding> {
  match self {
    :log(log) => limits.check_log(log.timeline, given)
    :saved(hood) => limits.check_index(hood.index, given)
  }
}
