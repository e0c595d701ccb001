// What's known about one hood, which is all that the commands answer from.
import ./index { Index }
import ./logs { Filled, HoodLog }
import ./minutes { Minutes, Timestamp }
import ./timeline { Timeline }

// A hood that was read from a saved index has no timeline.
pub data Hood { start: Timestamp, filled: Filled?, index: Index, timeline: Timeline? }

pub fn Hood.of(take log: HoodLog) -> Hood {
  Hood {
    start: log.start,
    filled: log.filled,
    index: Index.of(log.timeline),
    timeline: log.timeline,
  }
}

// Returns when the first window of a limit's shortest failing length begins. It's found in the log
// and not in the index, so it also shows that the failure is real.
pub fn Hood.failure_time(self, shortest: Minutes, allowed: Minutes) -> Timestamp? {
  recorded = try @timeline
  start = recorded.first_excess(shortest, allowed)
    else panic("the index has a window that the log doesn't")
  @start.plus(start)
}
