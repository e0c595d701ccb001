// What's known about one hood, which is all that the commands answer from.
import ./index { Index }
import ./logs { Filled, HoodLog }
import ./minutes { Timestamp }

pub data Hood { start: Timestamp, filled: Filled?, index: Index }

pub fn Hood.of(log: HoodLog) -> Hood {
  Hood { start: log.start, filled: log.filled, index: Index.of(log.timeline) }
}
