// The slow and obvious way to line hoods up, which looks at each of them in each minute.
import ./logs { Fill }

// Whether a hood was open in each minute of its log, which begins at the minute `start`.
pub data PlainLog { start: Int, states: List<Bool> }

// `counts` has the number of open hoods in each minute of the span.
pub data PlainFan { start: Int, counts: List<Int>, outside: Int }

// Returns none if the logs should be refused.
pub fn line_up(given: [PlainLog], fill: Fill?, overlap: Bool) -> PlainFan? {
  (starts, ends) = (given.map(log => log.start), given.map(log => log.start + log.states.size))
  start = try (if overlap { starts.max() } else { starts.min() })
  end = try (if overlap { ends.min() } else { ends.max() })
  if start >= end { return none }

  var counts = List.filled(end - start, 0), outside = 0
  for time in start..end {
    for log in given {
      is_open = log.states.get(time - log.start) else {
        outside += 1
        match try fill {
          :open => true
          :closed => false
          :previous => if time < log.start { return none } else { try log.states.last() }
        }
      }

      counts[time - start] += Int(is_open)
    }
  }

  PlainFan { start, counts, outside }
}
