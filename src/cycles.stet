// Finds where a log repeats itself, as one from a hood on a timer does.
//
// In such a log nearly every start ties with the best, so no bound can drop it. But a window that
// starts and ends where the log is repeating covers just as much as the one a cycle earlier, which
// also starts a run. So only the earliest of them has to be tried.
import ./coverage { Coverage }
import ./minutes { Minutes }
import ./timeline { Span, State }

// A cycle is looked for among this many spans, in the middle of the log.
const sample_spans = 4096

pub data Cycle { minutes: Minutes, covered: Minutes } where minutes > 0

// A poor guess only costs time, since `is_followed` tests it wherever it's relied on.
pub fn Cycle.guess(spans: [Span], state: State) -> Cycle? {
  sample = spans[max(spans.size - sample_spans, 0) / 2..].first_items(sample_spans)
  half = sample.size / 2

  // Each span that breaks a cycle spoils about a whole turn of it.
  var best: Size = 0, fewest_spoiled = half
  for size in 2..=half {
    var spoiled = 0
    for i in 0..half {
      if spoiled >= fewest_spoiled { break }
      if sample[i] != sample[i + size] { spoiled += size }
    }

    if spoiled < fewest_spoiled { (best, fewest_spoiled) = (size, spoiled) }
  }

  if best == 0 { return none }
  for first in 0..=sample.size - 2 * best by best {
    turn = sample[first..first + best]
    if sample[first + best..].starts_with(turn) {
      return Cycle {
        minutes: turn.sum(span => span.minutes()),
        covered: turn.sum(span => if span.state() == state { span.minutes() } else { 0 }),
      }
    }
  }

  none
}

// Whether the minutes of these words, and the one before, are as they were a cycle earlier, and
// each comes after a cycle with the usual count.
pub inline fn Cycle.is_followed(self, log: Coverage, first_word: Size, words: Size) -> Bool {
  start = 64 * first_word
  if start <= @minutes or start + 64 * words > log.minutes { return false }
  for end in [start - 1, start] {
    if log.before(end) - log.before(end - @minutes) != @covered { return false }
  }

  for word in first_word..first_word + words {
    if log.word(word) != log.bits_from(64 * word - @minutes) { return false }
  }

  true
}
