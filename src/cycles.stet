// Finds where a log repeats itself, as one from a hood on a timer does.
//
// In such a log nearly every start ties with the best, so no bound can drop it. But a window that
// starts and ends where the log is repeating covers just as much as the one a cycle earlier, which
// also starts a run. So only the earliest of them has to be tried.
import ./coverage { Coverage, holds_marks }
import ./minutes { Minutes }
import ./sliding { count_in, count_next, starts_run }
import ./timeline { Span, State }

// A cycle is looked for among this many spans, in the middle of the log.
const sample_spans = 4096

pub data Cycle { minutes: Minutes, covered: Minutes } where minutes > 0

// A poor guess only costs time, since `is_followed` tests it wherever it's relied on.
pub fn Cycle.guess(spans: [Span], state: State) -> Cycle? {
  sample = spans[max(spans.size - sample_spans, 0) / 2..].first_items(sample_spans)
  half = sample.size / 2

  // Each span that breaks a cycle spoils about a whole turn of it.
  var best: Size = 0, fewest_spoiled = half
  for size in 2..=half {
    var spoiled = 0
    for i in 0..half {
      if spoiled >= fewest_spoiled { break }
      if sample[i] != sample[i + size] { spoiled += size }
    }

    if spoiled < fewest_spoiled { (best, fewest_spoiled) = (size, spoiled) }
  }

  if best == 0 { return none }
  for first in 0..=sample.size - 2 * best by best {
    turn = sample[first..first + best]
    if sample[first + best..].starts_with(turn) {
      return Cycle {
        minutes: turn.sum(span => span.minutes()),
        covered: turn.sum(span => if span.state() == state { span.minutes() } else { 0 }),
      }
    }
  }

  none
}

// Whether each minute from the one before `from` through `to` comes after a cycle with the usual
// count.
pub spec fn Cycle.holds(self, marks: [Bool], from: Int, to: Int) -> Bool {
  from > @minutes
    and every end in from - 1..to + 1 { count_in(marks, end - @minutes, @minutes) == @covered }
}

// The reason for skipping a window that starts and ends where a cycle holds.
pub proof fn earlier_window_ties(cycle: Cycle, marks: [Bool], start: Int, length: Int) {
  require cycle.holds(marks, start, start + 1), starts_run(marks, start)
  require count_in(marks, start + length - cycle.minutes, cycle.minutes) == cycle.covered

  spec earlier = start - cycle.minutes
  claim starts_run(marks, earlier)
    and count_in(marks, earlier, length) == count_in(marks, start, length)

  prove count_in(marks, start - 1 - cycle.minutes, cycle.minutes) == cycle.covered
  prove count_in(marks, start - cycle.minutes, cycle.minutes) == cycle.covered
  prove count_in(marks, start + 1 - cycle.minutes, cycle.minutes) == cycle.covered
}

// Whether the minutes of these words, and the one before, are as they were a cycle earlier, and
// each comes after a cycle with the usual count.
pub inline fn Cycle.is_followed(self, log: Coverage, first_word: Size, words: Size) -> Bool {
  claim if result {
    @holds(log.marks, 64 * first_word, 64 * (first_word + words))
  }

  start = 64 * first_word
  if start <= @minutes or start + 64 * words > log.minutes { return false }
  for end in start - 1..start + 1 {
    if log.before(end) - log.before(end - @minutes) != @covered { return false }
  }

  for word in first_word..first_word + words {
    // A minute that matches the one a cycle earlier leaves the cycle's count as it was.
    invariant @holds(log.marks, start, 64 * word)

    bits = log.word(word)
    if bits != log.bits_from(64 * word - @minutes) { return false }
    proof same_bits_keep_count(self, log.marks, bits, start, 64 * word, 64)
  }

  true
}

proof fn same_bits_keep_count(
  cycle: Cycle,
  marks: [Bool],
  bits: u64,
  from: Int,
  to: Int,
  more: Int,
) {
  require from <= to, cycle.holds(marks, from, to), 0 <= more <= 64
  require holds_marks(bits, 64, marks, to), holds_marks(bits, 64, marks, to - cycle.minutes)
  decreases more
  claim cycle.holds(marks, from, to + more)

  if more > 0 {
    same_bits_keep_count(cycle, marks, bits, from, to, more - 1)
    count_next(marks, to + more - 1)
  }
}
