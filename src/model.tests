// The slow and obvious answers, from a list that says whether the hood was open in each minute.
import ./tally { Tally }
import ./timeline { State, Timeline }

pub type StretchLength = Int where 1 <= it <= 40
pub data Stretch { is_open: Bool, length: StretchLength }
pub type Stretches = List<Stretch> where it.size <= 16

pub fn each_minute(stretches: [Stretch]) -> List<Bool> {
  stretches.flat_map(stretch => List.filled(stretch.length, stretch.is_open))
}

pub fn timeline_of(log: [Bool]) -> Timeline {
  var hood = Timeline.new()
  for minute, is_open in log {
    hood.extend_to(minute + 1, if is_open { :open } else { :closed })
  }

  hood
}

pub fn tally_of(counts: [Int]) -> Tally {
  var tally = Tally.new()
  for minute, count in counts { tally.extend_to(minute + 1, count) }
  tally
}

// Slides a window over the whole log, and returns the most and fewest open minutes that it held.
pub fn slide(log: [Bool], length: Int) -> (Int, Int) {
  var count = log[..length].count(is_open => is_open)
  var most = count, fewest = count
  for end in length..log.size {
    count += Int(log[end]) - Int(log[end - length])
    most = max(most, count)
    fewest = min(fewest, count)
  }

  (most, fewest)
}

// The same, where a minute can count more than once.
pub fn slide_totals(counts: [Int], length: Int) -> (Int, Int) {
  var total = counts[..length].sum()
  var most = total, fewest = total
  for end in length..counts.size {
    total += counts[end] - counts[end - length]
    most = max(most, total)
    fewest = min(fewest, total)
  }

  (most, fewest)
}

// The minutes from start up to, but not including, end.
pub data Run { start: Int, end: Int }

// Returns the runs of one state, in order.
pub fn runs_of(hood: Timeline, state: State) -> List<Run> {
  var found = List<Run>(), start = 0
  for span in hood.spans {
    end = start + span.minutes()
    if span.state() == state {
      if edit found.last() is some(last) and last.end == start {
        last.end = end
      } else {
        found.push(Run { start, end })
      }
    }

    start = end
  }

  found
}
