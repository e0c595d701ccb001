// A count for each minute, such as how many hoods were open, kept as its runs. So the time and
// memory that it takes depend on how often the count changes, and not on its length.
import ./minutes { Minutes }
import ./timeline { Timeline }

// A run begins where the one before it ends.
data Run { end: Minutes, count: Size }

pub type Tally { pub readonly minutes: Minutes = 0, runs: List<Run> = [] }

pub fn Tally.new() -> Tally { Tally {} }

// Records the count of every minute from the end of the tally up to `end`, if there are any.
pub inline fn Tally.extend_to(edit self, end: Int, count: Size) {
  if end <= @minutes { return }
  if @runs.last() is some(last) and last.count == count { @runs.pop() }
  @runs.push(Run { end, count })
  @minutes = end
}

// Adds two tallies, minute by minute.
pub fn Tally.plus(self, other: Tally) -> Tally {
  require other.minutes == @minutes

  var both = Tally.new(), own_at: Size = 0, other_at: Size = 0
  while both.minutes < @minutes {
    (own_run, other_run) = (@runs[own_at], other.runs[other_at])
    end = min(own_run.end, other_run.end)
    both.extend_to(end, own_run.count + other_run.count)
    own_at += Int(own_run.end == end)
    other_at += Int(other_run.end == end)
  }

  both
}

// Returns a tally of 1 for each minute whose count is at least this high, and 0 for the rest.
pub fn Tally.at_least(self, lowest: Size) -> Tally {
  var reached = Tally.new()
  for run in @runs { reached.extend_to(run.end, Int(run.count >= lowest)) }
  reached
}

// Returns a timeline that's open in just the minutes whose counts are higher than this.
pub fn Tally.above(self, highest: Int) -> Timeline {
  var over = Timeline.new()
  for run in @runs {
    over.extend_to(run.end, if run.count > highest { :open } else { :closed })
  }

  over
}

// The highest count, and the first minute that has it.
pub data Peak { count: Size, first_at: Minutes }

pub fn Tally.peak(self) -> Peak {
  require @minutes > 0

  var peak = Peak { count: 0, first_at: 0 }, start: Minutes = 0
  for run in @runs {
    if run.count > peak.count { peak = Peak { count: run.count, first_at: start } }
    start = run.end
  }

  peak
}

// The highest and lowest totals of a window's counts.
pub data Extremes { most: Int, fewest: Int }

// A sliding window's total changes steadily until one of its ends comes to a new run, so the window
// only has to stop there.
pub fn Tally.extremes(self, length: Minutes) -> Extremes {
  require 0 < length <= @minutes

  // The window ends at `end`. The next minutes to enter and leave it are in these runs.
  var end: Minutes = 0, entering: Size = 0, leaving: Size = 0, total = 0
  while end < length {
    run = @runs[entering]
    stop = min(run.end, length)
    total += (stop - end) * run.count
    entering += Int(run.end == stop)
    end = stop
  }

  var found = Extremes { most: total, fewest: total }
  while end < @minutes {
    (front, back) = (@runs[entering], @runs[leaving])
    stop = min(front.end, back.end + length)
    total += (stop - end) * (front.count - back.count)
    found = Extremes { most: max(found.most, total), fewest: min(found.fewest, total) }
    entering += Int(front.end == stop)
    leaving += Int(back.end + length == stop)
    end = stop
  }

  found
}
