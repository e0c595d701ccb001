// A count for each minute, such as how many hoods were open, kept as its runs. So the time and
// memory that it takes depend on how often the count changes, and not on its length.
part proofs/tally

import ./extremes { Extremes }
import ./minutes { Minutes }
import ./sliding { total_in }
import ./timeline { Timeline }

// A run begins where the one before it ends.
data Run { end: Minutes, count: Size }

pub type Tally { pub readonly minutes: Minutes = 0, runs: List<Run> = [] }
  claim @counts().size == @minutes and are_runs_of(@runs, @counts())

// The count in each minute, in order. Every answer is claimed in terms of this.
pub spec fn Tally.counts(self) -> [Int] { counts_of(@runs) }

spec fn counts_of(runs: [Run]) -> [Int] {
  opaque

  last = runs.last() else return []
  earlier = counts_of(runs[..runs.size - 1])
  earlier + range_list(earlier.size, last.end).map(_ => Int(last.count))
}

pub fn Tally.new() -> Tally { Tally {} }

// Records the count of every minute from the end of the tally up to `end`, if there are any.
pub inline fn Tally.extend_to(edit self, end: Int, count: Size) {
  claim @minutes == max(end, old @minutes)
  claim every minute in 0..@minutes {
    @counts()[minute] == if minute < old @minutes { (old self).counts()[minute] } else { count }
  }

  if end <= @minutes { return }
  if @runs.last() is some(last) and last.count == count { @runs.pop() }
  @runs.push(Run { end, count })
  @minutes = end
}

// Adds two tallies, minute by minute.
pub fn Tally.plus(self, other: Tally) -> Tally {
  require other.minutes == @minutes
  claim result.minutes == @minutes
  claim every minute in 0..@minutes {
    result.counts()[minute] == @counts()[minute] + other.counts()[minute]
  }

  var both = Tally.new(), own_at: Size = 0, other_at: Size = 0
  while both.minutes < @minutes {
    invariant is_in_run(@runs, own_at, both.minutes)
      and is_in_run(other.runs, other_at, both.minutes)

    (own_run, other_run) = (@runs[own_at], other.runs[other_at])
    end = min(own_run.end, other_run.end)
    both.extend_to(end, own_run.count + other_run.count)
    own_at += Int(own_run.end == end)
    other_at += Int(other_run.end == end)
  }

  both
}

// A 1 for each minute whose count is at least this high, and a 0 for the rest.
pub spec fn ones_from(counts: [Int], lowest: Int) -> [Int] {
  counts.map(count => Int(count >= lowest))
}

pub fn Tally.at_least(self, lowest: Size) -> Tally {
  claim result.counts() == ones_from(@counts(), lowest)

  var reached = Tally.new()
  for at, run in @runs {
    invariant reached.minutes == start_of(@runs, at) and reached.minutes <= @minutes

    reached.extend_to(run.end, Int(run.count >= lowest))
  }

  reached
}

pub spec fn marks_above(counts: [Int], highest: Int) -> [Bool] {
  counts.map(count => count > highest)
}

// Returns a timeline that's open in just the minutes whose counts are higher than this.
pub fn Tally.above(self, highest: Int) -> Timeline {
  claim result.marks() == marks_above(@counts(), highest)

  var over = Timeline.new()
  for at, run in @runs {
    invariant over.minutes == start_of(@runs, at) and over.minutes <= @minutes

    over.extend_to(run.end, if run.count > highest { :open } else { :closed })
  }

  over
}

// The highest count, and the first minute that has it.
pub data Peak { count: Size, first_at: Minutes }

pub fn Tally.peak(self) -> Peak {
  require @minutes > 0
  claim result.first_at < @minutes and @counts()[result.first_at] == result.count
  claim every minute in 0..@minutes { @counts()[minute] <= result.count }
  claim every minute in 0..result.first_at { @counts()[minute] < result.count }

  var peak = Peak { count: 0, first_at: 0 }, start: Minutes = 0
  for at, run in @runs {
    invariant start == start_of(@runs, at) and start <= @minutes and peak.first_at < @minutes
    invariant if at == 0 {
      peak.count == 0 and peak.first_at == 0
    } else {
      @counts()[peak.first_at] == peak.count
    }

    invariant every minute in 0..start { @counts()[minute] <= peak.count }

    if run.count > peak.count { peak = Peak { count: run.count, first_at: start } }
    start = run.end
  }

  peak
}

// A sliding window's total changes steadily until one of its ends comes to a new run, so the window
// only has to stop there.
pub fn Tally.extremes(self, length: Minutes) -> Extremes {
  require 0 < length <= @minutes
  claim result.is_of(@counts(), length, @minutes - length)

  // The window ends at `end`. `front` and `back` say which runs have the next minutes to enter and
  // leave it.
  var end: Minutes = 0, front: Size = 0, back: Size = 0, total = 0
  while end < length {
    invariant end <= length
      and is_in_run(@runs, front, end)
      and total == total_in(@counts(), 0, end)

    run = @runs[front]
    stop = min(run.end, length)
    proof grows_steadily(@counts(), end, stop, run.count)
    total += (stop - end) * run.count
    front += Int(run.end == stop)
    end = stop
  }

  var found = Extremes { most: total, fewest: total }
  while end < @minutes {
    invariant is_in_run(@runs, front, end) and is_in_run(@runs, back, end - length)
    invariant total == total_in(@counts(), end - length, length)

    // The windows that were passed over are covered too.
    invariant found.is_of(@counts(), length, end - length)

    (entering, leaving) = (@runs[front], @runs[back])
    stop = min(entering.end, leaving.end + length)
    proof slides_steadily(
      @counts(),
      end - length,
      stop - length,
      length,
      entering.count - leaving.count,
    )
    total += (stop - end) * (entering.count - leaving.count)
    found = Extremes { most: max(found.most, total), fewest: min(found.fewest, total) }
    front += Int(entering.end == stop)
    back += Int(leaving.end + length == stop)
    end = stop
  }

  found
}
