// How a tally's runs and its minutes line up, and why a window can slide a whole run at a time.
part of tally

spec fn start_of(runs: [Run], at: Int) -> Int {
  if 0 < at <= runs.size { runs[at - 1].end } else { 0 }
}

spec fn are_runs_of(runs: [Run], counts: [Int]) -> Bool {
  start_of(runs, runs.size) == counts.size and every at in 0..runs.size {
    start_of(runs, at) < runs[at].end <= counts.size
      and every minute in start_of(runs, at)..runs[at].end { counts[minute] == runs[at].count }
  }
}

// The end of the tally goes with the position after its last run.
spec fn is_in_run(runs: [Run], at: Int, minute: Int) -> Bool {
  if at == runs.size { return minute == start_of(runs, at) }
  0 <= at < runs.size and start_of(runs, at) <= minute < runs[at].end
}

proof fn grows_steadily(counts: [Int], from: Int, to: Int, count: Int) {
  require 0 <= from <= to <= counts.size, every minute in from..to { counts[minute] == count }
  decreases to - from
  claim total_in(counts, 0, to) == total_in(counts, 0, from) + (to - from) * count

  if from < to { grows_steadily(counts, from, to - 1, count) }
}

proof fn slides_once(counts: [Int], start: Int, length: Int) {
  require 0 <= start <= start + length < counts.size
  claim total_in(counts, start + 1, length)
    == total_in(counts, start, length) + counts[start + length] - counts[start]
}

proof fn slides_steadily(counts: [Int], from: Int, to: Int, length: Int, change: Int) {
  require 0 <= from <= to <= to + length <= counts.size
  require every start in from..to { counts[start + length] - counts[start] == change }
  decreases to - from

  spec first = total_in(counts, from, length)
  spec last = total_in(counts, to, length)
  claim last == first + (to - from) * change
  claim every start in from..=to {
    min(first, last) <= total_in(counts, start, length) <= max(first, last)
  }

  if from < to {
    slides_steadily(counts, from, to - 1, length, change)
    slides_once(counts, to - 1, length)
  }
}
