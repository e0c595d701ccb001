// Finds, for every window length, the most minutes of a window that lie in a given set of runs.
//
// Only windows that begin where a run does need to be tried. Any other can slide forward to the
// next run, or back to the start of its own, without losing a minute. One that slides off the end
// of the log counts only the part that's inside, which a whole window there would include.
import ./minutes { Minutes }
import ./timeline { Run }

// Returns a string of bits, in which bit i is set if a window of i + 1 minutes can hold more than
// one of i minutes can. The last word is padded with zeros.
pub fn rises(runs: [Run], minutes: Minutes) -> List<u64> {
  var most = List.filled(minutes + 1, 0)
  for first, first_run in runs {
    var count = 0
    for run in runs[first..] {
      for minute in run.start..run.end {
        count += 1
        edit best = most[minute + 1 - first_run.start]
        best = max(best, count)
      }
    }
  }

  var words = List.filled(minutes.ceil_div(64), u64(0)), height = 0
  for i in 0..minutes {
    if most[i + 1] > height {
      words[i / 64] |= u64(1) << (i % 64)
      height += 1
    }
  }

  words
}
