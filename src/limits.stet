// Judges a hood against a limit, such as "at most 45 minutes open in any hour".
import ./index { Index }
import ./minutes { Minutes, length_text, parse_length }
import ./staircase { ones_before }
import ./timeline { Timeline }
import ./windows

pub data Limit { allowed: Minutes, window: Minutes } where allowed <= window and window > 0

pub Limit is Shown {
  fn text(self) -> Text { "{length_text(@allowed)}/{length_text(@window)}" }
}

pub Limit is FromText {
  misfit = "must be the most time open and then a window that's no shorter, such as 45m/1h"

  fn read(text: Str) -> Limit? {
    (before, after) = text.cut('/')
    allowed = try parse_length(before)
    window = try parse_length(try after)
    if allowed <= window and window > 0 { Limit { allowed, window } } else { none }
  }
}

// A limit is undecided if the log is shorter than its window and doesn't exceed it yet.
pub type Verdict = passed | failed(shortest: Minutes) | undecided

// `most` is for the limit's window, or all of a shorter log. Only a log can give `first_at`, where
// the first window of the shortest failing length begins.
pub data Finding { limit: Limit, verdict: Verdict, most: Minutes, first_at: Minutes? = none }

pub fn check_index(index: Index, limits: [Limit]) -> List<Finding> {
  limits.map(limit => {
    Finding {
      limit,
      verdict: limit.judge(index),
      most: index.most(min(limit.window, index.minutes)),
    }
  })
}

// Gives the same verdicts as the log's index would, without building it.
pub fn check_log(hood: Timeline, limits: [Limit]) -> List<Finding> {
  found = windows.worst(hood, limits)
  List.filled_by(limits.size, i => {
    (limit, most) = (limits[i], found[i].most)
    excess = found[i].excess else {
      verdict = if limit.window <= hood.minutes { Verdict.passed } else { :undecided }
      return Finding { limit, verdict, most }
    }

    // A count from the runs themselves shows that the failure is real.
    if hood.open_between(excess.start, excess.start + excess.length) <= limit.allowed {
      panic("the search found a window that the log doesn't have")
    }

    Finding { limit, verdict: :failed(excess.length), most, first_at: excess.start }
  })
}

// A short window with too many open minutes is part of a full one that has too many, so even a log
// that's shorter than the limit's window can fail it.
pub fn Limit.judge(self, index: Index) -> Verdict {
  claim match result {
    :failed(shortest) => 0 < shortest <= min(@window, index.minutes)
      and index.most(shortest) > @allowed
      and is_met_up_to(index, @allowed, shortest - 1)
    :passed => @window <= index.minutes and is_met_up_to(index, @allowed, @window)
    :undecided => @window > index.minutes and is_met_up_to(index, @allowed, index.minutes)
  }

  longest = min(@window, index.minutes)
  if index.most(longest) <= @allowed {
    return if longest == @window { :passed } else { :undecided }
  }

  // The most open minutes never fall as the window lengthens, so a binary search finds the length.
  var passing: Minutes = 0, failing: Minutes = longest
  while failing - passing > 1 {
    middle = (passing + failing) / 2
    if index.most(middle) > @allowed { failing = middle } else { passing = middle }
  }

  :failed(failing)
}

// Whether no length up to `longest` has too many open minutes, going by the index's bits.
spec fn is_met_up_to(index: Index, allowed: Int, longest: Int) -> Bool {
  every length in 0..=longest { ones_before(index.most_open.words, length) <= allowed }
}
