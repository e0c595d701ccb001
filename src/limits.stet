// Judges a hood against a limit, such as "at most 45 minutes open in any hour".
import ./index { Index }
import ./minutes { Minutes, length_text, parse_length }
import ./sliding { most_in }
import ./staircase { ones_before }
import ./timeline { Timeline }
import ./windows

pub data Limit { allowed: Minutes, window: Minutes } where allowed <= window and window > 0

pub Limit is Shown {
  fn text(self) -> Text { "{length_text(@allowed)}/{length_text(@window)}" }
}

pub Limit is FromText {
  misfit = "must be the most time open and then a window that's no shorter, such as 45m/1h"

  fn read(text: Str) -> Limit? {
    (before, after) = text.cut('/')
    allowed = try parse_length(before)
    window = try parse_length(try after)
    if allowed <= window and window > 0 { Limit { allowed, window } } else { none }
  }
}

// A limit is undecided if the log is shorter than its window and doesn't exceed it yet.
pub type Verdict = passed | failed(shortest: Minutes) | undecided

// `most` is for the limit's window, or all of a shorter log. Only a log can give `starting_at`,
// where the first window of the shortest failing length begins.
pub data Finding { limit: Limit, verdict: Verdict, most: Minutes, starting_at: Minutes? = none }

// Whether a finding is what sliding windows over a log gives.
pub spec fn Finding.is_right(self, marks: [Bool], limit: Limit) -> Bool {
  @limit == limit and @most == most_in(marks, limit.window) and match @verdict {
    :failed(shortest) => 0 < shortest <= min(limit.window, marks.size)
      and most_in(marks, shortest) > limit.allowed
      and most_in(marks, shortest - 1) <= limit.allowed
      and if @starting_at is some(start) {
        windows.is_first_excess(marks, start, shortest, limit.allowed)
      }
    :passed => @most <= limit.allowed and limit.window <= marks.size and @starting_at is none
    :undecided => @most <= limit.allowed and limit.window > marks.size and @starting_at is none
  }
}

// The harms that a right finding rules out, in terms of nothing but the log's own minutes.
pub proof fn no_hood_is_misjudged(
  finding: Finding,
  marks: [Bool],
  limit: Limit,
  start: Int,
  end: Int,
) {
  require finding.is_right(marks, limit), 0 <= start <= end <= marks.size

  // No window that exceeds the limit is missed, or is shorter than the length that's named.
  claim if end - start <= limit.window
      and marks[start..end].count(is_open => is_open) > limit.allowed {
    finding.verdict is :failed(shortest) and shortest <= end - start
  }

  // No hood fails without such a window.
  claim if finding.verdict is :failed(shortest) {
    shortest <= limit.window and any first in 0..=marks.size - shortest {
      marks[first..first + shortest].count(is_open => is_open) > limit.allowed
    }
  }

  // A window's count is that of its own minutes.
  sliding.count_of_slice(marks, start, end)
  sliding.at_most(marks, start, end - start)
  if end - start <= limit.window { sliding.most_grows(marks, end - start, limit.window) }
  if finding.verdict is :failed(shortest) {
    if end - start < shortest { sliding.most_grows(marks, end - start, shortest - 1) }
    spec first = sliding.best_start(marks, shortest)
    sliding.count_of_slice(marks, first, first + shortest)
  }
}

pub fn check_index(index: Index, limits: [Limit]) -> List<Finding> {
  claim result.size == limits.size
  claim every marks: List<Bool> {
    every i in 0..limits.size {
      if can_judge(index, marks, limits[i]) { result[i].is_right(marks, limits[i]) }
    }
  }

  limits.map(limit => limit.look_up(index))
}

// Whether this is a log's index, with all the lengths that a limit needs.
pub spec fn can_judge(index: Index, marks: [Bool], limit: Limit) -> Bool {
  index.is_of(marks) and index.minutes >= min(limit.window, marks.size)
}

fn Limit.look_up(self, index: Index) -> Finding {
  claim every marks: List<Bool> {
    if can_judge(index, marks, self) { result.is_right(marks, self) }
  }

  prove every marks: List<Bool> {
    if @window >= marks.size { most_in(marks, @window) == most_in(marks, marks.size) }
  }

  Finding { limit: self, verdict: @judge(index), most: index.most(min(@window, index.minutes)) }
}

// Gives the same verdicts as the log's index would, without building it.
pub fn check_log(hood: Timeline, limits: [Limit]) -> List<Finding> {
  claim result.size == limits.size
  claim every i, finding in result { finding.is_right(hood.marks(), limits[i]) }
  claim every finding in result {
    (finding.verdict is :failed(_)) == (finding.starting_at is not none)
  }

  found = windows.worst(hood, limits)
  List.filled_by(limits.size, i => {
    (limit, most) = (limits[i], found[i].most)
    excess = found[i].excess else {
      verdict = if limit.window <= hood.minutes { Verdict.passed } else { :undecided }
      return Finding { limit, verdict, most }
    }

    // A count from the runs themselves shows that the failure is real.
    proof sliding.at_most(hood.marks(), excess.start, excess.length)
    if hood.open_between(excess.start, excess.start + excess.length) <= limit.allowed {
      panic("the search found a window that the log doesn't have")
    }

    Finding { limit, verdict: :failed(excess.length), most, starting_at: excess.start }
  })
}

// A short window with too many open minutes is part of a full one that has too many, so even a log
// that's shorter than the limit's window can fail it.
pub fn Limit.judge(self, index: Index) -> Verdict {
  claim match result {
    :failed(shortest) => 0 < shortest <= min(@window, index.minutes)
      and index.most(shortest) > @allowed
      and is_met_up_to(index, @allowed, shortest - 1)
    :passed => @window <= index.minutes and is_met_up_to(index, @allowed, @window)
    :undecided => @window > index.minutes and is_met_up_to(index, @allowed, index.minutes)
  }

  longest = min(@window, index.minutes)

  // A length that meets the limit shows that all shorter ones do.
  prove every length in 0..longest + 1 {
    if ones_before(index.most_open.words, length) <= @allowed {
      is_met_up_to(index, @allowed, length)
    }
  } by {
    // The count of ones only grows with the length.
    staircase.never_falls(index.most_open.words, length)
  }

  if index.most(longest) <= @allowed {
    return if longest == @window { :passed } else { :undecided }
  }

  // The most open minutes never fall as the window lengthens, so a binary search finds the length.
  var passing: Minutes = 0, failing: Minutes = longest
  while failing - passing > 1 {
    middle = (passing + failing) / 2
    if index.most(middle) > @allowed { failing = middle } else { passing = middle }
  }

  :failed(failing)
}

// Whether no length up to `longest` has too many open minutes, going by the index's bits.
spec fn is_met_up_to(index: Index, allowed: Int, longest: Int) -> Bool {
  every length in 0..=longest { ones_before(index.most_open.words, length) <= allowed }
}
