// Facts about counts and windows.
part of sliding

pub proof fn count_next(marks: [Bool], minute: Int) {
  claim count_before(marks, minute + 1)
    == count_before(marks, minute) + Int(is_marked(marks, minute))
}

// A count never falls, and rises by at most one a minute.
pub proof fn count_grows(marks: [Bool], from: Int, to: Int) {
  require from <= to
  decreases to - from
  claim 0 <= count_before(marks, to) - count_before(marks, from) <= to - from

  if from < to { count_grows(marks, from, to - 1) }
}

pub proof fn count_through_run(marks: [Bool], from: Int, to: Int, mark: Bool) {
  require from <= to, every minute in from..to { is_marked(marks, minute) == mark }
  decreases to - from
  claim count_before(marks, to) == count_before(marks, from) + if mark { to - from } else { 0 }

  if from < to { count_through_run(marks, from, to - 1, mark) }
}

pub proof fn count_past_end(marks: [Bool], minute: Int) {
  require minute >= marks.size
  claim count_before(marks, minute) == count_before(marks, marks.size)
}

pub proof fn count_inverted(marks: [Bool], minute: Int) {
  require minute >= 0
  claim count_before(inverted(marks), minute)
    == min(minute, marks.size) - count_before(marks, minute)

  if minute > 0 { count_inverted(marks, minute - 1) }
}

pub proof fn count_of_slice(marks: [Bool], start: Int, end: Int) {
  require 0 <= start <= end <= marks.size
  claim count_in(marks, start, end - start) == marks[start..end].count(mark => mark)
}

// A part of a log has the log's counts, until it's cut off.
pub proof fn count_in_part(marks: [Bool], from: Int, to: Int, start: Int, length: Int) {
  require 0 <= from <= to <= marks.size, start >= 0, length >= 0
  decreases length
  claim count_in(marks[from..to], start, length) <= count_in(marks, from + start, length)
  claim if from + start + length <= to or to == marks.size {
    count_in(marks[from..to], start, length) == count_in(marks, from + start, length)
  }

  if length > 0 { count_in_part(marks, from, to, start, length - 1) }
}

proof fn at_most_up_to(marks: [Bool], length: Int, start: Int, last: Int) {
  require 0 <= start <= last
  claim count_in(marks, start, length) <= most_up_to(marks, length, last)

  if start < last { at_most_up_to(marks, length, start, last - 1) }
}

spec fn best_up_to(marks: [Bool], length: Int, last: Int) -> Int {
  require last >= 0
  claim 0 <= result <= last and count_in(marks, result, length) == most_up_to(marks, length, last)

  if count_in(marks, last, length) == most_up_to(marks, length, last) or last == 0 {
    last
  } else {
    best_up_to(marks, length, last - 1)
  }
}

// A window that hangs off the end of the log counts no more than the last one inside it.
pub proof fn at_most(marks: [Bool], start: Int, length: Int) {
  require start >= 0, length >= 0
  claim count_in(marks, start, length) <= most_in(marks, length)

  spec last = max(marks.size - length, 0)
  at_most_up_to(marks, length, min(start, last), last)
}

pub spec fn best_start(marks: [Bool], length: Int) -> Int {
  opaque

  claim 0 <= result <= max(marks.size - length, 0)
  claim count_in(marks, result, length) == most_in(marks, length) by {
    unfold most_in(marks, length)
  }

  best_up_to(marks, length, max(marks.size - length, 0))
}

pub proof fn most_grows(marks: [Bool], shorter: Int, longer: Int) {
  require 0 <= shorter <= longer
  claim 0 <= most_in(marks, shorter) <= shorter
  claim 0 <= most_in(marks, longer) - most_in(marks, shorter) <= longer - shorter

  spec first = best_start(marks, shorter)
  spec second = best_start(marks, longer)
  at_most(marks, first, longer)
  at_most(marks, second, shorter)
}

pub proof fn most_of_whole_log(marks: [Bool], length: Int) {
  require length >= marks.size
  claim most_in(marks, length) == count_before(marks, marks.size)
}

// A window that begins in a run can slide back to the run's start, without losing a minute.
pub spec fn run_start(marks: [Bool], minute: Int, length: Int) -> Int {
  opaque

  require is_marked(marks, minute), length >= 0
  decreases minute
  claim 0 <= result <= minute and starts_run(marks, result)
  claim count_in(marks, result, length) >= count_in(marks, minute, length) by {
    count_next(marks, minute - 1)
    count_next(marks, minute - 1 + length)
  }

  if is_marked(marks, minute - 1) { run_start(marks, minute - 1, length) } else { minute }
}

// Any other can slide forward to the next run.
proof fn some_run_is_as_good(marks: [Bool], start: Int, length: Int, allowed: Int) {
  require start >= 0, length >= 0, allowed >= 0, runs_meet(marks, 0, marks.size, length, allowed)
  decreases marks.size - start
  claim count_in(marks, start, length) <= allowed

  if start >= marks.size {} else {
    if marks[start] {
      prove count_in(marks, run_start(marks, start, length), length) <= allowed
    } else {
      some_run_is_as_good(marks, start + 1, length, allowed)
    }
  }
}

// Whether no window that begins with a run, from `from` up to `to`, counts more than `allowed`.
pub spec fn runs_meet(marks: [Bool], from: Int, to: Int, length: Int, allowed: Int) -> Bool {
  every start in from..to {
    if starts_run(marks, start) { count_in(marks, start, length) <= allowed }
  }
}

pub proof fn only_runs_matter(marks: [Bool], length: Int, allowed: Int) {
  require length >= 0, allowed >= 0, runs_meet(marks, 0, marks.size, length, allowed)
  claim most_in(marks, length) <= allowed

  some_run_is_as_good(marks, best_start(marks, length), length, allowed)
}

// The first start of a run whose window of this length is a best one, or else the end of the log.
pub spec fn leader(marks: [Bool], length: Int) -> Int {
  opaque

  claim 0 <= result <= marks.size

  leader_from(marks, length, 0)
}

spec fn leader_from(marks: [Bool], length: Int, from: Int) -> Int {
  decreases marks.size - from
  claim min(from, marks.size) <= result <= marks.size
  claim result == marks.size or leads(marks, result, length)
  claim every start in from..result { not leads(marks, start, length) }

  if from >= marks.size { return marks.size }
  if leads(marks, from, length) { from } else { leader_from(marks, length, from + 1) }
}

pub spec fn leads(marks: [Bool], start: Int, length: Int) -> Bool {
  starts_run(marks, start) and count_in(marks, start, length) >= most_in(marks, length)
}

pub proof fn leader_is_best(marks: [Bool], length: Int) {
  require length >= 0

  spec first = leader(marks, length)
  claim count_in(marks, first, length) == most_in(marks, length)
  claim first == marks.size or starts_run(marks, first)
  claim every start in 0..first { not leads(marks, start, length) }

  at_most(marks, first, length)
  if first == marks.size {
    if most_in(marks, length) > 0 { only_runs_matter(marks, length, most_in(marks, length) - 1) }
  }
}

// If the leader's window hangs off the end of the log, then the log's last minutes do as well.
pub proof fn late_leader(marks: [Bool], shortest: Int, length: Int) {
  require 0 <= shortest <= length

  spec at_end = count_in(marks, marks.size - shortest, shortest)
  claim at_end <= most_in(marks, length)
  claim if leader(marks, length) + shortest >= marks.size { most_in(marks, length) == at_end }

  leader_is_best(marks, length)
  most_grows(marks, shortest, length)
}

pub proof fn rise_at(marks: [Bool], length: Int) {
  require length >= 0
  claim most_in(marks, length + 1)
    == most_in(marks, length) + Int(is_marked(rises_of(marks), length))

  most_grows(marks, length, length + 1)
}

// Sliding a window changes its count by at most one a minute.
pub proof fn count_slides(marks: [Bool], from: Int, to: Int, length: Int) {
  require from <= to
  claim (count_in(marks, to, length) - count_in(marks, from, length)).abs() <= to - from
}

// While each end of a window stays in one run, its count changes steadily, so no window on the way
// is more extreme than both the first and the last.
pub proof fn slide_through_runs(
  marks: [Bool],
  from: Int,
  to: Int,
  length: Int,
  loses: Bool,
  gains: Bool,
) {
  require 0 <= from <= to, every minute in from..to { is_marked(marks, minute) == loses }
  require every minute in from + length..to + length { is_marked(marks, minute) == gains }
  decreases to - from

  spec last = count_in(marks, to, length)
  claim last == count_in(marks, from, length) + (to - from) * (Int(gains) - Int(loses))
  claim most_up_to(marks, length, to) == max(most_up_to(marks, length, from), last)
  claim fewest_up_to(marks, length, to) == min(fewest_up_to(marks, length, from), last)

  if from < to {
    slide_through_runs(marks, from, to - 1, length, loses, gains)

    // In the last step, one minute leaves the window.
    count_next(marks, to - 1)

    // Another enters it.
    count_next(marks, to - 1 + length)
  }
}

// The fewest minutes in one state are those left over by the window with the most in the other.
pub proof fn fewest_is_left_over(marks: [Bool], length: Int) {
  require 0 <= length <= marks.size
  claim fewest_in(marks, length) == length - most_in(inverted(marks), length)

  left_over_up_to(marks, length, marks.size - length)
}

proof fn left_over_up_to(marks: [Bool], length: Int, start: Int) {
  require length >= 0, 0 <= start <= marks.size - length
  claim fewest_up_to(marks, length, start) == length - most_up_to(inverted(marks), length, start)

  if start > 0 { left_over_up_to(marks, length, start - 1) }
  count_inverted(marks, start)
}
