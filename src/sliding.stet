// What sliding a window over a log would find. The claims in other modules are put in these terms,
// and none of this is compiled.
//
// A log is a mark for each minute, which is true if the minute counts. Minutes outside it don't.

pub spec fn is_marked(marks: [Bool], minute: Int) -> Bool {
  0 <= minute < marks.size and marks[minute]
}

pub spec fn count_before(marks: [Bool], minute: Int) -> Int {
  opaque

  claim 0 <= result <= min(max(minute, 0), marks.size)

  marks[..min(max(minute, 0), marks.size)].count(mark => mark)
}

pub spec fn count_in(marks: [Bool], start: Int, length: Int) -> Int {
  count_before(marks, start + length) - count_before(marks, start)
}

pub spec fn repeated(mark: Bool, minutes: Int) -> [Bool] {
  opaque

  claim result.size == max(minutes, 0)
  claim every i in 0..result.size { result[i] == mark }

  range_list(0, minutes).map(_ => mark)
}

// The marks for the log's other state.
pub spec fn inverted(marks: [Bool]) -> [Bool] {
  opaque

  claim result.size == marks.size
  claim every i in 0..result.size { result[i] == not marks[i] }

  marks.map(mark => not mark)
}

pub proof fn count_next(marks: [Bool], minute: Int) {
  claim count_before(marks, minute + 1)
    == count_before(marks, minute) + Int(is_marked(marks, minute))

  unfold count_before(marks, minute)
  unfold count_before(marks, minute + 1)
}

// A count never falls, and rises by at most one a minute.
pub proof fn count_grows(marks: [Bool], from: Int, to: Int) {
  require from <= to
  decreases to - from
  claim 0 <= count_before(marks, to) - count_before(marks, from) <= to - from

  if from < to {
    count_grows(marks, from, to - 1)
    count_next(marks, to - 1)
  }
}

pub proof fn count_through_run(marks: [Bool], from: Int, to: Int, mark: Bool) {
  require from <= to, every minute in from..to { is_marked(marks, minute) == mark }
  decreases to - from
  claim count_before(marks, to) == count_before(marks, from) + if mark { to - from } else { 0 }

  if from < to {
    count_through_run(marks, from, to - 1, mark)
    count_next(marks, to - 1)
  }
}

pub proof fn count_past_end(marks: [Bool], minute: Int) {
  require minute >= marks.size
  claim count_before(marks, minute) == count_before(marks, marks.size)

  count_through_run(marks, marks.size, minute, false)
}

pub proof fn count_inverted(marks: [Bool], minute: Int) {
  require minute >= 0
  claim count_before(inverted(marks), minute)
    == min(minute, marks.size) - count_before(marks, minute)

  if minute > 0 {
    count_inverted(marks, minute - 1)
    count_next(marks, minute - 1)
    count_next(inverted(marks), minute - 1)
  }
}

pub spec fn starts_run(marks: [Bool], minute: Int) -> Bool {
  is_marked(marks, minute) and not is_marked(marks, minute - 1)
}
