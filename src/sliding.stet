// What sliding a window over a log would find. The claims in other modules are put in these terms,
// and none of this is compiled.
//
// A log is a mark for each minute, which is true if the minute counts. Minutes outside it don't.
part proofs/sliding

pub spec fn is_marked(marks: [Bool], minute: Int) -> Bool {
  0 <= minute < marks.size and marks[minute]
}

pub spec fn count_before(marks: [Bool], minute: Int) -> Int {
  opaque

  claim 0 <= result <= min(max(minute, 0), marks.size)

  marks[..min(max(minute, 0), marks.size)].count(mark => mark)
}

pub spec fn count_in(marks: [Bool], start: Int, length: Int) -> Int {
  count_before(marks, start + length) - count_before(marks, start)
}

// The highest count as a window slides over the whole log. One that's longer than the log has all
// of it.
pub spec fn most_in(marks: [Bool], length: Int) -> Int {
  opaque

  most_up_to(marks, length, max(marks.size - length, 0))
}

pub spec fn most_up_to(marks: [Bool], length: Int, start: Int) -> Int {
  own = count_in(marks, start, length)
  if start <= 0 { own } else { max(own, most_up_to(marks, length, start - 1)) }
}

pub spec fn fewest_in(marks: [Bool], length: Int) -> Int {
  opaque

  fewest_up_to(marks, length, max(marks.size - length, 0))
}

pub spec fn fewest_up_to(marks: [Bool], length: Int, start: Int) -> Int {
  own = count_in(marks, start, length)
  if start <= 0 { own } else { min(own, fewest_up_to(marks, length, start - 1)) }
}

// Mark i says whether a window of i + 1 minutes can count more than one of i minutes can.
pub spec fn rises_of(marks: [Bool]) -> [Bool] {
  opaque

  claim result.size == marks.size

  range_list(0, marks.size).map(length => most_in(marks, length + 1) > most_in(marks, length))
}

// Whether no window of this length that begins before `end` counts more than `allowed`.
pub spec fn is_met_before(marks: [Bool], end: Int, length: Int, allowed: Int) -> Bool {
  every start in 0..end { count_in(marks, start, length) <= allowed }
}

pub spec fn repeated(mark: Bool, minutes: Int) -> [Bool] {
  opaque

  claim result.size == max(minutes, 0)
  claim every i in 0..result.size { result[i] == mark }

  range_list(0, minutes).map(_ => mark)
}

// The marks for the log's other state.
pub spec fn inverted(marks: [Bool]) -> [Bool] {
  opaque

  claim result.size == marks.size
  claim every i in 0..result.size { result[i] == not marks[i] }

  marks.map(mark => not mark)
}

// Where a minute can count more than once, a window has the total of its minutes' counts.
pub spec fn total_in(counts: [Int], start: Int, length: Int) -> Int {
  opaque

  if 0 <= start <= start + length <= counts.size { counts[start..start + length].sum() } else { 0 }
}

pub spec fn starts_run(marks: [Bool], minute: Int) -> Bool {
  is_marked(marks, minute) and not is_marked(marks, minute - 1)
}
