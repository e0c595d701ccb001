// Why searching a log's parts, and only the starts of their runs, finds its worst windows.
part of windows

// What's known once every window that begins before `done` has been tried.
spec fn Worst.is_right_before(self, marks: [Bool], limit: Limit, done: Int) -> Bool {
  opaque

  @most <= most_in(marks, limit.window)
    and is_met_before(marks, done, limit.window, @most)
    and is_met_before(marks, done, @longest_met(limit), limit.allowed)
    and if @excess is some(excess) {
      excess.length <= limit.window
        and is_first_excess(marks, excess.start, excess.length, limit.allowed)
    }
}

spec fn is_shortened(before: Worst, after: Worst, part: [Bool], origin: Int, limit: Limit) -> Bool {
  most_in(part, after.longest_met(limit)) <= limit.allowed
    and (after.excess == before.excess
      or (after.excess is some(excess)
        and excess.length <= before.longest_met(limit)
        and is_first_excess(part, excess.start - origin, excess.length, limit.allowed)))
}

spec fn is_first_run_to_exceed(marks: [Bool], start: Int, length: Int, allowed: Int) -> Bool {
  0 <= start
    and 0 < length
    and start + length <= marks.size
    and count_in(marks, start, length) > allowed
    and runs_meet(marks, 0, start, length, allowed)
}

proof fn nothing_is_known(found: [Worst], marks: [Bool], given: [Limit]) {
  require found.size == given.size, every worst in found { worst == Worst {} }
  claim every i in 0..given.size { found[i].is_right_before(marks, given[i], 0) }
}

proof fn one_more_part(
  before: Worst,
  after: Worst,
  marks: [Bool],
  limit: Limit,
  from: Int,
  to: Int,
  done: Int,
  next: Int,
) {
  require 0 <= from <= done <= next,
    from <= to <= marks.size,
    to == marks.size or next + limit.window <= to

  spec part = marks[from..to]

  require before.is_right_before(marks, limit, done)
  require after.most == max(before.most, most_in(part, limit.window))
  require is_shortened(before, after, part, from, limit)

  claim after.is_right_before(marks, limit, next)

  unfold before.is_right_before(marks, limit, done)
  count_in_part(marks, from, to, best_start(part, limit.window), limit.window)
  prove every start in done..next { count_in(marks, start, limit.window) <= after.most } by {
    at_most(part, start - from, limit.window)
  }

  spec met = after.longest_met(limit)
  prove every start in 0..next { count_in(marks, start, met) <= limit.allowed } by {
    if start < done {
      count_grows(marks, start + met, start + before.longest_met(limit))
    } else {
      at_most(part, start - from, met)
    }
  }

  if after.excess != before.excess and after.excess is some(excess) {
    count_in_part(marks, from, to, excess.start - from, excess.length)
    prove every start in 0..excess.start {
      count_in(marks, start, excess.length) <= limit.allowed
    } by {
      if start < from {
        count_grows(marks, start + excess.length, start + before.longest_met(limit))
      } else {
        count_in_part(marks, from, to, start - from, excess.length)
      }
    }
  }
}

proof fn all_parts_are_done(found: Worst, marks: [Bool], limit: Limit, done: Int) {
  require done >= marks.size, found.is_right_before(marks, limit, done)
  claim found.is_right(marks, limit)

  only_runs_matter(marks, limit.window, found.most)
  only_runs_matter(marks, found.longest_met(limit), limit.allowed)
}

proof fn shorter_runs_meet(marks: [Bool], end: Int, length: Int, shorter: Int, allowed: Int) {
  require shorter <= length, runs_meet(marks, 0, end, length, allowed)
  claim runs_meet(marks, 0, end, shorter, allowed)
}

// An earlier window of the shortest failing length would begin in a run, and so could slide back.
proof fn first_run_is_first(marks: [Bool], first: Int, length: Int, allowed: Int) {
  require is_first_run_to_exceed(marks, first, length, allowed),
    most_in(marks, length - 1) <= allowed
  claim is_first_excess(marks, first, length, allowed)

  prove every start in 0..first { count_in(marks, start, length) <= allowed } by {
    if marks[start] {
      // A window loses nothing by moving back to the start of its run.
      prove count_in(marks, sliding.run_start(marks, start, length), length) <= allowed
    } else {
      at_most(marks, start + 1, length - 1)
    }
  }
}

spec fn lane_bound(marks: [Bool], first: Int, end: Int, k: Int) -> Int {
  sliding.count_before(marks, (end + k) * lane_minutes)
    - sliding.count_before(marks, (first + k) * lane_minutes)
}

proof fn lanes_bound_windows(marks: [Bool], first: Int, end: Int, length: Int) {
  require first >= 0,
    end * lane_minutes >= min(first * lane_minutes + length + lane_minutes - 1, marks.size)
  claim every start in first * lane_minutes..(first + lanes) * lane_minutes {
    count_in(marks, start, length) <= lane_bound(marks, first, end, start / lane_minutes - first)
      and count_in(marks, start, length) <= lane_bound(marks, first, end, 0) + step_minutes
  } by {
    spec k = start / lane_minutes - first
    count_grows(marks, end * lane_minutes, (end + k) * lane_minutes)
  }
}

proof fn low_bits_compare(
  marks: [Bool],
  first: Int,
  end: Int,
  k: Int,
  first_start: u16,
  first_end: u16,
  own_start: u16,
  own_end: u16,
) {
  require 0 <= k < lanes
  require first_start == sliding.count_before(marks, first * lane_minutes) % 65_536
  require first_end == sliding.count_before(marks, end * lane_minutes) % 65_536
  require own_start == sliding.count_before(marks, (first + k) * lane_minutes) % 65_536
  require own_end == sliding.count_before(marks, (end + k) * lane_minutes) % 65_536

  spec change = lane_bound(marks, first, end, k) - lane_bound(marks, first, end, 0)
  claim -step_minutes < change < step_minutes
  claim i16.wrap(own_end -% own_start -% (first_end -% first_start)) == change
}
