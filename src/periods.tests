import ./model { timeline_of }
import ./sample_logs { plain_read }

fn at(time: Int, has_zone: Bool = true) -> Timestamp { Timestamp { time, has_zone } }

fn log_from(start: Int, states: [Bool]) -> HoodLog {
  HoodLog { start: at(start), timeline: timeline_of(states) }
}

// Reads a log with no gaps for this period, and cuts it.
fn Period.cut(self, log: HoodLog, fill: Fill?) -> HoodLog {
  var text = "", minute = 0
  for span in log.timeline.spans {
    end = minute + span.minutes()
    text.add("{log.start.plus(minute)},{log.start.plus(end)},{span.state().name}\n")
    minute = end
  }

  reading = plain_read(text, fill, self) catch e { panic("{e}") }
  reading.cut()
}

test "a period can begin and end anywhere in a log, and an end that's left out is the log's" {
  states = [true, true, true, false, false, true]
  log = log_from(10, states)
  for from in 0..states.size {
    expect Period { from: at(10 + from) }.cut(log, none) == log_from(10 + from, states[from..])
    expect Period { until: at(11 + from) }.cut(log, none) == log_from(10, states[..from + 1])
    for until in from + 1..=states.size {
      expect Period { from: at(10 + from), until: at(10 + until) }.cut(log, none)
        == log_from(10 + from, states[from..until])
    }
  }
}

test "minutes outside the log are filled as asked, and counted" {
  (from, until, method, states, minutes) = each(
    (9, 13, Fill.open, [true, false, true, true], 2),
    (8, 12, Fill.closed, [false, false, false, true], 2),
    (11, 15, Fill.previous, [true, true, true, true], 3),
  )
  expect Period { from: at(from), until: at(until) }.cut(log_from(10, [false, true]), method)
    == HoodLog { ..log_from(from, states), filled: Filled { method, minutes } }
}

test "a minute outside the log is refused if there's no way to fill it" {
  log = log_from(10, [false, true])
  expect Period { from: at(9) }.cut(log, each(none, Fill.previous)) fails :starts_early(1)
  expect Period { until: at(13) }.cut(log, none) fails :ends_late(1)
}

test "a period that's wholly outside the log is refused, however it would be filled" {
  (from, fill) = (each(0, 6, 12, 20), each(none, Fill.open, Fill.closed, Fill.previous))
  expect Period { from: at(from), until: at(from + 4) }.cut(
    log_from(10, [false, true]),
    fill,
  ) fails :unrecorded(_, 2)
}

test "every period of every small log needs a record, or to lie between entries" {
  (pattern, fill) = (each(1..32), each(Fill.all))
  recorded = [0, 1, 2, 3, 4].filter(time => (pattern >> time) & 1 == 1)
  text = recorded.map(time => "{at(time)},open\n").join("")
  for from in -2..7 {
    for until in from + 1..=7 {
      has_own = recorded.any(time => from <= time < until)
      expected = if fill is :previous {
        recorded[0] <= from and (has_own or recorded.any(time => time >= until))
      } else {
        has_own
      }

      period = Period { from: at(from), until: at(until) }
      part: HoodLog? = plain_read(text, fill, period).cut() catch Error(_) { none }
      expect (from, until, part is not none) == (from, until, expected)
    }
  }
}

test "a period that's empty or backwards is refused, even with a way to fill" {
  period = each(
    Period { from: at(11), until: at(11) },
    Period { from: at(12), until: at(10) },
    Period { from: at(12) },
    Period { from: at(99) },
    Period { until: at(10) },
    Period { until: at(0) },
  )
  expect period.cut(log_from(10, [false, true]), :open) fails :empty(_, 2)
}

test "each end has a zone just if the log does" {
  (has_zone, from_has, until_has) = (each(false, true), each(false, true), each(false, true))
  log = HoodLog { start: at(10, has_zone), timeline: timeline_of([true]) }
  period = Period { from: at(10, from_has), until: at(11, until_has) }
  if from_has == has_zone and until_has == has_zone {
    expect period.cut(log, none) == log
  } else {
    expect period.cut(log, none) fails :mixed_zones(_)
  }
}

test "a period can be as long as the calendar allows" {
  period = Period {
    from: Timestamp.parse("0000-01-01T00:00Z"),
    until: Timestamp.parse("9999-12-31T23:59Z"),
  }

  cut = period.cut(log_from(10, [false, true]), :open)
  length = minutes.longest_log - 1
  expect cut.timeline.minutes == length and cut.timeline.open_between(0, length) == length - 1
  expect cut.filled == Filled { method: :open, minutes: length - 2 }
}
