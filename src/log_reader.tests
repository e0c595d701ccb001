import ./log_model { Line }
import ./logs { Filled }
import ./model { timeline_of }
import ./sample_logs { any_log, outcome, plain_read }

fn read_log(text: [u8], fill: Fill? = none, period: Period = whole_log) -> Reading {
  var reader = Reader.new(fill, period)
  used = reader.add_lines(text)
  reader.add_line(text[used..])
  reader.finish()
}

fn refusal(text: Str) -> Text {
  _ = read_log(text) catch e { return "{e}" }
  "accepted"
}

test "minutes and ranges can be mixed, among comments and below a heading" {
  log = read_log("""
    # Hood 3
    start,end,state
    2027-01-04T08:00Z, 2027-01-04T08:02Z, Open

    2027-01-04T09:02+01:00,1
    2027-01-04T08:03Z,closed
    """).log
  expect "{log.start}" == "2027-01-04T08:00Z"
  expect log.timeline == timeline_of([true, true, true, false]) and log.filled is none
}

test "a bad line is refused, with its number" {
  (line, problem) = each(
    ("time,state", Problem.bad_time),
    ("2027-01-04T08:01", Problem.bad_fields),
    ("2027-01-04T08:01,2027-01-04T08:02,open,3", Problem.bad_fields),
    ("2027-01-04T08:01:30,open", Problem.bad_time),
    ("2027-01-04T08:01,ajar", Problem.bad_state),
    ("2027-01-04T08:01,", Problem.bad_state),
    ("2027-01-04T08:01,2027-01-04T08:01,open", Problem.backwards),
    ("2027-01-04T08:01Z,open", Problem.mixed_zones),
    ("2027-01-04T08:01,2027-01-04T08:09Z,open", Problem.mixed_zones),
  )
  expect refusal("2027-01-04T08:00,open\n{line}") == "line 2: {explain(problem)}"
}

test "a first entry with a mistake isn't taken for a heading" {
  expect read_log("x2027-01-04T08:00,open") fails :in_line(1, :bad_time)
}

test "a log needs an entry" {
  expect read_log(each("", "time,state\n# none\n")) fails :empty
}

test "a minute can't be given twice or out of order, even with a way to fill gaps" {
  second = each("2027-01-04T08:00", "2027-01-04T07:00")
  expect read_log("2027-01-04T08:00,open\n{second},open", :open) fails :in_line(2, :overlap(_))
}

test "a gap is refused, with its place and size" {
  expect refusal("2027-01-04T08:00,open\n2027-01-04T09:31,open")
    .starts_with("line 2: there's a gap of 1h30m from 2027-01-04T08:01. To fill")
}

test "a period's filled minutes are counted apart, and every gap has to be filled" {
  text = "1970-01-01T00:00,open\n1970-01-01T00:03,closed\n1970-01-01T00:07,open\n"
  (from, until) = (each(-1..10), each(-1..10))
  period = Period {
    from: Timestamp { time: from, has_zone: false },
    until: Timestamp { time: until, has_zone: false },
  }

  minutes = [1, 2, 4, 5, 6].count(minute => from <= minute < until)
  reading = read_log(text, :open, period)
  expect reading.filled_in_period == minutes
  expect reading.log == read_log(text, :open).log
  expect reading.log.filled == Filled { method: :open, minutes: 5 }
  expect read_log(text, none, period) fails :in_line(2, :gap(_, 2))
}

test "the longest log there can be" {
  log = read_log("0000-01-01T00:00,open\n9999-12-31T23:59,open", :closed).log
  expect log.timeline.minutes == 3_652_425 * 24 * 60
}

test "every minute is recorded, or else filled as the user said" (lines: List<Line>, fill: Fill?) {
  if lines.is_empty() { return }

  start = Timestamp.parse("2026-12-31T23:00Z") else panic("it's a time")
  var text = "", expected = List<Bool>(), missing = 0
  for line in lines {
    if expected.last() is some(previous) {
      expected.grow_by(line.gap_before, fill == :open or (fill == :previous and previous))
      missing += line.gap_before
    }

    text.add("{start.plus(expected.size)},")
    expected.grow_by(line.length, line.is_open)
    if line.length > 1 { text.add("{start.plus(expected.size)},") }
    text.add(if line.is_open { "open\n" } else { "closed\n" })
  }

  if missing > 0 and fill is none {
    expect read_log(text, fill) fails :in_line(_, :gap(_, _))
  } else {
    log = read_log(text, fill).log
    expect log.timeline == timeline_of(expected)
    expect (log.filled?.minutes else 0) == missing
  }
}

fn expect_reads_plainly(text: [u8], fill: Fill? = none) {
  expect outcome(() => read_log(text, fill)) == outcome(() => plain_read(text, fill))
}

test "familiar lines are read as the full parser reads them" (seed: u32, fill: Fill?) {
  expect_reads_plainly(any_log(seed), fill)
}

test "no wrong byte is missed in a familiar line" {
  set_time_limit(120s)
  is_range = each(false, true)
  start = Timestamp.parse("2027-02-28T23:56Z") else panic("it's a time")
  var text = ""
  for minute in 0..10 {
    text.add("{start.plus(minute)},{if is_range { "{start.plus(minute + 1)}," } else { "" }}1\n")
  }

  for at in 0..text.size / 2 {
    for byte in "019:/,\n".bytes {
      var changed = copy text.bytes
      changed[at] = byte
      expect_reads_plainly(changed)
    }
  }
}

test "a run of minutes can't go past the end of the calendar" {
  lines = List.filled_by(59, minute => "9999-12-31T23:{minute.zero_pad(2)}-00:30,1\n")
  expect read_log(lines.join("")) fails :in_line(31, :bad_time)
}
