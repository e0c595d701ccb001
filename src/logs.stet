// Reads a hood's log. Each line is TIME,STATE for one minute, or START,END,STATE for the minutes
// from START up to END. A minute that lies between two lines is part of a gap.
import ./minutes { Minutes, Timestamp, length_text }
import ./shapes { Shapes }
import ./timeline { State, Timeline }

// What a gap is filled with. `previous` is the state of the minute before it.
pub type Fill = open | closed | previous

pub data Filled { method: Fill, minutes: Minutes }

pub data HoodLog { start: Timestamp, timeline: Timeline, filled: Filled? = none }

pub type Problem =
  | bad_fields
  | bad_time
  | bad_state
  | backwards
  | mixed_zones
  | overlap(last_covered: Timestamp)
  | gap(start: Timestamp, minutes: Minutes)

pub type Error = in_line(number: Int, Problem) | empty

pub Error is Shown {
  fn text(self) -> Text {
    match self {
      :in_line(number, problem) => "line {number}: {explain(problem)}"
      :empty => "the log has no entries"
    }
  }
}

fn explain(problem: Problem) -> Text {
  match problem {
    :bad_fields => "expected TIME,STATE or START,END,STATE"
    :bad_time => "expected a time in whole minutes, such as 2027-01-04T08:30Z"
    :bad_state => "expected the state to be open, closed, 1 or 0"
    :backwards => "the end isn't after the start"
    :mixed_zones => "some times have a time zone and some don't"
    :overlap(last) => "this is out of order, since earlier lines cover the time through {last}"
    :gap(start, minutes) => "there's a gap of {length_text(minutes)} from {start}. "
      + "To fill gaps, pass --fill open, --fill closed or --fill previous"
  }
}

pub data Entry { start: Timestamp, minutes: Minutes, state: State } where minutes > 0

fn parse_entry(line: [u8]) -> Entry {
  (times, some(state_field)) = line.cut_last(',') else fail Problem.bad_fields
  (start_field, end_field) = times.cut(',')
  if end_field is some(field) and field.has(',') { fail Problem.bad_fields }

  start = parse_time(start_field)
  minutes = if end_field is some(field) { minutes_between(start, parse_time(field)) } else { 1 }
  Entry { start, minutes, state: parse_state(state_field.trim()) }
}

fn parse_time(field: [u8]) -> Timestamp { Timestamp.parse(field.trim()) else fail Problem.bad_time }

fn minutes_between(start: Timestamp, end: Timestamp) -> Minutes {
  if start.has_zone != end.has_zone { fail Problem.mixed_zones }
  if end.time <= start.time { fail Problem.backwards }
  end.time - start.time
}

fn parse_state(word: [u8]) -> State {
  if word == "1" or word.equals_no_case_ascii("open") { return :open }
  if word == "0" or word.equals_no_case_ascii("closed") { return :closed }
  fail Problem.bad_state
}

// Takes a log some lines at a time, and keeps only its runs.
pub type Reader {
  fill: Fill?,
  line_number: Int = 0,
  has_content: Bool = false,
  log: HoodLog? = none,
  shapes: Shapes? = none,
}

pub fn Reader.new(fill: Fill?) -> Reader { Reader { fill } }

// Adds each line that ends with a line feed, and returns how many bytes they take.
pub fn Reader.add_lines(edit self, text: [u8]) -> Size {
  var at: Size = 0
  loop {
    if edit @log is some(log) and edit @shapes is some(known) {
      at += log.add_familiar_lines(text[at..], edit known, @fill, edit @line_number) catch problem {
        fail Error.in_line(@line_number + 1, problem)
      }
    }

    size = text[at..].find('\n') else return at
    line = text[at..at + size + 1]
    if @add_line(line) is some(entry) { shapes.learn(edit @shapes, line, entry) }
    at += line.size
  }
}

// Adds lines for as long as their shapes are known, and returns how many bytes they take.
simd fn HoodLog.add_familiar_lines(
  edit self,
  text: [u8],
  edit known: Shapes,
  fill: Fill?,
  edit line_count: Int,
) -> Size {
  var at: Size = 0
  while known.read(text[at..]) is some((entry, lines, bytes)) {
    @add(entry, fill)
    line_count += lines
    at += bytes
  }

  at
}

// Returns the line's entry, if it has one.
pub fn Reader.add_line(edit self, raw_line: [u8]) -> ignorable Entry? {
  @line_number += 1
  line = raw_line.trim()
  if line.is_empty() or line[0] == '#' { return none }

  // A heading has no digits, so an entry with a mistyped time isn't taken for one.
  is_heading = not @has_content and not line.any(byte => byte.is_digit())
  @has_content = true
  if is_heading { return none }

  entry = parse_entry(line) catch problem { fail Error.in_line(@line_number, problem) }
  @add_entry(entry) catch problem { fail Error.in_line(@line_number, problem) }
  entry
}

fn Reader.add_entry(edit self, entry: Entry) {
  if edit @log is some(log) {
    log.add(entry, @fill)
  } else {
    var log = HoodLog { start: entry.start, timeline: Timeline.new() }
    log.add(entry, @fill)
    @log = log
  }
}

// What some lines from the middle of a log hold, read without those before them.
pub type Excerpt { lines: Int, log: HoodLog? }

// Returns a reader for an excerpt, in which no line is a heading.
pub fn Reader.midway(fill: Fill?) -> Reader { Reader { fill, has_content: true } }

pub fn Reader.into_excerpt(take self) -> Excerpt { Excerpt { lines: @line_number, log: take @log } }

// Does the same as adding the excerpt's lines. If they'd be refused, it only returns false.
pub fn Reader.add_excerpt(edit self, excerpt: Excerpt) -> Bool {
  if excerpt.log is some(later) {
    first = Entry { start: later.start, minutes: 1, state: later.timeline.spans[0].state() }
    @add_entry(first) catch _ { return false }
    @has_content = true

    edit log = @log else panic("it has an entry")
    log.timeline.carry_on(later.timeline)
    if later.filled is some(more) {
      log.filled = Filled { ..more, minutes: (log.filled?.minutes else 0) + more.minutes }
    }
  }

  @line_number += excerpt.lines
  true
}

pub fn Reader.finish(take self) -> HoodLog { (take @log) else fail Error.empty }

inline fn HoodLog.add(edit self, entry: Entry, fill: Fill?) {
  spec known = (old @timeline).minutes
  spec offset = entry.start.time - (old @start).time

  // An entry is accepted just when it follows the last, or there's a way to fill the gap.
  claim succeeds
    == (entry.start.has_zone == @start.has_zone
      and (offset == known or (offset > known and fill is not none)))
  claim @start == old @start

  // Earlier minutes stay as they were, a gap is filled as asked, and the entry is at its own time.
  claim every minute in 0..known {
    @timeline.state_at(minute) == (old @timeline).state_at(minute)
  }

  claim if succeeds {
    every minute in known..offset {
      @timeline.state_at(minute) == match fill {
        some(:open) => State.open
        some(:closed) => State.closed
        else => (old @timeline).state_at(known - 1)
      }
    }
  }

  claim if succeeds {
    @timeline.minutes == offset + entry.minutes
      and every minute in offset..@timeline.minutes { @timeline.state_at(minute) == entry.state }
  }

  if entry.start.has_zone != @start.has_zone { fail Problem.mixed_zones }

  covered = @timeline.minutes
  first = entry.start.time - @start.time
  if first < covered { fail Problem.overlap(@start.plus(covered - 1)) }
  if first > covered {
    method = fill else fail Problem.gap(@start.plus(covered), first - covered)
    @timeline.extend_to(first, method.state_after(@timeline.last_state()))
    @filled = Filled { method, minutes: (@filled?.minutes else 0) + first - covered }
  }

  @timeline.extend_to(first + entry.minutes, entry.state)
}

fn Fill.state_after(self, previous: State) -> State {
  match self {
    :open => :open
    :closed => :closed
    :previous => previous
  }
}
