// Reads a log's text. Each line is TIME,STATE for one minute, or START,END,STATE for the minutes
// from START up to END.
import ./logs { Entry, Fill, Problem, may_follow }
import ./minutes { Minutes, Timestamp, length_text }
import ./periods { Period, Reading, whole_log }
import ./shapes { Shapes }
import ./timeline { State }

pub type Error = in_line(number: Int, Problem) | empty

pub Error is Shown {
  fn text(self) -> Text {
    match self {
      :in_line(number, problem) => "line {number}: {explain(problem)}"
      :empty => "the log has no entries"
    }
  }
}

fn explain(problem: Problem) -> Text {
  match problem {
    :zero_byte => "there's a zero byte, so the file is damaged or isn't UTF-8 text"
    :bad_fields => "expected TIME,STATE or START,END,STATE"
    :bad_time => "expected a time in whole minutes, such as 2027-01-04T08:30Z"
    :bad_state => "expected the state to be open, closed, 1 or 0"
    :backwards => "the end isn't after the start"
    :mixed_zones => "some times have a time zone and some don't"
    :overlap(last) => "this is out of order, since earlier lines cover the time through {last}"
    :gap(start, minutes) => "there's a gap of {length_text(minutes)} from {start}. "
      + "To fill gaps, pass --fill open, --fill closed or --fill previous"
  }
}

fn parse_entry(line: [u8]) -> Entry {
  (times, some(state_field)) = line.cut_last(',') else fail Problem.bad_fields
  (start_field, end_field) = times.cut(',')
  if end_field is some(field) and field.has(',') { fail Problem.bad_fields }

  start = parse_time(start_field)
  minutes = if end_field is some(field) { minutes_between(start, parse_time(field)) } else { 1 }
  Entry { start, minutes, state: parse_state(state_field.trim()) }
}

fn parse_time(field: [u8]) -> Timestamp { Timestamp.parse(field.trim()) else fail Problem.bad_time }

fn minutes_between(start: Timestamp, end: Timestamp) -> Minutes {
  if start.has_zone != end.has_zone { fail Problem.mixed_zones }
  if end.time <= start.time { fail Problem.backwards }
  end.time - start.time
}

fn parse_state(word: [u8]) -> State {
  if word == "1" or word.equals_no_case_ascii("open") { return :open }
  if word == "0" or word.equals_no_case_ascii("closed") { return :closed }
  fail Problem.bad_state
}

// Takes a log some lines at a time, and keeps only its runs.
pub type Reader {
  fill: Fill?,
  period: Period,
  line_number: Int = 0,
  has_content: Bool = false,
  reading: Reading? = none,
  shapes: Shapes? = none,
}
  claim if @reading is some(reading) { reading.fill == @fill and reading.period == @period }
  claim every method {
    @fill == old @fill and @period == old @period and (old self).entries().is_prefix_of(@entries())
  }

// All that have been accepted.
spec fn Reader.entries(self) -> [Entry] { entries_of(@reading) }

spec fn entries_of(reading: Reading?) -> [Entry] {
  if reading is some(begun) { begun.entries } else { [] }
}

pub fn Reader.new(fill: Fill?, period: Period = whole_log) -> Reader { Reader { fill, period } }

// Adds each line that ends with a line feed, and returns how many bytes they take.
pub fn Reader.add_lines(edit self, text: [u8]) -> Size {
  var at: Size = 0
  loop {
    if edit @reading is some(reading) and edit @shapes is some(known) {
      at += add_familiar_lines(
        edit reading,
        text[at..],
        edit known,
        edit @line_number,
      ) catch problem {
        fail Error.in_line(@line_number + 1, problem)
      }
    }

    size = text[at..].find('\n') else return at
    line = text[at..at + size + 1]
    if @add_line(line) is some(entry) { shapes.learn(edit @shapes, line, entry) }
    at += line.size
  }
}

// Adds lines for as long as their shapes are known, and returns how many bytes they take.
simd fn add_familiar_lines(
  edit reading: Reading,
  text: [u8],
  edit known: Shapes,
  edit line_count: Int,
) -> Size {
  claim reading.fill == old reading.fill and reading.period == old reading.period
  claim (old reading.entries).is_prefix_of(reading.entries)

  var at: Size = 0
  while known.read(text[at..]) is some((entry, lines, bytes)) {
    reading.add(entry)
    line_count += lines
    at += bytes
  }

  at
}

// Returns the line's entry, if it has one.
pub fn Reader.add_line(edit self, raw_line: [u8]) -> ignorable Entry? {
  claim @entries()
    == (old self).entries() + if succeeds and result is some(entry) { [entry] } else { [] }
  claim if raw_line.has(0) { fails }

  @line_number += 1

  // Zeros may have replaced any number of entries, so not even a comment can be skipped with one.
  if raw_line.has(0) { fail Error.in_line(@line_number, :zero_byte) }

  line = raw_line.trim()
  if line.is_empty() or line[0] == '#' { return none }

  // A heading has no digits, so an entry with a mistyped time isn't taken for one.
  is_heading = not @has_content and not line.any(byte => byte.is_digit())
  @has_content = true
  if is_heading { return none }

  entry = parse_entry(line) catch problem { fail Error.in_line(@line_number, problem) }
  @add_entry(entry) catch problem { fail Error.in_line(@line_number, problem) }
  entry
}

fn Reader.add_entry(edit self, entry: Entry) {
  spec earlier = (old self).entries()
  claim succeeds == (earlier.is_empty() or may_follow(earlier[earlier.size - 1], entry, @fill))
  claim @entries() == if succeeds { earlier + [entry] } else { earlier }

  if edit @reading is some(reading) {
    reading.add(entry)
  } else {
    @reading = Reading.new(entry, @fill, @period)
  }
}

// What some lines from the middle of a log hold, read without those before them.
pub type Excerpt { lines: Int, reading: Reading? }

// Returns a reader for an excerpt, in which no line is a heading.
pub fn Reader.midway(fill: Fill?, period: Period) -> Reader {
  Reader { fill, period, has_content: true }
}

pub fn Reader.into_excerpt(take self) -> Excerpt {
  claim result.reading == @reading

  Excerpt { lines: @line_number, reading: take @reading }
}

// Does the same as adding the excerpt's lines. If they'd be refused, it only returns false.
pub fn Reader.add_excerpt(edit self, excerpt: Excerpt) -> Bool {
  require if excerpt.reading is some(later) { later.fill == @fill and later.period == @period }
  spec earlier = (old self).entries()
  spec added = entries_of(excerpt.reading)
  claim result
    == (earlier.is_empty()
      or added.is_empty()
      or may_follow(earlier[earlier.size - 1], added[0], @fill))
  claim @entries() == if result { earlier + added } else { earlier }

  if excerpt.reading is some(later) {
    if edit @reading is some(reading) {
      reading.append(later) catch _ { return false }
    } else {
      @reading = later
    }

    @has_content = true
  }

  @line_number += excerpt.lines
  true
}

pub fn Reader.finish(take self) -> Reading {
  claim if @entries().is_empty() {
    fails
  } else {
    succeeds and result.entries == @entries() and result.fill == @fill and result.period == @period
  }

  (take @reading) else fail Error.empty
}
