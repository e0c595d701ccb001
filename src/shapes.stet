// Reads lines quickly when they're laid out like earlier ones, as a logger's are.
//
// A line that differs from an accepted one only in its dates and clocks has the same fields, zones
// and state, so just those digits need reading. Nothing is refused here. A line that isn't
// recognized is left to the full parser in log_reader.stet.
import masks
import time
import ./logs { Entry }
import ./minutes { Time, Timestamp, latest, minutes_per_day }
import ./timeline { State }

// Lines are compared this many bytes at a time. A longer one has no shape.
const row_bytes = 64

// Where a time such as 2027-01-04T08:30 begins in its line, and which of its bytes are digits.
type Column = Int where 0 <= it <= row_bytes - 16
const time_digits: u64 = 0b1101_1011_0110_1111
const minute_digits_at = 14

// `offset` is how far the clock is ahead of UTC.
data Field { column: Column, offset: i16 }

data Shape {
  bytes: [u8; row_bytes],
  fixed: u64,  // a bit for each byte that has to match
  size: Int where 0 < it <= row_bytes,
  start: Field,
  end: Field?,
  has_zone: Bool,
  state: State,
}

// The last time that was read, as two words of text and as what its clock showed.
data Recent { year_and_month: u64, day_and_clock: u64, midnight: Time, shown: Time }

// The latest shape for each state, and for a minute and a range. `last` is the last one to match.
pub type Shapes { known: [Shape; 4], last: Int where 0 <= it < 4, recent: Recent }

// Takes a line with its line feed, and the entry that the full parser read from it.
pub fn learn(edit shapes: Shapes?, line: [u8], entry: Entry) {
  if line.size > row_bytes { return }

  shape = Shape.of(line, entry)
  last = 2 * Int(shape.end is not none) + Int(shape.state)
  if edit shapes is some(earlier) {
    earlier.known[last] = shape
    earlier.last = last
  } else {
    recent = Recent {
      year_and_month: "1970-01-".bytes.load_le64(0),
      day_and_clock: "01T00:00".bytes.load_le64(0),
      midnight: 0,
      shown: 0,
    }

    shapes = Shapes { known: [shape; 4], last, recent }
  }
}

fn Shape.of(line: [u8], entry: Entry) -> Shape {
  second_field = line.find_or_end(',') + 1
  start = Field.of(line, 0, entry.start.time)
  var end: Field? = none
  var fixed = (u64.max_value() >> (row_bytes - line.size)) & ~(time_digits << start.column)
  if line[second_field..].has(',') {
    field = Field.of(line, second_field, entry.start.time + entry.minutes)
    fixed &= ~(time_digits << field.column)
    end = field
  }

  var bytes = [u8(0); row_bytes]
  bytes[..line.size].copy_from(line)
  Shape {
    bytes,
    fixed,
    size: line.size,
    start,
    end,
    has_zone: entry.start.has_zone,
    state: entry.state,
  }
}

fn Field.of(line: [u8], from: Size, utc: Time) -> Field {
  column = line.size - line[from..].trim_start().size
  shown = Timestamp.parse(line[column..column + 16]) else panic("the line was accepted")
  Field { column, offset: i16(shown.time - utc) }
}

// Returns the entry that the text begins with, and how many lines and bytes it takes. Lines that
// carry one state on a minute at a time count as one entry.
pub inline fn Shapes.read(edit self, text: [u8]) -> (Entry, Size, Size)? {
  if text.size < row_bytes { return none }

  // The state has usually changed.
  if @known[@last ^ 1].fits(text) {
    @last ^= 1
  } else if not @known[@last].fits(text) {
    @last = try @known.find_where(shape => shape.fits(text))
  }

  shape = @known[@last]
  shown = try @recent.read(text, shape.start.column)
  start = Timestamp { time: try Time.of(shown - shape.start.offset), has_zone: shape.has_zone }
  if shape.end is some(field) {
    end = try Time.of((try @recent.read(text, field.column)) - field.offset)
    if end <= start.time { return none }
    return (Entry { start, minutes: end - start.time, state: shape.state }, 1, shape.size)
  }

  minute = (shown - @recent.midnight) % 60
  lines = 1 + min(shape.count_following(text, minute), latest - start.time)
  (Entry { start, minutes: lines, state: shape.state }, lines, lines * shape.size)
}

inline fn Shape.fits(self, text: [u8]) -> Bool {
  require text.size >= row_bytes

  masks.bitmask_x64(k => text[k] != @bytes[k]) & @fixed == 0
}

// Reads a date and a clock whose separators are known to be right.
inline fn Recent.read(edit self, text: [u8], column: Column) -> Time? {
  require text.size >= row_bytes

  year_and_month = text.load_le64(column)
  day_and_clock = text.load_le64(column + 8)
  changes = day_and_clock ^ @day_and_clock
  if year_and_month != @year_and_month or changes & 0xffff != 0 {
    // Nothing is remembered from a time that turns out to be wrong.
    _ = try read_clock(day_and_clock >> 24)
    @midnight = try read_midnight(text[column..column + 10])
    @year_and_month = year_and_month
  } else if changes == 0 {
    return @shown
  }

  @shown = @midnight + try read_clock(day_and_clock >> 24)
  @day_and_clock = day_and_clock
  @shown
}

fn read_midnight(date: [u8]) -> Time? { (try time.Date.parse(date)).day_number() * minutes_per_day }

// Reads HH:MM from a word's five low bytes, all digits at once.
inline fn read_clock(word: u64) -> Int? {
  digits = (word ^ 0x30_30_3a_30_30) & 0xff_ff_ff_ff_ff
  if (digits | (digits + 0x06_06_06_06_06)) & 0xf0_f0_f0_f0_f0 != 0 { return none }
  pairs = 10 * digits + (digits >> 8)
  (hour, minute) = (Int(pairs & 0xff), Int((pairs >> 24) & 0xff))
  if hour < 24 and minute < 60 { 60 * hour + minute } else { none }
}

// For each size of line, how an hour's lines differ from the ones before them, as an exclusive or.
// The first line's two minute digits come after a row of zeros.
const minute_steps: List<List<u8>> = List.filled_by(row_bytes + 1, size => {
  var steps = List.filled(59 * size + 2 * row_bytes, u8(0))
  for minute in 0..59 {
    steps[row_bytes + minute * size] = u8(minute / 10) ^ u8((minute + 1) / 10)
    steps[row_bytes + minute * size + 1] = u8(minute % 10) ^ u8((minute + 1) % 10)
  }

  steps
})

// Counts the lines after the first that each repeat the one before but for the next minute, as far
// as the end of the hour. The first is for this minute of it.
inline fn Shape.count_following(self, text: [u8], minute: Int) -> Size {
  size = min((59 - minute) * @size, text.size - @size - row_bytes)
  if size <= 0 { return 0 }

  reach = size + row_bytes
  first_step = row_bytes + minute * @size - (@start.column + minute_digits_at)
  steps = minute_steps[@size][first_step..][..reach]
  (earlier, later) = (text[..reach], text[@size..][..reach])
  for at in 0..size by row_bytes {
    wrong = masks.bitmask_x64(k => earlier[at + k] ^ later[at + k] != steps[at + k])
    if wrong != 0 {
      return Int(u32(min(at + wrong.trailing_zeros(), size)) / u32(@size))
    }
  }

  Int(u32(size) / u32(@size))
}
