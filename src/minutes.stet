// Times and lengths of time, which are all in whole minutes, and their text.
import time

pub const minutes_per_day = 24 * 60

// Times count from the start of 1970, and run from the start of the year 0 to the end of 9999.
const earliest = -719_528 * minutes_per_day
pub const latest = 2_932_897 * minutes_per_day - 1

pub type Time = Int where earliest <= it <= latest

// No log can be longer than the calendar.
pub const longest_log = latest - earliest + 1

pub type Minutes = Int where 0 <= it <= longest_log

// A time with a zone is kept in UTC. One without is whatever the logger's clock showed.
pub data Timestamp { time: Time, has_zone: Bool }

// Reads a time such as 2027-01-04T08:30, which may go on with :00, and then with Z or +01:00.
pub fn Timestamp.parse(text: [u8]) -> Timestamp? {
  if text.size < 16 or text[10] is not 'T' | ' ' { return none }
  date = try time.Date.parse(text[..10])
  shown = date.day_number() * minutes_per_day + try parse_clock(text[11..16])
  zone = text[16..].strip_prefix(":00") else text[16..]
  offset = match zone {
    [] | ['Z'] => 0
    ['+', ..] => try parse_clock(zone[1..])
    ['-', ..] => -(try parse_clock(zone[1..]))
    else => return none
  }

  Timestamp { time: try Time.of(shown - offset), has_zone: not zone.is_empty() }
}

pub Timestamp is FromText {
  misfit = "must be a time in whole minutes, such as 2027-01-04T08:30Z"

  fn read(text: Str) -> Timestamp? { Timestamp.parse(text.trim()) }
}

// Reads HH:MM as the minutes since midnight.
fn parse_clock(text: [u8]) -> Int? {
  if text.size != 5 or text[2] != ':' { return none }
  hour = try text[..2].parse_digits(10)
  minute = try text[3..].parse_digits(10)
  if hour < 24 and minute < 60 { hour * 60 + minute } else { none }
}

pub fn Timestamp.plus(self, minutes: Minutes) -> Timestamp {
  Timestamp { ..self, time: @time + minutes }
}

pub Timestamp is Shown {
  fn text(self) -> Text {
    date = time.Date.from_day_number(@time.floor_div(minutes_per_day))
    clock = @time.floor_mod(minutes_per_day)
    zone = if @has_zone { "Z" } else { "" }
    "{date}T{(clock / 60).zero_pad(2)}:{(clock % 60).zero_pad(2)}{zone}"
  }
}

// Says when this many minutes end. The end of the calendar's last minute is too late to be a Time.
pub fn Timestamp.end_text(self, minutes: Minutes) -> Text {
  if @time + minutes != latest + 1 { return "{@plus(minutes)}" }
  if @has_zone { "10000-01-01T00:00Z" } else { "10000-01-01T00:00" }
}

table Unit | letter: Char | minutes: Int {
  week     | 'w'          | 7 * minutes_per_day
  day      | 'd'          | minutes_per_day
  hour     | 'h'          | 60
  minute   | 'm'          | 1
}

// Reads a length such as 1w or 1h30m, with the largest unit first. A bare number is in minutes.
pub fn parse_length(text: Str) -> Minutes? {
  if text.is_empty() { return none }
  if text.bytes.parse_digits(10) is some(number) { return Minutes.of(number) }

  var rest = text, total: Minutes = 0
  for unit in Unit.all {
    (digits, some(after)) = rest.cut_text("{unit.letter}") else continue
    count = try Minutes.of(try digits.parse_digits(10))
    total = try Minutes.of(total + count * unit.minutes)
    rest = after
  }

  if rest.is_empty() { total } else { none }
}

pub fn length_text(length: Size) -> Text {
  if length == 0 { return "0m" }

  var text = "", rest: Int = length
  for unit in Unit.all {
    if rest >= unit.minutes { text.add("{rest / unit.minutes}{unit.letter}") }
    rest %= unit.minutes
  }

  text
}

// A window's length, as the user gives it.
pub data Window { minutes: Minutes } where minutes > 0

pub Window is Shown {
  fn text(self) -> Text { length_text(@minutes) }
}

pub Window is FromText {
  misfit = "must be a length of at least a minute, such as 90m, 8h, 1d or 1w"

  fn read(text: Str) -> Window? {
    minutes = try parse_length(text)
    if minutes > 0 { Window { minutes } } else { none }
  }
}
