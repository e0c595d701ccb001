// The format of a saved index. Numbers are little-endian.
//
//   4 bytes  0x89 and "BWI", which no log can begin with
//   1 byte   the format's version, 1
//   1 byte   1 if the log's times had a zone, or else 0
//   1 byte   how gaps were filled: 0 if there were none, 1 open, 2 closed, 3 previous
//   8 bytes  the log's first minute, counted from the start of 1970, and signed
//   8 bytes  the log's length in minutes
//   8 bytes  how many of those were filled
//   a bit for each length from 1 up, which is set if the most open minutes rise at that length,
//            lowest bit first, and padded with zeros to a multiple of 8 bytes
//   the same for the most closed minutes
//   4 bytes  the CRC-32 of everything above
import crc
import cursor { Cursor }
import ./hoods { Hood }
import ./index { Index }
import ./logs { Fill, Filled }
import ./minutes { Minutes, Time, Timestamp }
import ./staircase { Staircase }

pub const magic: [u8; 4] = [0x89, 'B', 'W', 'I']
const version = 1

pub type Error = damaged | unknown_version

pub Error is Shown {
  fn text(self) -> Text {
    match self {
      :damaged => "the index is damaged, so build it again from its log"
      :unknown_version => "the index is in a format that this version can't read"
    }
  }
}

table fill_code(method: Fill) -> u8 {
  :open     => 1
  :closed   => 2
  :previous => 3
}

pub fn encode(hood: Hood) -> List<u8> {
  var out = List<u8>()
  out.extend(magic)
  out.push(version)
  out.push(if hood.start.has_zone { 1 } else { 0 })
  out.push(hood.filled.map(filled => fill_code(filled.method)) else 0)
  out.put_le64(u64.wrap(hood.start.time))
  out.put_le64(u64(hood.index.minutes))
  out.put_le64(u64(hood.filled?.minutes else 0))
  for word in hood.index.most_open.words { out.put_le64(word) }
  for word in hood.index.most_closed.words { out.put_le64(word) }
  out.put_le32(crc.crc32(0, out))
  out
}

pub fn decode(bytes: [u8]) -> Hood fails Error {
  claim never panics

  if bytes.size < magic.size + 4 or not bytes.starts_with(magic) { fail :damaged }
  contents = bytes[..bytes.size - 4]
  if bytes.le32(contents.size) != crc.crc32(0, contents) { fail :damaged }

  var input = cursor.new(contents[magic.size..])
  hood = read_hood(edit input) catch cursor.Error(_) { fail Error.damaged }
  if not input.is_at_end() { fail :damaged }
  hood
}

fn read_hood(edit input: Cursor) -> Hood {
  if input.u8() != version { fail Error.unknown_version }
  zone = input.u8()
  code = input.u8()
  time = Time.of(Int.wrap(input.le64())) else fail Error.damaged
  minutes = Minutes.of(input.le64()) else fail Error.damaged
  filled_minutes = Minutes.of(input.le64()) else fail Error.damaged
  method = Fill.all.first_where(each_method => fill_code(each_method) == code)
  if zone > 1 or filled_minutes >= minutes { fail Error.damaged }
  if (code == 0) != (filled_minutes == 0) or (code != 0 and method is none) { fail Error.damaged }

  most_open = read_staircase(edit input, minutes)
  most_closed = read_staircase(edit input, minutes)

  // The longest window is the whole log, in which every minute is either open or closed.
  if most_open.height(minutes) + most_closed.height(minutes) != minutes { fail Error.damaged }

  Hood {
    start: Timestamp { time, has_zone: zone == 1 },
    filled: method.map(known => Filled { method: known, minutes: filled_minutes }),
    index: Index { minutes, most_open, most_closed },
    timeline: none,
  }
}

fn read_staircase(edit input: Cursor, minutes: Minutes) -> Staircase {
  size = minutes.ceil_div(64)
  bytes = input.bytes(8 * size)
  stairs = Staircase.new(List.filled_by(size, i => bytes.load_le64(8 * i)))
  if stairs.height(stairs.steps()) != stairs.height(minutes) { fail Error.damaged }
  stairs
}
