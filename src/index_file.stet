// The format of a saved index. Numbers are little-endian.
//
//   4 bytes  0x89 and "BWI", which no log can begin with
//   1 byte   the format's version, 1
//   1 byte   1 if the log's times had a zone, or else 0
//   1 byte   how gaps were filled: 0 if there were none, 1 open, 2 closed, 3 previous
//   8 bytes  the log's first minute, counted from the start of 1970, and signed
//   8 bytes  the log's length in minutes
//   8 bytes  how many of those were filled
//   a bit for each length from 1 up, which is set if the most open minutes rise at that length,
//            lowest bit first, and padded with zeros to a multiple of 8 bytes
//   the same for the most closed minutes
//   4 bytes  the CRC-32 of everything above
import crc
import cursor
import ./hoods { Extent, Hood }
import ./index { Index }
import ./logs { Fill, Filled }
import ./minutes { Minutes, Time, Timestamp, longest_log }
import ./staircase { Staircase }

pub const magic: [u8; 4] = [0x89, 'B', 'W', 'I']
const version = 1
pub const header_bytes = 31
const checksum_bytes = 4

// The CRC-32 of any bytes that are followed by their own.
const intact_checksum = 0x2144_df1c

// A string of bits is passed on this many words at a time.
const piece_words = 1 << 14

pub type Error = damaged | unknown_version

pub Error is Shown {
  fn text(self) -> Text {
    match self {
      :damaged => "the index is damaged, so build it again from its log"
      :unknown_version => "the index is in a format that this version can't read"
    }
  }
}

table fill_code(method: Fill) -> u8 {
  :open     => 1
  :closed   => 2
  :previous => 3
}

pub fn encode<E>(hood: Hood, add: fn([u8]) fails E) {
  require hood.index.minutes == hood.extent.minutes

  var piece = encode_header(hood.extent), checksum = u32(0)
  for string in [hood.index.most_open.words[..], hood.index.most_closed.words[..]] {
    for words in string.chunks(piece_words) {
      piece.put_le64s(words, word => word)
      checksum = crc.crc32(checksum, piece)
      add(piece)
      piece.clear()
    }
  }

  piece.put_le32(crc.crc32(checksum, piece))
  add(piece)
}

fn encode_header(extent: Extent) -> List<u8> {
  var out = List<u8>()
  out.extend(magic)
  out.push(version)
  out.push(if extent.start.has_zone { 1 } else { 0 })
  out.push(extent.filled.map(filled => fill_code(filled.method)) else 0)
  out.put_le64(u64.wrap(extent.start.time))
  out.put_le64(u64(extent.minutes))
  out.put_le64(u64(extent.filled?.minutes else 0))
  out
}

// Takes a saved index a piece at a time. It checks all of it, but keeps only the lengths that are
// wanted.
pub type Decoder {
  header: List<u8>,
  checksum: u32,
  longest: Minutes,
  most_open: BitString,
  most_closed: BitString,
  has_extra_words: Bool = false,
}

// One of the two strings, of which `missing` words are still to come and the first `wanted` are
// kept.
data BitString {
  missing: Minutes,
  wanted: Minutes,
  kept: List<u64> = [],
  ones: Size = 0,
  last_word: u64 = 0,
} where ones + 64 * missing < longest_log + 64

// Takes the first `header_bytes` of the file, or all of a shorter one.
pub fn Decoder.new(header: [u8], longest: Minutes) -> Decoder {
  claim never panics

  // A bad header isn't reported until the checksum has told damage from another version.
  minutes = decode_header(header).minutes catch _ { 0 }
  string = BitString { missing: minutes.ceil_div(64), wanted: min(minutes, longest).ceil_div(64) }
  Decoder {
    header,
    checksum: crc.crc32(0, header),
    longest,
    most_open: string,
    most_closed: string,
  }
}

// Takes as many whole words as there are, and returns their size in bytes.
pub fn Decoder.add(edit self, bytes: [u8]) -> Size {
  claim never panics

  words = bytes[..bytes.size / 8 * 8]
  @checksum = crc.crc32(@checksum, words)
  rest = words[@most_open.add(words)..]
  if @most_closed.add(rest) < rest.size { @has_extra_words = true }
  words.size
}

// Returns how many of the bytes were this string's.
simd fn BitString.add(edit self, bytes: [u8]) -> Size {
  count = min(@missing, bytes.size / 8)
  var ones = 0
  for i in 0..count { ones += bytes.load_le64(8 * i).count_ones() }
  for i in 0..min(count, @wanted - @kept.size) { @kept.push(bytes.load_le64(8 * i)) }
  if count > 0 { @last_word = bytes.load_le64(8 * (count - 1)) }
  @missing -= count
  @ones += ones
  8 * count
}

// Takes the bytes that were left over.
pub fn Decoder.finish(take self, rest: [u8]) -> Hood fails Error {
  claim never panics

  if not @header.starts_with(magic) or crc.crc32(@checksum, rest) != intact_checksum {
    fail :damaged
  }

  if @header.size <= magic.size + checksum_bytes { fail :damaged }
  extent = decode_header(@header) catch cursor.Error(_) { fail Error.damaged }
  if @has_extra_words or rest.size != checksum_bytes { fail :damaged }

  // The longest window is the whole log, in which every minute is either open or closed.
  if @most_open.ones + @most_closed.ones != extent.minutes { fail :damaged }

  minutes = min(extent.minutes, @longest)
  most_open = (take @most_open).finish(extent.minutes, minutes)
  most_closed = (take @most_closed).finish(extent.minutes, minutes)
  Hood { extent, index: Index { minutes, most_open, most_closed } }
}

fn BitString.finish(take self, bits: Minutes, wanted_bits: Minutes) -> Staircase {
  if @missing > 0 or 64 * @kept.size < wanted_bits { fail Error.damaged }
  if bits % 64 > 0 and @last_word >> (bits % 64) != 0 { fail Error.damaged }

  var words = take @kept
  staircase.clear_padding(edit words, wanted_bits)
  Staircase.new(words)
}

fn decode_header(header: [u8]) -> Extent {
  var input = cursor.new(header)
  _ = input.bytes(magic.size)
  if input.u8() != version { fail Error.unknown_version }
  zone = input.u8()
  code = input.u8()
  time = Time.of(Int.wrap(input.le64())) else fail Error.damaged
  minutes = Minutes.of(input.le64()) else fail Error.damaged
  filled_minutes = Minutes.of(input.le64()) else fail Error.damaged
  method = Fill.all.first_where(each_method => fill_code(each_method) == code)
  if zone > 1 or filled_minutes >= minutes { fail Error.damaged }
  if (code == 0) != (filled_minutes == 0) or (code != 0 and method is none) { fail Error.damaged }

  Extent {
    start: Timestamp { time, has_zone: zone == 1 },
    minutes,
    filled: method.map(known => Filled { method: known, minutes: filled_minutes }),
  }
}
