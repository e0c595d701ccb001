// The format of a saved index. Numbers are little-endian.
//
//   4 bytes  0x89 and "BWI", which no log can begin with
//   1 byte   the format's version, 1
//   1 byte   1 if the log's times had a zone, or else 0
//   1 byte   how gaps were filled: 0 if there were none, 1 open, 2 closed, 3 previous
//   8 bytes  the log's first minute, counted from the start of 1970, and signed
//   8 bytes  the log's length in minutes
//   8 bytes  how many of those were filled
//   a bit for each length from 1 up, which is set if the most open minutes rise at that length,
//            lowest bit first, and padded with zeros to a multiple of 8 bytes
//   the same for the most closed minutes
//   4 bytes  the CRC-32 of everything above
part proofs/index_file

import crc
import cursor
import ./hoods { Extent, Hood }
import ./index { Index }
import ./logs { Entry, Fill, Filled, HoodLog }
import ./minutes { Minutes, Time, Timestamp, longest_log }
import ./sliding
import ./staircase { Staircase, ones_before }

pub const magic: [u8; 4] = [0x89, 'B', 'W', 'I']
const version = 1
pub const header_bytes = 31
const checksum_bytes = 4

// The CRC-32 of any bytes that are followed by their own.
const intact_checksum = 0x2144_df1c

// A string of bits is passed on this many words at a time.
const piece_words = 1 << 14

pub type Error = damaged | unknown_version

pub Error is Shown {
  fn text(self) -> Text {
    match self {
      :damaged => "the index is damaged, so build it again from its log"
      :unknown_version => "the index is in a format that this version can't read"
    }
  }
}

table fill_code(method: Fill) -> u8 {
  :open     => 1
  :closed   => 2
  :previous => 3
}

// Whether these bytes are a hood's index, in the format above.
pub spec fn is_saved_form(bytes: [u8], hood: Hood) -> Bool {
  words = hood.index.most_open.words + hood.index.most_closed.words
  bytes.size == header_bytes + 8 * words.size + checksum_bytes
    and is_header_of(bytes[..header_bytes], hood.extent)
    and holds_words(bytes[header_bytes..], words)
    and is_intact(bytes)
}

pub spec fn is_intact(bytes: [u8]) -> Bool { crc.crc32_of(0, bytes) == intact_checksum }

spec fn is_header_of(header: [u8], extent: Extent) -> Bool {
  header.size == header_bytes
    and header[..magic.size] == magic
    and header[4] == version
    and header[5] == Int(extent.start.has_zone)
    and header[6] == (if extent.filled is some(filled) { fill_code(filled.method) } else { 0 })
    and has_le64(header, 7, u64.wrap(extent.start.time))
    and has_le64(header, 15, u64(extent.minutes))
    and has_le64(header, 23, u64(extent.filled?.minutes else 0))
}

spec fn holds_words(bytes: [u8], words: [u64]) -> Bool {
  opaque

  every i in 0..words.size { has_le64(bytes, 8 * i, words[i]) }
}

// A log has a recorded minute, and only says that it was filled if it had a gap.
spec fn is_possible(extent: Extent) -> Bool {
  extent.minutes > 0 and if extent.filled is some(filled) { 0 < filled.minutes < extent.minutes }
}

// What the decoder asks of a hood, which every log's whole index has.
pub spec fn can_be_saved(hood: Hood) -> Bool {
  (index, minutes) = (hood.index, hood.extent.minutes)
  is_possible(hood.extent)
    and index.minutes == minutes
    and index.has_two_bits_a_length()
    and ones_before(index.most_open.words, minutes) + ones_before(index.most_closed.words, minutes)
      == minutes
}

// Whether a hood has a saved one's extent, and its answers for the lengths up to `longest`.
pub spec fn is_read_from(hood: Hood, saved: Hood, longest: Int) -> Bool {
  hood.extent == saved.extent
    and hood.index.minutes == min(saved.index.minutes, longest)
    and hood.index.has_two_bits_a_length()
    and every length in 0..hood.index.minutes + 1 {
      ones_before(hood.index.most_open.words, length)
          == ones_before(saved.index.most_open.words, length)
        and ones_before(hood.index.most_closed.words, length)
          == ones_before(saved.index.most_closed.words, length)
    }
}

// Any log's index can be saved, and what's read back is that log's index too.
pub proof fn saved_index_is_its_logs(
  log: HoodLog,
  entries: [Entry],
  fill: Fill?,
  saved: Hood,
  back: Hood,
  longest: Int,
) {
  require log.is_made_of(entries, fill), saved.is_of(log, longest_log)
  claim can_be_saved(saved)
  claim if is_read_from(back, saved, longest) { back.is_of(log, longest) }

  spec marks = log.timeline.marks()
  prove entries.sum(entry => entry.minutes) >= entries[0].minutes
  sliding.fewest_is_left_over(marks, marks.size)
  sliding.most_of_whole_log(marks, marks.size)
  sliding.most_of_whole_log(sliding.inverted(marks), marks.size)
  sliding.count_inverted(marks, marks.size)
}

// The decoder only accepts bytes with an intact checksum, which none have that differ in one byte.
pub proof fn wrong_byte_is_noticed(bytes: [u8], hood: Hood, at: Int, byte: u8) {
  require is_saved_form(bytes, hood), 0 <= at < bytes.size, byte != bytes[at]
  claim not is_intact(bytes.with_item_at(at, byte))
}

// Passes the index to `add` a piece at a time. The result is all of the pieces, for proofs.
pub fn encode<E>(hood: Hood, add: fn([u8]) fails E) -> ignorable ProofOnly<List<u8>> {
  require hood.index.minutes == hood.extent.minutes
  claim if succeeds { is_saved_form(result, hood) }

  var output = Output {}
  output.add(encode_header(hood.extent), add)
  spec header = output.bytes
  output.add_words(hood.index.most_open.words, add)
  spec first = output.bytes
  output.add_words(hood.index.most_closed.words, add)
  spec second = output.bytes
  checksum = output.checksum.le_bytes()
  output.add(checksum, add)
  proof pieces_make_saved_form(hood, header, first, second, checksum)
  output.bytes
}

type Output { checksum: u32 = 0, bytes: ProofOnly<List<u8>> = proof_only([]) }
  claim @checksum == crc.crc32_of(0, @bytes)

// Every piece goes through here, so `bytes` is what `add` was given.
fn Output.add<E>(edit self, piece: [u8], add: fn([u8]) fails E) {
  claim if succeeds { @bytes == old @bytes + piece }

  add(piece)
  @checksum = crc.crc32(@checksum, piece)
  @bytes = proof_only(@bytes + piece)
}

fn Output.add_words<E>(edit self, words: [u64], add: fn([u8]) fails E) {
  claim if succeeds { has_gained(old @bytes, @bytes, words) }

  var piece = List<u8>(), done: Size = 0
  while done < words.size {
    end = min(done + piece_words, words.size)
    piece.clear()
    piece.put_le64s(words[done..end], word => word)
    @add(piece, add)
    done = end
  }
}

fn encode_header(extent: Extent) -> List<u8> {
  claim is_header_of(result, extent)

  var out = List<u8>()
  out.extend(magic)
  out.push(version)
  out.push(if extent.start.has_zone { 1 } else { 0 })
  out.push(extent.filled.map(filled => fill_code(filled.method)) else 0)
  out.put_le64(u64.wrap(extent.start.time))
  out.put_le64(u64(extent.minutes))
  out.put_le64(u64(extent.filled?.minutes else 0))
  out
}

// Takes a saved index a piece at a time. It checks all of it, but keeps only the lengths that are
// wanted.
pub type Decoder {
  header: List<u8>,
  checksum: u32,
  longest: Minutes,
  most_open: BitString,
  most_closed: BitString,
  has_extra_words: Bool = false,
  minutes: ProofOnly<Minutes>,                 // as the header has it
  body: ProofOnly<List<u8>> = proof_only([]),  // the bytes that have been taken since the header
}
  claim @checksum == crc.crc32_of(0, @header + @body)
  claim every extent: Extent {
    if is_possible(extent) and is_header_of(@header, extent) { @minutes == extent.minutes }
  }
  claim @most_open.is_for(@minutes, @longest) and @most_closed.is_for(@minutes, @longest)
  claim is_split(@body, @most_open, @most_closed, @has_extra_words)

// All the bytes that it has taken, if `rest` comes last.
pub spec fn Decoder.bytes_with(self, rest: [u8]) -> [u8] { @header + @body + rest }

pub spec fn Decoder.keeps(self, header_size: Int, longest: Int) -> Bool {
  @header.size == header_size and @longest == longest
}

// One of the two strings, of which `missing` words are still to come and the first `wanted` are
// kept.
type BitString {
  missing: Minutes,
  wanted: Minutes,
  kept: List<u64> = [],
  ones: Size = 0,
  last_word: u64 = 0,
  seen: ProofOnly<List<u64>> = proof_only([]),
} where ones + 64 * missing < longest_log + 64
  claim @kept == @seen[..min(@wanted, @seen.size)]
  claim @ones == @seen.sum(word => word.count_ones())
  claim @seen.is_empty() or @last_word == @seen[@seen.size - 1]

// Takes the first `header_bytes` of the file, or all of a shorter one.
pub fn Decoder.new(header: [u8], longest: Minutes) -> Decoder {
  claim never panics
  claim result.header == header and result.longest == longest and result.body == []

  // A bad header isn't reported until the checksum has told damage from another version.
  minutes = decode_header(header).minutes catch _ { 0 }
  string = BitString { missing: minutes.ceil_div(64), wanted: min(minutes, longest).ceil_div(64) }
  Decoder {
    header,
    checksum: crc.crc32(0, header),
    longest,
    most_open: string,
    most_closed: string,
    minutes: proof_only(minutes),
  }
}

// Takes as many whole words as there are, and returns their size in bytes.
pub fn Decoder.add(edit self, bytes: [u8]) -> Size {
  claim never panics
  claim result == bytes.size / 8 * 8 and @body == old @body + bytes[..result]
  claim @header == old @header and @longest == old @longest

  words = bytes[..bytes.size / 8 * 8]
  @checksum = crc.crc32(@checksum, words)
  rest = words[@most_open.add(words)..]
  if @most_closed.add(rest) < rest.size { @has_extra_words = true }
  proof split_goes_on(old self, words, @most_open, @most_closed, @has_extra_words)
  @body = proof_only(@body + words)
  words.size
}

// Returns how many of the bytes were this string's.
simd fn BitString.add(edit self, bytes: [u8]) -> Size {
  claim result == 8 * min(old @missing, bytes.size / 8) and has_taken(old self, self, bytes)

  count = min(@missing, bytes.size / 8)
  spec words = words_in(bytes, count)
  var ones = 0
  for i in 0..count {
    invariant ones == words[..i].sum(word => word.count_ones())

    ones += bytes.load_le64(8 * i).count_ones()
  }

  for i in 0..min(count, @wanted - @kept.size) {
    invariant @kept == old @kept + words[..i]

    @kept.push(bytes.load_le64(8 * i))
  }

  if count > 0 { @last_word = bytes.load_le64(8 * (count - 1)) }
  @missing -= count
  @ones += ones
  @seen = proof_only(@seen + words)
  8 * count
}

// Takes the bytes that were left over.
pub fn Decoder.finish(take self, rest: [u8]) -> Hood fails Error {
  spec bytes = (old self).bytes_with(rest)
  claim never panics

  // A saved index reads back, however it's cut into pieces.
  claim every saved: Hood {
    if can_be_saved(saved)
        and is_saved_form(bytes, saved)
        and @header.size == header_bytes
        and rest.size < 8 {
      succeeds and is_read_from(result, saved, @longest)
    }
  }

  // Nothing else is accepted unless its checksum is intact, and it's as long as its header says.
  claim if succeeds { is_intact(bytes) }
  claim if succeeds and @header.size == header_bytes {
    is_header_of(@header, result.extent)
      and bytes.size == header_bytes + 16 * result.extent.minutes.ceil_div(64) + checksum_bytes
  }

  proof crc.crc32_of_concatenation(0, @header + @body, rest)
  prove every saved: Hood {
    if can_be_saved(saved)
        and is_saved_form(bytes, saved)
        and @header.size == header_bytes
        and rest.size < 8 {
      @has_read(saved) and rest.size == checksum_bytes
    }
  } by {
    all_is_read(self, rest, saved)
  }

  if not @header.starts_with(magic) or crc.crc32(@checksum, rest) != intact_checksum {
    fail :damaged
  }

  if @header.size <= magic.size + checksum_bytes { fail :damaged }
  extent = decode_header(@header) catch cursor.Error(_) { fail Error.damaged }
  if @has_extra_words or rest.size != checksum_bytes { fail :damaged }

  // The longest window is the whole log, in which every minute is either open or closed.
  if @most_open.ones + @most_closed.ones != extent.minutes { fail :damaged }

  minutes = min(extent.minutes, @longest)
  most_open = (take @most_open).finish(extent.minutes, minutes)
  most_closed = (take @most_closed).finish(extent.minutes, minutes)
  Hood { extent, index: Index { minutes, most_open, most_closed } }
}

fn BitString.finish(take self, bits: Minutes, wanted_bits: Minutes) -> Staircase {
  spec is_whole = old @missing == 0
    and staircase.is_string_of(old @seen, bits)
    and wanted_bits <= bits
    and old @wanted == wanted_bits.ceil_div(64)
  claim if succeeds { @missing == 0 }
  claim if is_whole {
    succeeds
      and staircase.is_string_of(result.words, wanted_bits)
      and every length in 0..wanted_bits + 1 {
        ones_before(result.words, length) == ones_before(@seen, length)
      }
  }

  if @missing > 0 or 64 * @kept.size < wanted_bits { fail Error.damaged }
  if bits % 64 > 0 and @last_word >> (bits % 64) != 0 { fail Error.damaged }

  var words = take @kept
  staircase.clear_padding(edit words, wanted_bits)
  Staircase.new(words)
}

fn decode_header(header: [u8]) -> Extent {
  claim every extent: Extent {
    if is_possible(extent) and is_header_of(header, extent) { succeeds and result == extent }
  }

  claim if succeeds and header.size == header_bytes and header.starts_with(magic) {
    is_possible(result) and is_header_of(header, result)
  }

  var input = cursor.new(header)
  _ = input.bytes(magic.size)
  if input.u8() != version { fail Error.unknown_version }
  zone = input.u8()
  code = input.u8()
  time = Time.of(Int.wrap(input.le64())) else fail Error.damaged
  minutes = Minutes.of(input.le64()) else fail Error.damaged
  filled_minutes = Minutes.of(input.le64()) else fail Error.damaged
  method = Fill.all.first_where(each_method => fill_code(each_method) == code)
  if zone > 1 or filled_minutes >= minutes { fail Error.damaged }
  if (code == 0) != (filled_minutes == 0) or (code != 0 and method is none) { fail Error.damaged }

  Extent {
    start: Timestamp { time, has_zone: zone == 1 },
    minutes,
    filled: method.map(known => Filled { method: known, minutes: filled_minutes }),
  }
}
