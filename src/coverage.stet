// Says which minutes of a log are in one state, and counts them before any minute.
//
// Those minutes are "covered". Each has a bit, and each lane of 16 minutes has the low bits of the
// count before it, so a vector can load either for many lanes at once. A full count for each
// section of the log supplies the rest.
import parallel
import ./minutes { Minutes }
import ./timeline { Place, Span, Timeline }

pub const lane_minutes = 16

// A count grows by less than 2^16 within a section, so its low bits say by how much.
const section_minutes = 1 << 15

// This many minutes past the end of the log can be read, and aren't covered.
pub const margin = 8192

pub type Coverage {
  pub readonly minutes: Minutes,
  pub readonly bits: List<u8>,  // The lowest bit of each byte comes first.
  pub readonly low_counts: List<u16>,
  section_counts: List<Minutes>,
}

// Covers the open minutes.
pub fn Coverage.new(hood: Timeline) -> Coverage {
  size = (hood.minutes + margin).round_up(64)
  var place = Place {}, places = List<Place>(), section_counts = List<Minutes>()
  for start in 0..size by section_minutes {
    section_counts.push(hood.seek(edit place, start))
    places.push(place)
  }

  var bits = List.filled(size / 8, u8(0)), low_counts = List.filled(size / lane_minutes, u16(0))
  parallel.each_index(places.size, i => {
    edit own_bits = bits.chunk_up_to(i, section_minutes / 8)
    edit own_counts = low_counts.chunk_up_to(i, section_minutes / lane_minutes)
    set_bits(edit own_bits, hood.spans[places[i].span..], places[i].minute - i * section_minutes)
    count_bits(edit own_counts, own_bits, u16.wrap(section_counts[i]))
  })

  Coverage { minutes: hood.minutes, bits, low_counts, section_counts }
}

// Covers the rest of the log's minutes instead.
pub fn Coverage.invert(edit self) {
  minutes = @minutes
  edit bits = @bits[..]
  edit low_counts = @low_counts[..]
  parallel.each_index(@section_counts.size, i => {
    edit own_bits = bits.chunk_up_to(i, section_minutes / 8)
    edit own_counts = low_counts.chunk_up_to(i, section_minutes / lane_minutes)
    invert_section(edit own_bits, edit own_counts, min(i * section_minutes, minutes), minutes)
  })

  for i, edit count in @section_counts { count = min(i * section_minutes, minutes) - count }
}

simd fn invert_section(edit bits: [u8], edit low_counts: [u16], start: Minutes, end: Minutes) {
  inside = min(end - start, section_minutes)
  for edit byte in bits[..inside / 8] { byte = ~byte }
  if inside % 8 > 0 { bits[inside / 8] ^= (u8(1) << (inside % 8)) - 1 }
  for lane, edit count in low_counts {
    count = u16.wrap(start) +% min(u16.wrap(lane) *% lane_minutes, u16(inside)) -% count
  }
}

// Each change of state flips the rest of its word, and a word's last bit then flips the next word.
simd fn set_bits(edit bits: [u8], spans: [Span], first_start: Int) {
  require bits.size <= section_minutes / 8

  var flips = [u64(0); section_minutes / 64], start = first_start, before = u64(0)
  for span in spans {
    if start >= section_minutes { break }
    during = if span.state() is :open { u64.max_value() } else { 0 }
    at = max(start, 0)
    flips[at / 64] ^= (before ^ during) <<% (at % 64)
    before = during
    start += span.minutes()
  }

  if 0 <= start < section_minutes { flips[start / 64] ^= before <<% (start % 64) }

  var carried = u64(0)
  for i in 0..bits.size / 8 {
    word = flips[i] ^ carried
    bits.store_le64(8 * i, word)
    carried = u64(0) -% (word >> 63)
  }
}

simd fn count_bits(edit low_counts: [u16], bits: [u8], first: u16) {
  require bits.size == 2 * low_counts.size

  var count = first
  for i in 0..low_counts.size {
    low_counts[i] = count
    count +%= u16(bits.load_le16(2 * i).count_ones())
  }
}

pub inline fn Coverage.before(self, minute: Size) -> Int {
  at = min(minute, @minutes)
  lane = at / lane_minutes
  in_lane = u32(@bits.load_le16(2 * lane)) & ((u32(1) << (at % lane_minutes)) - 1)
  @before_lane(lane) + in_lane.count_ones()
}

pub inline fn Coverage.before_lane(self, lane: Size) -> Int {
  before_section = @section_counts[lane / (section_minutes / lane_minutes)]
  before_section + Int(@low_counts[lane] -% u16.wrap(before_section))
}

pub inline fn Coverage.in_window(self, start: Size, length: Size) -> Int {
  @before(start + length) - @before(start)
}

// Returns a bit for each of a lane's minutes at which a run starts.
pub inline fn Coverage.starts_in_lane(self, lane: Size) -> u16 {
  own = @bits.load_le16(2 * lane)
  earlier = if lane > 0 { u16(@bits[2 * lane - 1] >> 7) } else { 0 }
  own & ~((own <<% 1) | earlier)
}

// Returns the bits of the 64 minutes from 64 * word on.
pub inline fn Coverage.word(self, word: Size) -> u64 { @bits.load_le64(8 * word) }

// Returns the bits of the 64 minutes from any minute on.
pub inline fn Coverage.bits_from(self, minute: Size) -> u64 {
  (@word(minute / 64) >> (minute % 64)) | (@word(minute / 64 + 1) <<% 1 <<% (63 - minute % 64))
}

// Returns those of a word's bits at which a run starts, given the word before.
pub inline fn starts(word: u64, earlier: u64) -> u64 { word & ~((word <<% 1) | (earlier >> 63)) }
