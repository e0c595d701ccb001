// Says which minutes of a log are in one state, and counts them before any minute.
//
// Those minutes are "covered". Each has a bit, and each lane of 16 minutes has the low bits of the
// count before it, so a vector can load either for many lanes at once. A full count for each
// section of the log supplies the rest.
part proofs/coverage

import parallel
import ./minutes { Minutes }
import ./sliding {
  count_before, count_grows, count_in, count_inverted, count_past_end, inverted, is_marked,
  starts_run,
}
import ./timeline { Place, Span, Timeline, marks_of, marks_of_span, minutes_in }

pub const lane_minutes = 16

// A count grows by less than 2^16 within a section, so its low bits say by how much.
const section_minutes = 1 << 15

// This many minutes past the end of the log can be read, and aren't covered.
pub const margin = 8192

pub type Coverage {
  pub readonly minutes: Minutes,
  pub readonly bits: List<u8>,  // The lowest bit of each byte comes first.
  pub readonly low_counts: List<u16>,
  section_counts: List<Minutes>,
  pub readonly marks: ProofOnly<List<Bool>>,  // which minutes are covered
}
  claim @marks.size == @minutes
  // There's room for the margin.
  claim 8 * @bits.size >= @minutes + margin and @bits.size == 2 * @low_counts.size
  claim @section_counts.size == (8 * @bits.size).ceil_div(section_minutes)
  // The bits and the counts are right, in the margin too.
  claim are_bits_of(@bits, @marks, 0) and are_low_counts_of(@low_counts, @marks, 0)
  claim every i, count in @section_counts { count == count_before(@marks, i * section_minutes) }

// Whether a word's lowest `width` bits are the marks from the minute `first` on.
pub spec fn holds_marks(word: u64, width: Int, marks: [Bool], first: Int) -> Bool {
  opaque

  every k in 0..width { has_bit(word, k) == is_marked(marks, first + k) }
}

pub spec fn are_bits_of(bits: [u8], marks: [Bool], first: Int) -> Bool {
  every i in 0..bits.size { holds_marks(bits[i], 8, marks, first + 8 * i) }
}

pub spec fn are_low_counts_of(low_counts: [u16], marks: [Bool], first: Int) -> Bool {
  every lane in 0..low_counts.size {
    low_counts[lane] == count_before(marks, first + lane * lane_minutes) % 65_536
  }
}

// Covers the open minutes.
pub fn Coverage.new(hood: Timeline) -> Coverage {
  claim result.marks == hood.marks()

  marks: ProofOnly<List<Bool>> = proof_only(hood.marks())
  size = (hood.minutes + margin).round_up(64)
  var place = Place {}, places = List<Place>(), section_counts = List<Minutes>()
  for section in 0..size.ceil_div(section_minutes) {
    invariant places.size == section and section_counts.size == places.size
    invariant hood.has_place(place) and place.minute <= section * section_minutes
    invariant every i in 0..places.size {
      hood.is_place_of(places[i], i * section_minutes)
        and section_counts[i] == count_before(marks, i * section_minutes)
    }

    section_counts.push(hood.seek(edit place, section * section_minutes))
    places.push(place)
  }

  var bits = List.filled(size / 8, u8(0)), low_counts = List.filled(size / lane_minutes, u16(0))
  parallel.each_index(places.size, i => {
    invariant are_bits_of(bits[..min(i * (section_minutes / 8), bits.size)], marks, 0)
    invariant are_low_counts_of(
      low_counts[..min(i * (section_minutes / lane_minutes), low_counts.size)],
      marks,
      0,
    )

    edit own_bits = bits.chunk_up_to(i, section_minutes / 8)
    edit own_counts = low_counts.chunk_up_to(i, section_minutes / lane_minutes)
    set_bits(edit own_bits, hood.spans[places[i].span..], places[i].minute - i * section_minutes)
    proof bits_of_later_spans(own_bits, hood.spans, places[i].span, i * section_minutes)
    count_bits(edit own_counts, own_bits, u16.wrap(section_counts[i]), marks, i * section_minutes)
  })

  Coverage { minutes: hood.minutes, bits, low_counts, section_counts, marks }
}

// Covers the rest of the log's minutes instead.
pub fn Coverage.invert(edit self) {
  claim @marks == inverted(old @marks)

  marks = @marks
  minutes = @minutes
  edit bits = @bits[..]
  edit low_counts = @low_counts[..]
  parallel.each_index(@section_counts.size, i => {
    invariant every at in 0..bits.size {
      holds_marks(
        bits[at],
        8,
        if at < i * (section_minutes / 8) { inverted(marks) } else { marks },
        8 * at,
      )
    }

    invariant every lane in 0..low_counts.size {
      low_counts[lane]
        == count_before(
          if lane < i * (section_minutes / lane_minutes) { inverted(marks) } else { marks },
          lane * lane_minutes,
        ) % 65_536
    }

    edit own_bits = bits.chunk_up_to(i, section_minutes / 8)
    edit own_counts = low_counts.chunk_up_to(i, section_minutes / lane_minutes)
    invert_section(edit own_bits, edit own_counts, i * section_minutes, minutes, marks)
  })

  for i, edit count in @section_counts { count = min(i * section_minutes, minutes) - count }
  prove every i in 0..@section_counts.size {
    @section_counts[i] == count_before(inverted(marks), i * section_minutes)
  } by {
    count_inverted(marks, i * section_minutes)
  }

  @marks = proof_only(inverted(marks))
}

simd fn invert_section(
  edit bits: [u8],
  edit low_counts: [u16],
  first: Size,
  end: Minutes,
  marks: ProofOnly<List<Bool>>,
) {
  proved require marks.size == end
    and bits.size == 2 * low_counts.size
    and bits.size <= section_minutes / 8
  proved require are_bits_of(bits, marks, first) and are_low_counts_of(low_counts, marks, first)
  claim are_bits_of(bits, inverted(marks), first)
    and are_low_counts_of(low_counts, inverted(marks), first)

  start = min(first, end)
  inside = min(end - start, section_minutes)
  for edit byte in bits[..inside / 8] { byte = ~byte }
  if inside % 8 > 0 { bits[inside / 8] ^= (u8(1) << (inside % 8)) - 1 }

  for lane, edit count in low_counts {
    proof count_inverted(marks, first + lane * lane_minutes)
    count = u16.wrap(start) +% min(u16.wrap(lane) *% lane_minutes, u16(inside)) -% count
  }
}

// Each change of state flips the rest of its word, and a word's last bit then flips the next word.
simd fn set_bits(edit bits: [u8], spans: [Span], first_start: Int) {
  require bits.size <= section_minutes / 8
  proved require bits.size % 8 == 0 and first_start <= 0
  proved require spans.is_empty() or first_start + spans[0].minutes() > 0
  claim are_bits_of(bits, marks_of(spans), -first_start)

  spec marks = marks_of(spans)
  var flips = [u64(0); section_minutes / 64], start = first_start, before = u64(0)
  for i, span in spans {
    invariant start == first_start + minutes_in(spans[..i])
      and (before == 0 or before == u64.max_value())
    invariant if i == 0 { before == 0 } else { start > 0 }
    invariant are_flips(flips, marks, first_start, start, before != 0)

    if start >= section_minutes { break }
    during = if span.state() is :open { u64.max_value() } else { 0 }
    at = max(start, 0)
    spec earlier = flips
    flips[at / 64] ^= (before ^ during) <<% (at % 64)
    proof marks_of_span(spans, i)
    proof flip_for_run(
      earlier,
      flips,
      marks,
      first_start,
      start,
      start + span.minutes(),
      before,
      during,
    )
    before = during
    start += span.minutes()
  }

  spec earlier = flips
  if 0 <= start < section_minutes { flips[start / 64] ^= before <<% (start % 64) }
  proof if 0 <= start < section_minutes {
    flip_for_run(earlier, flips, marks, first_start, start, section_minutes, before, 0)
  }

  var carried = u64(0)
  for i in 0..bits.size / 8 {
    word = flips[i] ^ carried
    proof word_from_flips(flips, i, carried, marks, first_start)
    bits.store_le64(8 * i, word)
    carried = u64(0) -% (word >> 63)
  }
}

simd fn count_bits(
  edit low_counts: [u16],
  bits: [u8],
  first: u16,
  marks: ProofOnly<List<Bool>>,
  start: Size,
) {
  require bits.size == 2 * low_counts.size
  proved require are_bits_of(bits, marks, start) and first == count_before(marks, start) % 65_536
  claim are_low_counts_of(low_counts, marks, start)

  var count = first
  for i in 0..low_counts.size {
    invariant count == count_before(marks, start + i * lane_minutes) % 65_536

    proof loaded_lane(bits, 2 * i, marks, start)
    proof ones_in_lane(bits.load_le16(2 * i), lane_minutes, marks, start + i * lane_minutes)
    low_counts[i] = count
    count +%= u16(bits.load_le16(2 * i).count_ones())
  }
}

pub inline fn Coverage.before(self, minute: Size) -> Int {
  claim result == count_before(@marks, minute)

  proof if minute > @minutes { count_past_end(@marks, minute) }
  at = min(minute, @minutes)
  lane = at / lane_minutes
  in_lane = u32(@bits.load_le16(2 * lane)) & ((u32(1) << (at % lane_minutes)) - 1)
  proof ones_in_lane(@bits.load_le16(2 * lane), at % lane_minutes, @marks, lane * lane_minutes)
  @before_lane(lane) + in_lane.count_ones()
}

pub inline fn Coverage.before_lane(self, lane: Size) -> Int {
  claim result == count_before(@marks, lane * lane_minutes)

  proof count_grows(
    @marks,
    lane / (section_minutes / lane_minutes) * section_minutes,
    lane * lane_minutes,
  )
  before_section = @section_counts[lane / (section_minutes / lane_minutes)]
  before_section + Int(@low_counts[lane] -% u16.wrap(before_section))
}

pub inline fn Coverage.in_window(self, start: Size, length: Size) -> Int {
  claim result == count_in(@marks, start, length)

  @before(start + length) - @before(start)
}

// Returns a bit for each of a lane's minutes at which a run starts.
pub inline fn Coverage.starts_in_lane(self, lane: Size) -> u16 {
  claim every k in 0..lane_minutes {
    has_bit(result, k) == starts_run(@marks, lane * lane_minutes + k)
  }

  own = @bits.load_le16(2 * lane)
  earlier = if lane > 0 { u16(@bits[2 * lane - 1] >> 7) } else { 0 }

  proof starts_of_lane(own, earlier, @marks, lane * lane_minutes)
  own & ~((own <<% 1) | earlier)
}

// Returns the bits of the 64 minutes from 64 * word on.
pub inline fn Coverage.word(self, word: Size) -> u64 {
  claim holds_marks(result, 64, @marks, 64 * word)

  @bits.load_le64(8 * word)
}

// Returns the bits of the 64 minutes from any minute on.
pub inline fn Coverage.bits_from(self, minute: Size) -> u64 {
  claim holds_marks(result, 64, @marks, minute)

  (low, high) = (@word(minute / 64), @word(minute / 64 + 1))
  (low >> (minute % 64)) | (high <<% 1 <<% (63 - minute % 64))
}

// Returns those of a word's bits at which a run starts, given the word before.
pub inline fn starts(word: u64, earlier: u64) -> u64 { word & ~((word <<% 1) | (earlier >> 63)) }
