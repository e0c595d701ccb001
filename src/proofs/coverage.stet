// How bytes, lanes and words of bits stand for a log's marks.
part of coverage

pub proof fn loaded_lane(bits: [u8], at: Int, marks: [Bool], first: Int) {
  require 0 <= at <= bits.size - 2, are_bits_of(bits, marks, first)
  claim holds_marks(bits.load_le16(at), 16, marks, first + 8 * at)
}

pub proof fn loaded_word(bits: [u8], at: Int, marks: [Bool], first: Int) {
  require 0 <= at <= bits.size - 8, are_bits_of(bits, marks, first)

  spec word = bits.load_le64(at)
  claim holds_marks(word, 64, marks, first + 8 * at)

  prove has_le64(bits, at, word)
}

proof fn one_more_bit(word: u64, width: Int) {
  require 0 <= width < 63
  claim (word & ((u64(1) << (width + 1)) - 1)).count_ones()
    == (word & ((u64(1) << width) - 1)).count_ones() + Int(has_bit(word, width))
}

pub proof fn ones_in_word(word: u64, width: Int, low: Int, marks: [Bool], first: Int) {
  require 0 <= low <= width, low < 64, holds_marks(word, width, marks, first)
  decreases low
  claim (word & ((u64(1) << low) - 1)).count_ones() == count_in(marks, first, low)

  if low > 0 {
    ones_in_word(word, width, low - 1, marks, first)
    one_more_bit(word, low - 1)
    sliding.count_next(marks, first + low - 1)
  }
}

pub proof fn ones_in_lane(lane: u16, low: Int, marks: [Bool], first: Int) {
  require 0 <= low <= 16, holds_marks(lane, 16, marks, first)
  claim (u32(lane) & ((u32(1) << low) - 1)).count_ones() == count_in(marks, first, low)
  claim if low < 16 {
    (lane & ((u16(1) << low) - 1)).count_ones() == count_in(marks, first, low)
  }

  claim if low == 16 { lane.count_ones() == count_in(marks, first, low) }

  ones_in_word(lane, 16, low, marks, first)
}

proof fn starts_of_lane(own: u16, earlier: u16, marks: [Bool], first: Int) {
  require holds_marks(own, 16, marks, first), earlier == Int(is_marked(marks, first - 1))
  claim every k in 0..16 {
    has_bit(own & ~((own <<% 1) | earlier), k) == starts_run(marks, first + k)
  }
}

proof fn bits_of_later_spans(bits: [u8], spans: [Span], span: Int, first: Int) {
  require 0 <= span <= spans.size, minutes_in(spans[..span]) <= first
  require are_bits_of(bits, marks_of(spans[span..]), first - minutes_in(spans[..span]))
  claim are_bits_of(bits, marks_of(spans), first)

  timeline.marks_between(spans, span, spans.size)
  prove every i in 0..bits.size { holds_marks(bits[i], 8, marks_of(spans), first + 8 * i) }
}

// A minute of a section, as `set_bits` sees it once it has got to `end`. The marks begin at
// `origin`.
spec fn seen(marks: [Bool], origin: Int, end: Int, last: Bool, minute: Int) -> Bool {
  minute >= 0 and if minute < end { is_marked(marks, minute - origin) } else { last }
}

// Each bit says whether its minute differs from the last one of the word before.
spec fn are_flips(flips: [u64], marks: [Bool], origin: Int, end: Int, last: Bool) -> Bool {
  opaque

  every i in 0..flips.size {
    every k in 0..64 {
      has_bit(flips[i], k)
        == (seen(marks, origin, end, last, 64 * i + k)
          != seen(marks, origin, end, last, 64 * i - 1))
    }
  }
}

proof fn flip_for_run(
  earlier: [u64],
  flips: [u64],
  marks: [Bool],
  origin: Int,
  start: Int,
  end: Int,
  before: u64,
  during: u64,
) {
  spec at = max(start, 0)

  require at < 64 * earlier.size, at <= end, are_flips(earlier, marks, origin, start, before != 0)
  require before == 0 or before == u64.max_value(), during == 0 or during == u64.max_value()
  require flips
    == earlier.with_item_at(at / 64, earlier[at / 64] ^ ((before ^ during) <<% (at % 64)))
  require every minute in start - origin..end - origin { is_marked(marks, minute) == (during != 0) }

  claim are_flips(flips, marks, origin, end, during != 0)
}

proof fn word_from_flips(flips: [u64], i: Int, carried: u64, marks: [Bool], origin: Int) {
  require 0 <= i < flips.size, are_flips(flips, marks, origin, 64 * flips.size, false)
  require carried
    == if i > 0 and is_marked(marks, 64 * i - 1 - origin) { u64.max_value() } else { 0 }

  spec word = flips[i] ^ carried
  claim holds_marks(word, 64, marks, 64 * i - origin)
  claim word >> 63 == Int(is_marked(marks, 64 * i + 63 - origin))
}

// What a loop over a mask's set bits does at each step.
pub proof fn lowest_of_16(mask: u16) {
  require mask != 0

  spec lowest = mask.trailing_zeros()
  claim has_bit(mask, lowest) and lowest < 16
  claim every k in 0..16 {
    if k < lowest { not has_bit(mask, k) }
  }

  claim every k in 0..16 {
    has_bit(mask & (mask - 1), k) == (has_bit(mask, k) and k != lowest)
  }
}

pub proof fn lowest_of_64(mask: u64) {
  require mask != 0

  spec lowest = mask.trailing_zeros()
  claim has_bit(mask, lowest) and lowest < 64
  claim every k in 0..64 {
    if k < lowest { not has_bit(mask, k) }
  }

  claim every k in 0..64 {
    has_bit(mask & (mask - 1), k) == (has_bit(mask, k) and k != lowest)
  }
}

pub proof fn lowest_of_32(mask: u32) {
  require mask != 0

  spec lowest = mask.trailing_zeros()
  claim has_bit(mask, lowest) and lowest < 32
  claim every k in 0..32 {
    if k < lowest { not has_bit(mask, k) }
  }

  claim every k in 0..32 {
    has_bit(mask & (mask - 1), k) == (has_bit(mask, k) and k != lowest)
  }
}
