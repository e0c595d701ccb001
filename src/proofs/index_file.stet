// Why the pieces of a saved index add up to its format, on the way out and on the way in.
part of index_file

spec fn has_gained(before: [u8], after: [u8], words: [u64]) -> Bool {
  after.size == before.size + 8 * words.size
    and after[..before.size] == before
    and holds_words(after[before.size..], words)
}

spec fn words_in(bytes: [u8], count: Int) -> [u64] {
  opaque

  require 0 <= 8 * count <= bytes.size <= Size.max_items()
  claim result.size == count
  claim every i in 0..count { result[i] == bytes.load_le64(8 * i) }

  range_list(0, count).map(i => bytes.load_le64(8 * i))
}

spec fn BitString.is_for(self, minutes: Int, longest: Int) -> Bool {
  @seen.size + @missing == (minutes + 63) / 64 and @wanted == (min(minutes, longest) + 63) / 64
}

// The body's words go to one string, then to the other, and any more are extra.
spec fn is_split(body: [u8], first: BitString, second: BitString, has_extra: Bool) -> Bool {
  used = 8 * (first.seen.size + second.seen.size)
  holds_words(body, first.seen + second.seen)
    and body.size % 8 == 0
    and (first.missing == 0 or second.seen.is_empty())
    and if has_extra {
      body.size > used and first.missing == 0 and second.missing == 0
    } else {
      body.size == used
    }
}

spec fn has_taken(before: BitString, after: BitString, bytes: [u8]) -> Bool {
  count = min(before.missing, bytes.size / 8)
  bytes.size <= Size.max_items()
    and after.wanted == before.wanted
    and after.missing == before.missing - count
    and after.seen == before.seen + words_in(bytes, count)
}

spec fn Decoder.has_read(self, saved: Hood) -> Bool {
  is_header_of(@header, saved.extent)
    and @minutes == saved.extent.minutes
    and not @has_extra_words
    and @most_open.seen == saved.index.most_open.words
    and @most_closed.seen == saved.index.most_closed.words
    and @most_open.ones + @most_closed.ones == saved.extent.minutes
}

proof fn words_join(bytes: [u8], more_bytes: [u8], words: [u64], more_words: [u64]) {
  require holds_words(bytes, words), holds_words(more_bytes, more_words)
  require bytes.size == 8 * words.size or more_words.is_empty()

  spec (all_bytes, all_words) = (bytes + more_bytes, words + more_words)
  claim holds_words(all_bytes, all_words)
}

proof fn same_bytes_same_words(bytes: [u8], words: [u64], other: [u64]) {
  require holds_words(bytes, words), holds_words(bytes, other), words.size == other.size
  claim words == other
}

// One byte of a checksum cancels the low byte of the register that it came from.
proof fn checksum_byte_cancels(rest: u32, ones: u32) {
  spec poly = u32(0xedb8_8320)
  claim crc.Crc.shift_bits((ones ^ rest) ^ u32(u8.wrap(rest)), poly, 8)
    == crc.Crc.shift_bits(ones, poly, 8) ^ (rest >> 8)
}

proof fn own_checksum_is_intact(checksum: u32, bytes: [u8]) {
  require bytes
    == [u8.wrap(checksum), u8.wrap(checksum >> 8), u8.wrap(checksum >> 16), u8.wrap(checksum >> 24)]
  claim crc.crc32_of(checksum, bytes) == intact_checksum

  spec poly = u32(0xedb8_8320)
  spec first = crc.Crc.shift_bits(0xffff_ffff, poly, 8)
  spec second = crc.Crc.shift_bits(first, poly, 8)
  spec third = crc.Crc.shift_bits(second, poly, 8)
  prove crc.Crc.register_after(~checksum, poly, bytes, 1) == first ^ (checksum >> 8)
  checksum_byte_cancels(checksum >> 8, first)
  prove crc.Crc.register_after(~checksum, poly, bytes, 2) == second ^ (checksum >> 16)
  checksum_byte_cancels(checksum >> 16, second)
  prove crc.Crc.register_after(~checksum, poly, bytes, 3) == third ^ (checksum >> 24)
}

proof fn pieces_make_saved_form(
  hood: Hood,
  header: [u8],
  first: [u8],
  second: [u8],
  checksum: [u8],
) {
  spec (open, closed) = (hood.index.most_open.words, hood.index.most_closed.words)
  spec sum = crc.crc32_of(0, second)

  require is_header_of(header, hood.extent),
    has_gained(header, first, open),
    has_gained(first, second, closed)
  require checksum == [u8.wrap(sum), u8.wrap(sum >> 8), u8.wrap(sum >> 16), u8.wrap(sum >> 24)]

  claim is_saved_form(second + checksum, hood)

  own_checksum_is_intact(sum, checksum)
}

proof fn split_goes_on(
  before: Decoder,
  bytes: [u8],
  first: BitString,
  second: BitString,
  has_extra: Bool,
) {
  spec count = min(before.most_open.missing, bytes.size / 8)
  spec rest = bytes[8 * count..]
  spec later = min(before.most_closed.missing, rest.size / 8)

  require bytes.size % 8 == 0,
    has_taken(before.most_open, first, bytes),
    has_taken(before.most_closed, second, rest)
  require has_extra == (before.has_extra_words or 8 * later < rest.size)

  claim is_split(before.body + bytes, first, second, has_extra)

  spec words = words_in(bytes, count) + words_in(rest, later)

  words_join(before.body, bytes, before.most_open.seen + before.most_closed.seen, words)
}

proof fn all_is_read(decoder: Decoder, rest: [u8], saved: Hood) {
  spec bytes = decoder.bytes_with(rest)

  require can_be_saved(saved),
    is_saved_form(bytes, saved),
    decoder.header.size == header_bytes,
    rest.size < 8

  claim decoder.has_read(saved) and rest.size == checksum_bytes

  spec (open, closed) = (saved.index.most_open.words, saved.index.most_closed.words)
  spec seen = decoder.most_open.seen + decoder.most_closed.seen
  prove bytes[..header_bytes] == decoder.header and bytes[header_bytes..] == decoder.body + rest
  prove decoder.minutes == saved.extent.minutes
  unfold holds_words(rest, [])
  words_join(decoder.body, rest, seen, [])
  same_bytes_same_words(decoder.body + rest, seen, open + closed)
  prove decoder.most_open.seen == seen[..open.size]
    and decoder.most_closed.seen == seen[open.size..]
  staircase.ones_in_string(open, saved.extent.minutes)
  staircase.ones_in_string(closed, saved.extent.minutes)
}
