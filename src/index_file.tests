import ./logs { HoodLog }
import ./minutes { longest_log }
import ./model { Stretches, each_minute, timeline_of }

fn hood_of(log: [Bool], start: Timestamp, filled: Filled? = none) -> Hood {
  Hood.of(HoodLog { start, filled, timeline: timeline_of(log) }, longest_log)
}

fn encoded(hood: Hood) -> List<u8> {
  var bytes = List<u8>()
  encode(hood, piece => bytes.extend(piece))
  bytes
}

fn decode(bytes: [u8], longest: Minutes = longest_log, piece_size: Size = 20) -> Hood {
  header = bytes.first_items(header_bytes)
  var decoder = Decoder.new(header, longest), rest = bytes[header.size..]
  while rest.size >= 8 { rest = rest[decoder.add(rest.first_items(piece_size))..] }
  decoder.finish(rest)
}

fn sample() -> List<u8> {
  log = "#..##.#.".bytes.map(mark => mark == '#')
  encoded(
    hood_of(log, Timestamp { time: -2, has_zone: true }, Filled { method: :closed, minutes: 3 })
  )
}

fn with_checksum(contents: [u8]) -> List<u8> {
  concat([contents, crc.crc32(0, contents).le_bytes()])
}

test "the format, worked by hand" {
  var contents: List<u8> = [0x89, 'B', 'W', 'I', 1, 1, 2]
  for number in [u64.wrap(-2), 8, 3, 0b0100_1011, 0b0101_0011] { contents.put_le64(number) }
  expect sample() == with_checksum(contents)
}

test "an index reads back, from two bits a length" (
  stretches: Stretches,
  start: Timestamp,
  method: Fill?,
) {
  log = each_minute(stretches) + [true, false]
  hood = hood_of(log, start, method.map(known => Filled { method: known, minutes: 1 }))
  bytes = encoded(hood)
  expect decode(bytes) == hood
  expect bytes.size == 35 + 16 * log.size.ceil_div(64)
}

test "an index that's cut short, or has any bit flipped, is refused" {
  bytes = sample()
  longest = each(1, longest_log)
  for size in 0..bytes.size { expect decode(bytes[..size], longest) fails :damaged }
  for bit in 0..8 * bytes.size {
    var damaged = copy bytes
    damaged[bit / 8] ^= u8(1) << (bit % 8)
    expect decode(damaged, longest) fails :damaged
  }
}

test "impossible contents are refused, even with a good checksum" {
  (at, byte, error) = each(
    (4, 2, Error.unknown_version),
    (5, 2, Error.damaged),  // the zone
    (6, 0, Error.damaged),  // filled minutes with no method
    (6, 4, Error.damaged),
    (14, 0, Error.damaged),  // a start outside the calendar
    (18, 1, Error.damaged),  // more minutes than there are bits for
    (22, 1, Error.damaged),
    (23, 8, Error.damaged),  // every minute filled
    (31, 0, Error.damaged),  // totals that disagree
    (32, 1, Error.damaged),  // padding
  )
  var contents = sample()
  contents.truncate(contents.size - 4)
  contents[at] = u8(byte)
  _ = decode(with_checksum(contents)) catch e {
    expect e == error
    return
  }

  panic("it was accepted")
}

test "a bit that's moved into the padding is refused, though the totals still agree" {
  var contents = sample()
  contents.truncate(contents.size - 4)
  string = each(31, 39)
  contents[string] ^= 1
  contents[string + 1] = 1
  expect decode(with_checksum(contents), each(1, longest_log)) fails :damaged
}

test "a missing string is refused, even with a good checksum and totals" {
  bytes = encoded(hood_of([true, true], Timestamp { time: 0, has_zone: false }))
  expect decode(with_checksum(bytes[..header_bytes + 8]), each(0, longest_log)) fails :damaged
}

test "extra bytes are refused, even with a good checksum" {
  expect decode(with_checksum(sample())) fails :damaged
  expect decode(with_checksum(with_checksum(sample()))) fails :damaged
}

test "only the lengths that are wanted are kept, but damage to the rest is noticed" (
  stretches: Stretches,
  longest: u8,
  piece_size: u8,
) {
  log = each_minute(stretches) + [true]
  var bytes = encoded(hood_of(log, Timestamp { time: 0, has_zone: false }))
  hood = decode(bytes, Int(longest), 8 + Int(piece_size))
  expect hood.extent.minutes == log.size and hood.index == Index.of(timeline_of(log), Int(longest))

  bytes[bytes.size - 12] ^= 1
  expect decode(bytes, Int(longest)) fails :damaged
}
