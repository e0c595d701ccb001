// What a level's highs, lows and traits stand for, and why they're worked out rightly in 16 bits.
part of surplus

spec data Surplus { marks: List<Bool>, average: Average }

// In ticks.
spec fn Surplus.at(self, minute: Int) -> Int {
  opaque

  count_before(@marks, minute) * ticks_per_minute - minute * @average
}

spec fn Surplus.highest(self, from: Int, to: Int) -> Int {
  opaque

  decreases to - from

  if to - from <= 1 { @at(from) } else { max(@highest(from, to - 1), @at(to - 1)) }
}

spec fn Surplus.lowest(self, from: Int, to: Int) -> Int {
  opaque

  decreases to - from

  if to - from <= 1 { @at(from) } else { min(@lowest(from, to - 1), @at(to - 1)) }
}

spec fn in_units(ticks: Int, block_size: Int) -> Int {
  opaque

  ticks.floor_div(max(block_size / 2, 1))
}

// A block's highest and lowest surplus in units, with all of their bits.
spec fn Surplus.high(self, size: Int, block: Int) -> Int {
  in_units(@highest(block * size, (block + 1) * size), size)
}

spec fn Surplus.low(self, size: Int, block: Int) -> Int {
  in_units(@lowest(block * size, (block + 1) * size), size)
}

// The surplus at a block's first minute.
spec fn Surplus.corner(self, size: Int, block: Int) -> Int { in_units(@at(block * size), size) }

spec fn has_low_bits(whole: Int, low_bits: Int) -> Bool { (whole - low_bits) % 65_536 == 0 }

spec fn is_block_size(size: Int) -> Bool { size > 0 and size % block_minutes == 0 }

spec fn are_extremes(high: i16, low: i16, surplus: Surplus, size: Int, block: Int) -> Bool {
  opaque

  has_low_bits(surplus.high(size, block), high) and has_low_bits(surplus.low(size, block), low)
}

spec fn has_no_start(marks: [Bool], from: Int, to: Int) -> Bool {
  every minute in from..to { not starts_run(marks, minute) }
}

spec fn describes(traits: u8, marks: [Bool], cycle: Cycle?, from: Int, to: Int) -> Bool {
  (traits & has_start != 0 or has_no_start(marks, from, to))
    and (traits & is_irregular != 0 or (cycle is some(known) and known.holds(marks, from, to)))
}

spec fn are_traits(traits: u8, marks: [Bool], cycle: Cycle?, size: Int, block: Int) -> Bool {
  opaque

  describes(traits, marks, cycle, block * size, (block + 1) * size)
}

proof fn surplus_changes(surplus: Surplus, from: Int, to: Int) {
  require from <= to

  spec change = surplus.at(to) - surplus.at(from)
  claim change
    == sliding.count_in(surplus.marks, from, to - from) * ticks_per_minute
      - (to - from) * surplus.average
  claim -ticks_per_minute * (to - from) <= change <= ticks_per_minute * (to - from)
}

proof fn extremes_join(surplus: Surplus, from: Int, middle: Int, to: Int) {
  require from < middle < to
  decreases to - middle
  claim surplus.highest(from, to) == max(surplus.highest(from, middle), surplus.highest(middle, to))
  claim surplus.lowest(from, to) == min(surplus.lowest(from, middle), surplus.lowest(middle, to))

  if middle < to - 1 { extremes_join(surplus, from, middle, to - 1) }
}

proof fn between_extremes(surplus: Surplus, from: Int, minute: Int, to: Int) {
  require from <= minute < to
  decreases to - from
  claim surplus.lowest(from, to) <= surplus.at(minute) <= surplus.highest(from, to)

  if minute < to - 1 { between_extremes(surplus, from, minute, to - 1) }
}

proof fn extremes_are_near(surplus: Surplus, from: Int, to: Int) {
  require from < to
  decreases to - from
  claim 0 <= surplus.highest(from, to) - surplus.at(from) <= ticks_per_minute * (to - from)
  claim 0 <= surplus.at(from) - surplus.lowest(from, to) <= ticks_per_minute * (to - from)

  if from < to - 1 { extremes_are_near(surplus, from, to - 1) }
}

proof fn units_round_down(ticks: Int, size: Int) {
  require is_block_size(size)
  claim in_units(ticks, size) * size <= 2 * ticks < (in_units(ticks, size) + 1) * size
}

// Ticks that differ by at most some blocks' worth do so in units too.
proof fn units_compare(first: Int, second: Int, size: Int, blocks: Int) {
  require is_block_size(size), first - second <= ticks_per_minute * blocks * size
  claim in_units(first, size) - in_units(second, size) <= units_per_block * blocks
}

proof fn block_is_near_corner(surplus: Surplus, size: Int, block: Int) {
  require is_block_size(size)
  claim 0 <= surplus.high(size, block) - surplus.corner(size, block) <= units_per_block
  claim 0 <= surplus.corner(size, block) - surplus.low(size, block) <= units_per_block

  spec (from, to) = (block * size, (block + 1) * size)
  extremes_are_near(surplus, from, to)
  units_compare(surplus.highest(from, to), surplus.at(from), size, 1)
  units_compare(surplus.at(from), surplus.lowest(from, to), size, 1)
}

proof fn corners_are_near(surplus: Surplus, size: Int, block: Int, blocks: Int) {
  require is_block_size(size), blocks >= 0
  claim (surplus.corner(size, block + blocks) - surplus.corner(size, block)).abs()
    <= units_per_block * blocks

  spec (from, to) = (block * size, (block + blocks) * size)
  units_compare(surplus.at(from), surplus.at(to), size, blocks)
  units_compare(surplus.at(to), surplus.at(from), size, blocks)
}

proof fn word_without_start(word: u64, earlier: u64, marks: [Bool], first: Int) {
  require holds_marks(word, 64, marks, first)
  require if first > 0 { holds_marks(earlier, 64, marks, first - 64) } else { earlier == 0 }
  claim if coverage.starts(word, earlier) == 0 { has_no_start(marks, first, first + 64) }
}

// Lane `k` of a group that begins at `first` has got this many minutes past its own start.
spec fn follows_lane(
  now: i16,
  high: i16,
  low: i16,
  surplus: Surplus,
  first: Int,
  k: Int,
  minutes: Int,
) -> Bool {
  opaque

  (from, zero) = (first + k * lane_minutes, surplus.at(first + k / block_lanes * block_minutes))
  now == surplus.at(from + minutes) - zero
    and high == surplus.highest(from, from + minutes + 1) - zero
    and low == surplus.lowest(from, from + minutes + 1) - zero
}

// Lane `k` has the extremes of the `width` lanes that it's among.
spec fn spans_lanes(high: i16, low: i16, surplus: Surplus, first: Int, k: Int, width: Int) -> Bool {
  opaque

  from = first + k / max(width, 1) * width * lane_minutes
  zero = surplus.at(first + k / block_lanes * block_minutes)
  high == surplus.highest(from, from + width * lane_minutes) - zero
    and low == surplus.lowest(from, from + width * lane_minutes) - zero
}

proof fn lane_begins(
  now: i16,
  surplus: Surplus,
  first: Int,
  k: Int,
  own: u16,
  at_block: u16,
  fall: i16,
) {
  spec (from, block_start) = (first + k * lane_minutes, first + k / block_lanes * block_minutes)

  require 0 <= k < group_lanes, fall == -surplus.average
  require own == count_before(surplus.marks, from) % 65_536,
    at_block == count_before(surplus.marks, block_start) % 65_536
  require now
    == i16.wrap(own -% at_block) *% ticks_per_minute +% i16(k % block_lanes * lane_minutes) *% fall

  claim follows_lane(now, now, now, surplus, first, k, 0)
}

proof fn lane_steps(
  now: i16,
  high: i16,
  low: i16,
  surplus: Surplus,
  first: Int,
  k: Int,
  minute: Int,
  bits: u16,
  step: i16,
) {
  spec from = first + k * lane_minutes

  require 0 <= k < group_lanes,
    0 <= minute < lane_minutes - 1,
    holds_marks(bits, 16, surplus.marks, from)
  require follows_lane(now, high, low, surplus, first, k, minute)
  require step
    == (if bits & (u16(1) << minute) != 0 { ticks_per_minute } else { 0 }) - surplus.average

  spec next = now +% step
  claim follows_lane(next, max(high, next), min(low, next), surplus, first, k, minute + 1)

  surplus_changes(surplus, first + k / block_lanes * block_minutes, from + minute)
}

proof fn lanes_pair(
  high: [i16; group_lanes],
  low: [i16; group_lanes],
  surplus: Surplus,
  first: Int,
  k: Int,
  round: Int,
) {
  require 0 <= k < group_lanes, 0 <= round < 3

  spec width = 1 << round
  spec other = k ^ width

  require every each in 0..group_lanes {
    spans_lanes(high[each], low[each], surplus, first, each, width)
  }

  claim spans_lanes(
    max(high[k], high[other]),
    min(low[k], low[other]),
    surplus,
    first,
    k,
    2 * width,
  )

  spec pair = k / (2 * width) * (2 * width)
  spec from = first + pair * lane_minutes
  prove 0 <= other < group_lanes and other / block_lanes == k / block_lanes
  prove min(k / width * width, other / width * width) == pair
      and max(k / width * width, other / width * width) == pair + width by {
    cases k
  }

  extremes_join(surplus, from, from + width * lane_minutes, from + 2 * width * lane_minutes)
}

// A count's low bits give those of a surplus in the finest units.
proof fn finest_units(ticks: Int, surplus: Surplus, minute: Int, count: u16, more: Int) {
  require count == count_before(surplus.marks, minute) % 65_536
  require ticks == count * ticks_per_minute - minute * surplus.average + more
  claim has_low_bits(
    in_units(surplus.at(minute) + more, block_minutes),
    ticks.floor_div(ticks_per_unit),
  )
}

proof fn finest_extremes(
  high: i16,
  low: i16,
  surplus: Surplus,
  block: Int,
  count: u16,
  first: Int,
  above: i16,
  below: i16,
) {
  spec (from, to) = (block * block_minutes, (block + 1) * block_minutes)

  require count == count_before(surplus.marks, from) % 65_536
  require first == count * ticks_per_minute - from * surplus.average
  require above == surplus.highest(from, to) - surplus.at(from),
    below == surplus.lowest(from, to) - surplus.at(from)
  require has_low_bits((first + above).floor_div(ticks_per_unit), high)
  require has_low_bits((first + below).floor_div(ticks_per_unit), low)

  claim are_extremes(high, low, surplus, block_minutes, block)

  finest_units(first + above, surplus, from, count, above)
  finest_units(first + below, surplus, from, count, below)
}

proof fn first_low_is_near(
  high: i16,
  low: i16,
  surplus: Surplus,
  size: Int,
  block: Int,
  before: Int,
) {
  require is_block_size(size), are_extremes(high, low, surplus, size, fan_out * block)
  require before == if block == 0 { 0 } else { surplus.low(size, fan_out * (block - 1)) }
  claim (surplus.low(size, fan_out * block) - before).abs() <= (fan_out + 1) * units_per_block
  claim has_low_bits(surplus.low(size, fan_out * block), low)

  block_is_near_corner(surplus, size, fan_out * block)
  block_is_near_corner(surplus, size, fan_out * (block - 1))
  corners_are_near(surplus, size, fan_out * (block - 1), fan_out)
}

spec fn joins_extremes(
  high: Int,
  low: Int,
  surplus: Surplus,
  size: Int,
  first: Int,
  blocks: Int,
) -> Bool {
  opaque

  high == in_units(surplus.highest(first * size, (first + blocks) * size), size)
    and low == in_units(surplus.lowest(first * size, (first + blocks) * size), size)
}

spec fn joins_traits(
  traits: u8,
  marks: [Bool],
  cycle: Cycle?,
  size: Int,
  first: Int,
  blocks: Int,
) -> Bool {
  opaque

  describes(traits, marks, cycle, first * size, (first + blocks) * size)
}

proof fn join_extremes(
  highest: i16,
  lowest: i16,
  high: i16,
  low: i16,
  near: i16,
  zero: Int,
  surplus: Surplus,
  size: Int,
  first: Int,
  k: Int,
) {
  require is_block_size(size),
    0 <= k < fan_out,
    zero == surplus.low(size, first),
    has_low_bits(zero, near)
  require are_extremes(high, low, surplus, size, first + k)
  require if k == 0 {
    highest == 0 and lowest == 0
  } else {
    joins_extremes(zero + highest, zero + lowest, surplus, size, first, k)
  }

  spec (higher, lower) = (zero + max(highest, high -% near), zero + min(lowest, low -% near))
  claim joins_extremes(higher, lower, surplus, size, first, k + 1)

  block_is_near_corner(surplus, size, first)
  block_is_near_corner(surplus, size, first + k)
  corners_are_near(surplus, size, first, k)
  if k > 0 {
    spec (from, middle, to) = (first * size, (first + k) * size, (first + k + 1) * size)
    extremes_join(surplus, from, middle, to)
    units_keep_order(surplus.highest(from, middle), surplus.highest(middle, to), size)
    units_keep_order(surplus.lowest(from, middle), surplus.lowest(middle, to), size)
  }
}

proof fn units_keep_order(first: Int, second: Int, size: Int) {
  require is_block_size(size)
  claim in_units(max(first, second), size) == max(in_units(first, size), in_units(second, size))
  claim in_units(min(first, second), size) == min(in_units(first, size), in_units(second, size))
}

proof fn join_traits(
  joined: u8,
  own: u8,
  marks: [Bool],
  cycle: Cycle?,
  size: Int,
  first: Int,
  k: Int,
) {
  require size > 0, k >= 0, are_traits(own, marks, cycle, size, first + k)
  require k == 0 or joins_traits(joined, marks, cycle, size, first, k)
  claim joins_traits(joined | own, marks, cycle, size, first, k + 1)
}

proof fn coarser_units(ticks: Int, size: Int) {
  require is_block_size(size)
  claim in_units(ticks, fan_out * size) == in_units(ticks, size).floor_div(fan_out)

  units_round_down(ticks, size)
}

proof fn coarser_extremes(
  high: i16,
  low: i16,
  highest: Int,
  lowest: Int,
  surplus: Surplus,
  size: Int,
  block: Int,
) {
  require is_block_size(size),
    joins_extremes(highest, lowest, surplus, size, fan_out * block, fan_out)
  require has_low_bits(highest.floor_div(fan_out), high),
    has_low_bits(lowest.floor_div(fan_out), low)
  claim are_extremes(high, low, surplus, fan_out * size, block)

  spec (from, to) = (block * (fan_out * size), (block + 1) * (fan_out * size))
  unfold joins_extremes(highest, lowest, surplus, size, fan_out * block, fan_out)
  coarser_units(surplus.highest(from, to), size)
}

proof fn coarser_traits(traits: u8, marks: [Bool], cycle: Cycle?, size: Int, block: Int) {
  require joins_traits(traits, marks, cycle, size, fan_out * block, fan_out)
  claim are_traits(traits, marks, cycle, fan_out * size, block)
}

proof fn surplus_only_falls(surplus: Surplus, from: Int, to: Int) {
  require surplus.marks.size <= from < to
  decreases to - from
  claim surplus.highest(from, to) == surplus.at(from)
    and surplus.lowest(from, to) == surplus.at(to - 1)

  if from < to - 1 { surplus_only_falls(surplus, from, to - 1) }
}

proof fn extremes_past_end(high: i16, low: i16, surplus: Surplus, size: Int, block: Int) {
  require size > 0, block * size >= surplus.marks.size
  require has_low_bits(in_units(surplus.at(block * size), size), high)
  require has_low_bits(in_units(surplus.at((block + 1) * size - 1), size), low)
  claim are_extremes(high, low, surplus, size, block)

  surplus_only_falls(surplus, block * size, (block + 1) * size)
}
