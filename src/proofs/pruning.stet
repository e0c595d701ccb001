// Why narrowing a row's contenders never drops a leader, and why 16 bits are enough to do it.
part of surplus

spec fn Level.surplus(self) -> Surplus { Surplus { marks: @marks, average: @average } }

spec fn Level.may_start(self, block: Int) -> Bool {
  not (0 <= block < @traits.size) or @traits[block] & has_start != 0
}

spec fn Level.is_regular(self, block: Int) -> Bool {
  0 <= block < @traits.size and @traits[block] & is_irregular == 0
}

pub spec fn Level.are_within(self, finer: [Contender], coarser: [Contender], wanted: u32) -> Bool {
  (every own in finer {
    any contender in coarser {
      contender.block == own.block / fan_out and contender.wins & wanted != 0
    }
  })
    and every contender in coarser {
      every block in fan_out * contender.block..fan_out * (contender.block + 1) {
        if contender.wins & wanted != 0 and @may_start(block) { lists(finer, block) }
      }
    }
}

// Where a row's rises count from.
spec fn Level.zero(self, offset: Int, first: Int) -> Int {
  @surplus().low(@block_size, first + offset) - @surplus().low(@block_size, first)
}

// The rise from a block's first minute, for the shortest length in block `k` of a row.
spec fn Level.rise(self, offset: Int, first: Int, block: Int, k: Int) -> Int {
  @surplus().corner(@block_size, block + offset + k)
    - @surplus().corner(@block_size, block)
    - @zero(offset, first)
}

// The rise of a contender never leaves 16 bits if it begins the row as near to zero as this.
spec fn Level.is_in_range(self, offset: Int, first: Int, block: Int) -> Bool {
  @rise(offset, first, block, 0).abs() <= (widest_spread + 3) * units_per_block
}

// Whether the best window of each length in a block of them rises by more than this.
spec fn Level.is_beaten(self, units: Int, lengths: Int) -> Bool {
  opaque

  every length in lengths * @block_size..(lengths + 1) * @block_size + 1 {
    units * @block_size < 2 * (most_in(@marks, length) * ticks_per_minute - length * @average)
  }
}

// Rounding, and where in their blocks its ends are, can hide this much of a window's rise.
const slack = 2 * units_per_block + 1

// A floor that the first `done` contenders have raised.
spec fn Level.is_floor_of(
  self,
  floor: i16,
  contenders: [Contender],
  done: Int,
  offset: Int,
  k: Int,
) -> Bool {
  opaque

  if done <= 0 { return floor == i16.min_value() }
  done <= contenders.size
    and floor > i16.min_value()
    and @is_beaten(@zero(offset, contenders[0].block) + floor - 1, offset + k)
    and every i in 0..done {
      @rise(offset, contenders[0].block, contenders[i].block, k) <= floor + slack - 1
    }
}

spec fn Level.has_bar(self, bar: Bar) -> Bool {
  opaque

  has_low_bits(@zero(bar.offset, bar.first), bar.zero) and every k in 0..row_blocks {
    @is_beaten(@zero(bar.offset, bar.first) + bar.floors[k], bar.offset + k)
  }
}

pub spec fn Level.admits(self, bar: Bar, block: Int) -> Bool {
  opaque

  @has_bar(bar) and @is_in_range(bar.offset, bar.first, block)
}

spec fn Level.is_under(self, bar: Bar, block: Int) -> Bool {
  opaque

  every k in 0..row_blocks {
    @rise(bar.offset, bar.first, block, k) <= bar.floors[k] + slack
  }
}

spec fn Level.fits(self, bar: Bar, contender: Contender) -> Bool {
  opaque

  @admits(bar, contender.block) and @is_under(bar, contender.block) and every k in 0..row_blocks {
    if has_bit(contender.wins, k) {
      @rise(bar.offset, bar.first, contender.block, k) >= bar.floors[k] - 3 * units_per_block
    }
  }
}

spec fn Level.reaches(self, end: Int, from: i16, floor: i16) -> Bool {
  0 <= end < @highs.size - 1 and max(@highs[end] -% from, @highs[end + 1] -% from) >= floor
}

pub proof fn both_bits(first: u32, second: u32) {
  claim every k in 0..32 {
    has_bit(first & second, k) == (has_bit(first, k) and has_bit(second, k))
  }
}

// A length whose leader the block has.
pub spec fn led_length(marks: [Bool], size: Int, shortest: Int, block: Int, k: Int) -> Int {
  opaque

  require has_leader(marks, size, shortest, block, k)
  claim shortest + k * size <= result <= shortest + (k + 1) * size
  claim is_in_block(leader(marks, result), size, block)
    and leader(marks, result) + shortest < marks.size

  proof unfold has_leader(marks, size, shortest, block, k)

  lengths = range_list(shortest + k * size, shortest + (k + 1) * size + 1)
  prove every length in shortest + k * size..shortest + (k + 1) * size + 1 {
    lengths[length - shortest - k * size] == length
  }

  at = lengths.find_where(
    length => is_in_block(leader(marks, length), size, block)
      and leader(marks, length) + shortest < marks.size
  ) else 0
  shortest + k * size + at
}

proof fn leader_starts_in_block(level: Level, length: Int, block: Int) {
  require length >= 0, leader(level.marks, length) < level.marks.size
  require is_in_block(leader(level.marks, length), level.block_size, block)
  claim level.may_start(block) and 0 <= block < level.blocks and block < level.marks.size
}

proof fn first_row(level: Level, contenders: [Contender]) {
  require every block in 0..level.blocks {
    if level.may_start(block) { lists(contenders, block) }
  }

  claim level.can_narrow(contenders, 0)
}

proof fn fewer_are_close(
  fewer: [Contender],
  all: [Contender],
  marks: [Bool],
  size: Int,
  shortest: Int,
) {
  require are_close(all, marks, size, shortest),
    every contender in fewer { lists(all, contender.block) }
  claim are_close(fewer, marks, size, shortest)
}

// Two blocks' rises differ as their counts do, apart from rounding.
proof fn rises_compare(level: Level, offset: Int, first: Int, one: Int, other: Int, k: Int) {
  require offset + k >= 0

  spec size = level.block_size
  spec ahead = count_in(level.marks, one * size, (offset + k) * size)
    - count_in(level.marks, other * size, (offset + k) * size)
  spec higher = level.rise(offset, first, one, k) - level.rise(offset, first, other, k)
  claim (higher - 2) * size < units_per_block * ahead < (higher + 2) * size

  spec surplus = level.surplus()
  surplus_changes(surplus, one * size, (one + offset + k) * size)
  units_round_down(surplus.at(other * size), size)
  units_round_down(surplus.at((one + offset + k) * size), size)
}

proof fn all_are_in_range(level: Level, contenders: [Contender], offset: Int, zero: i16) {
  require contenders.size > 0, offset >= 0, level.can_narrow(contenders, offset)

  spec first = contenders[0].block

  require first + offset < level.lows.size, zero == level.lows[first + offset] -% level.lows[first]

  claim has_low_bits(level.zero(offset, first), zero)
  claim every contender in contenders { level.is_in_range(offset, first, contender.block) } by {
    unfold are_close(contenders, level.marks, level.block_size, offset * level.block_size)
    rises_compare(level, offset, first, contender.block, first, 0)
    prove (
      level.rise(offset, first, contender.block, 0) - level.rise(offset, first, first, 0)
    ).abs() <= widest_spread * units_per_block + 2
  }

  claim every k in 0..row_blocks { level.is_floor_of(i16.min_value(), contenders, 0, offset, k) }

  block_facts(level, first)
  block_facts(level, first + offset)
}

proof fn block_facts(level: Level, block: Int) {
  require 0 <= block < level.highs.size

  spec (surplus, size) = (level.surplus(), level.block_size)
  claim has_low_bits(surplus.high(size, block), level.highs[block])
    and has_low_bits(surplus.low(size, block), level.lows[block])
  claim 0 <= surplus.high(size, block) - surplus.corner(size, block) <= units_per_block
  claim 0 <= surplus.corner(size, block) - surplus.low(size, block) <= units_per_block

  block_is_near_corner(surplus, size, block)
}

// The 16-bit rises from a surplus in a block, `units`, to block `k` of its row are the true ones.
proof fn rises_are_exact(
  level: Level,
  offset: Int,
  first: Int,
  block: Int,
  k: Int,
  units: Int,
  from: i16,
) {
  spec (surplus, size, end) = (level.surplus(), level.block_size, block + offset + k)
  spec base = units + level.zero(offset, first)

  require level.is_in_range(offset, first, block), 0 <= k <= row_blocks, 0 <= end < level.highs.size
  require (units - surplus.corner(size, block)).abs() <= units_per_block, has_low_bits(base, from)

  claim level.highs[end] -% from == surplus.high(size, end) - base
  claim level.lows[end] -% from == surplus.low(size, end) - base
    and surplus.low(size, end) - base > i16.min_value()

  block_facts(level, end)
  corners_are_near(surplus, size, block + offset, k)
}

spec fn Surplus.lowest_at(self, from: Int, to: Int) -> Int {
  opaque

  require from < to
  decreases to - from
  claim from <= result < to and @at(result) == @lowest(from, to) by { unfold @lowest(from, to) }

  if to - from == 1 or @at(to - 1) == @lowest(from, to) { to - 1 } else { @lowest_at(from, to - 1) }
}

// The surplus at a minute in this block or the next lies within their extremes.
proof fn within_two_blocks(surplus: Surplus, size: Int, block: Int, minute: Int) {
  require is_block_size(size), block * size <= minute < (block + 2) * size
  claim min(surplus.low(size, block), surplus.low(size, block + 1)) * size <= 2 * surplus.at(minute)
  claim 2 * surplus.at(minute)
    < (max(surplus.high(size, block), surplus.high(size, block + 1)) + 1) * size

  spec own = if minute < (block + 1) * size { block } else { block + 1 }
  between_extremes(surplus, own * size, minute, (own + 1) * size)
  units_round_down(surplus.lowest(own * size, (own + 1) * size), size)
}

// The window from a block's lowest minute is a real one, so the best rises at least as far.
proof fn floor_is_beaten(level: Level, block: Int, lengths: Int) {
  require block >= 0, lengths >= 0

  spec (surplus, size) = (level.surplus(), level.block_size)
  spec least = min(surplus.low(size, block + lengths), surplus.low(size, block + lengths + 1))
  spec units = least - surplus.low(size, block) - 1
  claim level.is_beaten(units, lengths)

  spec start = surplus.lowest_at(block * size, (block + 1) * size)
  units_round_down(surplus.at(start), size)
  prove every length in lengths * size..(lengths + 1) * size + 1 {
    units * size < 2 * (most_in(level.marks, length) * ticks_per_minute - length * level.average)
  } by {
    within_two_blocks(surplus, size, block + lengths, start + length)
    surplus_changes(surplus, start, start + length)
    sliding.at_most(level.marks, start, length)
  }
}

proof fn raise_floor(
  level: Level,
  before: i16,
  after: i16,
  contenders: [Contender],
  i: Int,
  offset: Int,
  k: Int,
  zero: i16,
) {
  require 0 <= i < contenders.size, 0 <= k < row_blocks, offset >= 0

  spec (first, block) = (contenders[0].block, contenders[i].block)
  spec end = block + offset + k

  require end + 1 < level.lows.size, level.is_floor_of(before, contenders, i, offset, k)
  require has_low_bits(level.zero(offset, first), zero), level.is_in_range(offset, first, block)

  spec from = level.lows[block] +% zero

  require after == max(before, min(level.lows[end] -% from, level.lows[end + 1] -% from))

  claim level.is_floor_of(after, contenders, i + 1, offset, k)

  spec units = level.surplus().low(level.block_size, block)
  block_facts(level, block)
  block_facts(level, end)
  block_facts(level, end + 1)
  corners_are_near(level.surplus(), level.block_size, end, 1)
  rises_are_exact(level, offset, first, block, k, units, from)
  rises_are_exact(level, offset, first, block, k + 1, units, from)
  floor_is_beaten(level, block, offset + k)
}

proof fn bar_is_set(level: Level, bar: Bar, rounded: [i16; row_blocks], contenders: [Contender]) {
  require contenders.size > 0,
    bar.first == contenders[0].block,
    has_low_bits(level.zero(bar.offset, bar.first), bar.zero)
  require every contender in contenders {
    level.is_in_range(bar.offset, bar.first, contender.block)
  }

  require every k in 0..row_blocks {
    level.is_floor_of(rounded[k], contenders, contenders.size, bar.offset, k)
      and bar.floors[k] == rounded[k] -% 1
  }

  claim level.has_bar(bar)
  claim every contender in contenders {
    level.admits(bar, contender.block) and level.is_under(bar, contender.block)
  }
}

// A best window reaches the floor, counting from any surplus in its block that's not above its own.
proof fn best_window_reaches(
  level: Level,
  bar: Bar,
  block: Int,
  k: Int,
  start: Int,
  length: Int,
  units: Int,
  from: i16,
) {
  spec (surplus, size, end) = (level.surplus(), level.block_size, block + bar.offset + k)
  spec zero = level.zero(bar.offset, bar.first)

  require level.admits(bar, block), 0 <= k < row_blocks, block >= 0, end + 1 < level.highs.size
  require is_in_block(start, size, block),
    (bar.offset + k) * size <= length <= (bar.offset + k + 1) * size
  require count_in(level.marks, start, length) == most_in(level.marks, length)
  require (units - surplus.corner(size, block)).abs() <= units_per_block,
    units * size <= 2 * surplus.at(start)
  require has_low_bits(units + zero, from)

  claim level.reaches(end, from, bar.floors[k])

  unfold level.admits(bar, block)
  unfold level.is_beaten(zero + bar.floors[k], bar.offset + k)
  rises_are_exact(level, bar.offset, bar.first, block, k, units, from)
  rises_are_exact(level, bar.offset, bar.first, block, k + 1, units, from)
  within_two_blocks(surplus, size, end, start + length)
  prove (zero + bar.floors[k]) * size < 2 * (surplus.at(start + length) - surplus.at(start))
}

// A leader is the first of the starts that tie, so its window isn't a repeat of an earlier one.
proof fn leader_is_irregular(level: Level, block: Int, lengths: Int, length: Int) {
  spec (marks, size, end) = (level.marks, level.block_size, block + lengths)
  spec start = leader(marks, length)

  require lengths >= 0,
    lengths * size <= length <= (lengths + 1) * size,
    is_in_block(start, size, block),
    start < marks.size

  claim not (level.is_regular(block) and level.is_regular(end) and level.is_regular(end + 1))

  if level.is_regular(block) and level.is_regular(end) and level.is_regular(end + 1) {
    leader_is_best(marks, length)
    unfold are_traits(level.traits[block], marks, level.cycle, size, block)
    unfold are_traits(level.traits[end], marks, level.cycle, size, end)
    unfold are_traits(level.traits[end + 1], marks, level.cycle, size, end + 1)
    if level.cycle is some(cycle) { cycles.earlier_window_ties(cycle, marks, start, length) }
  }
}

proof fn wins_are_right(level: Level, bar: Bar, contender: Contender) {
  spec (block, size) = (contender.block, level.block_size)
  spec end = block + bar.offset

  require level.admits(bar, block), level.is_under(bar, block), end + row_blocks < level.highs.size

  spec from = level.lows[block] +% bar.zero

  require every k in 0..row_blocks {
    has_bit(contender.wins, k)
      == (level.reaches(end + k, from, bar.floors[k])
        and not (level.is_regular(block)
          and level.is_regular(end + k)
          and level.is_regular(end + k + 1)))
  }

  claim level.fits(bar, contender)
  claim every k in 0..row_blocks {
    if has_leader(level.marks, size, bar.offset * size, block, k) {
      has_bit(contender.wins, k) and contender.wins != 0
    }
  }

  spec surplus = level.surplus()
  spec units = surplus.low(size, block)
  block_facts(level, block)

  prove every k in 0..row_blocks {
    if has_bit(contender.wins, k) {
      level.rise(bar.offset, bar.first, block, k) >= bar.floors[k] - 3 * units_per_block
    }
  } by {
    block_facts(level, end + k)
    block_facts(level, end + k + 1)
    corners_are_near(surplus, size, end + k, 1)
    rises_are_exact(level, bar.offset, bar.first, block, k, units, from)
    rises_are_exact(level, bar.offset, bar.first, block, k + 1, units, from)
  }

  prove every k in 0..row_blocks {
    if has_leader(level.marks, size, bar.offset * size, block, k) { has_bit(contender.wins, k) }
  } by {
    spec length = led_length(level.marks, size, bar.offset * size, block, k)
    spec start = leader(level.marks, length)
    leader_is_best(level.marks, length)
    between_extremes(surplus, block * size, start, (block + 1) * size)
    units_round_down(surplus.lowest(block * size, (block + 1) * size), size)
    best_window_reaches(level, bar, block, k, start, length, units, from)
    leader_is_irregular(level, block, bar.offset + k, length)
  }
}

proof fn best_start_wins(
  level: Level,
  bar: Bar,
  start: Int,
  count: u16,
  ticks: Int,
  from: i16,
  k: Int,
) {
  spec (block, shortest) = (start / block_minutes, (bar.offset + k) * block_minutes)

  require level.block_size == block_minutes,
    start >= 0,
    0 <= k < row_blocks,
    level.admits(bar, block)
  require block + bar.offset + row_blocks < level.highs.size
  require count == count_before(level.marks, start) % 65_536,
    ticks == count * ticks_per_minute - start * level.average
  require has_low_bits(ticks.floor_div(ticks_per_unit) + bar.zero, from),
    is_ever_best(level.marks, start, shortest)

  claim level.reaches(block + bar.offset + k, from, bar.floors[k])

  spec surplus = level.surplus()
  spec units = in_units(surplus.at(start), block_minutes)
  finest_units(ticks, surplus, start, count, 0)
  surplus_changes(surplus, block * block_minutes, start)

  prove every length in shortest..shortest + block_minutes + 1 {
    if count_in(level.marks, start, length) == most_in(level.marks, length) {
      level.reaches(block + bar.offset + k, from, bar.floors[k])
    }
  } by {
    best_window_reaches(level, bar, block, k, start, length, units, from)
  }
}

// The contender that has a length's leader.
pub proof fn leader_is_listed(
  contenders: [Contender],
  marks: [Bool],
  size: Int,
  shortest: Int,
  k: Int,
  length: Int,
) {
  require size > 0,
    shortest >= 0,
    has_winners(contenders, marks, size, shortest),
    0 <= k < row_blocks
  require shortest + k * size <= length <= shortest + (k + 1) * size,
    leader(marks, length) + shortest < marks.size

  spec block = leader(marks, length) / size
  claim lists_win(contenders, block, k)
}

// With no contenders left, the log's last minutes are the best all through the row.
pub proof fn row_without_winners(words: [u64], marks: [Bool], size: Int, shortest: Int, from: Int) {
  require size > 0, 0 <= shortest <= from, from + 64 * words.size <= shortest + row_blocks * size
  require has_winners([], marks, size, shortest), every word in words { word == 0 }
  claim are_rises(words, marks, from)

  spec at_end = count_in(marks, marks.size - shortest, shortest)
  prove every length in from..from + 64 * words.size + 1 { most_in(marks, length) == at_end } by {
    sliding.late_leader(marks, shortest, length)
    if leader(marks, length) + shortest < marks.size {
      leader_is_listed(
        [],
        marks,
        size,
        shortest,
        min((length - shortest) / size, row_blocks - 1),
        length,
      )
    }
  }
}

// Dropping contenders does no harm, as long as the leaders' stay.
pub proof fn fewer_are_narrowed(level: Level, fewer: [Contender], all: [Contender], bar: Bar) {
  spec shortest = bar.offset * level.block_size

  require level.is_narrowed(all, bar), every contender in fewer { all.has(contender) }
  require has_winners(fewer, level.marks, level.block_size, shortest)

  claim level.is_narrowed(fewer, bar)

  fewer_are_close(fewer, all, level.marks, level.block_size, shortest)
}

const share_blocks = row_blocks / fan_out

spec fn share_mask(share: Int) -> u32 {
  if 0 <= share < fan_out { u32(0xff) <<% (share * share_blocks) } else { 0 }
}

// A winner's count is within about 5 blocks of any other's at the length where it wins, which is at
// most 7 blocks into the share.
proof fn winner_is_near_best(
  level: Level,
  bar: Bar,
  winner: Contender,
  other: Contender,
  share: Int,
) {
  require level.fits(bar, winner),
    level.fits(bar, other),
    0 <= share < fan_out,
    winner.wins & share_mask(share) != 0

  spec (marks, size) = (level.marks, level.block_size)
  spec shortest = (bar.offset + share * share_blocks) * size
  spec ahead =
    count_in(marks, other.block * size, shortest) - count_in(marks, winner.block * size, shortest)
  claim fan_out * ahead <= 49 * size

  unfold level.fits(bar, winner)
  unfold level.is_under(bar, other.block)
  prove every k in share * share_blocks..(share + 1) * share_blocks {
    if has_bit(winner.wins, k) { fan_out * ahead <= 49 * size }
  } by {
    spec length = (bar.offset + k) * size
    rises_compare(level, bar.offset, bar.first, other.block, winner.block, k)
    prove fan_out * (
      count_in(marks, other.block * size, length) - count_in(marks, winner.block * size, length)
    ) <= 21 * size
    count_grows(marks, winner.block * size + shortest, winner.block * size + length)
  }
}

proof fn finer_blocks_are_close(
  level: Level,
  bar: Bar,
  contenders: [Contender],
  size: Int,
  share: Int,
  one: Int,
  other: Int,
) {
  require level.is_narrowed(contenders, bar),
    level.block_size == fan_out * size,
    0 <= share < fan_out,
    one >= 0,
    other >= 0
  require lists(contenders, one / fan_out)
  require any winner in contenders {
    winner.block == other / fan_out and winner.wins & share_mask(share) != 0
  }

  spec shortest = (bar.offset + share * share_blocks) * level.block_size
  claim count_in(level.marks, one * size, shortest) - count_in(level.marks, other * size, shortest)
    <= widest_spread * size

  if contenders.find_where(own => own.block == one / fan_out) is some(i)
      and contenders.find_where(
        own => own.block == other / fan_out and own.wins & share_mask(share) != 0
      ) is some(j) {
    winner_is_near_best(level, bar, contenders[j], contenders[i], share)
    prove 0 <= one * size - contenders[i].block * level.block_size <= 3 * size
    prove 0 <= other * size - contenders[j].block * level.block_size <= 3 * size
    sliding.count_slides(level.marks, contenders[i].block * level.block_size, one * size, shortest)
    sliding.count_slides(
      level.marks,
      contenders[j].block * level.block_size,
      other * size,
      shortest,
    )
  }
}

// The blocks within a share's winners are fit to be the contenders for a row of the level below.
pub proof fn share_is_a_row(
  level: Level,
  below: Level,
  bar: Bar,
  contenders: [Contender],
  finer: [Contender],
  share: Int,
  wanted: u32,
) {
  require below.marks == level.marks,
    level.block_size == fan_out * below.block_size,
    level.is_narrowed(contenders, bar)
  require 0 <= share < fan_out,
    wanted == u32(0xff) <<% (share * (row_blocks / fan_out)),
    below.are_within(finer, contenders, wanted)

  spec offset = fan_out * bar.offset + share * row_blocks
  claim below.can_narrow(finer, offset)

  spec (marks, size) = (level.marks, below.block_size)
  spec shortest = offset * size
  prove every one in finer {
    every other in finer {
      count_in(marks, one.block * size, shortest) - count_in(marks, other.block * size, shortest)
        <= widest_spread * size
    }
  } by {
    finer_blocks_are_close(level, bar, contenders, size, share, one.block, other.block)
  }

  prove every block in 0..marks.size {
    every k in 0..row_blocks {
      if has_leader(marks, size, shortest, block, k) { lists(finer, block) }
    }
  } by {
    spec length = led_length(marks, size, shortest, block, k)
    spec above = share * share_blocks + k / fan_out
    leader_starts_in_block(below, length, block)
    leader_is_listed(
      contenders,
      marks,
      level.block_size,
      bar.offset * level.block_size,
      above,
      length,
    )
    prove is_in_block(leader(marks, length), level.block_size, block / fan_out)
    prove lists_win(contenders, block / fan_out, above)
  }
}
