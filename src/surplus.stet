// Bounds the counts of all the windows from one block of minutes to another.
//
// The surplus at a minute is the count before it, less what the log's average would give. Among
// windows of one length, the one that covers most is the one over which the surplus rises most. A
// count grows steadily through a block, but the surplus only wanders, so its highest and lowest
// values there give much tighter bounds.
part proofs/levels, proofs/pruning

import masks
import parallel
import ./coverage { Coverage, holds_marks, lane_minutes }
import ./cycles { Cycle }
import ./sliding {
  count_before, count_grows, count_in, leader, leader_is_best, most_in, starts_run,
}

// The blocks of level 0 are this long, and each level joins `fan_out` blocks of the one below.
pub const block_minutes = 128
pub const fan_out = 4

// A block of starts is bounded at this many blocks of lengths at once.
pub const row_blocks = 32

// The average is rounded to a whole number of ticks a minute.
const ticks_per_minute = 128
type Average = Int where 0 <= it <= ticks_per_minute

// The blocks of level 0 are worked out this many at a time.
const group_blocks = 4
const block_words = block_minutes / 64
const block_lanes = block_minutes / lane_minutes
const group_lanes = group_blocks * block_lanes

// A core takes this many blocks at a time.
const part_blocks = 1024

// A surplus is rounded down to a unit that's this fraction of a block, and only its low 16 bits are
// kept. That's enough to compare the rises of a row's contenders, which `are_close`.
const units_per_block = 256
const ticks_per_unit = block_minutes * ticks_per_minute / units_per_block  // at level 0

// The lists go on for over a row past the end of the log.
pub type Level {
  pub readonly block_size: Size,
  blocks: Size,  // how many hold a minute of the log
  average: Average,
  highs: List<i16>,
  lows: List<i16>,
  traits: List<u8>,
  pub readonly marks: ProofOnly<List<Bool>>,
  cycle: ProofOnly<Cycle?>,
}
  claim @block_size > 0
    and @block_size % block_minutes == 0
    and @blocks * @block_size >= @marks.size
  claim @lows.size == @highs.size and @traits.size == @highs.size
  claim every block in 0..@highs.size {
    are_extremes(
      @highs[block],
      @lows[block],
      Surplus { marks: @marks, average: @average },
      @block_size,
      block,
    )
  }
  claim every block in 0..@traits.size {
    are_traits(@traits[block], @marks, @cycle, @block_size, block)
  }

// A block's traits: a run starts in it, and it doesn't follow the log's cycle, or there's none.
const has_start: u8 = 1
const is_irregular: u8 = 2

// A block of starts. Bit k of `wins` is set if one may be the best in block k of a row of lengths.
pub data Contender { block: u32, wins: u32 = 0 }

// Returns the levels from 0 up to one whose row holds every length.
pub fn levels(covered: Coverage, cycle: Cycle?) -> List<Level> {
  claim are_levels_of(result, covered.marks)
  claim covered.minutes <= row_blocks * result[result.size - 1].block_size

  average: Average = (covered.before(covered.minutes) * ticks_per_minute + covered.minutes / 2)
    / max(covered.minutes, 1)
  var all = List<Level>()
  all.push(Level.finest(covered, average, cycle))
  while all[all.size - 1].blocks > row_blocks { all.push(all[all.size - 1].coarser(covered)) }

  all
}

pub spec fn are_levels_of(all: [Level], marks: [Bool]) -> Bool {
  all.size > 0
    and all[0].block_size == block_minutes
    and (every level in all { level.marks == marks })
    and every i in 1..all.size { all[i].block_size == fan_out * all[i - 1].block_size }
}

fn Level.finest(covered: Coverage, average: Average, cycle: Cycle?) -> Level {
  claim result.marks == covered.marks and result.block_size == block_minutes

  spec surplus = Surplus { marks: covered.marks, average }
  blocks = covered.minutes.ceil_div(block_minutes)
  size = (blocks + row_blocks + 1).round_up(group_blocks)
  var highs = List.filled(size, i16(0)), lows = List.filled(size, i16(0))
  var traits = List.filled(size, u8(0))
  parallel.each_index(size.ceil_div(part_blocks), part => {
    invariant every block in 0..min(part * part_blocks, size) {
      are_extremes(highs[block], lows[block], surplus, block_minutes, block)
    }

    invariant every block in 0..min(part * part_blocks, size) {
      are_traits(traits[block], covered.marks, cycle, block_minutes, block)
    }

    edit own_highs = highs.chunk_up_to(part, part_blocks)
    edit own_lows = lows.chunk_up_to(part, part_blocks)
    edit own_traits = traits.chunk_up_to(part, part_blocks)
    find_extremes(edit own_highs, edit own_lows, part * part_blocks, covered, average)
    find_traits(edit own_traits, part * part_blocks, covered, cycle)
  })

  Level {
    block_size: block_minutes,
    blocks,
    average,
    highs,
    lows,
    traits,
    marks: covered.marks,
    cycle: proof_only(cycle),
  }
}

simd fn find_traits(edit traits: [u8], first_block: Size, covered: Coverage, cycle: Cycle?) {
  claim every i in 0..traits.size {
    are_traits(traits[i], covered.marks, cycle, block_minutes, first_block + i)
  }

  bits = covered.bits[8 * block_words * first_block..][..8 * block_words * traits.size]
  var earlier = if first_block > 0 { covered.word(block_words * first_block - 1) } else { 0 }
  for i, edit own in traits {
    spec minute = (first_block + i) * block_minutes

    var starts = u64(0)
    for k in 0..block_words {
      invariant if starts == 0 { has_no_start(covered.marks, minute, minute + 64 * k) }

      word = bits.load_le64(8 * (block_words * i + k))
      proof coverage.loaded_word(
        bits,
        8 * (block_words * i + k),
        covered.marks,
        first_block * block_minutes,
      )
      proof word_without_start(word, earlier, covered.marks, minute + 64 * k)
      starts |= coverage.starts(word, earlier)
      earlier = word
    }

    first_word = (first_block + i) * block_words
    is_regular = cycle is some(known) and known.is_followed(covered, first_word, block_words)
    own = (has_start * u8(Int(starts != 0))) | (if is_regular { 0 } else { is_irregular })
  }
}

simd fn find_extremes(
  edit highs: [i16],
  edit lows: [i16],
  first_block: Size,
  covered: Coverage,
  average: Average,
) {
  require lows.size == highs.size
  proved require highs.size % group_blocks == 0
  spec surplus = Surplus { marks: covered.marks, average }
  claim every i in 0..highs.size {
    are_extremes(highs[i], lows[i], surplus, block_minutes, first_block + i)
  }

  for group in 0..highs.size / group_blocks {
    first_lane = (first_block + group * group_blocks) * block_lanes
    counts = covered.low_counts[first_lane..first_lane + group_lanes]
    (high, low) = group_extremes(covered, first_lane, average)

    // The low 16 bits of a count are enough for those of a surplus.
    for i in 0..group_blocks {
      lane = i * block_lanes
      first = Int(counts[lane]) * ticks_per_minute - (first_lane + lane) * lane_minutes * average
      highs[group * group_blocks + i] = i16.wrap((first + high[lane]).floor_div(ticks_per_unit))
      lows[group * group_blocks + i] = i16.wrap((first + low[lane]).floor_div(ticks_per_unit))
      proof finest_extremes(
        highs[group * group_blocks + i],
        lows[group * group_blocks + i],
        surplus,
        first_block + group * group_blocks + i,
        counts[lane],
        first,
        high[lane],
        low[lane],
      )
    }
  }
}

// Gives each lane of a group its block's highest and lowest surplus, in ticks from the block's
// start.
inline fn group_extremes(
  covered: Coverage,
  first_lane: Size,
  average: Average,
) -> ([i16; group_lanes], [i16; group_lanes]) {
  spec surplus = Surplus { marks: covered.marks, average }
  spec first = first_lane * lane_minutes
  claim every k in 0..group_lanes {
    spans_lanes(result.0[k], result.1[k], surplus, first, k, block_lanes)
  }

  (rise, fall) = (i16(ticks_per_minute - average), i16(-average))
  bytes = covered.bits[2 * first_lane..2 * (first_lane + group_lanes)]
  counts = covered.low_counts[first_lane..first_lane + group_lanes]

  // Each lane follows the surplus through its minutes.
  var bits = [u16(0); group_lanes]
  var own_counts = [u16(0); group_lanes]
  var now = [i16(0); group_lanes]
  for k in 0..group_lanes { bits[k] = bytes.load_le16(2 * k) }
  for k in 0..group_lanes { own_counts[k] = counts[k] }
  for k in 0..group_lanes {
    count = i16.wrap(own_counts[k] -% own_counts[k / block_lanes * block_lanes])
    now[k] = count *% ticks_per_minute +% i16(k % block_lanes * lane_minutes) *% fall
    proof lane_begins(
      now[k],
      surplus,
      first,
      k,
      own_counts[k],
      own_counts[k / block_lanes * block_lanes],
      fall,
    )
  }

  prove every k in 0..group_lanes {
    holds_marks(bits[k], 16, covered.marks, first + k * lane_minutes)
  } by {
    coverage.loaded_lane(bytes, 2 * k, covered.marks, first)
  }

  var high = now, low = now
  for minute in 0..lane_minutes - 1 {
    for k in 0..group_lanes {
      invariant every each in 0..group_lanes {
        follows_lane(
          now[each],
          high[each],
          low[each],
          surplus,
          first,
          each,
          if each < k { minute + 1 } else { minute },
        )
      }

      proof lane_steps(
        now[k],
        high[k],
        low[k],
        surplus,
        first,
        k,
        minute,
        bits[k],
        if bits[k] & (u16(1) << minute) != 0 { rise } else { fall },
      )
      now[k] +%= if bits[k] & (u16(1) << minute) != 0 { rise } else { fall }
      high[k] = max(high[k], now[k])
      low[k] = min(low[k], now[k])
    }
  }

  prove every k in 0..group_lanes { spans_lanes(high[k], low[k], surplus, first, k, 1) }

  // Three rounds of pairing give each of a block's eight lanes the extremes of them all.
  for round in 0..3 {
    var higher = high, lower = low
    for k in 0..group_lanes { higher[k] = max(high[k], high[k ^ (1 << round)]) }
    for k in 0..group_lanes { lower[k] = min(low[k], low[k ^ (1 << round)]) }
    prove every k in 0..group_lanes {
      spans_lanes(higher[k], lower[k], surplus, first, k, 1 << (round + 1))
    } by {
      lanes_pair(high, low, surplus, first, k, round)
    }

    (high, low) = (higher, lower)
  }

  (high, low)
}

simd fn Level.coarser(self, covered: Coverage) -> Level {
  proved require covered.marks == @marks
  claim result.marks == @marks and result.block_size == fan_out * @block_size

  average = @average
  spec surplus = Surplus { marks: @marks, average }
  block_size = fan_out * @block_size
  blocks = @blocks.ceil_div(fan_out)
  size = blocks + row_blocks + 1
  var highs = List.filled(size, i16(0)), lows = List.filled(size, i16(0))
  var traits = List.filled(size, is_irregular)
  finer_highs = @highs[..fan_out * blocks]
  finer_lows = @lows[..fan_out * blocks]
  finer_traits = @traits[..fan_out * blocks]

  // Each block's first low is near the one before, which gives back the bits that weren't kept.
  var first = 0
  for block in 0..blocks {
    invariant every done in 0..block {
      are_extremes(highs[done], lows[done], surplus, block_size, done)
    }

    near = finer_lows[fan_out * block]
    proof first_low_is_near(finer_highs[fan_out * block], near, surplus, @block_size, block, first)
    first += near -% i16.wrap(first)
    var highest = i16(0), lowest = i16(0), joined = u8(0)
    for k in 0..fan_out {
      invariant if k == 0 {
        highest == 0 and lowest == 0 and joined == 0
      } else {
        joins_extremes(first + highest, first + lowest, surplus, @block_size, fan_out * block, k)
          and joins_traits(joined, @marks, @cycle, @block_size, fan_out * block, k)
      }

      spec finer = fan_out * block + k
      proof join_extremes(
        highest,
        lowest,
        finer_highs[finer],
        finer_lows[finer],
        near,
        first,
        surplus,
        @block_size,
        fan_out * block,
        k,
      )
      proof join_traits(
        joined,
        finer_traits[finer],
        @marks,
        @cycle,
        @block_size,
        fan_out * block,
        k,
      )
      highest = max(highest, finer_highs[fan_out * block + k] -% near)
      lowest = min(lowest, finer_lows[fan_out * block + k] -% near)
      joined |= finer_traits[fan_out * block + k]
    }

    highs[block] = i16.wrap((first + highest).floor_div(fan_out))
    lows[block] = i16.wrap((first + lowest).floor_div(fan_out))
    traits[block] = joined
    proof coarser_extremes(
      highs[block],
      lows[block],
      first + highest,
      first + lowest,
      surplus,
      @block_size,
      block,
    )
    proof coarser_traits(joined, @marks, @cycle, @block_size, block)
  }

  // Past the end of the log, the surplus only falls.
  prove blocks * block_size >= @marks.size
  for block in blocks..size {
    highs[block] = i16.wrap(surplus_at(covered, average, block * block_size, block_size))
    lows[block] = i16.wrap(surplus_at(covered, average, (block + 1) * block_size - 1, block_size))
    proof extremes_past_end(highs[block], lows[block], surplus, block_size, block)
  }

  prove every block in blocks..size { are_traits(traits[block], @marks, @cycle, block_size, block) }

  Level { block_size, blocks, average, highs, lows, traits, marks: @marks, cycle: @cycle }
}

// Returns a minute's surplus, in the units for blocks of this size.
inline fn surplus_at(covered: Coverage, average: Average, minute: Size, block_size: Size) -> Int {
  proved require block_size >= block_minutes
  spec surplus = Surplus { marks: covered.marks, average }
  claim result == in_units(surplus.at(minute), block_size)

  ticks = covered.before(minute) * ticks_per_minute - minute * average
  ticks.floor_div(block_size / (units_per_block / ticks_per_minute))
}

// A row's contenders begin it with counts that are within this many of their blocks of each other.
pub const widest_spread = 55

pub spec fn are_close(contenders: [Contender], marks: [Bool], size: Int, shortest: Int) -> Bool {
  opaque

  every one in contenders {
    every other in contenders {
      count_in(marks, one.block * size, shortest) - count_in(marks, other.block * size, shortest)
        <= widest_spread * size
    }
  }
}

// Whether a block has the leader of some length in block `k` of the row that begins at `shortest`.
// A leader whose windows all hang off the end of the log isn't needed.
pub spec fn has_leader(marks: [Bool], size: Int, shortest: Int, block: Int, k: Int) -> Bool {
  opaque

  any length in shortest + k * size..shortest + (k + 1) * size + 1 {
    is_in_block(leader(marks, length), size, block)
      and leader(marks, length) + shortest < marks.size
  }
}

pub spec fn is_in_block(minute: Int, size: Int, block: Int) -> Bool {
  block * size <= minute < (block + 1) * size
}

// What a row's contenders are before they're narrowed: close, and with every leader among them.
pub spec fn Level.can_narrow(self, contenders: [Contender], offset: Int) -> Bool {
  are_close(contenders, @marks, @block_size, offset * @block_size)
    and every block in 0..@marks.size {
      every k in 0..row_blocks {
        if has_leader(@marks, @block_size, offset * @block_size, block, k) {
          lists(contenders, block)
        }
      }
    }
}

// And afterward. Each leader's block has its win, and each win is near the best.
pub spec fn Level.is_narrowed(self, contenders: [Contender], bar: Bar) -> Bool {
  opaque

  @has_bar(bar)
    and are_close(contenders, @marks, @block_size, bar.offset * @block_size)
    and (every contender in contenders { @fits(bar, contender) })
    and has_winners(contenders, @marks, @block_size, bar.offset * @block_size)
}

pub spec fn has_winners(contenders: [Contender], marks: [Bool], size: Int, shortest: Int) -> Bool {
  every block in 0..marks.size {
    every k in 0..row_blocks {
      if has_leader(marks, size, shortest, block, k) { lists_win(contenders, block, k) }
    }
  }
}

// Whether these words have a bit for each length above `shortest`, set if the most rises there.
pub spec fn are_rises(words: [u64], marks: [Bool], shortest: Int) -> Bool {
  every i in 0..words.size {
    holds_marks(words[i], 64, sliding.rises_of(marks), shortest + 64 * i)
  }
}

pub spec fn lists(contenders: [Contender], block: Int) -> Bool {
  any contender in contenders { contender.block == block }
}

pub spec fn lists_win(contenders: [Contender], block: Int, k: Int) -> Bool {
  any contender in contenders { contender.block == block and has_bit(contender.wins, k) }
}

// Returns every block that has a start.
pub fn Level.all_starts(self) -> List<Contender> {
  claim @can_narrow(result, 0)

  all = List.filled_by(@blocks, block => Contender { block: u32(block) })
  started = all.filter(contender => @traits[contender.block] & has_start != 0)

  proof first_row(self, started)
  started
}

// Returns the blocks with a start, within the next level's contenders that have one of these wins.
pub fn Level.starts_within(self, coarser: [Contender], wanted: u32) -> List<Contender> {
  claim @are_within(result, coarser, wanted)

  var finer = List.filled(fan_out * coarser.size, Contender { block: 0 }), size: Size = 0
  for contender in coarser {
    if contender.wins & wanted == 0 { continue }
    spec earlier = finer[..size]
    for k, own in @traits.chunk(contender.block, fan_out) {
      invariant earlier.size <= size <= finer.size and finer[..earlier.size] == earlier
      invariant every at in earlier.size..size { finer[at].block / fan_out == contender.block }
      invariant every block in fan_out * contender.block..fan_out * contender.block + k {
        if @may_start(block) { lists(finer[..size], block) }
      }

      finer[size].block = fan_out * contender.block + u32(k)
      size += Int(own & has_start != 0)
    }
  }

  finer.truncate(size)
  finer
}

// What it takes to be the best in each block of the row of lengths that begins `offset` blocks
// long. Rises count from `zero`, which is the low bits of the rise from the block `first`.
pub type Bar {
  pub readonly offset: Size,
  zero: i16,
  floors: [i16; row_blocks],
  first: ProofOnly<Int>,
}

// Keeps the contenders that may be the best somewhere in the row of lengths that begins `offset`
// blocks long, and says where. One whose windows all hang off the end of the log is dropped.
pub simd fn Level.narrow(self, edit contenders: List<Contender>, offset: Size) -> Bar? {
  proved require @can_narrow(contenders, offset)
  claim if result is some(bar) {
    bar.offset == offset and @is_narrowed(contenders, bar)
  } else {
    has_winners([], @marks, @block_size, offset * @block_size)
  }

  while contenders.last() is some(last) and last.block + offset >= @blocks { contenders.pop() }

  first = (try contenders.first()).block
  zero = @lows[first + offset] -% @lows[first]
  spec entrants = contenders
  proof all_are_in_range(self, contenders, offset, zero)

  // A window from block b with a length in block k ends in block b + k or the next. Some window of
  // each such length rises by more than floors[k] - 1, counting from `zero`.
  var floors = [i16.min_value(); row_blocks]
  for i, contender in contenders {
    invariant every k in 0..row_blocks { @is_floor_of(floors[k], contenders, i, offset, k) }

    from = @lows[contender.block] +% zero
    ends = @lows[contender.block + offset..contender.block + offset + row_blocks + 1]
    spec earlier = floors
    for k in 0..row_blocks {
      floors[k] = max(floors[k], min(ends[k] -% from, ends[k + 1] -% from))
    }

    prove every k in 0..row_blocks { @is_floor_of(floors[k], contenders, i + 1, offset, k) } by {
      raise_floor(self, earlier[k], floors[k], contenders, i, offset, k, zero)
    }
  }

  // Rounding may also have lowered a contender's rise by nearly 1.
  spec rounded = floors
  for k in 0..row_blocks { floors[k] -%= 1 }

  bar = Bar { offset, zero, floors, first: proof_only(first) }
  proof bar_is_set(self, bar, rounded, contenders)

  var kept: Size = 0
  for i in 0..contenders.size {
    invariant kept <= i and contenders.size == entrants.size and contenders[i..] == entrants[i..]
    invariant every contender in contenders[..kept] {
      @fits(bar, contender) and lists(entrants, contender.block)
    }

    invariant every done in 0..i {
      every k in 0..row_blocks {
        if has_leader(@marks, @block_size, offset * @block_size, entrants[done].block, k) {
          lists_win(contenders[..kept], entrants[done].block, k)
        }
      }
    }

    block = contenders[i].block
    var wins = @wins(block + offset, @lows[block] +% zero, floors)

    // A window between two regular blocks only ties with an earlier one.
    if @traits[block] & is_irregular == 0 {
      traits = @traits[block + offset..][..row_blocks + 1]
      spec bounded = wins
      irregular = masks.bitmask_x32(k => (traits[k] | traits[k + 1]) & is_irregular != 0)
      wins &= irregular
      proof both_bits(bounded, irregular)
    }

    proof wins_are_right(self, bar, Contender { block, wins })
    contenders[kept] = Contender { block, wins }
    kept += Int(wins != 0)
  }

  contenders.truncate(kept)
  proof fewer_are_close(contenders, entrants, @marks, @block_size, offset * @block_size)
  bar
}

// Returns the wins of one start in a contender of level 0, from its own surplus.
pub inline fn Level.wins_from(self, bar: Bar, minute: Size, low_count: u16) -> u32 {
  proved require @block_size == block_minutes and @admits(bar, minute / block_minutes)
  proved require low_count == count_before(@marks, minute) % 65_536
  claim every k in 0..row_blocks {
    if is_ever_best(@marks, minute, (bar.offset + k) * block_minutes) { has_bit(result, k) }
  }

  ticks = Int(low_count) * ticks_per_minute - minute * @average
  from = i16.wrap(ticks.floor_div(ticks_per_unit)) +% bar.zero
  wins = @wins(minute / block_minutes + bar.offset, from, bar.floors)
  prove every k in 0..row_blocks {
    if is_ever_best(@marks, minute, (bar.offset + k) * block_minutes) { has_bit(wins, k) }
  } by {
    best_start_wins(self, bar, minute, low_count, ticks, from, k)
  }

  wins
}

// Whether a start has a best window at some length of the finest block from `shortest` on.
pub spec fn is_ever_best(marks: [Bool], start: Int, shortest: Int) -> Bool {
  opaque

  any length in shortest..shortest + block_minutes + 1 {
    count_in(marks, start, length) == most_in(marks, length)
  }
}

inline fn Level.wins(self, first_end: Size, from: i16, floors: [i16; row_blocks]) -> u32 {
  claim first_end + row_blocks < @highs.size
  claim every k in 0..row_blocks {
    has_bit(result, k) == @reaches(first_end + k, from, floors[k])
  }

  ends = @highs[first_end..first_end + row_blocks + 1]
  masks.bitmask_x32(k => max(ends[k] -% from, ends[k + 1] -% from) >= floors[k])
}
