// Bounds the counts of all the windows from one block of minutes to another.
//
// The surplus at a minute is the count before it, less what the log's average would give. Among
// windows of one length, the one that covers most is the one over which the surplus rises most. A
// count grows steadily through a block, but the surplus only wanders, so its highest and lowest
// values there give much tighter bounds.
import masks
import parallel
import ./coverage { Coverage, lane_minutes }
import ./cycles { Cycle }

// The blocks of level 0 are this long, and each level joins `fan_out` blocks of the one below.
pub const block_minutes = 128
pub const fan_out = 4

// A start is bounded at this many blocks of lengths at once.
pub const row_blocks = 32

// The average is rounded to this fraction of a minute, so a block's surplus fits in an i16.
const ticks_per_minute = 128

// The blocks of level 0 are worked out this many at a time.
const group_blocks = 4
const block_lanes = block_minutes / lane_minutes
const group_lanes = group_blocks * block_lanes

// A core takes this many blocks at a time.
const part_blocks = 1024

// The surplus is in ticks, which are rounded down by `shift` bits so that any rise fits in an i32.
data Scale { average: i16, shift: Int } where 0 <= average <= ticks_per_minute and 0 <= shift < 32

// Each block's highest and lowest surplus. They go on for over a row past the end of the log.
pub type Level {
  pub readonly block_size: Size,
  pub readonly blocks: Size,  // how many hold a minute of the log
  highs: List<i32>,
  lows: List<i32>,

  // If the log has a cycle, the highs of just the finest blocks that don't follow it.
  irregular_highs: List<i32>,
}

// This is below any surplus, and is the irregular high of a block that follows the cycle.
const regular: i32 = -(1 << 30)

// A block of starts. Bit k of `wins` is set if one may be the best in block k of a row of lengths.
pub data Contender { block: u32, wins: u32 }

// Returns the levels from 0 up to one whose row holds every length.
pub fn levels(covered: Coverage, cycle: Cycle?) -> List<Level> {
  // The top level's blocks and their margin end within a few times the log's length.
  ticks = (covered.minutes + coverage.margin) * (2 * fan_out) * ticks_per_minute
  average = (covered.before(covered.minutes) * ticks_per_minute + covered.minutes / 2)
    / max(covered.minutes, 1)
  scale = Scale { average: i16(average), shift: max(u64(ticks).bit_width() - 30, 0) }

  var all = [Level.finest(covered, scale, cycle)].list()
  while all[all.size - 1].blocks > row_blocks {
    all.push(all[all.size - 1].coarser(covered, scale))
  }

  all
}

inline fn Scale.ticks_at(self, covered: Coverage, minute: Size) -> Int {
  covered.before(minute) * ticks_per_minute - minute * @average
}

fn Level.finest(covered: Coverage, scale: Scale, cycle: Cycle?) -> Level {
  blocks = covered.minutes.ceil_div(block_minutes)
  size = (blocks + row_blocks + 1).round_up(group_blocks)
  var highs = List.filled(size, i32(0)), lows = List.filled(size, i32(0))
  parallel.each_index(size.ceil_div(part_blocks), part => {
    edit own_highs = highs.chunk_up_to(part, part_blocks)
    edit own_lows = lows.chunk_up_to(part, part_blocks)
    find_extremes(edit own_highs, edit own_lows, part * part_blocks, covered, scale)
  })

  var irregular_highs = List<i32>()
  if cycle is some(known) {
    irregular_highs = highs
    irregular_highs.parallel_chunks(part_blocks, (first_block, edit part) => {
      mark_regular(edit part, first_block, covered, known)
    })
  }

  Level { block_size: block_minutes, blocks, highs, lows, irregular_highs }
}

simd fn mark_regular(edit highs: [i32], first_block: Size, covered: Coverage, cycle: Cycle) {
  words = block_minutes / 64
  for i, edit high in highs {
    if cycle.is_followed(covered, (first_block + i) * words, words) { high = regular }
  }
}

simd fn find_extremes(
  edit highs: [i32],
  edit lows: [i32],
  first_block: Size,
  covered: Coverage,
  scale: Scale,
) {
  require lows.size == highs.size

  var lane_highs = [i16(0); group_lanes], lane_lows = [i16(0); group_lanes]
  for group in 0..highs.size / group_blocks {
    first_lane = (first_block + group * group_blocks) * block_lanes
    bytes = covered.bits[2 * first_lane..2 * (first_lane + group_lanes)]
    counts = covered.low_counts[first_lane..first_lane + group_lanes]

    // Each lane follows the surplus through its minutes, from 0 at the start of its block.
    var bits = [u16(0); group_lanes], now = [i16(0); group_lanes]
    for k in 0..group_lanes { bits[k] = bytes.load_le16(2 * k) }
    for k in 0..group_lanes {
      count = i16.wrap(counts[k] -% counts[k / block_lanes * block_lanes])
      now[k] = count *% ticks_per_minute -% i16(k % block_lanes * lane_minutes) *% scale.average
    }

    var high = now, low = now
    for minute in 0..lane_minutes - 1 {
      for k in 0..group_lanes {
        now[k] +%= (if (bits[k] >> minute) & 1 != 0 { i16(ticks_per_minute) } else { 0 })
          -% scale.average
        high[k] = max(high[k], now[k])
        low[k] = min(low[k], now[k])
      }
    }

    (lane_highs, lane_lows) = (high, low)
    for i in 0..group_blocks {
      var highest = i16(0), lowest = i16(0)
      for k in 0..block_lanes { highest = max(highest, lane_highs[i * block_lanes + k]) }
      for k in 0..block_lanes { lowest = min(lowest, lane_lows[i * block_lanes + k]) }
      block = group * group_blocks + i
      at_start = scale.ticks_at(covered, (first_block + block) * block_minutes)
      highs[block] = i32((at_start + highest) >> scale.shift)
      lows[block] = i32((at_start + lowest) >> scale.shift)
    }
  }
}

fn Level.coarser(self, covered: Coverage, scale: Scale) -> Level {
  block_size = fan_out * @block_size
  blocks = @blocks.ceil_div(fan_out)
  var highs = List.filled(blocks + row_blocks + 1, i32.min_value())
  var lows = List.filled(blocks + row_blocks + 1, i32.max_value())
  for block in 0..blocks {
    for high in @highs.chunk(block, fan_out) { highs[block] = max(highs[block], high) }
    for low in @lows.chunk(block, fan_out) { lows[block] = min(lows[block], low) }
  }

  // Past the end of the log, the surplus only falls.
  for block in blocks..highs.size {
    highs[block] = i32(scale.ticks_at(covered, block * block_size) >> scale.shift)
    lows[block] = i32(scale.ticks_at(covered, (block + 1) * block_size - 1) >> scale.shift)
  }

  var irregular_highs = List<i32>()
  if not @irregular_highs.is_empty() {
    irregular_highs = highs
    for block in 0..blocks {
      irregular_highs[block] = @irregular_highs.chunk(block, fan_out).max() else regular
    }
  }

  Level { block_size, blocks, highs, lows, irregular_highs }
}

// Keeps the contenders that may be the best somewhere in the row of lengths that begins `offset`
// blocks long, and says where. One whose windows all hang off the end of the log is dropped.
pub simd fn Level.narrow(self, edit contenders: List<Contender>, offset: Size) {
  contenders.truncate(contenders.partition_point(each => each.block + offset < @blocks))

  // A window from block b with a length in block k ends in block b + k or the next. Some window of
  // each such length rises by more than floors[k] - 1.
  var floors = [i32.min_value(); row_blocks]
  for contender in contenders {
    from = @lows[contender.block]
    ends = @lows[contender.block + offset..][..row_blocks + 1]
    for k in 0..row_blocks {
      floors[k] = max(floors[k], min(ends[k], ends[k + 1]) -% from)
    }
  }

  var kept: Size = 0
  for i in 0..contenders.size {
    block = contenders[i].block
    from = @lows[block] - 1  // Rounding may have lowered the rise by nearly 1.

    // A window between two regular blocks only ties with an earlier one.
    highs = if @irregular_highs.get(block) == regular { @irregular_highs[..] } else { @highs[..] }
    ends = highs[block + offset..][..row_blocks + 1]
    wins = masks.bitmask_x32(k => max(ends[k], ends[k + 1]) -% from >= floors[k])
    contenders[kept] = Contender { block, wins }
    kept += Int(wins != 0)
  }

  contenders.truncate(kept)
}
