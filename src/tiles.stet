// Finds the exact best of some starts, at every length in one row of the finest blocks.
//
// The row is cut into tiles, and a tile into lanes of 16 lengths, which fill a vector. The starts
// are first compared only at the edges of the lanes. The few that could then still lead somewhere
// inside a lane are followed through it a minute at a time.
import masks
import ./coverage { Coverage, lane_minutes }
import ./minutes { Minutes }
import ./surplus { Bar, Contender, Level, block_minutes, row_blocks }

const lanes = 32
const tile_lengths = lanes * lane_minutes
const tile_words = tile_lengths / 64
const tile_blocks = tile_lengths / block_minutes
const row_tiles = row_blocks / tile_blocks

// Starts are compared in batches, each of which ends once it has this many.
const batch_starts = 2048

// No count from a contender in a row is further than this from another (see `units_per_block`).
const greatest_lead = 90 * block_minutes

// A count for each lane, less the row's `base`, from which it's within twice the greatest lead.
type Lanes = [i16; lanes]

// The best counts so far: at each lane's edges, and at 1 to 15 minutes into it.
data Tile { edges: [i16; lanes + 1], inside: [Lanes; lane_minutes - 1] }

// One start's counts at the lanes' edges.
type Sample = [i16; lanes + 1]

// The start's window of the row's `shortest` length ends in `lane` of the log, after the minutes in
// `early`. A window's count in Lanes is the low count before its end, less `zero`.
data Start { lane: u32, early: u16, zero: u16 }

// `wins` are as for a Contender, and are padded to a whole number of vectors before they're used.
data Batch { starts: List<Start> = [], wins: List<u32> = [] }

// The starts that are being compared in one tile, their samples, and which of them may lead.
data Scratch { chosen: List<Start> = [], samples: List<Sample> = [], leaders: List<u16> = [] }

// Room to work in, which is reused for each row.
pub type Tiles { tiles: List<Tile> = [], batch: Batch = Batch {}, scratch: Scratch = Scratch {} }

const blank = Tile { edges: [0; lanes + 1], inside: [[0; lanes]; lane_minutes - 1] }

pub fn Tiles.new() -> Tiles { Tiles {} }

// Sets a bit, in words that are zero so far, for each length above `shortest` at which the most
// rises. Each of those lengths needs a best window that starts in a contender, unless the log's
// last `shortest` minutes do as well.
pub simd fn Tiles.fill(
  edit self,
  edit words: [u64],
  covered: Coverage,
  shortest: Minutes,
  level: Level,
  bar: Bar,
  contenders: [Contender],
) {
  require shortest < covered.minutes, words.size <= row_tiles * tile_words

  // If the log's last minutes are too far ahead for any contender to pass, the most never rises.
  minute = Int(contenders.first()?.block else return) * block_minutes
  from_first = covered.in_window(minute, shortest)
  at_end = covered.in_window(covered.minutes - shortest, shortest)
  if at_end - from_first > greatest_lead { return }

  // No best count in the row is below this.
  base = max(from_first, at_end)
  used = words.size.ceil_div(tile_words)
  @tiles.clear()
  @tiles.grow_to(used, blank)
  for i, contender in contenders {
    for k in 0..block_minutes / 64 {
      word = Int(contender.block) * (block_minutes / 64) + k
      bits = covered.word(word)
      before_word = covered.low_counts[word * (64 / lane_minutes)]
      var rest = coverage.starts(bits, if word > 0 { covered.word(word - 1) } else { 0 })
      while rest != 0 {
        start = 64 * word + rest.trailing_zeros()
        before = before_word +% u16((bits & ~rest & (rest - 1)).count_ones())
        end = start + shortest
        @batch.starts.push(Start {
          lane: u32(end / lane_minutes),
          early: (u16(1) << (end % lane_minutes)) - 1,
          zero: before +% u16.wrap(base),
        })

        @batch.wins.push(contender.wins & level.wins_from(bar, start, before))
        rest &= rest - 1
      }
    }

    if @batch.starts.size >= batch_starts or i == contenders.size - 1 {
      @batch.wins.grow_to(@batch.wins.size.round_up(64), 0)
      for number, edit tile in @tiles { tile.compare(covered, number, @batch, edit @scratch) }
      @batch.starts.clear()
      @batch.wins.clear()
    }
  }

  for number in 0..used {
    edit own_words = words.chunk_up_to(number, tile_words)
    rises = @tiles[number].rises()
    for i, edit word in own_words { word = rises.load_le64(8 * i) }
  }
}

simd fn Tile.compare(
  edit self,
  covered: Coverage,
  number: Int,
  batch: Batch,
  edit scratch: Scratch,
) {
  require 0 <= number < row_tiles

  scratch.chosen.grow_to(batch.starts.size, Start { lane: 0, early: 0, zero: 0 })
  edit chosen = scratch.chosen[..]
  own_blocks = ((u32(1) << tile_blocks) - 1) <<% (number * tile_blocks)
  var count: Size = 0
  for first in 0..batch.wins.size by 64 {
    wins = batch.wins[first..first + 64]
    var rest = masks.bitmask_x64(k => wins[k] & own_blocks != 0)
    while rest != 0 {
      chosen[count] = batch.starts[first + rest.trailing_zeros()]
      count += 1
      rest &= rest - 1
    }
  }

  scratch.samples.grow_to(count, [0; lanes + 1])
  edit samples = scratch.samples[..count]
  var firsts = [i16(0); lanes], last = @edges[lanes]
  for k in 0..lanes { firsts[k] = @edges[k] }
  low_counts = covered.low_counts[number * lanes..]
  bits = covered.bits[2 * number * lanes..][..2 * low_counts.size]
  for i, start in chosen[..count] {
    lane = Int(start.lane)
    bytes = bits[2 * lane..2 * (lane + lanes + 1)]
    counts = low_counts[lane..lane + lanes + 1]

    var edges = [i16(0); lanes], own = [u16(0); lanes]
    for k in 0..lanes { own[k] = bytes.load_le16(2 * k) }
    for k in 0..lanes {
      edges[k] = i16.wrap(counts[k] +% u16((own[k] & start.early).count_ones()) -% start.zero)
    }

    edit sample = samples[i]
    for k in 0..lanes { sample[k] = edges[k] }
    for k in 0..lanes { firsts[k] = max(firsts[k], edges[k]) }
    in_last = u16((bytes.load_le16(2 * lanes) & start.early).count_ones())
    sample[lanes] = i16.wrap(counts[lanes] +% in_last -% start.zero)
    last = max(last, sample[lanes])
  }

  for k in 0..lanes { @edges[k] = firsts[k] }
  @edges[lanes] = last

  // The most never falls as the window lengthens, and rises by at most one a minute. So to lead
  // inside a lane, a start has to end above its first edge, and begin within reach of its second.
  scratch.leaders.grow_to(count, 0)
  edit leaders = scratch.leaders[..count]
  var reach = [i16(0); lanes], kept: Size = 0
  for k in 0..lanes { reach[k] = @edges[k + 1] -% lane_minutes }
  for i in 0..count {
    edges = samples[i]
    leads = masks.bitmask_x32(k => (edges[k + 1] > firsts[k]) & (edges[k] > reach[k]))
    leaders[kept] = u16(i)
    kept += Int(leads != 0)
  }

  var inside = [[i16(0); lanes]; lane_minutes - 1]
  for minute in 0..lane_minutes - 1 {
    for k in 0..lanes { inside[minute][k] = @inside[minute][k] }
  }

  for i in leaders[..kept] {
    lane = Int(chosen[i].lane)
    skipped = chosen[i].early.count_ones() % lane_minutes
    bytes = bits[2 * lane..2 * (lane + lanes + 1)]
    var now = [i16(0); lanes], own = [u16(0); lanes], next = [u16(0); lanes]
    for k in 0..lanes { now[k] = samples[i][k] }
    for k in 0..lanes { own[k] = bytes.load_le16(2 * k) }
    for k in 0..lanes { next[k] = bytes.load_le16(2 * k + 2) }
    for k in 0..lanes {
      own[k] = (own[k] >> skipped) | (next[k] <<% 1 <<% (15 - skipped))
    }

    for minute in 0..lane_minutes - 1 {
      for k in 0..lanes {
        now[k] = if own[k] & (u16(1) << minute) != 0 { now[k] +% 1 } else { now[k] }
        inside[minute][k] = max(inside[minute][k], now[k])
      }
    }
  }

  for minute in 0..lane_minutes - 1 {
    for k in 0..lanes { @inside[minute][k] = inside[minute][k] }
  }
}

// Returns a bit for each of the tile's lengths.
inline fn Tile.rises(self) -> [u8; 2 * lanes] {
  var most = [i16(0); lanes], seconds = [i16(0); lanes], found = [u16(0); lanes]
  for k in 0..lanes { most[k] = @edges[k] }
  for k in 0..lanes { seconds[k] = @edges[k + 1] }
  for minute in 0..lane_minutes - 1 {
    for k in 0..lanes {
      next = max(max(most[k], @inside[minute][k]), seconds[k] -% i16(lane_minutes - 1 - minute))
      found[k] |= if next != most[k] { u16(1) << minute } else { 0 }
      most[k] = next
    }
  }

  for k in 0..lanes {
    found[k] |= if seconds[k] != most[k] { u16(1) << (lane_minutes - 1) } else { 0 }
  }

  var bytes = [u8(0); 2 * lanes]
  for k in 0..lanes { bytes.store_le16(2 * k, found[k]) }
  bytes
}
