// Finds the exact best of some starts, at every length in one row of the finest blocks.
//
// The row is cut into tiles, and a tile into lanes of 16 lengths, which fill a vector. The starts
// are first compared only at the edges of the lanes. The few that could then still lead somewhere
// inside a lane are followed through it a minute at a time.
import hint
import masks
import ./coverage { Coverage, lane_minutes }
import ./minutes { Minutes }
import ./surplus { Contender, block_minutes, row_blocks }

const lanes = 32
const tile_lengths = lanes * lane_minutes
const tile_words = tile_lengths / 64
const tile_blocks = tile_lengths / block_minutes
const row_tiles = row_blocks / tile_blocks

// Starts are compared in batches, each of which ends once it has this many.
const batch_starts = 128
const batch_room = batch_starts + block_minutes / 2

// A count for each lane, less the row's `base`. A contender is within a few blocks of the best at
// some length of the row, so these stay within about twice the row's size, far inside an i16.
type Lanes = [i16; lanes]

// The best counts so far: at each lane's edges, and at 1 to 15 minutes into it.
data Tile { edges: [i16; lanes + 1], inside: [Lanes; lane_minutes - 1] }

// One start's counts at each lane's edges, and the bits of the minutes between them.
data Sample { edges: [i16; lanes + 1], bits: [u16; lanes] }

// `end` is that of the start's window of the row's `shortest` length. A window's count in Lanes is
// the low count before its end, less `zero`.
data Start { end: Minutes, zero: u16, wins: u32 }

// Room to work in, which is reused for each row.
pub type Tiles { tiles: [Tile; row_tiles], samples: [Sample; batch_room], starts: List<Start> = [] }

const blank = Tile { edges: [0; lanes + 1], inside: [[0; lanes]; lane_minutes - 1] }

pub fn Tiles.new() -> Tiles {
  Tiles {
    tiles: [blank; row_tiles],
    samples: [Sample { edges: [0; lanes + 1], bits: [0; lanes] }; batch_room],
  }
}

// Sets a bit for each length above `shortest` at which the most rises. Each of those lengths needs
// a best window that starts in a contender, unless the log's last `shortest` minutes do as well.
pub simd fn Tiles.fill(
  edit self,
  edit words: [u64],
  covered: Coverage,
  shortest: Minutes,
  contenders: [Contender],
) {
  require shortest < covered.minutes, words.size <= row_tiles * tile_words

  // Some window of the shortest length covers this much, so no best count in the row is below it.
  var base = covered.before(covered.minutes) - covered.before(covered.minutes - shortest)
  if contenders.first() is some(first) {
    minute = Int(first.block) * block_minutes
    base = max(base, covered.before(minute + shortest) - covered.before(minute))
  }

  used = words.size.ceil_div(tile_words)
  @tiles[..used].fill(blank)
  for i, contender in contenders {
    for k in 0..block_minutes / 64 {
      word = Int(contender.block) * (block_minutes / 64) + k
      bits = covered.word(word)
      zero = covered.low_counts[word * (64 / lane_minutes)] +% u16.wrap(base)
      var rest = covered.starts_in(word)
      while rest != 0 {
        @starts.push(Start {
          end: 64 * word + rest.trailing_zeros() + shortest,
          zero: zero +% u16((bits & ~rest & (rest - 1)).count_ones()),
          wins: contender.wins,
        })

        rest &= rest - 1
      }
    }

    if @starts.size >= batch_starts or i == contenders.size - 1 {
      for number in 0..used {
        @tiles[number].compare(covered, number, @starts, edit @samples)
      }

      @starts.clear()
    }
  }

  for number in 0..used {
    edit own_words = words.chunk_up_to(number, tile_words)
    rises = @tiles[number].rises()
    for i, edit word in own_words { word = rises.load_le64(8 * i) }
  }
}

simd fn Tile.compare(
  edit self,
  covered: Coverage,
  number: Int,
  starts: [Start],
  edit samples: [Sample; batch_room],
) {
  require 0 <= number < row_tiles, starts.size <= batch_room

  hint.no_inline()
  own_blocks = ((u32(1) << tile_blocks) - 1) <<% (number * tile_blocks)
  var chosen = [u8(0); batch_room], count: Size = 0
  for i, start in starts {
    chosen[count] = u8(i)
    count += Int(start.wins & own_blocks != 0)
  }

  var firsts = [i16(0); lanes], last = @edges[lanes]
  for k in 0..lanes { firsts[k] = @edges[k] }
  for i in 0..count {
    start = starts[chosen[i]]
    lane = start.end / lane_minutes + number * lanes
    skipped = start.end % lane_minutes
    bytes = covered.bits[2 * lane..][..2 * (lanes + 1)]
    counts = covered.low_counts[lane..][..lanes + 1]
    early = (u16(1) << skipped) - 1

    var own = [u16(0); lanes], next = [u16(0); lanes], edges = [i16(0); lanes]
    for k in 0..lanes { own[k] = bytes.load_le16(2 * k) }
    for k in 0..lanes { next[k] = bytes.load_le16(2 * k + 2) }
    for k in 0..lanes {
      edges[k] = i16.wrap(counts[k] +% u16((own[k] & early).count_ones()) -% start.zero)
    }

    edit sample = samples[i]
    for k in 0..lanes { sample.edges[k] = edges[k] }
    for k in 0..lanes {
      sample.bits[k] = (own[k] >> skipped) | (next[k] <<% 1 <<% (15 - skipped))
    }

    for k in 0..lanes { firsts[k] = max(firsts[k], edges[k]) }
    in_last = u16((bytes.load_le16(2 * lanes) & early).count_ones())
    sample.edges[lanes] = i16.wrap(counts[lanes] +% in_last -% start.zero)
    last = max(last, sample.edges[lanes])
  }

  for k in 0..lanes { @edges[k] = firsts[k] }
  @edges[lanes] = last

  // The most never falls as the window lengthens, and rises by at most one a minute. So to lead
  // inside a lane, a start has to end above its first edge, and begin within reach of its second.
  var reach = [i16(0); lanes], kept: Size = 0
  for k in 0..lanes { reach[k] = @edges[k + 1] -% lane_minutes }
  for i in 0..count {
    edges = samples[i].edges
    leads = masks.bitmask_x32(k => (edges[k + 1] > firsts[k]) & (edges[k] > reach[k]))
    chosen[kept] = u8(i)
    kept += Int(leads != 0)
  }

  var inside = @inside
  for i in chosen[..kept] {
    var now = [i16(0); lanes], bits = samples[i].bits
    for k in 0..lanes { now[k] = samples[i].edges[k] }
    for minute in 0..lane_minutes - 1 {
      for k in 0..lanes {
        now[k] +%= i16((bits[k] >> minute) & 1)
        inside[minute][k] = max(inside[minute][k], now[k])
      }
    }
  }

  @inside = inside
}

// Returns a bit for each of the tile's lengths.
inline fn Tile.rises(self) -> [u8; 2 * lanes] {
  var most = [i16(0); lanes], seconds = [i16(0); lanes], found = [u16(0); lanes]
  for k in 0..lanes { most[k] = @edges[k] }
  for k in 0..lanes { seconds[k] = @edges[k + 1] }
  for minute in 0..lane_minutes - 1 {
    for k in 0..lanes {
      next = max(max(most[k], @inside[minute][k]), seconds[k] -% i16(lane_minutes - 1 - minute))
      found[k] |= if next != most[k] { u16(1) << minute } else { 0 }
      most[k] = next
    }
  }

  for k in 0..lanes {
    found[k] |= if seconds[k] != most[k] { u16(1) << (lane_minutes - 1) } else { 0 }
  }

  var bytes = [u8(0); 2 * lanes]
  for k in 0..lanes { bytes.store_le16(2 * k, found[k]) }
  bytes
}
