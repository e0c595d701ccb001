// Finds the exact best of some starts, at every length in one row of the finest blocks.
//
// The row is cut into tiles, and a tile into lanes of 16 lengths, which fill a vector. The starts
// are first compared only at the edges of the lanes. The few that could then still lead somewhere
// inside a lane are followed through it a minute at a time.
part proofs/tiles

import masks
import ./coverage { Coverage, holds_marks, lane_minutes }
import ./minutes { Minutes }
import ./sliding { count_before, count_grows, count_in, leader, most_grows, most_in, starts_run }
import ./surplus { Bar, Contender, Level, block_minutes, is_ever_best, row_blocks }

const lanes = 32
const tile_lengths = lanes * lane_minutes
const tile_words = tile_lengths / 64
const tile_blocks = tile_lengths / block_minutes
const row_tiles = row_blocks / tile_blocks

// Starts are compared in batches, each of which ends once it has this many.
const batch_starts = 2048

// No contender's count in a row is further than this above another's first: `widest_spread`, the
// row's own length, and a block for where its start is.
const greatest_lead = 90 * block_minutes

// A count for each lane, less the row's `base`, from which it's within twice the greatest lead.
type Lanes = [i16; lanes]

// The best counts so far: at each lane's edges, and at 1 to 15 minutes into it.
data Tile { edges: [i16; lanes + 1], inside: [Lanes; lane_minutes - 1] }

// One start's counts at the lanes' edges.
type Sample = [i16; lanes + 1]

// The start's window of the row's `shortest` length ends in `lane` of the log, after the minutes in
// `early`. A window's count in Lanes is the low count before its end, less `zero`.
data Start { lane: u32, early: u16, zero: u16, minute: ProofOnly<Int> = proof_only(0) }

// `wins` are as for a Contender, and are padded to a whole number of vectors before they're used.
data Batch { starts: List<Start> = [], wins: List<u32> = [] }

// The starts that are being compared in one tile, their samples, and which of them may lead.
data Scratch { chosen: List<Start> = [], samples: List<Sample> = [], leaders: List<u16> = [] }

// Room to work in, which is reused for each row.
pub type Tiles { tiles: List<Tile> = [], batch: Batch = Batch {}, scratch: Scratch = Scratch {} }
  claim @batch.starts.is_empty() and @batch.wins.is_empty()

const blank = Tile { edges: [0; lanes + 1], inside: [[0; lanes]; lane_minutes - 1] }

pub fn Tiles.new() -> Tiles { Tiles {} }

// Sets a bit, in words that are zero so far, for each length above `shortest` at which the most
// rises.
pub simd fn Tiles.fill(
  edit self,
  edit words: [u64],
  covered: Coverage,
  shortest: Minutes,
  level: Level,
  bar: Bar,
  contenders: [Contender],
) {
  require shortest < covered.minutes, words.size <= row_tiles * tile_words
  proved require level.marks == covered.marks and level.block_size == block_minutes
  proved require level.is_narrowed(contenders, bar) and shortest == bar.offset * block_minutes
  spec is_blank = every word in old words { word == 0 }
  claim if is_blank { surplus.are_rises(words, covered.marks, shortest) }

  proof if is_blank and contenders.is_empty() {
    surplus.row_without_winners(words, covered.marks, block_minutes, shortest, shortest)
  }

  // If the log's last minutes are too far ahead for any contender to pass, the most never rises.
  minute = Int(contenders.first()?.block else return) * block_minutes
  from_first = covered.in_window(minute, shortest)
  at_end = covered.in_window(covered.minutes - shortest, shortest)
  proof if is_blank and at_end - from_first > greatest_lead {
    end_is_out_of_reach(words, covered.marks, contenders, shortest)
  }

  if at_end - from_first > greatest_lead { return }

  // No best count in the row is below this.
  base = max(from_first, at_end)
  row: ProofOnly<Row> = proof_only(Row { marks: covered.marks, shortest, base })
  used = words.size.ceil_div(tile_words)
  @tiles.clear()
  @tiles.grow_to(used, blank)
  proof row_begins(row, contenders, @tiles)
  for i, contender in contenders {
    // Each start so far that may lead has been tried, or is waiting in the batch.
    invariant row.has_met(contenders[..i], @tiles, @batch)

    spec earlier = @batch
    @batch.add_starts(covered, contender, level, bar, shortest, base)
    proof one_more_contender(row, contenders, i, @tiles, earlier, @batch)

    if @batch.starts.size >= batch_starts or i == contenders.size - 1 {
      spec (batch, before) = (@batch, @tiles)
      @batch.wins.grow_to(@batch.wins.size.round_up(64), 0)
      for number, edit tile in @tiles { tile.compare(covered, number, @batch, edit @scratch, row) }

      spec padded = @batch
      @batch.starts.clear()
      @batch.wins.clear()
      proof batch_is_done(row, contenders[..i + 1], before, @tiles, batch, padded, @batch)
    }
  }

  for number in 0..used {
    edit own_words = words.chunk_up_to(number, tile_words)
    proof tile_is_done(row, contenders, @tiles, @batch, number)
    rises = @tiles[number].rises(row, number)
    for i, edit word in own_words { word = rises.load_le64(8 * i) }
    prove every i in 0..own_words.size {
      holds_marks(
        own_words[i],
        64,
        sliding.rises_of(covered.marks),
        shortest + number * tile_lengths + 64 * i,
      )
    } by {
      coverage.loaded_word(
        rises,
        8 * i,
        sliding.rises_of(covered.marks),
        shortest + number * tile_lengths,
      )
    }
  }
}

// Adds each start in a contender's block.
inline fn Batch.add_starts(
  edit self,
  covered: Coverage,
  contender: Contender,
  level: Level,
  bar: Bar,
  shortest: Minutes,
  base: Int,
) {
  spec row = Row { marks: covered.marks, shortest, base }
  spec first = contender.block * block_minutes
  proved require level.marks == covered.marks and level.block_size == block_minutes
  proved require level.admits(bar, contender.block) and shortest == bar.offset * block_minutes
  proved require row.has_batch(self) and row.has_room_for(contender.block)
  claim row.has_batch(self) and row.has_added(old self, self, contender, first + block_minutes)

  for k in 0..block_minutes / 64 {
    word = Int(contender.block) * (block_minutes / 64) + k
    bits = covered.word(word)
    before_word = covered.low_counts[word * (64 / lane_minutes)]
    earlier = if word > 0 { covered.word(word - 1) } else { 0 }
    var rest = coverage.starts(bits, earlier)
    spec var done = 0
    while rest != 0 {
      invariant 0 <= done <= 64 and are_starts_from(rest, covered.marks, 64 * word, done)
      invariant row.has_batch(self) and row.has_added(old self, self, contender, 64 * word + done)

      start = 64 * word + rest.trailing_zeros()
      before = before_word +% u16((bits & ~rest & (rest - 1)).count_ones())
      proof next_start(rest, bits, covered.marks, 64 * word, done)
      end = start + shortest
      spec batch = self
      own = Start {
        lane: u32(end / lane_minutes),
        early: (u16(1) << (end % lane_minutes)) - 1,
        zero: before +% u16.wrap(base),
        minute: proof_only(start),
      }

      proof start_is_right(row, own, contender.block, before)
      @starts.push(own)
      wins = level.wins_from(bar, start, before)
      @wins.push(contender.wins & wins)
      proof one_more_start(row, old self, batch, self, contender, 64 * word + done, own, wins)
      spec done = rest.trailing_zeros() + 1
      rest &= rest - 1
    }
  }
}

simd fn Tile.compare(
  edit self,
  covered: Coverage,
  number: Int,
  batch: Batch,
  edit scratch: Scratch,
  row: ProofOnly<Row>,
) {
  require 0 <= number < row_tiles
  proved require row.marks == covered.marks and row.is_sound(self, number)
  proved require row.has_starts(batch.starts) and batch.starts.size <= batch.wins.size
  claim row.has_compared(old self, self, number, batch)

  scratch.chosen.grow_to(batch.starts.size, Start { lane: 0, early: 0, zero: 0 })
  edit room = scratch.chosen[..]
  count = batch.choose(edit room, number)
  chosen = room[..count]

  scratch.samples.grow_to(count, [0; lanes + 1])
  edit samples = scratch.samples[..count]
  low_counts = covered.low_counts[number * lanes..]
  bits = covered.bits[2 * number * lanes..][..2 * low_counts.size]
  raise_edges(edit @edges, edit samples, chosen, bits, low_counts, row, number)

  scratch.leaders.grow_to(count, 0)
  edit leaders = scratch.leaders[..count]
  kept = find_leaders(edit leaders, samples, @edges)
  raise_inside(edit @inside, leaders[..kept], samples, chosen, bits, row, number)
  proof tile_is_compared(row, old self, self, number, batch, chosen, samples, leaders[..kept])
}

// Copies the starts that may win in a tile, and returns how many there are.
inline fn Batch.choose(self, edit chosen: [Start], number: Int) -> Size {
  require 0 <= number < row_tiles
  claim result <= chosen.size and @has_chosen(chosen[..result], number, @wins.size)

  own_blocks = ((u32(1) << tile_blocks) - 1) <<% (number * tile_blocks)
  var count: Size = 0
  for first in 0..@wins.size by 64 {
    wins = @wins[first..first + 64]
    var rest = masks.bitmask_x64(k => wins[k] & own_blocks != 0)
    spec var done = 0
    while rest != 0 {
      invariant 0 <= done <= 64
        and count <= chosen.size
        and @has_chosen(chosen[..count], number, first + done)
      invariant every k in 0..64 {
        has_bit(rest, k) == (k >= done and wins[k] & own_blocks != 0)
      }

      proof coverage.lowest_of_64(rest)
      chosen[count] = @starts[first + rest.trailing_zeros()]
      count += 1

      spec done = rest.trailing_zeros() + 1
      rest &= rest - 1
    }
  }

  count
}

// Samples each start at the lanes' edges, and keeps the best there.
inline fn raise_edges(
  edit best: Sample,
  edit samples: [Sample],
  chosen: [Start],
  bits: [u8],
  low_counts: [u16],
  row: ProofOnly<Row>,
  number: Int,
) {
  spec first = number * tile_lengths
  proved require 0 <= number < row_tiles and samples.size == chosen.size and row.has_starts(chosen)
  proved require coverage.are_bits_of(bits, row.marks, first)
    and coverage.are_low_counts_of(low_counts, row.marks, first)
  claim row.are_samples(samples, chosen, number) and are_raised(old best, best, samples)

  var firsts = [i16(0); lanes], last = best[lanes]
  for k in 0..lanes { firsts[k] = best[k] }
  for i, start in chosen {
    invariant every k in 0..lanes { is_raised(best[k], firsts[k], samples[..i], k) }
    invariant is_raised(best[lanes], last, samples[..i], lanes)

    lane = Int(start.lane)
    bytes = bits[2 * lane..2 * (lane + lanes + 1)]
    counts = low_counts[lane..lane + lanes + 1]

    var edges = [i16(0); lanes], own = [u16(0); lanes]
    for k in 0..lanes { own[k] = bytes.load_le16(2 * k) }
    for k in 0..lanes {
      edges[k] = i16.wrap(counts[k] +% u16((own[k] & start.early).count_ones()) -% start.zero)
    }

    edit sample = samples[i]
    for k in 0..lanes {
      invariant every each in 0..k { sample[each] == edges[each] }

      sample[k] = edges[k]
    }

    for k in 0..lanes { firsts[k] = max(firsts[k], edges[k]) }
    in_last = u16((bytes.load_le16(2 * lanes) & start.early).count_ones())
    sample[lanes] = i16.wrap(counts[lanes] +% in_last -% start.zero)
    last = max(last, sample[lanes])

    prove every k in 0..lanes + 1 {
      sample[k] == row.count(start.minute, first + k * lane_minutes)
    } by {
      coverage.loaded_lane(bytes, 2 * k, row.marks, first + lane * lane_minutes)
      edge_is_right(row, start, first, k, counts[k], bytes.load_le16(2 * k))
    }
  }

  for k in 0..lanes { best[k] = firsts[k] }
  best[lanes] = last
}

// Lists the samples that may lead inside a lane, and returns how many there are.
//
// The most never falls as the window lengthens, and rises by at most one a minute. So to lead
// inside a lane, a start has to end above its first edge, and begin within reach of its second.
inline fn find_leaders(edit leaders: [u16], samples: [Sample], best: Sample) -> Size {
  claim result <= leaders.size and lists_leaders(leaders[..result], samples, best, samples.size)

  var firsts = [i16(0); lanes], reach = [i16(0); lanes], kept: Size = 0
  for k in 0..lanes { firsts[k] = best[k] }
  for k in 0..lanes { reach[k] = best[k + 1] -% lane_minutes }
  for i, edges in samples {
    leads = masks.bitmask_x32(k => (edges[k + 1] > firsts[k]) & (edges[k] > reach[k]))
    leaders[kept] = u16(i)
    kept += Int(leads != 0)
  }

  kept
}

// Follows the leaders through every lane, a minute at a time.
inline fn raise_inside(
  edit best: [Lanes; lane_minutes - 1],
  leaders: [u16],
  samples: [Sample],
  chosen: [Start],
  bits: [u8],
  row: ProofOnly<Row>,
  number: Int,
) {
  spec first = number * tile_lengths
  proved require 0 <= number < row_tiles
    and row.has_starts(chosen)
    and row.are_samples(samples, chosen, number)
  proved require coverage.are_bits_of(bits, row.marks, first)
  claim every minute in 0..lane_minutes - 1 {
    every k in 0..lanes {
      row.is_followed(
        (old best)[minute][k],
        best[minute][k],
        leaders,
        chosen,
        first + k * lane_minutes + minute + 1,
      )
    }
  }

  var inside = [[i16(0); lanes]; lane_minutes - 1]
  for minute in 0..lane_minutes - 1 {
    for k in 0..lanes { inside[minute][k] = best[minute][k] }
  }

  for done, i in leaders {
    invariant every minute in 0..lane_minutes - 1 {
      every k in 0..lanes {
        row.is_followed(
          best[minute][k],
          inside[minute][k],
          leaders[..done],
          chosen,
          first + k * lane_minutes + minute + 1,
        )
      }
    }

    lane = Int(chosen[i].lane)
    skipped = chosen[i].early.count_ones() % lane_minutes
    bytes = bits[2 * lane..2 * (lane + lanes + 1)]
    var now = [i16(0); lanes], own = [u16(0); lanes], next = [u16(0); lanes]
    for k in 0..lanes { now[k] = samples[i][k] }
    for k in 0..lanes { own[k] = bytes.load_le16(2 * k) }
    for k in 0..lanes { next[k] = bytes.load_le16(2 * k + 2) }
    for k in 0..lanes {
      own[k] = (own[k] >> skipped) | (next[k] <<% 1 <<% (15 - skipped))
    }

    spec (start, earlier) = (chosen[i].minute, inside)
    prove every k in 0..lanes {
      holds_marks(own[k], 16, row.marks, start + row.shortest + first + k * lane_minutes)
    } by {
      coverage.loaded_lane(bytes, 2 * k + 2, row.marks, first + lane * lane_minutes)
      lanes_are_shifted(row, chosen[i], first + k * lane_minutes, bytes.load_le16(2 * k), next[k])
    }

    for minute in 0..lane_minutes - 1 {
      invariant every k in 0..lanes {
        now[k] == row.count(start, first + k * lane_minutes + minute)
      }

      invariant every each in 0..lane_minutes - 1 {
        every k in 0..lanes {
          inside[each][k]
            == if each < minute {
              max(earlier[each][k], row.count(start, first + k * lane_minutes + each + 1))
            } else {
              earlier[each][k]
            }
        }
      }

      prove every k in 0..lanes {
        (if own[k] & (u16(1) << minute) != 0 { now[k] +% 1 } else { now[k] })
          == row.count(start, first + k * lane_minutes + minute + 1)
      } by {
        one_more_minute(row, chosen[i], first + k * lane_minutes, minute, own[k], now[k])
      }

      spec before = inside
      for k in 0..lanes {
        invariant every each in 0..lanes {
          inside[minute][each]
            == if each < k { max(before[minute][each], now[each]) } else { before[minute][each] }
        }

        now[k] = if own[k] & (u16(1) << minute) != 0 { now[k] +% 1 } else { now[k] }
        inside[minute][k] = max(inside[minute][k], now[k])
      }
    }
  }

  for minute in 0..lane_minutes - 1 {
    for k in 0..lanes { best[minute][k] = inside[minute][k] }
  }
}

// Returns a bit for each of the tile's lengths.
inline fn Tile.rises(self, row: ProofOnly<Row>, number: Int) -> [u8; 2 * lanes] {
  spec first = number * tile_lengths
  proved require number >= 0 and row.is_sound(self, number) and row.is_complete(self, number)
  claim coverage.are_bits_of(result, sliding.rises_of(row.marks), row.shortest + first)

  var most = [i16(0); lanes], seconds = [i16(0); lanes], found = [u16(0); lanes]
  for k in 0..lanes { most[k] = @edges[k] }
  for k in 0..lanes { seconds[k] = @edges[k + 1] }

  for minute in 0..lane_minutes - 1 {
    invariant every k in 0..lanes {
      row.has_found(found[k], most[k], first + k * lane_minutes, minute)
    }

    for k in 0..lanes {
      invariant every each in 0..lanes {
        row.has_found(
          found[each],
          most[each],
          first + each * lane_minutes,
          if each < k { minute + 1 } else { minute },
        )
      }

      next = max(max(most[k], @inside[minute][k]), seconds[k] -% i16(lane_minutes - 1 - minute))
      proof best_inside_lane(row, self, number, k, minute, found[k], most[k])
      proof one_more_rise(row, found[k], most[k], next, first + k * lane_minutes, minute)
      found[k] |= if next != most[k] { u16(1) << minute } else { 0 }
      most[k] = next
    }
  }

  for k in 0..lanes {
    invariant every each in 0..lanes {
      if each < k {
        row.has_found(found[each], seconds[each], first + each * lane_minutes, lane_minutes)
      } else {
        row.has_found(found[each], most[each], first + each * lane_minutes, lane_minutes - 1)
      }
    }

    proof lane_begins(row, self, number, k + 1)
    found[k] |= if seconds[k] != most[k] { u16(1) << (lane_minutes - 1) } else { 0 }
  }

  var bytes = [u8(0); 2 * lanes]
  for k in 0..lanes { bytes.store_le16(2 * k, found[k]) }

  bytes
}
