// Why comparing the contenders' starts finds the exact best at each of a row's lengths.
part of tiles

const row_lengths = row_tiles * tile_lengths

// A row's lengths count from `shortest`, and its counts from `base`.
spec data Row { marks: List<Bool>, shortest: Size, base: Int }

spec fn Row.count(self, start: Int, at: Int) -> Int {
  count_in(@marks, start, @shortest + at) - @base
}

spec fn Row.best(self, at: Int) -> Int { most_in(@marks, @shortest + at) - @base }

// Whether a block's counts stay within 16 bits through the row.
spec fn Row.has_room_for(self, block: Int) -> Bool {
  @count(block * block_minutes, 0).abs() <= 2 * greatest_lead
}

spec fn Row.has_start(self, start: Start) -> Bool {
  opaque

  end = start.minute + @shortest
  start.minute >= 0
    and start.lane == end / lane_minutes
    and start.early == (u16(1) << (end % lane_minutes)) - 1
    and start.zero == (count_before(@marks, start.minute) + @base).floor_mod(65_536)
    and @count(start.minute, 0).abs() <= 2 * greatest_lead + block_minutes
}

spec fn Row.has_starts(self, starts: [Start]) -> Bool {
  every start in starts { @has_start(start) }
}

spec fn Row.has_batch(self, batch: Batch) -> Bool {
  batch.wins.size == batch.starts.size and @has_starts(batch.starts)
}

// A tile never has more than the best.
spec fn Row.is_sound(self, tile: Tile, number: Int) -> Bool {
  opaque

  first = number * tile_lengths
  (every k in 0..lanes + 1 { 0 <= tile.edges[k] <= @best(first + k * lane_minutes) })
    and every minute in 0..lane_minutes - 1 {
      every k in 0..lanes {
        0 <= tile.inside[minute][k] <= @best(first + k * lane_minutes + minute + 1)
      }
    }
}

spec fn Row.are_sound(self, tiles: [Tile]) -> Bool {
  every number in 0..tiles.size { @is_sound(tiles[number], number) }
}

// Whether a tile has the best for one of its lengths, or the best at a lane's edge gives it.
spec fn Row.knows(self, tile: Tile, number: Int, at: Int) -> Bool {
  opaque

  if not (0 <= at <= tile_lengths) { return false }
  (k, minutes, length) = (at / lane_minutes, at % lane_minutes, number * tile_lengths + at)
  if minutes == 0 { return tile.edges[k] == @best(length) }
  tile.inside[minutes - 1][k] == @best(length)
    or @best(length) == @best(length - minutes)
    or @best(length) == @best(length - minutes + lane_minutes) - (lane_minutes - minutes)
}

spec fn Row.is_complete(self, tile: Tile, number: Int) -> Bool {
  every at in 0..tile_lengths + 1 { @knows(tile, number, at) }
}

// Whether a tile knows the best wherever this start has it.
spec fn Row.has_tried(self, tile: Tile, number: Int, start: Int) -> Bool {
  opaque

  every at in 0..tile_lengths + 1 {
    if @count(start, number * tile_lengths + at) == @best(number * tile_lengths + at) {
      @knows(tile, number, at)
    }
  }
}

spec fn wins_in_tile(wins: u32, number: Int) -> Bool {
  0 <= number < row_tiles and wins & (((u32(1) << tile_blocks) - 1) <<% (number * tile_blocks)) != 0
}

spec fn Row.has_compared(self, before: Tile, after: Tile, number: Int, batch: Batch) -> Bool {
  opaque

  @is_sound(after, number)
    and (every at in 0..tile_lengths + 1 {
      if @knows(before, number, at) { @knows(after, number, at) }
    })
    and every i in 0..min(batch.starts.size, batch.wins.size) {
      if wins_in_tile(batch.wins[i], number) { @has_tried(after, number, batch.starts[i].minute) }
    }
}

// Whether a start may be the leader in block `k` of the row.
spec fn Row.is_due(self, start: Int, k: Int) -> Bool {
  starts_run(@marks, start) and is_ever_best(@marks, start, @shortest + k * block_minutes)
}

spec fn Batch.has_win(self, start: Int, k: Int) -> Bool {
  opaque

  any i in 0..min(@starts.size, @wins.size) { @starts[i].minute == start and has_bit(@wins[i], k) }
}

// Whether a batch has kept what it had, and gained a contender's starts up to `end`.
spec fn Row.has_added(self, before: Batch, after: Batch, contender: Contender, end: Int) -> Bool {
  opaque

  before.starts.is_prefix_of(after.starts)
    and before.wins.is_prefix_of(after.wins)
    and every start in contender.block * block_minutes..end {
      every k in 0..row_blocks {
        if @is_due(start, k) and has_bit(contender.wins, k) { after.has_win(start, k) }
      }
    }
}

// Whether each of these contenders' starts that may lead has been tried, or is waiting in the
// batch.
spec fn Row.has_met(self, contenders: [Contender], tiles: [Tile], batch: Batch) -> Bool {
  opaque

  every start in 0..@marks.size {
    every k in 0..tiles.size * tile_blocks {
      if @is_due(start, k) and surplus.lists_win(contenders, start / block_minutes, k) {
        batch.has_win(start, k) or @has_tried(tiles[k / tile_blocks], k / tile_blocks, start)
      }
    }
  }
}

spec fn are_starts_from(rest: u64, marks: [Bool], first: Int, done: Int) -> Bool {
  every k in 0..64 {
    has_bit(rest, k) == (k >= done and starts_run(marks, first + k))
  }
}

// Whether these are the batch's starts before `end` that have a win in the tile.
spec fn Batch.has_chosen(self, chosen: [Start], number: Int, end: Int) -> Bool {
  (every start in chosen { @starts.has(start) })
    and every i in 0..min(end, min(@starts.size, @wins.size)) {
      if wins_in_tile(@wins[i], number) { chosen.has(@starts[i]) }
    }
}

spec fn Row.are_samples(self, samples: [Sample], chosen: [Start], number: Int) -> Bool {
  samples.size == chosen.size and every i in 0..samples.size {
    every k in 0..lanes + 1 {
      samples[i][k] == @count(chosen[i].minute, number * tile_lengths + k * lane_minutes)
    }
  }
}

// Whether `after` is the highest of `before` and the samples' counts at edge `k`.
spec fn is_raised(before: i16, after: i16, samples: [Sample], k: Int) -> Bool {
  0 <= k <= lanes
    and before <= after
    and (every sample in samples { sample[k] <= after })
    and (after == before or any sample in samples { sample[k] == after })
}

spec fn are_raised(before: Sample, after: Sample, samples: [Sample]) -> Bool {
  every k in 0..lanes + 1 { is_raised(before[k], after[k], samples, k) }
}

spec fn may_lead(sample: Sample, best: Sample, k: Int) -> Bool {
  0 <= k < lanes and sample[k + 1] > best[k] and sample[k] > best[k + 1] -% lane_minutes
}

spec fn lists_leaders(leaders: [u16], samples: [Sample], best: Sample, end: Int) -> Bool {
  every i in 0..min(end, samples.size) {
    every k in 0..lanes {
      if may_lead(samples[i], best, k) {
        any own in leaders { own == i }
      }
    }
  }
}

// Whether `after` has risen from `before` to each leader's count at a length, and not past the
// best.
spec fn Row.is_followed(
  self,
  before: i16,
  after: i16,
  leaders: [u16],
  chosen: [Start],
  at: Int,
) -> Bool {
  before <= after <= max(before, @best(at))
    and every i in leaders { i < chosen.size and @count(chosen[i].minute, at) <= after }
}

// Whether a lane that begins at `at` has the rises of its first minutes, and the best after them.
spec fn Row.has_found(self, found: u16, most: i16, at: Int, minutes: Int) -> Bool {
  opaque

  most == @best(at + minutes) and every k in 0..lane_minutes {
    has_bit(found, k)
      == (k < minutes and sliding.is_marked(sliding.rises_of(@marks), @shortest + at + k))
  }
}

proof fn end_is_out_of_reach(words: [u64], marks: [Bool], contenders: [Contender], shortest: Int) {
  require shortest >= 0,
    contenders.size > 0,
    64 * words.size <= row_lengths,
    every word in words { word == 0 }
  require surplus.are_close(contenders, marks, block_minutes, shortest)
  require surplus.has_winners(contenders, marks, block_minutes, shortest)

  spec at_end = count_in(marks, marks.size - shortest, shortest)

  require at_end - count_in(marks, contenders[0].block * block_minutes, shortest) > greatest_lead

  claim surplus.are_rises(words, marks, shortest)

  prove every length in shortest..shortest + 64 * words.size + 1 {
    most_in(marks, length) == at_end
  } by {
    spec start = leader(marks, length)
    sliding.late_leader(marks, shortest, length)
    if start + shortest < marks.size {
      surplus.leader_is_listed(
        contenders,
        marks,
        block_minutes,
        shortest,
        min((length - shortest) / block_minutes, row_blocks - 1),
        length,
      )
      sliding.count_slides(marks, start / block_minutes * block_minutes, start, shortest)
      count_grows(marks, start + shortest, start + length)
    }
  }
}

proof fn row_begins(row: Row, contenders: [Contender], tiles: [Tile]) {
  require contenders.size > 0, surplus.are_close(contenders, row.marks, block_minutes, row.shortest)

  spec first = contenders[0].block * block_minutes
  spec at_end = count_in(row.marks, row.marks.size - row.shortest, row.shortest)

  require row.base == max(count_in(row.marks, first, row.shortest), at_end),
    row.count(first, 0) >= -greatest_lead
  require every tile in tiles { tile == blank }

  claim every contender in contenders { row.has_room_for(contender.block) }
  claim row.are_sound(tiles)
  claim row.has_met(contenders[..0], tiles, Batch {})

  sliding.at_most(row.marks, first, row.shortest)
  prove every at in 0..tiles.size * tile_lengths + 1 { row.best(at) >= 0 } by {
    most_grows(row.marks, row.shortest, row.shortest + at)
  }
}

proof fn next_start(rest: u64, bits: u64, marks: [Bool], first: Int, done: Int) {
  require rest != 0, are_starts_from(rest, marks, first, done), holds_marks(bits, 64, marks, first)

  spec at = rest.trailing_zeros()
  claim done <= at < 64 and are_starts_from(rest & (rest - 1), marks, first, at + 1)
  claim every minute in first + max(done, 0)..first + at { not starts_run(marks, minute) }

  claim (bits & ~rest & (rest - 1)).count_ones() == count_in(marks, first, at)

  coverage.lowest_of_64(rest)
  prove bits & ~rest & (rest - 1) == bits & ((u64(1) << at) - 1) by bits
  coverage.ones_in_word(bits, 64, at, marks, first)
}

proof fn start_is_right(row: Row, start: Start, block: Int, before: u16) {
  spec end = start.minute + row.shortest

  require start.minute >= 0, start.minute / block_minutes == block, row.has_room_for(block)
  require start.lane == end / lane_minutes, start.early == (u16(1) << (end % lane_minutes)) - 1
  require before == count_before(row.marks, start.minute) % 65_536,
    start.zero == (before + row.base).floor_mod(65_536)

  claim row.has_start(start)

  sliding.count_slides(row.marks, block * block_minutes, start.minute, row.shortest)
}

proof fn one_more_start(
  row: Row,
  first: Batch,
  before: Batch,
  after: Batch,
  contender: Contender,
  done: Int,
  own: Start,
  wins: u32,
) {
  require row.has_added(first, before, contender, done), before.starts.size == before.wins.size
  require after.starts == before.starts + [own], after.wins == before.wins + [contender.wins & wins]
  require every minute in done..own.minute { not starts_run(row.marks, minute) }
  require every k in 0..row_blocks {
    if row.is_due(own.minute, k) { has_bit(wins, k) }
  }

  claim row.has_added(first, after, contender, own.minute + 1)
}

proof fn one_more_contender(
  row: Row,
  contenders: [Contender],
  i: Int,
  tiles: [Tile],
  before: Batch,
  after: Batch,
) {
  require 0 <= i < contenders.size,
    tiles.size <= row_tiles,
    row.has_met(contenders[..i], tiles, before)

  spec end = (contenders[i].block + 1) * block_minutes

  require row.has_added(before, after, contenders[i], end)

  claim row.has_met(contenders[..i + 1], tiles, after)
}

proof fn batch_is_done(
  row: Row,
  contenders: [Contender],
  before: [Tile],
  after: [Tile],
  batch: Batch,
  padded: Batch,
  empty: Batch,
) {
  require after.size == before.size,
    before.size <= row_tiles,
    row.has_met(contenders, before, batch)
  require padded.starts == batch.starts, batch.wins.is_prefix_of(padded.wins)
  require every number in 0..after.size {
    row.has_compared(before[number], after[number], number, padded)
  }

  claim row.has_met(contenders, after, empty)
  claim row.are_sound(after)
}

proof fn tile_is_done(row: Row, contenders: [Contender], tiles: [Tile], batch: Batch, number: Int) {
  require 0 <= number < tiles.size <= row_tiles, row.is_sound(tiles[number], number)
  require row.has_met(contenders, tiles, batch), batch.starts.is_empty()
  require surplus.has_winners(contenders, row.marks, block_minutes, row.shortest)
  require count_in(row.marks, row.marks.size - row.shortest, row.shortest) <= row.base
  claim row.is_complete(tiles[number], number)

  prove every at in 0..tile_lengths + 1 { row.knows(tiles[number], number, at) } by {
    spec length = row.shortest + number * tile_lengths + at
    spec start = leader(row.marks, length)
    spec k = number * tile_blocks + min(at / block_minutes, tile_blocks - 1)
    if start + row.shortest < row.marks.size {
      surplus.leader_is_listed(contenders, row.marks, block_minutes, row.shortest, k, length)
      sliding.leader_is_best(row.marks, length)
      prove row.has_tried(tiles[k / tile_blocks], k / tile_blocks, start)
    } else {
      sliding.late_leader(row.marks, row.shortest, length)
    }
  }
}

proof fn count_fits(row: Row, start: Start, at: Int) {
  require row.has_start(start), 0 <= at <= row_lengths
  claim row.count(start.minute, at).abs() < 32_768 and row.count(start.minute, at) <= row.best(at)

  sliding.at_most(row.marks, start.minute, row.shortest + at)
}

proof fn edge_is_right(row: Row, start: Start, first: Int, k: Int, count: u16, bits: u16) {
  spec lane = first + (start.lane + k) * lane_minutes

  require row.has_start(start), 0 <= first + k * lane_minutes <= row_lengths
  require count == count_before(row.marks, lane) % 65_536, holds_marks(bits, 16, row.marks, lane)

  claim i16.wrap(count +% u16((bits & start.early).count_ones()) -% start.zero)
    == row.count(start.minute, first + k * lane_minutes)

  count_fits(row, start, first + k * lane_minutes)
  coverage.ones_in_lane(bits, (start.minute + row.shortest) % lane_minutes, row.marks, lane)
}

proof fn lanes_are_shifted(row: Row, start: Start, at: Int, own: u16, next: u16) {
  spec lane = at + start.lane * lane_minutes
  spec skipped = start.early.count_ones() % lane_minutes
  spec joined = (own >> skipped) | (next <<% 1 <<% (15 - skipped))

  require row.has_start(start),
    holds_marks(own, 16, row.marks, lane),
    holds_marks(next, 16, row.marks, lane + lane_minutes)

  claim holds_marks(joined, 16, row.marks, start.minute + row.shortest + at)
}

proof fn one_more_minute(row: Row, start: Start, at: Int, minute: Int, bits: u16, now: i16) {
  spec end = start.minute + row.shortest + at

  require row.has_start(start), 0 <= at, 0 <= minute < lane_minutes, at + minute < row_lengths
  require holds_marks(bits, 16, row.marks, end), now == row.count(start.minute, at + minute)

  claim (if bits & (u16(1) << minute) != 0 { now +% 1 } else { now })
    == row.count(start.minute, at + minute + 1)

  count_fits(row, start, at + minute + 1)
}

spec fn Row.is_raised_by(
  self,
  before: Tile,
  after: Tile,
  number: Int,
  chosen: [Start],
  samples: [Sample],
  leaders: [u16],
) -> Bool {
  0 <= number < row_tiles
    and @is_sound(before, number)
    and @has_starts(chosen)
    and @are_samples(samples, chosen, number)
    and are_raised(before.edges, after.edges, samples)
    and lists_leaders(leaders, samples, after.edges, samples.size)
    and every minute in 0..lane_minutes - 1 {
      every k in 0..lanes {
        @is_followed(
          before.inside[minute][k],
          after.inside[minute][k],
          leaders,
          chosen,
          number * tile_lengths + k * lane_minutes + minute + 1,
        )
      }
    }
}

// A start that isn't followed inside a lane can only be best there if the lane's edges tell so.
proof fn chosen_is_tried(
  row: Row,
  before: Tile,
  after: Tile,
  number: Int,
  chosen: [Start],
  samples: [Sample],
  leaders: [u16],
  i: Int,
  at: Int,
) {
  require row.is_raised_by(before, after, number, chosen, samples, leaders),
    row.is_sound(after, number)
  require 0 <= i < chosen.size, 0 <= at <= tile_lengths

  spec (start, length) = (chosen[i].minute, number * tile_lengths + at)

  require row.count(start, length) == row.best(length)

  claim row.knows(after, number, at)

  spec (k, minutes) = (at / lane_minutes, at % lane_minutes)
  spec edge = row.shortest + length - minutes
  if minutes > 0 {
    if may_lead(samples[i], after.edges, k) {} else {
      prove samples[i][k + 1] == row.count(start, length - minutes + lane_minutes)
      count_grows(row.marks, start + edge, start + edge + minutes)
      most_grows(row.marks, edge, edge + minutes)
      most_grows(row.marks, edge + minutes, edge + lane_minutes)
    }
  }
}

proof fn tile_is_compared(
  row: Row,
  before: Tile,
  after: Tile,
  number: Int,
  batch: Batch,
  chosen: [Start],
  samples: [Sample],
  leaders: [u16],
) {
  require row.is_raised_by(before, after, number, chosen, samples, leaders),
    batch.has_chosen(chosen, number, batch.wins.size)
  claim row.has_compared(before, after, number, batch)

  prove every i in 0..chosen.size { row.has_tried(after, number, chosen[i].minute) } by {
    prove every at in 0..tile_lengths + 1 {
      if row.count(chosen[i].minute, number * tile_lengths + at)
          == row.best(number * tile_lengths + at) {
        row.knows(after, number, at)
      }
    } by {
      chosen_is_tried(row, before, after, number, chosen, samples, leaders, i, at)
    }
  }
}

proof fn lane_begins(row: Row, tile: Tile, number: Int, k: Int) {
  require row.is_complete(tile, number), 0 <= k <= lanes

  spec at = number * tile_lengths + k * lane_minutes
  claim tile.edges[k] == row.best(at) and row.has_found(0, tile.edges[k], at, 0)
}

proof fn best_inside_lane(
  row: Row,
  tile: Tile,
  number: Int,
  k: Int,
  minute: Int,
  found: u16,
  most: i16,
) {
  spec at = number * tile_lengths + k * lane_minutes

  require number >= 0,
    row.is_sound(tile, number),
    row.is_complete(tile, number),
    0 <= k < lanes,
    0 <= minute < lane_minutes - 1
  require row.has_found(found, most, at, minute)

  claim max(max(most, tile.inside[minute][k]), tile.edges[k + 1] -% i16(lane_minutes - 1 - minute))
    == row.best(at + minute + 1)

  spec edge = row.shortest + at
  most_grows(row.marks, edge, edge + minute)
  most_grows(row.marks, edge + minute, edge + minute + 1)
  most_grows(row.marks, edge + minute + 1, edge + lane_minutes)
}

proof fn one_more_rise(row: Row, found: u16, most: i16, next: i16, at: Int, minute: Int) {
  require at >= 0,
    0 <= minute < lane_minutes,
    row.has_found(found, most, at, minute),
    next == row.best(at + minute + 1)

  spec more = found | (if next != most { u16(1) << minute } else { 0 })
  claim row.has_found(more, next, at, minute + 1)

  sliding.rise_at(row.marks, row.shortest + at + minute)
}
