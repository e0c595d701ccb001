// Finds, for every window length, the most minutes of a window that are in a given state.
//
// Only windows that begin where a run does need to be tried. Any other can slide forward to the
// next run, or back to the start of its own, without losing a minute. One that slides off the end
// of the log counts only the part that's inside, which a whole window there would include.
//
// Trying every start at every length would still be quadratic, but at most lengths nearly every
// start is far behind the best. So the search cuts the lengths into shorter and shorter rows, and
// at each level drops whole blocks of starts that can't win anywhere in the row (surplus.stet). The
// few that reach a row of the finest level are compared exactly (tiles.stet).
part proofs/busiest

import ./coverage { Coverage }
import ./cycles { Cycle }
import ./minutes { Minutes }
import ./sliding { count_grows, count_in, inverted, leader, most_grows, most_in }
import ./staircase { is_string_of, ones_before }
import ./surplus {
  Contender, Level, are_levels_of, are_rises, block_minutes, fan_out, has_winners, row_blocks,
}
import ./tiles { Tiles }
import ./timeline { Timeline }

const row_words = row_blocks * block_minutes / 64

// The cores take this many of the finest rows at a time.
const parallel_rows = 16

data Search { covered: read Coverage, levels: List<Level> }

// Whether these words have just the lengths up to `longest`, and the ones before each length are
// the most that sliding a window of that length finds.
pub spec fn holds_most(words: [u64], marks: [Bool], longest: Int) -> Bool {
  is_string_of(words, longest)
    and every length in 0..longest + 1 { ones_before(words, length) == most_in(marks, length) }
}

// Returns a string of bits for the open minutes and one for the closed. Bit i is set if a window of
// i + 1 minutes can hold more of them than one of i minutes can, for windows up to `longest`. The
// last word is padded with zeros.
pub fn rises(
  hood: Timeline,
  longest: Minutes,
  part_rows: Int = parallel_rows,
) -> (List<u64>, List<u64>) {
  require longest <= hood.minutes, part_rows > 0
  claim holds_most(result.0, hood.marks(), longest)
    and holds_most(result.1, inverted(hood.marks()), longest)

  var covered = Coverage.new(hood)
  open = covered_rises(covered, Cycle.guess(hood.spans, :open), longest, part_rows)
  covered.invert()
  (open, covered_rises(covered, Cycle.guess(hood.spans, :closed), longest, part_rows))
}

fn covered_rises(covered: Coverage, cycle: Cycle?, longest: Minutes, part_rows: Int) -> List<u64> {
  proved require longest <= covered.minutes
  claim holds_most(result, covered.marks, longest)

  search = Search { covered, levels: surplus.levels(covered, cycle) }
  top = search.levels.size - 1
  var words = List.filled(longest.ceil_div(64), u64(0))
  words.parallel_chunks(part_rows * row_words, (first_word, edit part) => {
    var room = Tiles.new()
    search.fill(edit part, 64 * first_word, top, search.levels[top].all_starts(), edit room)
  })

  prove every length in 0..longest + 1 {
    ones_before(words, length) == most_in(covered.marks, length)
  } by {
    rises_add_up(words, covered.marks, length)
  }

  staircase.clear_padding(edit words, longest)
  words
}

// Sets the bits for the lengths above `shortest`, which all lie in one row of this level.
fn Search.fill(
  self,
  edit words: [u64],
  shortest: Minutes,
  height: Size,
  take contenders: List<Contender>,
  edit room: Tiles,
) {
  spec marks = @covered.marks
  proved require are_levels_of(@levels, marks) and height < @levels.size
  spec size = @levels[height].block_size
  spec row = shortest / size / row_blocks * row_blocks
  proved require @levels[height].can_narrow(contenders, row)
  proved require shortest % (64 * row_words) == 0
    and shortest + 64 * words.size <= (row + row_blocks) * size
  spec is_blank = every word in old words { word == 0 }
  claim if is_blank { are_rises(words, marks, shortest) }

  level = @levels[height]
  offset = shortest / level.block_size / row_blocks * row_blocks
  found = level.narrow(edit contenders, offset)
  proof if is_blank and found is none {
    surplus.row_without_winners(words, marks, size, offset * size, shortest)
  }

  bar = found else return
  if is_lopsided_crowd(contenders, @covered, level.block_size) {
    spec all = contenders
    drop_hopeless(edit contenders, @covered, level.block_size, offset * level.block_size)
    proof surplus.fewer_are_narrowed(level, contenders, all, bar)
  }

  if height == 0 {
    return room.fill(edit words, @covered, shortest, level, bar, contenders)
  }

  // Each share of this row's blocks is a whole row of the level below.
  share_blocks = row_blocks / fan_out
  share_lengths = share_blocks * level.block_size
  var done: Size = 0
  while done < words.size {
    invariant if is_blank { are_rises(words[..done], marks, shortest) }
    invariant words[done..] == (old words)[done..]

    length = shortest + 64 * done
    share = length / share_lengths
    proof share_of_row(length, offset, @levels[height - 1].block_size, share)
    end = min(((share + 1) * share_lengths - shortest) / 64, words.size)
    in_share = ((u32(1) << share_blocks) - 1) << (share % fan_out * share_blocks)
    finer = @levels[height - 1].starts_within(contenders, in_share)
    proof surplus.share_is_a_row(
      level,
      @levels[height - 1],
      bar,
      contenders,
      finer,
      share % fan_out,
      in_share,
    )
    @fill(edit words[done..end], length, height - 1, finer, edit room)
    done = end
  }
}

// Guesses whether `drop_hopeless` is worth its time, from the minutes after the middle contender.
fn is_lopsided_crowd(contenders: [Contender], covered: Coverage, block_size: Size) -> Bool {
  if contenders.size <= row_blocks { return false }

  length = row_blocks * block_size
  count = covered.in_window(Int(contenders[contenders.size / 2].block) * block_size, length)
  min(count, length - count) < block_size
}

// The surplus is a poor guide in a part of the log that's far from its average. If that part is
// nearly all in one state, plain counts do better: as a window lengthens through the row, neither
// its covered nor its uncovered minutes can fall.
simd fn drop_hopeless(
  edit contenders: List<Contender>,
  covered: Coverage,
  block_size: Size,
  shortest: Size,
) {
  proved require block_size > 0 and has_winners(contenders, covered.marks, block_size, shortest)
  claim has_winners(contenders, covered.marks, block_size, shortest)
  claim every contender in contenders { (old contenders).has(contender) }

  longest = shortest + row_blocks * block_size
  var most_covered = 0, fewest_uncovered = longest
  for contender in contenders {
    // Both are from real windows, so neither is better than the best.
    invariant most_covered <= most_in(covered.marks, shortest)
      and fewest_uncovered >= longest - most_in(covered.marks, longest)

    first = Int(contender.block) * block_size
    proof sliding.at_most(covered.marks, first, shortest)
    most_covered = max(most_covered, covered.in_window(first, shortest))
    fewest_uncovered = min(fewest_uncovered, longest - covered.in_window(first, longest))
  }

  // A block's windows all lie within one span of the log, and all include another.
  shared = max(shortest - block_size, 0)
  spec all = contenders
  var kept: Size = 0
  for i in 0..contenders.size {
    invariant kept <= i and contenders.size == all.size and contenders[i..] == all[i..]
    invariant every done in 0..i {
      if has_hope(
        covered.marks,
        block_size,
        shortest,
        all[done].block,
        most_covered,
        fewest_uncovered,
      ) {
        contenders[..kept].has(all[done])
      }
    }

    first = Int(contenders[i].block) * block_size
    if covered.in_window(first, block_size + longest) >= most_covered
        and shared - covered.in_window(first + block_size, shared) <= fewest_uncovered {
      contenders[kept] = contenders[i]
      kept += 1
    }
  }

  contenders.truncate(kept)
  proof leaders_are_kept(
    all, contenders, covered.marks, block_size, shortest, most_covered, fewest_uncovered,
  )
}
