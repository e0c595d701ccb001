// Finds, for every window length, the most minutes of a window that are in a given state.
//
// Only windows that begin where a run does need to be tried. Any other can slide forward to the
// next run, or back to the start of its own, without losing a minute. One that slides off the end
// of the log counts only the part that's inside, which a whole window there would include.
//
// Trying every start at every length would still be quadratic, but at most lengths nearly every
// start is far behind the best. So the search cuts the lengths into shorter and shorter rows, and
// at each level drops whole blocks of starts that can't win anywhere in the row (surplus.stet). The
// few that reach a row of the finest level are compared exactly (tiles.stet).
import ./coverage { Coverage }
import ./cycles { Cycle }
import ./minutes { Minutes }
import ./staircase
import ./surplus { Contender, Level, block_minutes, fan_out, row_blocks }
import ./tiles { Tiles }
import ./timeline { State, Timeline }

const row_words = row_blocks * block_minutes / 64

// The cores take this many of the finest rows at a time.
const parallel_rows = 16

data Search { covered: Coverage, levels: List<Level> }

// Returns a string of bits, in which bit i is set if a window of i + 1 minutes can hold more than
// one of i minutes can, for windows up to `longest`. The last word is padded with zeros.
pub fn rises(hood: Timeline, state: State, longest: Minutes) -> List<u64> {
  rises_in_parts(hood, state, longest, parallel_rows)
}

fn rises_in_parts(hood: Timeline, state: State, longest: Minutes, part_rows: Int) -> List<u64> {
  require longest <= hood.minutes

  covered = Coverage.new(hood, state)
  search = Search { levels: surplus.levels(covered, Cycle.guess(hood.spans, state)), covered }
  top = search.levels.size - 1
  var words = List.filled(longest.ceil_div(64), u64(0))
  words.parallel_chunks(part_rows * row_words, (first_word, edit part) => {
    var room = Tiles.new()
    all = List.filled_by(search.levels[top].blocks, block => Contender {
      block: u32(block),
      wins: 0,
    })

    search.fill(edit part, 64 * first_word, top, all, edit room)
  })

  staircase.clear_padding(edit words, longest)
  words
}

// Sets the bits for the lengths above `shortest`, which all lie in one row of this level.
fn Search.fill(
  self,
  edit words: [u64],
  shortest: Minutes,
  height: Size,
  take contenders: List<Contender>,
  edit room: Tiles,
) {
  level = @levels[height]
  level.narrow(edit contenders, shortest / level.block_size / row_blocks * row_blocks)
  if height == 0 { return room.fill(edit words, @covered, shortest, contenders) }

  // Each share of this row's blocks is a whole row of the level below.
  share_blocks = row_blocks / fan_out
  share_lengths = share_blocks * level.block_size
  var done: Size = 0
  while done < words.size {
    length = shortest + 64 * done
    share = length / share_lengths
    end = min(((share + 1) * share_lengths - shortest) / 64, words.size)
    in_share = ((u32(1) << share_blocks) - 1) << (share % fan_out * share_blocks)
    @fill(edit words[done..end], length, height - 1, split(contenders, in_share), edit room)
    done = end
  }
}

// Returns the finer blocks that make up the contenders which may win in some blocks of lengths.
fn split(contenders: [Contender], wanted: u32) -> List<Contender> {
  var finer = List.filled(fan_out * contenders.size, Contender { block: 0, wins: 0 })
  var size: Size = 0
  for contender in contenders {
    for k, edit part in finer[size..size + fan_out] {
      part.block = fan_out * contender.block + u32(k)
    }

    size += fan_out * Int(contender.wins & wanted != 0)
  }

  finer.truncate(size)
  finer
}
