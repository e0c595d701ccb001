// Finds, for every window length, the most minutes of a window that lie in a given set of runs.
//
// Only windows that begin where a run does need to be tried. Any other can slide forward to the
// next run, or back to the start of its own, without losing a minute. One that slides off the end
// of the log counts only the part that's inside, which a whole window there would include.
//
// Trying every start at every length would still be quadratic, but at most lengths nearly every
// start is far behind the best. So the search halves the range of lengths again and again, and at
// each level drops whole groups of neighboring starts that can't win anywhere in the range. The few
// that reach a range of one tile are compared at all of its lengths at once, one in each lane.
import ./coverage { Coverage, block_minutes }
import ./minutes { Minutes }
import ./timeline { Run }

const tile_lengths = block_minutes
const tile_words = tile_lengths / 64

// The lengths are shared among the cores in this many parts, since some take longer than others.
const parallel_parts = 64

data Start { minute: Minutes, covered_before: Minutes }

// The starts from first to last, inclusive.
data Group { first: Size, last: Size }

data Search { coverage: Coverage, starts: List<Start> }

// The lengths above `shortest`, up to `longest`. The most for `shortest` is known exactly, while
// the most for `longest` is at least `at_longest`. Between them, the most is at least `floor`.
data Range { shortest: Size, longest: Size, at_shortest: Int, at_longest: Int }

// The most never falls as the window lengthens, and rises by at most one a minute.
inline fn Range.floor(self, length: Size) -> Int {
  max(@at_shortest, @at_longest - (@longest - length))
}

// Returns a string of bits, in which bit i is set if a window of i + 1 minutes can hold more than
// one of i minutes can. The last word is padded with zeros.
pub fn rises(runs: [Run], minutes: Minutes) -> List<u64> {
  rises_in_parts(runs, minutes, parallel_parts)
}

fn rises_in_parts(runs: [Run], minutes: Minutes, parts: Int) -> List<u64> {
  tiles = minutes.ceil_div(tile_lengths)
  var words = List.filled(tiles * tile_words, u64(0))
  if not runs.is_empty() {
    search = Search.new(runs, minutes)
    words.parallel_chunks(tiles.ceil_div(parts) * tile_words, (first_word, edit part) => {
      search.fill_part(edit part, 64 * first_word)
    })
  }

  words.truncate(minutes.ceil_div(64))
  words
}

fn Search.new(runs: [Run], minutes: Minutes) -> Search {
  coverage = Coverage.new(runs, minutes)
  starts = runs.map(run => Start { minute: run.start, covered_before: coverage.before(run.start) })
  Search { coverage, starts }
}

inline fn Search.count(self, start: Start, length: Size) -> Int {
  @coverage.before(start.minute + length) - start.covered_before
}

fn Search.fill_part(self, edit words: [u64], shortest: Size) {
  longest = shortest + 64 * words.size
  var range = Range { shortest, longest, at_shortest: 0, at_longest: 0 }
  for start in @starts {
    range.at_shortest = max(range.at_shortest, @count(start, shortest))
    range.at_longest = max(range.at_longest, @count(start, longest))
  }

  _ = @fill(edit words, range, [Group { first: 0, last: @starts.size - 1 }])
}

// Sets the range's bits, which are zero so far, and returns the most for its longest length. At
// each length, the most has to be either the range's floor or the count of a start in the groups.
fn Search.fill(self, edit words: [u64], given: Range, groups: [Group]) -> Int {
  if words.size == tile_words { return @fill_tile(edit words, given, groups) }

  var range = given, contenders = List<Group>()
  for group in groups { @narrow(group, edit range, edit contenders) }

  half = words.size / tile_words / 2 * tile_words
  middle = range.shortest + 64 * half
  var lower = Range { ..range, longest: middle, at_longest: range.floor(middle) }
  for group in contenders {
    lower.at_longest = max(lower.at_longest, @count(@starts[group.first], middle))
  }

  at_middle = @fill(edit words[..half], lower, contenders)
  @fill(edit words[half..], Range { ..range, shortest: middle, at_shortest: at_middle }, contenders)
}

// Adds the parts of a group that might beat the range's floor. A group's bounds are only as tight
// as its starts are close, so it's split until it's small beside the range.
fn Search.narrow(self, group: Group, edit range: Range, edit contenders: List<Group>) {
  first = @starts[group.first]
  last = @starts[group.last]

  // Every window lies within the span from the first start to the last one's longest end.
  most_covered = @coverage.before(last.minute + range.longest) - first.covered_before
  if most_covered <= range.at_shortest { return }

  // And every window includes the span from the last start to the first one's shortest end.
  shared_end = first.minute + range.shortest
  fewest_uncovered = shared_end - last.minute - (@coverage.before(shared_end) - last.covered_before)
  if range.longest - fewest_uncovered <= range.at_longest { return }

  if last.minute - first.minute <= (range.longest - range.shortest) / 2 {
    range.at_longest = max(range.at_longest, @count(first, range.longest))
    contenders.push(group)
  } else {
    middle = (group.first + group.last) / 2
    @narrow(Group { first: group.first, last: middle }, edit range, edit contenders)
    @narrow(Group { first: middle + 1, last: group.last }, edit range, edit contenders)
  }
}

simd fn Search.fill_tile(self, edit words: [u64], range: Range, groups: [Group]) -> Int {
  // Lane k has how far the most has risen after k + 1 of the tile's lengths.
  var gains = [u8(0); tile_lengths]
  floor_gain = u8(range.floor(range.longest) - range.at_shortest)
  for k in 0..tile_lengths { gains[k] = excess(floor_gain, u8(tile_lengths - 1 - k)) }

  for group in groups {
    for start in @starts[group.first..group.last + 1] {
      end = start.minute + range.shortest
      if end >= @coverage.minutes { break }
      behind = range.at_shortest - @count(start, range.shortest)
      if behind >= tile_lengths { continue }

      handicap = u8(behind)
      counts = @coverage.low_bytes_from(end)
      for k in 0..tile_lengths {
        gains[k] = max(gains[k], excess(counts[k + 1] -% counts[0], handicap))
      }
    }
  }

  var steps = [u8(0); tile_lengths + 1]
  steps[1..].copy_from(gains)
  for i in 0..tile_words {
    var word = u64(0)
    for k in 0..64 {
      word |= if steps[64 * i + k + 1] != steps[64 * i + k] { u64(1) << k } else { 0 }
    }

    words[i] = word
  }

  range.at_shortest + Int(gains[tile_lengths - 1])
}

// This stays in byte lanes, where `saturating_sub` would be widened and take several times as long.
inline fn excess(count: u8, over: u8) -> u8 { max(count, over) -% over }
