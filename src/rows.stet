// Writes the rows of the table of every length, such as "60,50,10".
//
// Each column rises by zero or one a row, so all but its last three digits seldom change. Those are
// kept as text, and the last three are looked up.
import masks
import ./index { Index }
import ./minutes { Minutes }

pub const heading = "minutes,most_open,fewest_open\n"

// This is the longest row, and storing any row may overwrite as much.
const row_room = 33

// The last digits of a number and the byte after them: for 0 to 999, and then for 000 to 999. Some
// more follow, so that a word's worth can be sliced from any of them.
fn endings(separator: Str) -> List<u32> {
  List.filled_by(2064, i => {
    digits = if i < 1000 { "{i}" } else { (i % 1000).zero_pad(3) }
    u32("{digits}{separator}".bytes.load_le64_padded())
  })
}

const with_comma = endings(",")
const with_line_feed = endings("\n")

// A number's text is `head` and then the ending at `ending`, and takes `size` bytes in all. Only
// the ending changes as the number rises, until that reaches `last_ending`.
data Column {
  head: u64,
  head_size: Int where 0 <= it <= 7,
  size: Int where 2 <= it <= 11,
  ending: Int where 0 <= it < 2000,
  last_ending: Int where 0 <= it < 2000,
}

fn Column.of(number: Minutes) -> Column {
  if number < 1000 {
    (size, last_ending) = if number < 10 {
      (2, 9)
    } else if number < 100 {
      (3, 99)
    } else {
      (4, 999)
    }

    return Column { head: 0, head_size: 0, size, ending: number, last_ending }
  }

  var head = u64(0), head_size = 0, rest = number / 1000
  while rest > 0 {
    head = (head << 8) | u64(Int('0') + rest % 10)
    head_size += 1
    rest /= 10
  }

  Column { head, head_size, size: head_size + 4, ending: 1000 + number % 1000, last_ending: 1999 }
}

// Some rows' text, in a buffer that's reused.
pub type Piece { buffer: List<u8> = [], size: Size = 0 }

pub fn Piece.new() -> Piece { Piece {} }

pub fn Piece.text(self) -> [u8] { @buffer[..@size] }

// Replaces the rows with those for the lengths above `shortest`, up to `longest`.
pub fn Piece.write(edit self, index: Index, shortest: Minutes, longest: Minutes) {
  require shortest <= longest <= index.minutes

  widest =
    [longest, index.most(longest), index.fewest(longest)].sum(number => Column.of(number).size)
  @buffer.grow_to((longest - shortest) * widest + 64 * row_room, 0)
  @size = 0
  var done = shortest
  while done < longest {
    (rows, bytes) = write_similar_rows(edit @buffer[@size..], index, done + 1, longest)
    done += rows
    @size += bytes
  }
}

// Writes rows from the length `first` on, until more than an ending changes. Returns how many rows
// and bytes that is.
simd fn write_similar_rows(
  edit out: [u8],
  index: Index,
  first: Minutes,
  last: Minutes,
) -> (Size, Size) {
  (length, most, fewest) =
    (Column.of(first), Column.of(index.most(first)), Column.of(index.fewest(first)))
  var heads = [u8(0); 32]
  heads.store_le64(0, length.head)
  heads.store_le64(length.size, most.head)
  heads.store_le64(length.size + most.size, fewest.head)
  most_at = length.size + most.head_size
  overlapped = heads.load_le32(most_at)  // A short ending's word reaches the next head.
  fewest_at = length.size + most.size + fewest.head_size
  size = length.size + most.size + fewest.size
  count = 1 + min(last - first, length.last_ending - length.ending)

  var most_ending: Size = most.ending, fewest_ending: Size = fewest.ending, done: Size = 0
  while done < count and most_ending <= most.last_ending and fewest_ending <= fewest.last_ending {
    // These bits say whether each column rises after a row. There are none after the very last.
    (word, bit) = ((first + done) / 64, (first + done) % 64)
    most_rises = (index.most_open.words.get(word) else 0) >> bit
    fewest_rises = ~(index.most_closed.words.get(word) else 0) >> bit
    rows = min(
      min(64 - bit, count - done),
      min(
        rows_within(most_rises, most.last_ending - most_ending),
        rows_within(fewest_rises, fewest.last_ending - fewest_ending),
      ),
    )

    lengths = with_comma[length.ending + done..][..64]
    mosts = with_comma[most_ending..][..65]
    fewests = with_line_feed[fewest_ending..][..65]
    edit space = out[done * size..][..64 * row_room]
    for i in 0..rows {
      earlier = (u64(1) << i) - 1
      edit row = space[i * size..i * size + row_room]
      for k in 0..32 { row[k] = heads[k] }
      row.store_le32(length.head_size, lengths[i])
      row.store_le32(most_at, mosts[(most_rises & earlier).count_ones()] | overlapped)
      row.store_le32(fewest_at, fewests[(fewest_rises & earlier).count_ones()])
    }

    most_ending += (most_rises <<% (64 - rows)).count_ones()
    fewest_ending += (fewest_rises <<% (64 - rows)).count_ones()
    done += rows
  }

  (done, done * size)
}

// Returns how many rows pass before a column has risen by more than `room`.
inline fn rows_within(rises: u64, room: Size) -> Int {
  if rises.count_ones() <= room { return 64 }

  var rest = rises
  for _ in 0..room { rest = masks.clear_first_set_bit(rest) }
  masks.first_set_bit(rest) + 1
}
