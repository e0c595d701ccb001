import random
import ./staircase { Staircase }

fn plain_text(index: Index, shortest: Minutes, longest: Minutes) -> List<u8> {
  var rows = ""
  for length in shortest + 1..=longest {
    rows.add("{length},{index.most(length)},{index.fewest(length)}\n")
  }

  rows.into_bytes()
}

test "rows match the plain version, wherever a column gains a digit" (seed: u16) {
  var rng = random.new(seed)
  strings = List.filled_by(2, _ => {
    usual = [u64(0), u64.max_value(), 0x5555_5555_5555_5555][rng.below(3)]
    Staircase.new(List.filled_by(176, _ => usual ^ (u64(1) << rng.below(64))))
  })

  index = Index { minutes: 64 * 176, most_open: strings[0], most_closed: strings[1] }
  var piece = Piece.new()
  for (shortest, longest) in [(0, rng.below(2200)), (9900 + rng.below(200), index.minutes)] {
    piece.write(index, shortest, longest)
    expect piece.text() == plain_text(index, shortest, longest)
  }
}

test "the longest length there can be" {
  column = Column.of(5_259_492_000)
  expect column.head.le_bytes()[..column.head_size] == "5259492" and column.size == 11
  expect with_comma[column.ending].le_bytes()[..] == "000,"
}

test "a short column doesn't overwrite a long one after it" {
  flat = Staircase.new(List.filled(16, u64(0)))
  var piece = Piece.new()
  piece.write(Index { minutes: 1024, most_open: flat, most_closed: flat }, 999, 1000)
  expect piece.text() == "1000,0,1000\n"
}
