fn expect_heights(words: List<u64>) {
  stairs = Staircase.new(words)
  var height = 0
  for step in 0..64 * words.size {
    expect stairs.height(step) == height
    height += Int((words[step / 64] >> (step % 64)) & 1)
  }

  expect stairs.height(64 * words.size) == height
}

test "a height is the number of ones before its step" (words: List<u64>) { expect_heights(words) }

test "heights at the edges of a block" {
  size = each(0, 1, 7, 8, 9, 16, 17)
  expect_heights(List.filled(size, each(u64.max_value(), u64(0x8000_0000_0000_0001))))
}
