// How the search's rows fit together, and why their bits add up to the most.
part of busiest

proof fn rises_add_up(words: [u64], marks: [Bool], length: Int) {
  require are_rises(words, marks, 0), 0 <= length <= 64 * words.size
  claim ones_before(words, length) == most_in(marks, length)

  if length > 0 {
    spec last = length - 1
    rises_add_up(words, marks, last)
    sliding.rise_at(marks, last)
  }
}

// `size` is that of the blocks in the level below.
proof fn share_of_row(length: Int, offset: Int, size: Int, share: Int) {
  require size > 0, size % block_minutes == 0, offset >= 0, offset % row_blocks == 0
  require offset * (fan_out * size) <= length < (offset + row_blocks) * (fan_out * size)
  require share == length / (row_blocks * size)
  claim length / size / row_blocks == share
    and share * row_blocks == fan_out * offset + share % fan_out * row_blocks
  claim length < (share + 1) * (row_blocks * size)
    and (share + 1) * (row_blocks * size) % (64 * row_words) == 0
}

spec fn has_hope(
  marks: [Bool],
  size: Int,
  shortest: Int,
  block: Int,
  most_covered: Int,
  fewest_uncovered: Int,
) -> Bool {
  (first, longest, shared) = (block * size, shortest + row_blocks * size, max(shortest - size, 0))
  count_in(marks, first, size + longest) >= most_covered
    and shared - count_in(marks, first + size, shared) <= fewest_uncovered
}

proof fn leader_has_hope(marks: [Bool], size: Int, shortest: Int, block: Int, k: Int) {
  require size > 0,
    shortest >= 0,
    0 <= k < row_blocks,
    surplus.has_leader(marks, size, shortest, block, k)

  spec (first, longest, shared) =
    (block * size, shortest + row_blocks * size, max(shortest - size, 0))
  claim has_hope(
    marks,
    size,
    shortest,
    block,
    most_in(marks, shortest),
    longest - most_in(marks, longest),
  )

  spec length = surplus.led_length(marks, size, shortest, block, k)
  spec start = leader(marks, length)
  sliding.leader_is_best(marks, length)
  most_grows(marks, shortest, length)
  most_grows(marks, length, longest)
  if shared > 0 {
    count_grows(marks, start, first + size)
    count_grows(marks, first + size + shared, start + length)
  }
}

proof fn leaders_are_kept(
  all: [Contender],
  kept: [Contender],
  marks: [Bool],
  size: Int,
  shortest: Int,
  most_covered: Int,
  fewest_uncovered: Int,
) {
  spec longest = shortest + row_blocks * size

  require size > 0, shortest >= 0, has_winners(all, marks, size, shortest)
  require most_covered <= most_in(marks, shortest),
    fewest_uncovered >= longest - most_in(marks, longest)
  require every own in all {
    if has_hope(marks, size, shortest, own.block, most_covered, fewest_uncovered) { kept.has(own) }
  }

  claim has_winners(kept, marks, size, shortest)

  prove every block in 0..marks.size {
    every k in 0..row_blocks {
      if surplus.has_leader(marks, size, shortest, block, k) { surplus.lists_win(kept, block, k) }
    }
  } by {
    leader_has_hope(marks, size, shortest, block, k)
  }
}
