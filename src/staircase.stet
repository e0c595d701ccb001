// A count that starts at 0 and rises by zero or one at each step, stored as one bit a step.
//
// Bit i is the rise from step i to step i + 1, so the height at a step is the number of ones
// before it. A running total for each block of words makes that a constant amount of counting.

const block_words = 8

pub type Staircase {
  pub readonly words: List<u64>,  // The lowest bit of each word comes first.
  block_heights: List<Int>,
} where block_heights.size == words.size / block_words + 1
  claim every block, height in @block_heights {
    height == @words[..block * block_words].sum(word => word.count_ones())
  }

pub simd fn Staircase.new(take words: List<u64>) -> Staircase {
  claim result.words == old words

  var block_heights: List<Int> = [0], height = 0
  block_heights.reserve_exact(words.size / block_words)
  for block in 0..words.size / block_words {
    height += ones_in(words[block * block_words..(block + 1) * block_words])
    block_heights.push(height)
  }

  Staircase { words, block_heights }
}

// Whether these words are just enough for so many bits, and are padded with zeros.
pub spec fn is_string_of(words: [u64], bits: Int) -> Bool {
  bits >= 0
    and words.size == (bits + 63) / 64
    and (bits % 64 == 0 or words[bits / 64] >> (bits % 64) == 0)
}

// Zeroes the rest of the word that the first `steps` bits end in.
pub fn clear_padding(edit words: [u64], steps: Size) {
  require steps <= 64 * words.size
  claim if words.size == steps.ceil_div(64) { is_string_of(words, steps) }
  claim every position in 0..steps + 1 {
    ones_before(words, position) == ones_before(old words, position)
  }

  if steps % 64 > 0 { words[steps / 64] &= (u64(1) << (steps % 64)) - 1 }
}

pub fn Staircase.steps(self) -> Int { 64 * @words.size }

pub fn Staircase.height(self, step: Int) -> Int {
  require 0 <= step <= @steps()
  claim result == ones_before(@words, step)

  proof counts_by_words(@words, step)

  word = step / 64
  block = word / block_words
  whole_words = @block_heights[block] + ones_in(@words[block * block_words..word])
  if step % 64 == 0 { whole_words } else { whole_words + ones_below(@words[word], step % 64) }
}

fn ones_in(words: [u64]) -> Int { words.sum(word => word.count_ones()) }

fn ones_below(word: u64, bit: Int) -> Int {
  require 0 <= bit < 64

  (word & ((u64(1) << bit) - 1)).count_ones()
}

// Counts the ones before a position, a bit at a time.
pub spec fn ones_before(words: [u64], position: Int) -> Int {
  if position <= 0 { return 0 }
  last = position - 1
  ones_before(words, last) + bit_of(words.get(last / 64) else 0, last % 64)
}

spec fn bit_of(word: u64, bit: Int) -> Int {
  claim 0 <= result <= 1

  if 0 <= bit < 64 and (word >> bit) & 1 == 1 { 1 } else { 0 }
}

proof fn one_more_bit(word: u64, bit: Int) {
  require 0 <= bit < 64
  claim ones_below(word, 0) == 0 by bits
  claim if bit < 63 {
    ones_below(word, bit + 1) == ones_below(word, bit) + bit_of(word, bit)
  }

  claim word.count_ones() == ones_below(word, 63) + bit_of(word, 63) by bits
}

proof fn counts_by_words(words: [u64], position: Int) {
  require 0 <= position <= 64 * words.size
  claim ones_before(words, position)
    == words[..position / 64].sum(word => word.count_ones())
      + if position % 64 == 0 { 0 } else { ones_below(words[position / 64], position % 64) }

  if position > 0 {
    counts_by_words(words, position - 1)
    one_more_bit(words[(position - 1) / 64], (position - 1) % 64)
  }
}

pub proof fn same_bits_same_ones(words: [u64], other: [u64], position: Int, steps: Int) {
  require 0 <= position <= steps <= 64 * min(words.size, other.size),
    words[..steps / 64] == other[..steps / 64]
  require steps % 64 == 0
    or (words[steps / 64] ^ other[steps / 64]) & ((u64(1) << (steps % 64)) - 1) == 0
  claim ones_before(words, position) == ones_before(other, position)

  if position > 0 { same_bits_same_ones(words, other, position - 1, steps) }
}

pub proof fn ones_in_string(words: [u64], bits: Int) {
  require is_string_of(words, bits)
  claim ones_before(words, bits) == words.sum(word => word.count_ones())

  counts_by_words(words, bits)
  if bits % 64 > 0 {
    prove words[bits / 64] & ((u64(1) << (bits % 64)) - 1) == words[bits / 64]
  }
}

pub proof fn never_falls(words: [u64], position: Int) {
  claim every earlier in 0..position + 1 {
    ones_before(words, earlier) <= ones_before(words, position)
  }

  if position > 0 { never_falls(words, position - 1) }
}
