// A count that starts at 0 and rises by zero or one at each step, stored as one bit a step.
//
// Bit i is the rise from step i to step i + 1, so the height at a step is the number of ones
// before it. A running total for each block of words makes that a constant amount of counting.

const block_words = 8

pub type Staircase {
  pub readonly words: List<u64>,  // The lowest bit of each word comes first.
  block_heights: List<Int>,
} where block_heights.size == words.size / block_words + 1

pub fn Staircase.new(take words: List<u64>) -> Staircase {
  var block_heights: List<Int> = [0], height = 0
  for block in 0..words.size / block_words {
    height += ones_in(words[block * block_words..(block + 1) * block_words])
    block_heights.push(height)
  }

  Staircase { words, block_heights }
}

pub fn Staircase.steps(self) -> Int { 64 * @words.size }

pub fn Staircase.height(self, step: Int) -> Int {
  require 0 <= step <= @steps()

  word = step / 64
  block = word / block_words
  whole_words = @block_heights[block] + ones_in(@words[block * block_words..word])
  if step % 64 == 0 { whole_words } else { whole_words + ones_below(@words[word], step % 64) }
}

fn ones_in(words: [u64]) -> Int { words.sum(word => word.count_ones()) }

fn ones_below(word: u64, bit: Int) -> Int {
  require 0 <= bit < 64

  (word & ((u64(1) << bit) - 1)).count_ones()
}
