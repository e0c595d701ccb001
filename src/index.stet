// The most and fewest open minutes for every window length, in two bits a length.
import ./busiest
import ./minutes { Minutes, longest_log }
import ./sliding { fewest_in, most_in }
import ./staircase { Staircase, is_string_of, ones_before }
import ./timeline { Timeline }

// It has the lengths up to `minutes`. The fewest open minutes are those left over by the window
// with the most closed ones.
pub data Index { minutes: Minutes, most_open: Staircase, most_closed: Staircase }
  where minutes <= most_open.steps() and minutes <= most_closed.steps()

// Whether each of an index's lengths has what sliding a window over this log finds.
pub spec fn Index.is_of(self, marks: [Bool]) -> Bool {
  @minutes <= marks.size and every length in 0..@minutes + 1 {
    ones_before(@most_open.words, length) == most_in(marks, length)
      and length - ones_before(@most_closed.words, length) == fewest_in(marks, length)
  }
}

pub spec fn Index.has_two_bits_a_length(self) -> Bool {
  is_string_of(@most_open.words, @minutes) and is_string_of(@most_closed.words, @minutes)
}

// Leaves out any lengths above `longest`.
pub fn Index.of(hood: Timeline, longest: Minutes = longest_log) -> Index {
  claim result.minutes == min(hood.minutes, longest)
  claim result.is_of(hood.marks()) and result.has_two_bits_a_length()

  minutes = min(hood.minutes, longest)
  (open, closed) = busiest.rises(hood, minutes)
  prove every length in 0..minutes + 1 {
    length - ones_before(closed, length) == fewest_in(hood.marks(), length)
  } by {
    sliding.fewest_is_left_over(hood.marks(), length)
  }

  Index { minutes, most_open: Staircase.new(open), most_closed: Staircase.new(closed) }
}

pub fn Index.most(self, length: Minutes) -> Int {
  require length <= @minutes
  claim every marks: List<Bool> {
    if @is_of(marks) { result == most_in(marks, length) }
  }

  @most_open.height(length)
}

pub fn Index.fewest(self, length: Minutes) -> Int {
  require length <= @minutes
  claim every marks: List<Bool> {
    if @is_of(marks) { result == fewest_in(marks, length) }
  }

  length - @most_closed.height(length)
}
