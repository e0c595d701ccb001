// The most and fewest open minutes for every window length, in two bits a length.
import ./busiest
import ./minutes { Minutes, longest_log }
import ./staircase { Staircase }
import ./timeline { Timeline }

// It has the lengths up to `minutes`. The fewest open minutes are those left over by the window
// with the most closed ones.
pub data Index { minutes: Minutes, most_open: Staircase, most_closed: Staircase }
  where minutes <= most_open.steps() and minutes <= most_closed.steps()

// Leaves out any lengths above `longest`.
pub fn Index.of(hood: Timeline, longest: Minutes = longest_log) -> Index {
  minutes = min(hood.minutes, longest)
  (open, closed) = busiest.rises(hood, minutes)
  Index { minutes, most_open: Staircase.new(open), most_closed: Staircase.new(closed) }
}

pub fn Index.most(self, length: Minutes) -> Int {
  require length <= @minutes

  @most_open.height(length)
}

pub fn Index.fewest(self, length: Minutes) -> Int {
  require length <= @minutes

  length - @most_closed.height(length)
}
