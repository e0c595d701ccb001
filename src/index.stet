// The most and fewest open minutes for every window length, in two bits a length.
import ./busiest
import ./minutes { Minutes }
import ./staircase { Staircase }
import ./timeline { Timeline }

// The fewest open minutes are those left over by the window with the most closed ones.
pub data Index { minutes: Minutes, most_open: Staircase, most_closed: Staircase }
  where minutes <= most_open.steps() and minutes <= most_closed.steps()

pub fn Index.of(hood: Timeline) -> Index {
  Index {
    minutes: hood.minutes,
    most_open: Staircase.new(busiest.rises(hood, :open)),
    most_closed: Staircase.new(busiest.rises(hood, :closed)),
  }
}

pub fn Index.most(self, length: Minutes) -> Int {
  require length <= @minutes

  @most_open.height(length)
}

pub fn Index.fewest(self, length: Minutes) -> Int {
  require length <= @minutes

  length - @most_closed.height(length)
}
