import ./model { timeline_of }

test "a timer's cycle is found, and is followed except near a break in it" {
  hood = timeline_of(List.filled_by(1280, i => i % 30 < 4 or i % 30 == 9 or i == 650))
  cycle = Cycle.guess(hood.spans, :open) else panic("it has a cycle")
  expect cycle == Cycle { minutes: 30, covered: 5 }

  log = Coverage.new(hood)
  for word in 0..22 {
    expect cycle.is_followed(log, word, 1) == (word is 1..=9 | 11..=19)
  }
}

test "a log whose runs all differ has no cycle" {
  expect Cycle.guess(timeline_of(List.filled_by(900, i => i.isqrt() % 2 == 0)).spans, :open) is none
}
