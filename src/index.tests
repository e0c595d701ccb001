import ./model { Stretches, each_minute, slide, timeline_of }

fn expect_matches_sliding(log: [Bool]) {
  index = Index.of(timeline_of(log))
  for length in 0..=log.size {
    expect (length, (index.most(length), index.fewest(length))) == (length, slide(log, length))
  }
}

test "an index worked by hand" {
  index = Index.of(timeline_of("#..##.#.".bytes.map(mark => mark == '#')))
  expect List.filled_by(9, length => index.most(length)) == [0, 1, 2, 2, 3, 3, 3, 4, 4]
  expect List.filled_by(9, length => index.fewest(length)) == [0, 0, 0, 1, 2, 2, 3, 3, 4]
}

test "every log of up to 9 minutes matches a sliding window" {
  for minutes in 0..=9 {
    for pattern in 0..1 << minutes {
      expect_matches_sliding(List.filled_by(minutes, i => (pattern >> i) & 1 == 1))
    }
  }
}

test "generated logs match a sliding window" (stretches: Stretches) {
  expect_matches_sliding(each_minute(stretches))
}

test "an index can stop short of the log's length" (stretches: Stretches, longest: u8) {
  log = each_minute(stretches)
  index = Index.of(timeline_of(log), Int(longest))
  expect index.minutes == min(log.size, longest)
  for length in 0..=index.minutes {
    expect (index.most(length), index.fewest(length)) == slide(log, length)
  }
}
