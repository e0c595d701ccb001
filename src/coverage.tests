import ./model { Stretches, each_minute, timeline_of }

fn expect_counts(log: [Bool]) {
  coverage = Coverage.new(timeline_of(log).runs(:open), log.size)
  var count = 0
  for minute in 0..log.size + 200 {
    expect coverage.before(minute) == count
    if log.get(minute) == true { count += 1 }
  }
}

test "each count is the open minutes so far" (stretches: Stretches) {
  expect_counts(each_minute(stretches))
}

test "counts whose low byte wraps" { expect_counts(List.filled(each(127, 128, 256, 700), true)) }
