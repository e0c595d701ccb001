import ./model { Stretches, each_minute, timeline_of }

fn expect_counts(log: [Bool]) {
  coverage = Coverage.new(timeline_of(log))
  var count = 0
  for minute in 0..log.size + 200 {
    expect coverage.before(minute) == count
    if log.get(minute) == true { count += 1 }
  }
}

test "each count is the open minutes so far" (stretches: Stretches) {
  expect_counts(each_minute(stretches))
}

test "a log that ends while it's open" {
  expect_counts(List.filled(each(127, 128, 256, 700), true))
}

test "counts across sections, whose low bits wrap" {
  start = each(1, 32_767, 32_768, 32_769)
  var hood = Timeline.new()
  hood.extend_to(start, :open)
  hood.extend_to(start + 65_536, :closed)
  var coverage = Coverage.new(hood)
  coverage.invert()
  for minute in 0..110_000 {
    expect coverage.before(minute) == (minute - start).clamp(0, 65_536)
  }
}
