import ./model { Run, StretchLength, Stretches, each_minute, runs_of }

test "the open minutes between two others" (
  stretches: Stretches,
  start: u8,
  length: StretchLength,
) {
  log = each_minute(stretches)
  expected = log[min(Int(start), log.size)..].first_items(length).count(is_open => is_open)
  expect model.timeline_of(log).open_between(Int(start), Int(start) + length) == expected
}

test "a run that's too long for one span is still one run" {
  length = each(32_766, 32_767, 32_768, 65_534, 65_535)
  var hood = Timeline.new()
  hood.extend_to(length, :closed)
  hood.extend_to(length + each(1, 32_765), :open)
  hood.extend_to(2 * length, :open)
  expect runs_of(hood, :closed) == [Run { start: 0, end: length }]
  expect runs_of(hood, :open) == [Run { start: length, end: 2 * length }]
}
