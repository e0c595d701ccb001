import ./model { Run, StretchLength, Stretches, each_minute, runs_of }

test "the first excess matches trying every run" (
  stretches: Stretches,
  length: StretchLength,
  allowed: StretchLength,
) {
  log = each_minute(stretches)
  starts = List.filled_by(log.size, i => i).filter(i => log[i] and (i == 0 or not log[i - 1]))
  expected =
    starts.first_where(i => log[i..].first_items(length).count(is_open => is_open) >= allowed)
  expect model.timeline_of(log).first_excess(length, allowed - 1) == expected.map(i => i)
}

test "a run that's too long for one span is still one run" {
  length = each(32_766, 32_767, 32_768, 65_534, 65_535)
  var hood = Timeline.new()
  hood.extend_to(length, :closed)
  hood.extend_to(length + each(1, 32_765), :open)
  hood.extend_to(2 * length, :open)
  expect runs_of(hood, :closed) == [Run { start: 0, end: length }]
  expect runs_of(hood, :open) == [Run { start: length, end: 2 * length }]
  expect hood.first_excess(length, length - 1) == length
  expect hood.first_excess(length + 1, length) is none
}
