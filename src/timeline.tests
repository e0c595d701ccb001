import ./model { StretchLength, Stretches, each_minute }

test "the first excess matches trying every run" (
  stretches: Stretches,
  length: StretchLength,
  allowed: StretchLength,
) {
  log = each_minute(stretches)
  starts = List.filled_by(log.size, i => i).filter(i => log[i] and (i == 0 or not log[i - 1]))
  expected =
    starts.first_where(i => log[i..].first_items(length).count(is_open => is_open) >= allowed)
  expect model.timeline_of(log).first_excess(length, allowed - 1) == expected.map(i => i)
}
