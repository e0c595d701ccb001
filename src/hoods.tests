import ./model { Stretches, each_minute, slide, timeline_of }

test "a query for few lengths or many matches a sliding window, from a log or its index" (
  stretches: Stretches,
  step: u8,
) {
  states = each_minute(stretches) + [true]
  log = HoodLog { start: Timestamp { time: 0, has_zone: true }, timeline: timeline_of(states) }
  for count in [1, few_lengths, few_lengths + 1] {
    lengths: List<Minutes> = List.filled_by(count, i => 1 + (i + 1) * Int(step) % (states.size + 3))
    expected: List<Extremes?> = lengths.map(length => {
      if length > states.size { return none }
      (most, fewest) = slide(states, length)
      Extremes { most, fewest }
    })

    expect Source.log(log).query(lengths) == expected
    expect Source.saved(Hood.of(log, lengths.max() else 0)).query(lengths) == expected
  }
}
