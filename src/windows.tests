import ./model { StretchLength, Stretches, each_minute, slide, timeline_of }
import ./timeline

fn slow_excess(log: [Bool], allowed: Minutes, longest: Minutes) -> Excess? {
  var found: Excess? = none
  for start in 0..log.size {
    var count = 0
    for i, is_open in log[start..].first_items(found.map(best => best.length - 1) else longest) {
      count += Int(is_open)
      if count > allowed {
        found = Excess { start, length: i + 1 }
        break
      }
    }
  }

  found
}

test "the answers match trying every window" (
  stretches: Stretches,
  flickers: [u64; 3],
  length: u8,
  needed: StretchLength,
) {
  set_time_limit(120s)
  busy = List.filled_by(192, i => (flickers[i / 64] >> (i % 64)) & 1 == 1)
  log = busy[..100] + each_minute(stretches) + busy[100..]
  window = max(Int(length), needed)
  expected = Worst {
    most: slide(log, min(window, log.size)).0,
    excess: slow_excess(log, needed - 1, window),
  }

  hood = timeline_of(log)
  for part_minutes in [1, usual_part] {
    expect worst(hood, [Limit { allowed: needed - 1, window }], part_minutes) == [expected]
  }
}

test "a window over a run that's too long for one span" {
  length = each(32_766, 32_767, 32_768, 65_534, 65_535, 600_000)
  var hood = timeline.Timeline.new()
  hood.extend_to(length, :closed)
  hood.extend_to(2 * length, :open)
  given = [
    Limit { allowed: length - 1, window: length + 1 },
    Limit { allowed: length, window: 2 * length },
  ]
  expect worst(hood, given)
    == [Worst { most: length, excess: Excess { start: length, length } }, Worst { most: length }]
}

test "the extremes match sliding a window a minute at a time" (stretches: Stretches) {
  log = each_minute(stretches)
  hood = timeline_of(log)
  for length in 0..=log.size {
    (most, fewest) = slide(log, length)
    expect (length, extremes(hood, length)) == (length, Extremes { most, fewest })
  }
}

test "the extremes of runs that are too long for one span" {
  log = List.filled(70_000, false) + List.filled(65_534, true) + List.filled(32_768, false)
  hood = timeline_of(log)
  for length in [1, 32_767, 65_534, 65_535, 70_001, 140_000, log.size] {
    (most, fewest) = slide(log, length)
    expect (length, extremes(hood, length)) == (length, Extremes { most, fewest })
  }
}
