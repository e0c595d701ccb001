import ./model { StretchLength, Stretches, each_minute, slide, timeline_of }
import ./timeline

fn slow_excess(log: [Bool], allowed: Minutes, longest: Minutes) -> Excess? {
  var found: Excess? = none
  for start in 0..log.size {
    var count = 0
    for i, is_open in log[start..].first_items(found.map(best => best.length - 1) else longest) {
      count += Int(is_open)
      if count > allowed {
        found = Excess { start, length: i + 1 }
        break
      }
    }
  }

  found
}

test "the answers match trying every window" (
  stretches: Stretches,
  flickers: [u64; 3],
  length: u8,
  needed: StretchLength,
) {
  set_time_limit(120s)
  busy = List.filled_by(192, i => (flickers[i / 64] >> (i % 64)) & 1 == 1)
  log = busy[..100] + each_minute(stretches) + busy[100..]
  open = Coverage.new(timeline_of(log))
  longest = min(Int(length), log.size)
  expect most(open, longest) == slide(log, longest).0
  expect shortest_excess(open, needed - 1, longest) == slow_excess(log, needed - 1, longest)
}

test "a window over a run that's too long for one span" {
  length = each(32_766, 32_767, 32_768, 65_534, 65_535, 600_000)
  var hood = timeline.Timeline.new()
  hood.extend_to(length, :closed)
  hood.extend_to(2 * length, :open)
  open = Coverage.new(hood)
  expect most(open, length + 1) == length
  expect shortest_excess(open, length - 1, 2 * length) == Excess { start: length, length }
  expect shortest_excess(open, length, 2 * length) is none
}
