import ./model { Stretches, each_minute, slide, timeline_of }

test "a limit's text" {
  expect Limit.read("45m/1h") == Limit { allowed: 45, window: 60 }
  expect Limit.read("0/1d") == Limit { allowed: 0, window: 1440 }
  expect Limit.read(each("45m", "1h/45m", "0/0", "/1h", "1m/", "1m/2m/3m")) is none
}

test "a limit reads back as it's printed" (limit: Limit) { expect Limit.read("{limit}") == limit }

test "a limit can be met exactly" {
  index = Index.of(timeline_of("#.#..##".bytes.map(mark => mark == '#')))
  expect Limit { allowed: 3, window: 6 }.judge(index) == :passed
  expect Limit { allowed: 3, window: 7 }.judge(index) == :failed(7)
  expect Limit { allowed: 4, window: 7 }.judge(index) == :passed
  expect Limit { allowed: 4, window: 8 }.judge(index) == :undecided
  expect Limit { allowed: 2, window: 8 }.judge(index) == :failed(5)
  expect Limit { allowed: 0, window: 1 }.judge(index) == :failed(1)
}

fn slow_verdict(log: [Bool], limit: Limit) -> Verdict {
  for length in 1..=min(limit.window, log.size) {
    (most, _) = slide(log, length)
    if most > limit.allowed { return :failed(length) }
  }

  if log.size >= limit.window { :passed } else { :undecided }
}

test "verdicts match trying every window" (stretches: Stretches, allowed: u8, spare: u8) {
  log = each_minute(stretches)
  limit = Limit { allowed: Int(allowed), window: max(Int(allowed) + Int(spare), 1) }
  expect limit.judge(Index.of(timeline_of(log))) == slow_verdict(log, limit)

  hood = timeline_of(log)
  from_log = check_log(hood, [limit])[0]
  expect Finding { ..from_log, starting_at: none } == check_index(Index.of(hood), [limit])[0]
}
