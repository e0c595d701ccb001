import random
import ./model { Run, Stretches, each_minute, runs_of, slide, timeline_of }

// Tries every start at every length, with nothing skipped.
fn plain_rises(runs: [Run], minutes: Minutes) -> List<u64> {
  var most = List.filled(minutes + 1, 0)
  for first, first_run in runs {
    var count = 0
    for run in runs[first..] {
      for minute in run.start..run.end {
        count += 1
        edit best = most[minute + 1 - first_run.start]
        best = max(best, count)
      }
    }
  }

  var words = List.filled(minutes.ceil_div(64), u64(0)), height = 0
  for i in 0..minutes {
    if most[i + 1] > height {
      words[i / 64] |= u64(1) << (i % 64)
      height += 1
    }
  }

  words
}

fn expect_matches_plain(log: [Bool]) { expect_timeline_matches_plain(timeline_of(log)) }

// A short log is all in one of the usual parts, so it's tried in smaller ones too.
fn expect_timeline_matches_plain(hood: Timeline) {
  open = plain_rises(runs_of(hood, :open), hood.minutes)
  closed = plain_rises(runs_of(hood, :closed), hood.minutes)
  for rows in [1, 3, parallel_rows] { expect rises(hood, hood.minutes, rows) == (open, closed) }
}

fn random_log(seed: Int, minutes: Size, longest_open: Int, longest_closed: Int) -> List<Bool> {
  var rng = random.new(seed), log = List<Bool>()
  var is_open = rng.below(2) == 0
  while log.size < minutes {
    log.grow_by(1 + rng.below(if is_open { longest_open } else { longest_closed }), is_open)
    is_open = not is_open
  }

  log.truncate(minutes)
  log
}

test "a pruned search matches a sliding window" {
  log = random_log(each(0..4), 700, each(3, 90), each(3, 90))
  words = rises(timeline_of(log), log.size).0
  var most = 0
  for i in 0..log.size {
    most += Int((words[i / 64] >> (i % 64)) & 1)
    expect most == slide(log, i + 1).0
  }
}

test "generated logs match the plain version" (stretches: Stretches, repeated: Stretches) {
  pattern = each_minute(repeated)
  expect_matches_plain(pattern + pattern + each_minute(stretches) + pattern)
}

test "busy, quiet and lopsided logs match the plain version" {
  expect_matches_plain(random_log(each(0..3), 2500, each(1, 8, 60, 600), each(1, 8, 60, 600)))
}

test "logs that end at the edge of a word, a block or a tile" {
  minutes = each(63, 64, 65, 127, 128, 129, 255, 256, 257, 384, 511, 512, 513)
  expect_matches_plain(random_log(1, minutes, each(1, 1000), each(1, 1000)))
}

// Here a start wins by one minute, or at just one length, so a bound that's off by one loses it.
test "a regular log with one odd minute" {
  (open, closed) = each((1, 1), (1, 127), (64, 64), (128, 1), (129, 128))
  var log = List.filled_by(900, i => i % (open + closed) < open)
  odd = each(0, 127, 128, 129, 256, 450, 771, 772, 899)
  log[odd] = not log[odd]
  expect_matches_plain(log)
}

// The second start is 127 behind the last one at 256 minutes, and is the only best one at 384.
test "a start that catches up by a whole block" {
  var log = List<Bool>()
  for i, length in [1, 1, 2, 254, 128, 1000, 129] { log.grow_by(length, i % 2 == 0) }
  expect_matches_plain(log)
}

// Returns a log whose habits change now and then, so that its average suits no part of it.
fn changing_log(seed: Int, minutes: Minutes, longest_runs: [Int]) -> Timeline {
  var rng = random.new(seed), hood = Timeline.new()
  while hood.minutes < minutes {
    longest = timeline.State.all.map(_ => longest_runs[rng.below(longest_runs.size)])
    for i in rng.below(2)..rng.below(40) {
      end = min(hood.minutes + 1 + rng.below(longest[i % 2]), minutes)
      if end > hood.minutes { hood.extend_to(end, timeline.State.all[i % 2]) }
    }
  }

  hood
}

test "logs that end at the edge of a row, a level or a section" {
  minutes = each(4096, 16_384, 32_768) + each(-1, 0, 1)
  expect_timeline_matches_plain(changing_log(minutes, minutes, [40, 3000]))
}

test "generated logs of several levels match the plain version" (seed: u16) {
  expect_timeline_matches_plain(changing_log(seed, 5000 + seed % 15_000, [3, 40, 300, 2000]))
}

test "a log whose counts pass 16 bits" {
  expect_timeline_matches_plain(changing_log(each(0..2), 200_000, [20_000, 70_000]))
}

// A timer's runs, of which a few are longer or shorter, as when its clock is set.
test "generated timers match the plain version" (seed: u16) {
  var rng = random.new(seed), hood = Timeline.new()
  longest = [20, 130, 700][rng.below(3)]
  cycle = List.filled_by(2 + 2 * rng.below(3), _ => 3 + rng.below(longest))
  spans = 40 + rng.below(100)
  for i in rng.below(2)..spans {
    usual = cycle[i % cycle.size]
    odd = [usual - 1, usual + 1, usual + cycle.sum(), 1 + rng.below(longest)][rng.below(4)]
    hood.extend_to(
      hood.minutes + (if rng.below(spans) < 3 { odd } else { usual }),
      timeline.State.all[i % 2],
    )
  }

  expect_timeline_matches_plain(hood)
}

test "a log that's seldom open, and then never closed" {
  var rng = random.new(each(0..2)), hood = Timeline.new()
  for _ in 0..300 {
    hood.extend_to(hood.minutes + 1 + rng.below(200), :closed)
    hood.extend_to(hood.minutes + 1, :open)
  }

  hood.extend_to(hood.minutes + 9000, :open)
  expect_timeline_matches_plain(hood)
}

// Once the last run's windows hang off the end, the only start left is far behind them.
test "a log whose last minutes are far ahead of every other start" {
  var hood = Timeline.new()
  hood.extend_to(1, :open)
  hood.extend_to(100_000, :closed)
  hood.extend_to(100_000 + each(11_521, 11_522, 70_000), :open)
  expect_timeline_matches_plain(hood)
}
