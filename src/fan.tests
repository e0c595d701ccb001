import ./fan_model { PlainLog, line_up }
import ./model { Stretch, each_minute, tally_of, timeline_of }

type Start = Int where -20 <= it <= 20
data Sample { start: Start, stretches: List<Stretch> where 1 <= it.size <= 6 }
type Samples = List<Sample> where 1 <= it.size <= 5

fn log_of(plain: PlainLog) -> HoodLog {
  HoodLog {
    start: Timestamp { time: plain.start, has_zone: true },
    timeline: timeline_of(plain.states),
  }
}

test "each hood counts once in each minute, in either order" (
  samples: Samples,
  fill: Fill?,
  overlap: Bool,
) {
  plain =
    samples.map(sample => PlainLog { start: sample.start, states: each_minute(sample.stretches) })
  for given in [plain.map(log_of), plain.reversed().map(log_of)] {
    expected = line_up(plain, fill, overlap) else {
      expect Fan.of(given, fill, overlap) fails Error { .. }
      continue
    }

    expect Fan.of(given, fill, overlap) == Fan {
      hoods: samples.size,
      start: Timestamp { time: expected.start, has_zone: true },
      open: tally_of(expected.counts),
      outside: if expected.outside == 0 {
        none
      } else {
        fill.map(method => Outside { method, minutes: expected.outside })
      },
    }
  }
}

test "logs that only touch have no overlap, and a minute is enough" {
  early = log_of(PlainLog { start: 0, states: [false, true] })
  expect Fan.of([early, log_of(PlainLog { start: 2, states: [true] })], :open, true) fails Error {
    log: 1,
    other: 0,
    problem: :no_overlap,
  }

  expect Fan.of([early, log_of(PlainLog { start: 1, states: [true, false] })], none, true).open
    == tally_of([2])
}

test "logs with and without zones don't line up" {
  zoned = log_of(PlainLog { start: 0, states: [true] })
  local = HoodLog { ..zoned, start: Timestamp { time: 0, has_zone: false } }
  expect Fan.of(
    each([zoned, zoned, local], [local, local, zoned]),
    :open,
    each(false, true),
  ) fails Error { log: 2, other: 0, problem: :mixed_zones }
}
