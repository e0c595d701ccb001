import ./model { StretchLength, slide_totals, tally_of }

type Count = Int where 0 <= it <= 3
data Stretch { count: Count, length: StretchLength }
type Stretches = List<Stretch> where 1 <= it.size <= 8

fn each_minute(stretches: [Stretch]) -> List<Int> {
  stretches.flat_map(stretch => List.filled(stretch.length, Int(stretch.count)))
}

test "two tallies add up minute by minute" (first: Stretches, second: Stretches) {
  (own, other) = (each_minute(first + second), each_minute(second + first))
  expect tally_of(own).plus(tally_of(other)).runs
    == tally_of(List.filled_by(own.size, minute => own[minute] + other[minute])).runs
}

test "the peak is the first of the highest counts" (stretches: Stretches) {
  counts = each_minute(stretches)
  peak = tally_of(counts).peak()
  expect counts.max() == peak.count and counts.find(peak.count) == peak.first_at
}

test "the extremes match sliding a window" (stretches: Stretches, length: u8) {
  counts = each_minute(stretches)
  tally = tally_of(counts)
  for window in [1, 1 + Int(length) % counts.size, counts.size] {
    (most, fewest) = slide_totals(counts, window)
    expect tally.extremes(window) == Extremes { most, fewest }
  }
}
