// Logs that a test can generate, and the slow and obvious way to find their minutes.
import ./logs { Fill }
import ./minutes { Minutes, Timestamp }
import ./model { StretchLength }

pub type GapLength = Int where 0 <= it <= 3
pub data Line { gap_before: GapLength, length: StretchLength, is_open: Bool }
pub type Lines = List<Line> where 1 <= it.size <= 8

pub fn time_at(minute: Minutes) -> Timestamp {
  Timestamp { time: 30_000_000 + minute, has_zone: true }
}

// Returns a log's text, whether the hood was open in each minute, and how many of those are filled.
pub fn write_log(lines: [Line], fill: Fill, start: Minutes = 0) -> (Text, List<Bool>, Int) {
  var text = "", log = List<Bool>(), filled = 0
  for line in lines {
    if log.last() is some(previous) {
      log.grow_by(line.gap_before, fill == :open or (fill == :previous and previous))
      filled += line.gap_before
    }

    minute = start + log.size
    text.add("{time_at(minute)},{time_at(minute + line.length)},{Int(line.is_open)}\n")
    log.grow_by(line.length, line.is_open)
  }

  (text, log, filled)
}

// Returns whether the hood was open in each minute from `start` up to `end`, counted from its log's
// first, and how many of those are filled. Returns none if the hood should be refused.
pub fn slow_period(lines: [Line], fill: Fill?, start: Int, end: Int) -> (List<Bool>, Int)? {
  var recorded = List<Bool?>()
  for i, line in lines {
    if i > 0 { recorded.grow_by(line.gap_before, none) }
    recorded.grow_by(line.length, line.is_open)
  }

  if start >= end or (fill is none and recorded.has(none)) { return none }

  var states = List<Bool>(), filled = 0
  for minute in start..end {
    if 0 <= minute < recorded.size and recorded[minute] is some(is_open) {
      states.push(is_open)
      continue
    }

    filled += 1
    states.push(match try fill {
      :open => true
      :closed => false
      :previous => try recorded.first_items(max(minute, 0)).filter_map(state => state).last()
    })
  }

  is_between_entries = 0 < start and end < recorded.size
  if filled == states.size and not (fill == :previous and is_between_entries) { return none }
  (states, filled)
}
