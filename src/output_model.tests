// What the commands should print, worked out the slow and obvious way from each minute's state.
import ./limits { Limit }
import ./log_model { Line, time_at }
import ./logs { Fill }
import ./minutes { Minutes, length_text }
import ./model { slide, slide_totals }

// Returns a summary line, without the hood's name.
pub fn slow_extent(log: [Bool], start: Minutes, filled: Int, fill: Fill?) -> Text {
  var extent = "{length_text(log.size)} from {time_at(start)}"
  if filled > 0 and fill is some(method) {
    extent.add(", with {length_text(filled)} of gaps filled as {method.name}")
  }

  extent
}

// Returns all that `table` should print.
pub fn slow_table(log: [Bool]) -> Text {
  var rows = "minutes,most_open,fewest_open\n"
  for length in 1..=log.size {
    (most, fewest) = slide(log, length)
    rows.add("{length},{most},{fewest}\n")
  }

  rows
}

// Returns an output's lines with one space between columns, as the rows below have.
pub fn single_spaced(output: Str) -> List<Text> {
  output.lines().map(line => line.words().list().join(" "))
}

// Returns the row that `query` should print for a window.
pub fn slow_row(log: [Bool], length: Minutes) -> Text {
  (most, fewest) = slide(log, min(length, log.size))
  cells = if length <= log.size { "{most} {fewest}" } else { "- -" }
  "{length_text(length)} {length} {cells}"
}

// Returns the rows that `fan` should print for a window.
pub fn slow_fan_rows(counts: [Int], peak: Int, length: Minutes) -> List<Text> {
  List.filled_by(peak + 1, i => {
    (label, counted) = if i < peak {
      ("{i + 1}+", counts.map(count => Int(count > i)))
    } else {
      ("sum", counts.list())
    }

    (most, fewest) = slide_totals(counted, min(length, counts.size))
    cells = if length <= counts.size { "{most} {fewest}" } else { "- -" }
    "{length_text(length)} {length} {label} {cells}"
  })
}

// Returns the line that `check` should print for a limit, by trying every window.
pub fn slow_verdict(log: [Bool], limit: Limit, has_times: Bool, origin: Minutes = 0) -> Text {
  most = length_text(slide(log, min(limit.window, log.size)).0)
  worst = if limit.window <= log.size {
    "{limit}: the worst {length_text(limit.window)} has {most} open"
  } else {
    "{limit}: the log covers only {length_text(log.size)}, with {most} open"
  }

  for length in 1..=min(limit.window, log.size) {
    if slide(log, length).0 <= limit.allowed { continue }
    for start in 0..=log.size - length {
      if log[start..start + length].count(is_open => is_open) > limit.allowed {
        when = if has_times { ", starting at {time_at(origin + start)}" } else { "" }
        return "FAIL {worst}; the shortest failing length is {length_text(length)}{when}"
      }
    }
  }

  if limit.window <= log.size { "pass {worst}" } else { "undecided {worst}" }
}

pub fn exit_code_for(verdicts: [Text]) -> u8 {
  if verdicts.any(line => line.starts_with("FAIL")) { return 1 }
  if verdicts.any(line => line.starts_with("undecided")) { 3 } else { 0 }
}

// Returns the warning, if one is due, for a log that ends at `log_end` and is answered up to `end`.
pub fn slow_warning(name: Str, lines: [Line], fill: Fill?, log_end: Minutes, end: Minutes) -> Text {
  is_due = fill == :previous and lines[lines.size - 1].is_open and log_end == end
  if is_due { still_open(name, "{time_at(end)}") } else { "" }
}

pub fn still_open(name: Str, end: Str) -> Text {
  "busiest: {name}: still open when its log ends at {end}, and no later time is counted\n"
}

pub fn too_short(covered: Str, minutes: Minutes, window: Minutes) -> Text {
  if window <= minutes { return "" }
  "busiest: {covered} is shorter than a window, so that window has no answer\n"
}
