// The wording of the answers, the warnings and the refusals. A fault in a log, a period or an index
// is worded beside its own type.
import printf
import unicode
import ./extremes { Extremes }
import ./fan { Answers, Fan }
import ./hoods { Extent }
import ./limits { Finding }
import ./logs { Fill }
import ./minutes { Minutes, Timestamp, length_text }
import ./periods { Period, whole_log }

// Returns a line that says what time a hood's answers cover, and how much of it was filled in.
pub fn summary(name: Str, extent: Extent) -> Text {
  var line =
    "{printf.replace_control_chars(name)}: {length_text(extent.minutes)} from {extent.start}"
  if extent.filled is some(filled) {
    line.add(", with {length_text(filled.minutes)} of gaps filled as {filled.method.name}")
  }

  line
}

// Returns a table of the most and fewest open minutes, with a row for each length.
pub fn extremes(answers: [Extremes?], lengths: [Minutes]) -> Text {
  var rows: List<List<Text>> = [["window", "minutes", "most open", "fewest open"]]
  for at, length in lengths {
    (most, fewest) = cells(answers[at])
    rows.push([length_text(length), "{length}", most, fewest])
  }

  unicode.format_table(rows, [:left, :right, :right, :right])
}

fn cells(answer: Extremes?) -> (Text, Text) {
  answer.map(found => ("{found.most}", "{found.fewest}")) else ("-", "-")
}

// What's judged against a limit.
pub table Subject | state: Str   | period: Str {
  hood            | "open"       | "the log"
  hood_in_period  | "open"       | "the period"
  fan             | "overloaded" | "the span"
}

pub fn Subject.for_hood(period: Period) -> Subject {
  if period == whole_log { :hood } else { :hood_in_period }
}

// Returns a line for each finding, with its verdict and the reason for it.
pub fn verdicts(subject: Subject, start: Timestamp, minutes: Minutes, findings: [Finding]) -> Text {
  findings.map(finding => "  {verdict_line(subject, start, minutes, finding)}\n").join("")
}

fn verdict_line(subject: Subject, start: Timestamp, minutes: Minutes, finding: Finding) -> Text {
  limit = finding.limit
  most = length_text(finding.most)
  worst = if limit.window <= minutes {
    "the worst {length_text(limit.window)} has {most} {subject.state}"
  } else {
    "{subject.period} covers only {length_text(minutes)}, with {most} {subject.state}"
  }

  match finding.verdict {
    :passed => "pass {limit}: {worst}"
    :undecided => "undecided {limit}: {worst}"
    :failed(shortest) => {
      when = finding.starting_at.map(minute => ", starting at {start.plus(minute)}") else ""
      "FAIL {limit}: {worst}; the shortest failing length is {length_text(shortest)}{when}"
    }
  }
}

// Returns the lines that give a fan's span and its peak.
pub fn fan_summary(together: Fan) -> Text {
  var text = "together: {length_text(together.open.minutes)} from {together.start}"
  if together.outside is some(outside) {
    text.add(
      ", with {length_text(outside.minutes)} outside the logs filled as {outside.method.name}"
    )
  }

  peak = together.open.peak()
  when = together.start.plus(peak.first_at)
  "{text}\npeak: {peak.count} of {together.hoods} open, first at {when}\n"
}

// Returns a table with each length's rows: one for each number of hoods, and one for their sum.
pub fn fan_extremes(answers: Answers, lengths: [Minutes]) -> Text {
  var rows: List<List<Text>> = [["window", "minutes", "hoods", "most open", "fewest open"]]
  for at, length in lengths {
    for i, found in answers.at_least { rows.push(fan_row(length, "{i + 1}+", found[at])) }
    rows.push(fan_row(length, "sum", answers.sum[at]))
  }

  unicode.format_table(rows, [:left, :right, :right, :right, :right])
}

fn fan_row(length: Minutes, label: Str, answer: Extremes?) -> List<Text> {
  (most, fewest) = cells(answer)
  [length_text(length), "{length}", label, most, fewest]
}

pub fn about(name: Str, message: Str) -> Text { "{name}: {message}" }

pub fn too_short(subject: Subject) -> Text {
  "{subject.period} is shorter than a window, so that window has no answer"
}

pub fn still_open(name: Str, start: Timestamp, minutes: Minutes) -> Text {
  "{name}: still open when its log ends at {start.end_text(minutes)}, and no later time is counted"
}

pub const out_is_not_an_index = "--out names a file that isn't an index, so it was left alone"

pub fn needs_log(name: Str) -> Text {
  "{name}: a saved index doesn't know when its hood was open, so give its log"
}

pub fn already_filled(name: Str, method: Fill) -> Text {
  "{name}: this index's gaps were already filled as {method.name}"
}

pub fn already_read(name: Str) -> Text {
  "{name}: this input was already given, and can be read only once"
}

pub fn already_counted(name: Str, earlier: Str) -> Text {
  "{name}: this was already given as {earlier}, and a hood counts only once"
}

// Names both logs, since the mistake may be in either.
pub fn fan_refusal(problem: fan.Problem, name: Str, other: Str) -> Text {
  "{name}: " + match problem {
    :mixed_zones => "of this log and {other}, one has time zones and the other doesn't"
    :no_overlap => "this log doesn't start until {other} has ended, so they have no overlap"
    :starts_late(gap) => "this log starts {length_text(gap)} after {other} does. "
      + "Pass --overlap, or to fill the gap, --fill open or --fill closed"
    :ends_early(gap) => "this log ends {length_text(gap)} before {other} does. "
      + "Pass --overlap, or to fill the gap, --fill open, --fill closed or --fill previous"
  }
}
