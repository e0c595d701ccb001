// The wording of the answers.
import printf
import unicode
import ./hoods { Extent }
import ./index { Index }
import ./limits { Finding }
import ./minutes { Minutes, length_text }

// Returns a line that says what time a hood's answers cover, and how much of it was filled in.
pub fn summary(name: Str, extent: Extent) -> Text {
  var line =
    "{printf.replace_control_chars(name)}: {length_text(extent.minutes)} from {extent.start}"
  if extent.filled is some(filled) {
    line.add(", with {length_text(filled.minutes)} of gaps filled as {filled.method.name}")
  }

  line
}

// Returns a table of the most and fewest open minutes, with a row for each length.
pub fn extremes(index: Index, lengths: [Minutes]) -> Text {
  var rows: List<List<Text>> = [["window", "minutes", "most open", "fewest open"]]
  for length in lengths {
    (most, fewest) = if length <= index.minutes {
      ("{index.most(length)}", "{index.fewest(length)}")
    } else {
      ("-", "-")
    }

    rows.push([length_text(length), "{length}", most, fewest])
  }

  unicode.format_table(rows, [:left, :right, :right, :right])
}

// Returns a line that gives a verdict and the reason for it.
pub fn verdict_line(extent: Extent, finding: Finding) -> Text {
  limit = finding.limit
  most = length_text(finding.most)
  worst = if limit.window <= extent.minutes {
    "the worst {length_text(limit.window)} has {most} open"
  } else {
    "the log covers only {length_text(extent.minutes)}, with {most} open"
  }

  match finding.verdict {
    :passed => "pass {limit}: {worst}"
    :undecided => "undecided {limit}: {worst}"
    :failed(shortest) => {
      when = finding.first_at.map(minute => ", first at {extent.start.plus(minute)}") else ""
      "FAIL {limit}: {worst}; the shortest failing length is {length_text(shortest)}{when}"
    }
  }
}
