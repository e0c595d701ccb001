// Checks each hood against limits.
import cli
import cores
import io
import /src/inputs
import /src/limits { Limit }
import /src/loading { Loaded, load }
import /src/log_files
import /src/logs { Fill }
import /src/outcomes { Outcome, Refusal, refuse, warn_if_any }
import /src/periods { Period }
import /src/report { Subject }

// A hood that can't be read doesn't keep the others from being checked.
type Checked = answer(Outcome, text: Text, warning: Text?) | refusal(message: Text)

pub fn run(files: [cli.FileOrDash], given: [Limit], fill: Fill?, period: Period) -> Outcome {
  shortest_first = given.sorted_by(limit => limit.window)
  if can_share_out(files) {
    return cores.fold(
      files,
      :in_order,
      Outcome.done,
      file => check_one(file, shortest_first, fill, period),
      (edit outcome, take checked) => { outcome = outcome.worse(checked.print()) },
    )
  }

  var outcome = Outcome.done, seen = inputs.Seen.new(:streams)
  for file in files {
    checked = if seen.add(file) is not none {
      Checked.refusal(report.already_read(file.text()))
    } else {
      check_one(file, shortest_first, fill, period)
    }

    outcome = outcome.worse(checked.print())
  }

  outcome
}

// Whether to give each core whole files. Pipes have to be read in turn, and a file that's more than
// one core's share is quicker with all of them.
fn can_share_out(files: [cli.FileOrDash]) -> Bool {
  var total = i128(0), largest = 0
  for file in files {
    path = file.path() else return false

    // A file that can't be found is reported when its turn comes.
    stat = (io.stat(path) catch _ { return false }) else continue
    if stat.kind is not :file { return false }
    total += stat.size
    largest = max(largest, stat.size)
  }

  total > log_files.large_bytes and largest <= total / cores.count()
}

fn check_one(file: cli.FileOrDash, given: [Limit], fill: Fill?, period: Period) -> Checked {
  longest = given.map(limit => limit.window).max() else 0
  Loaded { source, warning } = load(file, fill, period, longest) catch Refusal(refusal) {
    return :refusal(refusal.message)
  }

  (extent, findings) = (source.extent(), source.check(given))
  verdicts = report.verdicts(Subject.for_hood(period), extent.start, extent.minutes, findings)
  :answer(Outcome.of(findings), "{report.summary(file.text(), extent)}\n{verdicts}", warning)
}

fn Checked.print(self) -> Outcome {
  match self {
    :refusal(message) => refuse(message)
    :answer(outcome, text, warning) => {
      warn_if_any(warning)
      io.with_stdout(add => add(text))
      outcome
    }
  }
}
