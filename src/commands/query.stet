// Prints a hood's most and fewest open minutes for some lengths.
import cli
import io
import /src/loading { Loaded, load }
import /src/logs { Fill }
import /src/minutes { Window }
import /src/options { lengths_of }
import /src/outcomes { Outcome, warn, warn_if_any }
import /src/periods { Period }
import /src/report { Subject }

pub fn run(file: cli.FileOrDash, windows: [Window], fill: Fill?, period: Period) -> Outcome {
  lengths = lengths_of(windows)
  Loaded { source, warning } = load(file, fill, period, lengths.max() else 0)
  warn_if_any(warning)
  answers = source.query(lengths)
  io.with_stdout(add => {
    add("{report.summary(file.text(), source.extent())}\n")
    add(report.extremes(answers, lengths))
  })

  if not answers.has(none) { return :done }
  warn(report.about(file.text(), report.too_short(Subject.for_hood(period))))
  :too_short
}
