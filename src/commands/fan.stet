// Answers for hoods that share a fan, or checks the fan against limits.
import cli
import io
import /src/fan { Capacity, Fan }
import /src/limits { Limit }
import /src/loading { LoadedFan, load_fan }
import /src/logs { Fill }
import /src/minutes { Minutes }
import /src/options { FanOptions, lengths_of }
import /src/outcomes { Outcome, warn }
import /src/report

pub fn run(files: [cli.FileOrDash], asked: FanOptions, fill: Fill?) -> Outcome {
  LoadedFan { together, extents, warnings } = load_fan(files, fill, asked.overlap)
  for warning in warnings { warn(warning) }
  io.with_stdout(add => {
    for i, extent in extents { add("{report.summary(files[i].text(), extent)}\n") }
    add(report.fan_summary(together))
  })

  match asked.capacity {
    some(capacity) => check_fan(together, capacity, asked.limits)
    none => query_fan(together, lengths_of(asked.windows))
  }
}

fn query_fan(together: Fan, lengths: [Minutes]) -> Outcome {
  io.with_stdout(add => add(report.fan_extremes(together.query(lengths), lengths)))
  if lengths.all(length => length <= together.open.minutes) { return :done }
  warn(report.too_short(:fan))
  :too_short
}

fn check_fan(together: Fan, capacity: Capacity, given: [Limit]) -> Outcome {
  findings = together.check(capacity, given.sorted_by(limit => limit.window))
  io.with_stdout(add => add(report.verdicts(:fan, together.start, together.open.minutes, findings)))
  Outcome.of(findings)
}
