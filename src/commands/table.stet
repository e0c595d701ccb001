// Prints a hood's most and fewest open minutes for every length, as CSV.
import cli
import io
import /src/loading { Loaded, load }
import /src/logs { Fill }
import /src/minutes { longest_log }
import /src/outcomes { Outcome, warn, warn_if_any }
import /src/periods { Period }
import /src/report
import /src/rows

// A table is printed this many rows at a time. Printing is the slow part, so more cores do no good.
const piece_rows = 1 << 13

pub fn run(file: cli.FileOrDash, fill: Fill?, period: Period) -> Outcome {
  Loaded { source, warning } = load(file, fill, period, longest_log)
  warn_if_any(warning)
  hood = source.indexed(longest_log)
  if hood.extent.filled is not none { warn(report.summary(file.text(), hood.extent)) }
  longest = hood.index.minutes
  io.with_stdout(add => {
    add(rows.heading)
    var piece = rows.Piece.new()
    for shortest in 0..longest by piece_rows {
      piece.write(hood.index, shortest, min(shortest + piece_rows, longest))
      add(piece.text())
    }
  })

  :done
}
