// The commands.
import cli
import cores
import io
import ./fan { Capacity, Fan }
import ./index_file
import ./inputs
import ./limits { Finding, Limit }
import ./loading { Loaded, LoadedFan, is_index, load, load_fan }
import ./log_files
import ./logs { Fill }
import ./minutes { Minutes, Window, longest_log }
import ./options { FanOptions, Options, lengths_of }
import ./outcomes { Outcome, Refusal, refuse, warn, warn_if_any }
import ./periods { Period, whole_log }
import ./report { Subject }
import ./rows

// A table is printed this many rows at a time. Printing is the slow part, so more cores do no good.
const piece_rows = 1 << 13

// No other command changes a file.
claim never uses files except [files.read, save_index]

fn main() -> u8 {
  options = cli.read<Options>("busiest") catch e { return cli.report(e) }
  outcome = run(options) catch failure {
    match failure {
      Refusal(refusal) => refuse(refusal.message)
      io.Error(e) => refuse(e.unquoted())
    }
  }

  outcome.exit_code
}

fn run(options: Options) -> Outcome {
  match options.command {
    :index(file, save) => save_index(file, save.out.path(), options.fill)
    :query(file, windows, period) => query(file, windows, options.fill, period)
    :table(file, period) => print_table(file, options.fill, period)
    :check(files, check, period) => check_all(files, check.limits, options.fill, period)
    :fan(files, asked) => answer_for_fan(files, asked, options.fill)
  }
}

fn save_index(file: cli.FileOrDash, out: Path, fill: Fill?) -> Outcome {
  // Loading can take any amount of time, so a look at the file from before then won't do.
  claim before io.save_with(path) {
    load returned _ and after load returned _ { last holds_other_data(path) returned false }
  }

  claim never uses files except [files.read, io.save_with]

  protect_other_data(out)  // This one only spares the user a wait.
  Loaded { source, warning } = load(file, fill, whole_log, longest_log)
  hood = source.indexed(longest_log)
  protect_other_data(out)
  io.save_with(out, add => index_file.encode(hood, add))
  warn_if_any(warning)
  io.with_stdout(add => add("{report.summary(file.text(), hood.extent)}\n"))
  :done
}

// Such a file may be a log, which unlike an index can't be made again.
fn protect_other_data(out: Path) {
  if holds_other_data(out) { fail Refusal { message: report.out_is_not_an_index } }
}

fn holds_other_data(path: Path) -> Bool {
  stat = io.stat(path) else return false
  if stat.kind is not :file or stat.size == 0 { return false }
  not is_index(io.open(path))
}

fn query(file: cli.FileOrDash, windows: [Window], fill: Fill?, period: Period) -> Outcome {
  lengths = lengths_of(windows)
  Loaded { source, warning } = load(file, fill, period, lengths.max() else 0)
  warn_if_any(warning)
  answers = source.query(lengths)
  io.with_stdout(add => {
    add("{report.summary(file.text(), source.extent())}\n")
    add(report.extremes(answers, lengths))
  })

  if not answers.has(none) { return :done }
  warn(report.about(file.text(), report.too_short(Subject.for_hood(period))))
  :too_short
}

fn print_table(file: cli.FileOrDash, fill: Fill?, period: Period) -> Outcome {
  Loaded { source, warning } = load(file, fill, period, longest_log)
  warn_if_any(warning)
  hood = source.indexed(longest_log)
  if hood.extent.filled is not none { warn(report.summary(file.text(), hood.extent)) }
  longest = hood.index.minutes
  io.with_stdout(add => {
    add(rows.heading)
    var piece = rows.Piece.new()
    for shortest in 0..longest by piece_rows {
      piece.write(hood.index, shortest, min(shortest + piece_rows, longest))
      add(piece.text())
    }
  })

  :done
}

// A hood that can't be read doesn't keep the others from being checked.
type Checked = answer(Outcome, text: Text, warning: Text?) | refusal(message: Text)

fn check_all(files: [cli.FileOrDash], given: [Limit], fill: Fill?, period: Period) -> Outcome {
  shortest_first = given.sorted_by(limit => limit.window)
  if can_share_out(files) {
    return cores.fold(
      files,
      :in_order,
      Outcome.done,
      file => check_one(file, shortest_first, fill, period),
      (edit outcome, take checked) => { outcome = outcome.worse(checked.print()) },
    )
  }

  var outcome = Outcome.done, seen = inputs.Seen.new(:streams)
  for file in files {
    checked = if seen.add(file) is not none {
      Checked.refusal(report.already_read(file.text()))
    } else {
      check_one(file, shortest_first, fill, period)
    }

    outcome = outcome.worse(checked.print())
  }

  outcome
}

// Whether to give each core whole files. Pipes have to be read in turn, and a file that's more than
// one core's share is quicker with all of them.
fn can_share_out(files: [cli.FileOrDash]) -> Bool {
  var total = i128(0), largest = 0
  for file in files {
    path = file.path() else return false

    // A file that can't be found is reported when its turn comes.
    stat = (io.stat(path) catch _ { return false }) else continue
    if stat.kind is not :file { return false }
    total += stat.size
    largest = max(largest, stat.size)
  }

  total > log_files.large_bytes and largest <= total / cores.count()
}

fn check_one(file: cli.FileOrDash, given: [Limit], fill: Fill?, period: Period) -> Checked {
  longest = given.map(limit => limit.window).max() else 0
  Loaded { source, warning } = load(file, fill, period, longest) catch Refusal(refusal) {
    return :refusal(refusal.message)
  }

  (extent, findings) = (source.extent(), source.check(given))
  verdicts = report.verdicts(Subject.for_hood(period), extent.start, extent.minutes, findings)
  :answer(Outcome.of(findings), "{report.summary(file.text(), extent)}\n{verdicts}", warning)
}

fn Checked.print(self) -> Outcome {
  match self {
    :refusal(message) => refuse(message)
    :answer(outcome, text, warning) => {
      warn_if_any(warning)
      io.with_stdout(add => add(text))
      outcome
    }
  }
}

fn answer_for_fan(files: [cli.FileOrDash], asked: FanOptions, fill: Fill?) -> Outcome {
  LoadedFan { together, extents, warnings } = load_fan(files, fill, asked.overlap)
  for warning in warnings { warn(warning) }
  io.with_stdout(add => {
    for i, extent in extents { add("{report.summary(files[i].text(), extent)}\n") }
    add(report.fan_summary(together))
  })

  match asked.capacity {
    some(capacity) => check_fan(together, capacity, asked.limits)
    none => query_fan(together, lengths_of(asked.windows))
  }
}

fn query_fan(together: Fan, lengths: [Minutes]) -> Outcome {
  io.with_stdout(add => add(report.fan_extremes(together.query(lengths), lengths)))
  if lengths.all(length => length <= together.open.minutes) { return :done }
  warn(report.too_short(:fan))
  :too_short
}

fn check_fan(together: Fan, capacity: Capacity, given: [Limit]) -> Outcome {
  findings = together.check(capacity, given.sorted_by(limit => limit.window))
  io.with_stdout(add => add(report.verdicts(:fan, together.start, together.open.minutes, findings)))
  Outcome.of(findings)
}
