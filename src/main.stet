// The commands, and all of the program's reading and writing but for a log's text.
import cli
import cores
import io
import system
import ./fan { Capacity, Fan }
import ./hoods { Extent, Hood, Source }
import ./index_file
import ./inputs
import ./limits { Finding, Limit }
import ./log_files
import ./logs { Fill, HoodLog }
import ./minutes { Minutes, Window, longest_log }
import ./options { FanOptions, Options, lengths_of }
import ./outcomes { Outcome, Refusal, refuse, warn, warn_if_any }
import ./periods { Period, whole_log }
import ./report { Subject }
import ./rows

// A table is printed this many rows at a time. Printing is the slow part, so more cores do no good.
const piece_rows = 1 << 13

// No other command changes a file.
claim never uses files except [files.read, save_index]

fn main() -> u8 {
  options = cli.read<Options>("busiest") catch e { return cli.report(e) }
  outcome = run(options) catch failure {
    match failure {
      Refusal(refusal) => refuse(refusal.message)
      io.Error(e) => refuse(e.unquoted())
    }
  }

  outcome.exit_code
}

fn run(options: Options) -> Outcome {
  match options.command {
    :index(file, save) => save_index(file, save.out.path(), options.fill)
    :query(file, windows, period) => query(file, windows, options.fill, period)
    :table(file, period) => print_table(file, options.fill, period)
    :check(files, check, period) => check_all(files, check.limits, options.fill, period)
    :fan(files, asked) => answer_for_fan(files, asked, options.fill)
  }
}

fn save_index(file: cli.FileOrDash, out: Path, fill: Fill?) -> Outcome {
  // Loading can take any amount of time, so a look at the file from before then won't do.
  claim before io.save_with(path) {
    load returned _ and after load returned _ { last holds_other_data(path) returned false }
  }

  claim never uses files except [files.read, io.save_with]

  protect_other_data(out)  // This one only spares the user a wait.
  Loaded { source, warning } = load(file, fill, whole_log, longest_log)
  hood = source.indexed(longest_log)
  protect_other_data(out)
  io.save_with(out, add => index_file.encode(hood, add))
  warn_if_any(warning)
  io.with_stdout(add => add("{report.summary(file.text(), hood.extent)}\n"))
  :done
}

// Such a file may be a log, which unlike an index can't be made again.
fn protect_other_data(out: Path) {
  if holds_other_data(out) { fail Refusal { message: report.out_is_not_an_index } }
}

fn holds_other_data(path: Path) -> Bool {
  stat = io.stat(path) else return false
  if stat.kind is not :file or stat.size == 0 { return false }
  not is_index(io.open(path))
}

fn is_index(file: io.File) -> Bool {
  start = file.read_exact(0, index_file.magic.size) else return false
  start.starts_with(index_file.magic)
}

fn query(file: cli.FileOrDash, windows: [Window], fill: Fill?, period: Period) -> Outcome {
  lengths = lengths_of(windows)
  Loaded { source, warning } = load(file, fill, period, lengths.max() else 0)
  warn_if_any(warning)
  answers = source.query(lengths)
  io.with_stdout(add => {
    add("{report.summary(file.text(), source.extent())}\n")
    add(report.extremes(answers, lengths))
  })

  if not answers.has(none) { return :done }
  warn(report.about(file.text(), report.too_short(Subject.for_hood(period))))
  :too_short
}

fn print_table(file: cli.FileOrDash, fill: Fill?, period: Period) -> Outcome {
  Loaded { source, warning } = load(file, fill, period, longest_log)
  warn_if_any(warning)
  hood = source.indexed(longest_log)
  if hood.extent.filled is not none { warn(report.summary(file.text(), hood.extent)) }
  longest = hood.index.minutes
  io.with_stdout(add => {
    add(rows.heading)
    var piece = rows.Piece.new()
    for shortest in 0..longest by piece_rows {
      piece.write(hood.index, shortest, min(shortest + piece_rows, longest))
      add(piece.text())
    }
  })

  :done
}

// A hood that can't be read doesn't keep the others from being checked.
type Checked = answer(Outcome, text: Text, warning: Text?) | refusal(message: Text)

fn check_all(files: [cli.FileOrDash], given: [Limit], fill: Fill?, period: Period) -> Outcome {
  shortest_first = given.sorted_by(limit => limit.window)
  if can_share_out(files) {
    return cores.fold(
      files,
      :in_order,
      Outcome.done,
      file => check_one(file, shortest_first, fill, period),
      (edit outcome, take checked) => { outcome = outcome.worse(checked.print()) },
    )
  }

  var outcome = Outcome.done, seen = inputs.Seen.new(:streams)
  for file in files {
    checked = if seen.add(file) is not none {
      Checked.refusal(report.already_read(file.text()))
    } else {
      check_one(file, shortest_first, fill, period)
    }

    outcome = outcome.worse(checked.print())
  }

  outcome
}

// Whether to give each core whole files. Pipes have to be read in turn, and a file that's more than
// one core's share is quicker with all of them.
fn can_share_out(files: [cli.FileOrDash]) -> Bool {
  var total = i128(0), largest = 0
  for file in files {
    path = file.path() else return false

    // A file that can't be found is reported when its turn comes.
    stat = (io.stat(path) catch _ { return false }) else continue
    if stat.kind is not :file { return false }
    total += stat.size
    largest = max(largest, stat.size)
  }

  total > log_files.large_bytes and largest <= total / cores.count()
}

fn check_one(file: cli.FileOrDash, given: [Limit], fill: Fill?, period: Period) -> Checked {
  longest = given.map(limit => limit.window).max() else 0
  Loaded { source, warning } = load(file, fill, period, longest) catch Refusal(refusal) {
    return :refusal(refusal.message)
  }

  (extent, findings) = (source.extent(), source.check(given))
  verdicts = report.verdicts(Subject.for_hood(period), extent.start, extent.minutes, findings)
  :answer(Outcome.of(findings), "{report.summary(file.text(), extent)}\n{verdicts}", warning)
}

fn Checked.print(self) -> Outcome {
  match self {
    :refusal(message) => refuse(message)
    :answer(outcome, text, warning) => {
      warn_if_any(warning)
      io.with_stdout(add => add(text))
      outcome
    }
  }
}

fn answer_for_fan(files: [cli.FileOrDash], asked: FanOptions, fill: Fill?) -> Outcome {
  refuse_repeats(files)
  given = files.map(file => load_log(file, fill, whole_log))
  together = Fan.of(given, fill, asked.overlap) catch e {
    fail Refusal {
      message: report.fan_refusal(e.problem, files[e.log].text(), files[e.other].text()),
    }
  }

  end = together.start.time + together.open.minutes
  for i, log in given { warn_if_any(left_open_warning(files[i], log, fill, end)) }
  io.with_stdout(add => {
    for i, log in given { add("{report.summary(files[i].text(), Extent.of(log))}\n") }
    add(report.fan_summary(together))
  })

  match asked.capacity {
    some(capacity) => check_fan(together, capacity, asked.limits)
    none => query_fan(together, lengths_of(asked.windows))
  }
}

// This has to come before any reading, since opening a named pipe again would wait forever.
fn refuse_repeats(files: [cli.FileOrDash]) {
  var seen = inputs.Seen.new(:all_inputs)
  for file in files {
    if seen.add(file) is some(earlier) {
      fail Refusal { message: report.already_counted(file.text(), earlier) }
    }
  }
}

fn query_fan(together: Fan, lengths: [Minutes]) -> Outcome {
  io.with_stdout(add => add(report.fan_extremes(together.query(lengths), lengths)))
  if lengths.all(length => length <= together.open.minutes) { return :done }
  warn(report.too_short(:fan))
  :too_short
}

fn check_fan(together: Fan, capacity: Capacity, given: [Limit]) -> Outcome {
  findings = together.check(capacity, given.sorted_by(limit => limit.window))
  io.with_stdout(add => add(report.verdicts(:fan, together.start, together.open.minutes, findings)))
  Outcome.of(findings)
}

fn load_log(file: cli.FileOrDash, fill: Fill?, period: Period) -> HoodLog {
  match read_or_refuse(file, fill, period, 0) {
    :log(log) => log
    :saved(_) => fail Refusal { message: report.needs_log(file.text()) }
  }
}

// The warning goes with the hood's answer, so it isn't printed if the hood is refused after all.
data Loaded { source: Source, warning: Text? }

// Of a saved index, it keeps only the lengths up to `longest`.
fn load(file: cli.FileOrDash, fill: Fill?, period: Period, longest: Minutes) -> Loaded {
  // With a period, the commands get a log that was read for it and cut to it, and never an index.
  // No hood is answered for a period that its entries say nothing about.
  claim if succeeds and period != whole_log {
    result.source is :log(part) and any log: HoodLog {
      any entries: List<logs.Entry> {
        log.is_made_of(entries, fill, period)
          and period.is_on_record(entries, fill)
          and period.is_cut(part, log, fill)
          and period.counts_filled(part, entries, fill)
      }
    }
  }

  if period != whole_log {
    log = load_log(file, fill, period)
    part = period.cut(log, fill) catch e {
      fail Refusal { message: report.about(file.text(), e.text()) }
    }

    warning = left_open_warning(file, log, fill, part.end())
    return Loaded { source: :log(part), warning }
  }

  source = read_or_refuse(file, fill, whole_log, longest)

  // A saved index can't be filled again, so its answers wouldn't be the ones that were asked for.
  if source.extent().filled is some(filled) and fill is some(method) and method != filled.method {
    fail Refusal { message: report.already_filled(file.text(), filled.method) }
  }

  warning = if source is :log(log) { left_open_warning(file, log, fill, log.end()) } else { none }
  Loaded { source, warning }
}

// A logger that writes only changes can't say how long its last opening lasted. That's worth a
// warning if the time that's answered for, which runs up to `end`, stops just where the log does.
fn left_open_warning(file: cli.FileOrDash, log: HoodLog, fill: Fill?, end: Int) -> Text? {
  if fill != :previous or log.end() != end or log.timeline.last_state() is :closed { return none }
  report.still_open(file.text(), log.start, log.timeline.minutes)
}

fn read_or_refuse(file: cli.FileOrDash, fill: Fill?, period: Period, longest: Minutes) -> Source {
  read_source(file.path(), fill, period, longest) catch failure {
    fail Refusal {
      message: match failure {
        logs.Error(e) => report.about(file.text(), e.text())
        index_file.Error(e) => report.about(file.text(), e.text())
        io.Error(e) => e.unquoted()
      },
    }
  }
}

fn read_source(path: Path?, fill: Fill?, period: Period, longest: Minutes) -> Source {
  file = io.open(path else return read_stream(io.stdin(), fill, period, longest))
  stat = file.stat()
  if stat.kind is :file and stat.size > log_files.large_bytes and not is_index(file) {
    return :log(log_files.read_large(file, stat.size, fill, period))
  }

  read_stream(file.into_reader(), fill, period, longest)
}

fn read_stream(take input: io.Reader, fill: Fill?, period: Period, longest: Minutes) -> Source {
  _ = input.fill(index_file.magic.size)
  if input.buffered().starts_with(index_file.magic) { return :saved(read_index(input, longest)) }

  :log(log_files.read_stream(input, fill, period))
}

fn read_index(take input: io.Reader, longest: Minutes) -> Hood {
  // However the input arrives, a saved index is read back, unless a read fails.
  claim never uses files except [files.read]
  spec name = (old input).name
  spec is_unread = (old input).position() == 0 and (old input).end == system.no_limit
  claim every contents: List<u8> {
    every saved: Hood {
      if is_unread
          and io.holds(name, contents)
          and index_file.is_saved_form(contents, saved)
          and index_file.can_be_saved(saved) {
        fails io.Error or (succeeds and index_file.is_read_from(result, saved, longest))
      }
    }
  }

  // Nothing is accepted unless the checksum of the whole input is intact.
  claim every contents: List<u8> {
    if succeeds and is_unread and io.holds(name, contents) { index_file.is_intact(contents) }
  }

  header_size = min(input.fill(index_file.header_bytes), index_file.header_bytes)
  var decoder = index_file.Decoder.new(input.buffered()[..header_size], longest)
  input.skip(header_size)
  while input.fill(8) >= 8 {
    invariant input.name == name
      and input.end == (old input).end
      and decoder.keeps(header_size, longest)
    invariant every contents: List<u8> {
      if is_unread and io.holds(name, contents) {
        input.position() <= contents.size
          and decoder.bytes_with([]) == contents[..input.position()]
          and header_size == min(contents.size, index_file.header_bytes)
      }
    }

    input.skip(decoder.add(input.buffered()))
  }

  decoder.finish(input.buffered())
}
