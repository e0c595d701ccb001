// Turns the inputs that the command line names into hoods to answer for, or refuses them by name.
import cli
import io
import system
import ./fan { Fan }
import ./hoods { Extent, Hood, Source }
import ./index_file
import ./inputs
import ./log_files { LogText }
import ./log_reader
import ./logs { Fill, HoodLog }
import ./minutes { Minutes }
import ./outcomes { Refusal }
import ./periods { Period, whole_log }
import ./report

// The warning goes with the hood's answer, so it isn't printed if the hood is refused after all.
pub data Loaded { source: Source, warning: Text? }

// Of a saved index, it keeps only the lengths up to `longest`.
pub fn load(file: cli.FileOrDash, fill: Fill?, period: Period, longest: Minutes) -> Loaded {
  // With a period, the commands get a log that was cut to it, and never an index.
  // No hood is answered for a period that its entries say nothing about.
  claim if succeeds and period != whole_log {
    result.source is :log(part) and any log: HoodLog {
      any entries: List<logs.Entry> {
        log.is_made_of(entries, fill)
          and period.is_on_record(entries, fill)
          and period.is_cut(part, log, fill)
          and period.counts_filled(part, entries, fill)
      }
    }
  }

  name = file.text()
  refusing(name, () => match open(file.path()) {
    :log(text) => {
      reading = text.read(fill, period)
      warning = still_open_warning(name, reading.log, fill, reading.period_end())
      Loaded { source: :log(reading.cut()), warning }
    }
    :index(input) if period != whole_log => fail needs_log(name, input)
    :index(input) => {
      hood = read_index(input, longest)
      refuse_other_fill(name, hood.extent, fill)
      Loaded { source: :saved(hood), warning: none }
    }
  })
}

// `extents` has one for each log, in the order that they were given.
pub data LoadedFan { together: Fan, extents: List<Extent>, warnings: List<Text> }

pub fn load_fan(files: [cli.FileOrDash], fill: Fill?, overlap: Bool) -> LoadedFan {
  refuse_repeats(files)
  given = files.map(file => load_log(file, fill))
  together = Fan.of(given, fill, overlap) catch e {
    fail Refusal {
      message: report.fan_refusal(e.problem, files[e.log].text(), files[e.other].text()),
    }
  }

  end = together.start.time + together.open.minutes
  warnings =
    List.filled_by(given.size, i => still_open_warning(files[i].text(), given[i], fill, end))
  LoadedFan { together, extents: given.map(Extent.of), warnings: warnings.filter_map(due => due) }
}

// This has to come before any reading, since opening a named pipe again would wait forever.
fn refuse_repeats(files: [cli.FileOrDash]) {
  var seen = inputs.Seen.new(:all_inputs)
  for file in files {
    if seen.add(file) is some(earlier) {
      fail Refusal { message: report.already_counted(file.text(), earlier) }
    }
  }
}

fn load_log(file: cli.FileOrDash, fill: Fill?) -> HoodLog {
  refusing(file.text(), () => match open(file.path()) {
    :log(text) => text.read(fill, whole_log).log
    :index(input) => fail needs_log(file.text(), input)
  })
}

// A logger that writes only changes can't say how long its last opening lasted. That's worth a
// warning if the time that's answered for, which runs up to `end`, stops just where the log does.
fn still_open_warning(name: Str, log: HoodLog, fill: Fill?, end: Int) -> Text? {
  if fill != :previous or log.end() != end or log.timeline.last_state() is :closed { return none }
  report.still_open(name, log.start, log.timeline.minutes)
}

// Returns the refusal of an index that was given in place of a log. It's read first, so that a
// damaged one is called damaged, but none of its lengths are kept.
fn needs_log(name: Str, take input: io.Reader) -> Refusal {
  _ = read_index(input, longest: 0)
  Refusal { message: report.needs_log(name) }
}

// A saved index can't be filled again, so its answers wouldn't be the ones that were asked for.
fn refuse_other_fill(name: Str, saved: Extent, fill: Fill?) {
  if saved.filled is some(filled) and fill is some(method) and method != filled.method {
    fail Refusal { message: report.already_filled(name, filled.method) }
  }
}

// Turns whatever goes wrong with an input into a refusal that names it.
fn refusing<T>(
  name: Str,
  work: fn() -> T fails Refusal | log_reader.Error | periods.Error | index_file.Error | io.Error,
) -> T {
  work() catch failure {
    fail Refusal {
      message: match failure {
        Refusal(refusal) => refusal.message
        log_reader.Error(e) => report.about(name, e.text())
        periods.Error(e) => report.about(name, e.text())
        index_file.Error(e) => report.about(name, e.text())
        io.Error(e) => e.unquoted()
      },
    }
  }
}

// An input that's still to be read, and what its first bytes say that it holds.
type Opened = log(LogText) | index(io.Reader)

// With no path, it opens standard input.
fn open(path: Path?) -> Opened {
  file = io.open(path else return open_stream(io.stdin()))
  stat = file.stat()
  if stat.kind is :file and stat.size > log_files.large_bytes and not is_index(file) {
    return :log(:large_file(file, stat.size))
  }

  open_stream(file.into_reader())
}

fn open_stream(take input: io.Reader) -> Opened {
  _ = input.fill(index_file.magic.size)
  if input.buffered().starts_with(index_file.magic) { :index(input) } else { :log(:stream(input)) }
}

pub fn is_index(file: io.File) -> Bool {
  start = file.read_exact(0, index_file.magic.size) else return false
  start.starts_with(index_file.magic)
}

fn read_index(take input: io.Reader, longest: Minutes) -> Hood {
  // However the input arrives, a saved index is read back, unless a read fails.
  claim never uses files except [files.read]
  spec name = (old input).name
  spec is_unread = (old input).position() == 0 and (old input).end == system.no_limit
  claim every contents: List<u8> {
    every saved: Hood {
      if is_unread
          and io.holds(name, contents)
          and index_file.is_saved_form(contents, saved)
          and index_file.can_be_saved(saved) {
        fails io.Error or (succeeds and index_file.is_read_from(result, saved, longest))
      }
    }
  }

  // Nothing is accepted unless the checksum of the whole input is intact.
  claim every contents: List<u8> {
    if succeeds and is_unread and io.holds(name, contents) { index_file.is_intact(contents) }
  }

  header_size = min(input.fill(index_file.header_bytes), index_file.header_bytes)
  var decoder = index_file.Decoder.new(input.buffered()[..header_size], longest)
  input.skip(header_size)
  while input.fill(8) >= 8 {
    invariant input.name == name
      and input.end == (old input).end
      and decoder.keeps(header_size, longest)
    invariant every contents: List<u8> {
      if is_unread and io.holds(name, contents) {
        input.position() <= contents.size
          and decoder.bytes_with([]) == contents[..input.position()]
          and header_size == min(contents.size, index_file.header_bytes)
      }
    }

    input.skip(decoder.add(input.buffered()))
  }

  decoder.finish(input.buffered())
}
