// Saves a log's index. This is the only command that changes a file.
import cli
import io
import /src/index_file
import /src/loading { Loaded, is_index, load }
import /src/logs { Fill }
import /src/minutes { longest_log }
import /src/outcomes { Outcome, Refusal, warn_if_any }
import /src/periods { whole_log }
import /src/report

pub fn run(file: cli.FileOrDash, out: Path, fill: Fill?) -> Outcome {
  // Loading can take any amount of time, so a look at the file from before then won't do.
  claim before io.save_with(path) {
    load returned _ and after load returned _ { last holds_other_data(path) returned false }
  }

  claim never uses files except [files.read, io.save_with]

  protect_other_data(out)  // This one only spares the user a wait.
  Loaded { source, warning } = load(file, fill, whole_log, longest_log)
  hood = source.indexed(longest_log)
  protect_other_data(out)
  io.save_with(out, add => index_file.encode(hood, add))
  warn_if_any(warning)
  io.with_stdout(add => add("{report.summary(file.text(), hood.extent)}\n"))
  :done
}

// Such a file may be a log, which unlike an index can't be made again.
fn protect_other_data(out: Path) {
  if holds_other_data(out) { fail Refusal { message: report.out_is_not_an_index } }
}

fn holds_other_data(path: Path) -> Bool {
  stat = io.stat(path) else return false
  if stat.kind is not :file or stat.size == 0 { return false }
  not is_index(io.open(path))
}
