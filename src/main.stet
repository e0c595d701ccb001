// Reads the command line, runs its command, and turns the outcome into an exit code.
import cli
import io
import ./commands/check
import ./commands/fan
import ./commands/index
import ./commands/query
import ./commands/table
import ./options { Options }
import ./outcomes { Outcome, Refusal, refuse }

// No other command changes a file.
claim never uses files except [files.read, index.run]

pub fn main() -> u8 {
  options = cli.read<Options>("busiest") catch e { return cli.report(e) }
  outcome = run(options) catch failure {
    match failure {
      Refusal(refusal) => refuse(refusal.message)
      io.Error(e) => refuse(e.unquoted())
    }
  }

  outcome.exit_code
}

fn run(options: Options) -> Outcome {
  fill = options.fill
  match options.command {
    :index(file, save) => index.run(file, save.out.path(), fill)
    :query(file, windows, period) => query.run(file, windows, fill, period)
    :table(file, period) => table.run(file, fill, period)
    :check(files, asked, period) => check.run(files, asked.limits, fill, period)
    :fan(files, asked) => fan.run(files, asked, fill)
  }
}
