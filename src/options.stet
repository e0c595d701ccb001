// The command line. The comments on its types, cases and fields are the text of --help.
import cli
import ./fan { Capacity }
import ./limits { Limit }
import ./logs { Fill }
import ./minutes { Minutes, Window }
import ./periods { Period }

// Finds the most and fewest minutes that a fume hood was open in any window of a given length.
// Each line of a log is TIME,STATE for one minute, or START,END,STATE for a range of them, as in
// 2027-01-04T08:00Z,2027-01-04T09:30Z,open. A HOOD is a log or a saved index, or - for
// standard input.
pub data Options {
  fill: Fill?,  // how to fill a log's gaps, which are otherwise refused
  command: Command,
}

pub type Command =
  | index(log: cli.FileOrDash, Save)  // save a log's index, to answer from later
  // print the extremes for some lengths, or for 1h, 1d and 1w
  | query(hood: cli.FileOrDash, lengths: List<Window>, Period)
  | table(hood: cli.FileOrDash, Period)  // print the extremes for every length, as CSV
  | check(hoods: Files, Check, Period)   // check hoods against limits
  | fan(logs: Files, FanOptions)         // answer for hoods that share a fan

pub type Files = List<cli.FileOrDash> where it.size > 0
pub type Limits = List<Limit> where it.size > 0, "at least one is needed"

pub data Save {
  out: cli.File,  // where to save the index
}

pub data Check {
  limits: Limits,  // the most time open in any window, such as 45m/1h
}

pub data FanOptions {
  overlap: Bool,          // answer only for the time that every log covers
  windows: List<Window>,  // a length to answer for, in place of 1h, 1d and 1w
  capacity: Capacity?,    // how many open hoods the fan can serve
  limits: List<Limit>,    // the most time overloaded in any window, such as 10m/1h
}
  where (capacity is none) == limits.is_empty(), "--capacity and --limit have to be given together",
    windows.is_empty() or limits.is_empty(), "--window can't be given with --capacity and --limit"

pub Save is cli.Cli { out as "-o --out INDEX" }
pub Check is cli.Cli { limits as "-l --limit OPEN/WINDOW" }

pub FanOptions is cli.Cli {
  windows as "-w --window LENGTH", limits as "-l --limit OVERLOADED/WINDOW"
}

pub Options is cli.Cli { fill as "--fill", command as "COMMAND" }

const usual_lengths: List<Minutes> = [60, 24 * 60, 7 * 24 * 60]

pub fn lengths_of(windows: [Window]) -> List<Minutes> {
  if windows.is_empty() { usual_lengths } else { windows.map(window => window.minutes) }
}
