// Tests of the program as a whole. Those for one command or one topic are in commands/.
import server/scenarios { CommandResult, run_command, write_file }
import ./limits { Limit }
import ./log_model { Lines, write_log }
import ./logs { Fill }
import ./model { StretchLength }
import ./named_logs { log_text, with_logs }
import ./output_model {
  exit_code_for, single_spaced, slow_extent, slow_row, slow_table, slow_verdict, slow_warning,
  too_short,
}

test "a file's name can't act on the terminal" with scenarios {
  with_logs([], () => {
    write_file("a\u{1b}[8m", log_text("morning"))
    expect run_command("check a\u{1b}[8m b\u{1b}[8m -l 1h/1h") == CommandResult {
      exit_code: 2,
      stdout: "a\u{fffd}[8m: 2h from 2027-01-04T08:00Z\n  pass 1h/1h: the worst 1h has 50m open\n",
      stderr: "busiest: b\\u\{1b}[8m: no such file or folder\n",
    }
  })
}

// The proofs stop at entries and findings, so this covers the way from text and back to text.
test "every command prints what sliding a window finds, from a log or its index" (
  lines: Lines,
  fill: Fill,
  allowed: [StretchLength; 2],
  spare: [u8; 2],
) with scenarios {
  set_time_limit(120s)
  (text, log, filled) = write_log(lines, fill)
  given = List.filled_by(2, i => Limit { allowed: allowed[i] - 1, window: allowed[i] + spare[i] })
  extent = slow_extent(log, 0, filled, fill)
  rows = slow_table(log)
  warning = slow_warning("log", lines, fill, log.size, log.size)
  with_logs([], () => {
    write_file("log", text)
    expect run_command("index log -o saved").exit_code == if filled > 0 { 2 } else { 0 }
    expect run_command("index log -o saved --fill {fill.name}")
      == CommandResult { stdout: "log: {extent}\n", stderr: warning }

    for name in ["log", "saved"] {
      hood = "{name} --fill {fill.name}"
      stderr = if name == "log" { warning } else { "" }
      filling = if filled > 0 { "busiest: {name}: {extent}\n" } else { "" }
      expect run_command("table {hood}") == CommandResult { stdout: rows, stderr: stderr + filling }

      queried = run_command("query {hood} {given[0].window} {given[1].window}")
      longest = max(given[0].window, given[1].window)
      expect queried.stderr == stderr + too_short("{name}: the log", log.size, longest)
      expect single_spaced(queried.stdout)[2..] == given.map(limit => slow_row(log, limit.window))

      verdicts =
        given.sorted_by(limit => limit.window).map(limit => slow_verdict(log, limit, name == "log"))
      exit_code = exit_code_for(verdicts)
      stdout = "{name}: {extent}\n  {verdicts.join("\n  ")}\n"
      expect run_command("check {hood} -l {given[0]} -l {given[1]}")
        == CommandResult { exit_code, stdout, stderr }
    }
  })
}
