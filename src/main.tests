// These tests run the real main on a simulated machine.
import server/scenarios { CommandResult, read_file_bytes, run_command, write_file }
import ./limits { Limit }
import ./log_model { Lines, write_log }
import ./logs { Fill }
import ./model { StretchLength }
import ./named_logs { log_text, with_logs }
import ./output_model {
  exit_code_for, single_spaced, slow_extent, slow_row, slow_table, slow_verdict, slow_warning,
  still_open, too_short,
}

test "a gap is refused unless it's filled, and then the answer says so" with scenarios {
  with_logs(["gap"], () => {
    expect run_command("table gap") == CommandResult {
      exit_code: 2,
      stderr: "busiest: gap: line 2: there's a gap of 2m from 2027-01-04T08:01. "
        + "To fill gaps, pass --fill open, --fill closed or --fill previous\n",
    }

    expect run_command("table gap --fill previous") == CommandResult {
      stdout: "minutes,most_open,fewest_open\n1,1,0\n2,2,1\n3,3,2\n4,3,3\n",
      stderr: "busiest: gap: 4m from 2027-01-04T08:00, with 2m of gaps filled as previous\n",
    }
  })
}

test "a file's name can't act on the terminal" with scenarios {
  with_logs([], () => {
    write_file("a\u{1b}[8m", log_text("morning"))
    expect run_command("check a\u{1b}[8m b\u{1b}[8m -l 1h/1h") == CommandResult {
      exit_code: 2,
      stdout: "a\u{fffd}[8m: 2h from 2027-01-04T08:00Z\n  pass 1h/1h: the worst 1h has 50m open\n",
      stderr: "busiest: b\\u\{1b}[8m: no such file or folder\n",
    }
  })
}

test "a log that's empty or out of order is refused" with scenarios {
  (input, message) = each(
    ("time,state\n", "the log has no entries"),
    (
      "2027-01-04T08:00,2027-01-04T08:30,1\n2027-01-04T08:29,0\n",
      "line 2: this is out of order, since earlier lines cover the time through 2027-01-04T08:29",
    ),
  )
  with_logs([], () => {
    expect run_command("table - --fill open", input: input)
      == CommandResult { exit_code: 2, stderr: "busiest: -: {message}\n" }
  })
}

// The proofs stop at entries and findings, so this covers the way from text and back to text.
test "every command prints what sliding a window finds, from a log or its index" (
  lines: Lines,
  fill: Fill,
  allowed: [StretchLength; 2],
  spare: [u8; 2],
) with scenarios {
  set_time_limit(120s)
  (text, log, filled) = write_log(lines, fill)
  given = List.filled_by(2, i => Limit { allowed: allowed[i] - 1, window: allowed[i] + spare[i] })
  extent = slow_extent(log, 0, filled, fill)
  rows = slow_table(log)
  warning = slow_warning("log", lines, fill, log.size, log.size)
  with_logs([], () => {
    write_file("log", text)
    expect run_command("index log -o saved").exit_code == if filled > 0 { 2 } else { 0 }
    expect run_command("index log -o saved --fill {fill.name}")
      == CommandResult { stdout: "log: {extent}\n", stderr: warning }

    for name in ["log", "saved"] {
      hood = "{name} --fill {fill.name}"
      stderr = if name == "log" { warning } else { "" }
      filling = if filled > 0 { "busiest: {name}: {extent}\n" } else { "" }
      expect run_command("table {hood}") == CommandResult { stdout: rows, stderr: stderr + filling }

      queried = run_command("query {hood} {given[0].window} {given[1].window}")
      longest = max(given[0].window, given[1].window)
      expect queried.stderr == stderr + too_short("{name}: the log", log.size, longest)
      expect single_spaced(queried.stdout)[2..] == given.map(limit => slow_row(log, limit.window))

      verdicts =
        given.sorted_by(limit => limit.window).map(limit => slow_verdict(log, limit, name == "log"))
      exit_code = exit_code_for(verdicts)
      stdout = "{name}: {extent}\n  {verdicts.join("\n  ")}\n"
      expect run_command("check {hood} -l {given[0]} -l {given[1]}")
        == CommandResult { exit_code, stdout, stderr }
    }
  })
}

fn zero_byte_in(name: Str, line: Int) -> Text {
  "busiest: {name}: line {line}: there's a zero byte, so the file is damaged or isn't UTF-8 text\n"
}

test "a log whose start was overwritten with zero bytes is refused" with scenarios {
  stdout = """
    hood3.csv: 2d from 2027-01-04T00:00Z
      FAIL 45m/1h: the worst 1h has 50m open; the shortest failing length is 56m, starting at 2027-01-04T08:00Z
      FAIL 30m/1d: the worst 1d has 1h40m open; the shortest failing length is 31m, starting at 2027-01-04T14:00Z

    """
  with_logs(["hood3.csv"], () => {
    write_file(
      "zeroed.csv",
      "\u{0}".repeat(180) + "start,end,state\n{log_text("hood3.csv")}\n"[180..],
    )
    expect run_command("check zeroed.csv hood3.csv -l 45m/1h -l 30m/1d")
      == CommandResult { exit_code: 2, stdout, stderr: zero_byte_in("zeroed.csv", 1) }
  })
}

test "every command refuses a log that's zeroed from the middle of a comment" with scenarios {
  text = "2027-01-04T00:00Z,2027-01-04T08:00Z,closed\n# ser" + "\u{0}".repeat(20)
  name = each("comment.csv", "-")
  with_logs([], () => {
    write_file("comment.csv", text)
    for command in [
      "index -o saved",
      "query",
      "table --until 2027-01-04T01:00Z",
      "check -l 45m/1h",
      "fan -w 1h",
    ] {
      expect run_command("{command} {name}", input: text)
        == CommandResult { exit_code: 2, stderr: zero_byte_in(name, 2) }
    }

    expect read_file_bytes("saved") is none
  })
}

test "check warns of a hood that was left open, and keeps its verdict" with scenarios {
  stdout = """
    left.csv: 8h1m from 2027-01-04T00:00Z, with 7h59m of gaps filled as previous
      pass 45m/1h: the worst 1h has 1m open

    """
  with_logs(["left.csv"], () => {
    expect run_command("check left.csv --fill previous -l 45m/1h")
      == CommandResult { stdout, stderr: still_open("left.csv", "2027-01-04T08:01Z") }
  })
}

test "fan warns of a hood that was left open at the end of the overlap" with scenarios {
  stdout = """
    left.csv: 8h1m from 2027-01-04T00:00Z, with 7h59m of gaps filled as previous
    quiet.csv: 12h1m from 2027-01-04T00:00Z, with 11h58m of gaps filled as previous
    together: 8h1m from 2027-01-04T00:00Z
    peak: 1 of 2 open, first at 2027-01-04T08:00Z
      pass 10m/1h: the worst 1h has 0m overloaded

    """
  with_logs(["left.csv", "quiet.csv"], () => {
    expect run_command("fan left.csv quiet.csv --fill previous --overlap --capacity 1 -l 10m/1h")
      == CommandResult { stdout, stderr: still_open("left.csv", "2027-01-04T08:01Z") }
  })
}

test "a period gets the warning only if it ends when the log does" with scenarios {
  (until, is_warned) = each(("08:00", false), ("08:01", true), ("08:02", false))
  with_logs(["left.csv"], () => {
    done = run_command("query left.csv 1h --fill previous --until 2027-01-04T{until}Z")
    expect done.exit_code == 0
    expect done.stderr == if is_warned { still_open("left.csv", "2027-01-04T08:01Z") } else { "" }
  })
}

test "a refused hood or a saved index gets no warning" with scenarios {
  (arguments, exit_code) = each(
    ("check saved -l 45m/1h", 0),
    ("check left.csv -l 45m/1h --from 2027-01-03T00:00Z", 2),
    ("index left.csv -o quiet.csv", 2),
    ("fan left.csv saved", 2),
  )
  with_logs(["left.csv", "quiet.csv"], () => {
    _ = run_command("index left.csv -o saved --fill previous")
    done = run_command("{arguments} --fill previous")
    expect done.exit_code == exit_code and not done.stderr.contains("still open")
  })
}

test "a hood can be left open in the calendar's last minute" with scenarios {
  zone = each("", "Z")
  with_logs([], () => {
    done = run_command("query - 1m --fill previous", input: "9999-12-31T23:59{zone},open")
    expect done.exit_code == 0 and done.stderr == still_open("-", "10000-01-01T00:00{zone}")
  })
}

test "a spreadsheet's export is read, with its heading, spaces and offsets" with scenarios {
  text = "# Hood 7\r\nStart,End,State\r\n\r\n"
    + "2027-01-04 01:00:00+01:00, 2027-01-04 09:00:00+01:00, CLOSED\r\n"
    + "2027-01-04T08:00Z,2027-01-04T08:30Z,1\r\n"
    + "2027-01-04T08:30Z,2027-01-04T08:40Z,0\r\n"
    + "2027-01-04T03:40-05:00,2027-01-04T04:10-05:00,Open\r\n"
    + "2027-01-04T09:10Z,2027-01-05T08:00Z,closed"
  stdout = """
    export.csv: 1d8h from 2027-01-04T00:00Z
    window  minutes  most open  fewest open
    1h           60         50            0
    1d         1440         60           60
    1w        10080          -            -

    """
  stderr = "busiest: export.csv: the log is shorter than a window, so that window has no answer\n"
  with_logs([], () => {
    write_file("export.csv", text)
    expect run_command("query export.csv") == CommandResult { exit_code: 3, stdout, stderr }
  })
}
