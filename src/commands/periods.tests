// How query, table and check answer for a period.
import server/scenarios { CommandResult, run_command, write_file }
import /src/limits { Limit }
import /src/log_model { Lines, slow_period, time_at, write_log }
import /src/logs { Fill }
import /src/model { StretchLength }
import /src/named_logs { log_text, with_logs }
import /src/output_model {
  exit_code_for, single_spaced, slow_extent, slow_row, slow_table, slow_verdict, slow_warning,
  too_short,
}

test "query answers for a period, and not for a window that's longer" with scenarios {
  stdout = """
    hood3.csv: 5h50m from 2027-01-04T08:20Z
    window  minutes  most open  fewest open
    1h           60         40            0
    5h50m       350         50           50
    5h51m       351          -            -

    """
  stderr = "busiest: hood3.csv: the period is shorter than a window, so that window has no answer\n"
  with_logs(["hood3.csv"], () => {
    period = "--from 2027-01-04T08:20Z --until 2027-01-04T14:10Z"
    expect run_command("query hood3.csv {period} 1h 5h50m 5h51m")
      == CommandResult { exit_code: 3, stdout, stderr }
  })
}

test "query answers for a period that ends far in the future" with scenarios {
  stdout = """
    hood3.csv: 416010w4d23h59m from 2027-01-04T00:00Z, with 416010w2d23h59m of gaps filled as previous
    window  minutes  most open  fewest open
    1h           60         50            0

    """
  with_logs(["hood3.csv"], () => {
    expect run_command("query hood3.csv 1h --fill previous --until 9999-12-31T23:59Z")
      == CommandResult { stdout }
  })
}

test "table has a row for each length up to the period's" with scenarios {
  stdout = "minutes,most_open,fewest_open\n1,1,0\n2,2,0\n3,2,1\n4,3,1\n5,3,2\n6,3,3\n"
  with_logs([], () => {
    period = "--from '{each("", " ")}2027-01-04 08:28:00' --until 2027-01-04T08:34"
    expect run_command("table - {period}", input: log_text("local.csv")) == CommandResult { stdout }
  })
}

test "check judges each hood from a time on" with scenarios {
  stdout = """
    hood3.csv: 1d from 2027-01-05T00:00Z
      pass 45m/1h: the worst 1h has 20m open
      undecided 2h/1w: the period covers only 1d, with 20m open
    hood4.csv: 1d from 2027-01-05T00:00Z
      FAIL 45m/1h: the worst 1h has 1h open; the shortest failing length is 46m, starting at 2027-01-05T16:00Z
      undecided 2h/1w: the period covers only 1d, with 1h open

    """
  with_logs(["hood3.csv", "hood4.csv"], () => {
    expect run_command("check hood3.csv hood4.csv --from 2027-01-05T01:00+01:00 -l 2h/1w -l 45m/1h")
      == CommandResult { exit_code: 1, stdout }
  })
}

test "the summary counts only the filled minutes in the period" with scenarios {
  stdout = """
    gaps.csv: 50m from 2027-01-04T08:30Z, with 20m of gaps filled as previous
      FAIL 9m/10m: the worst 10m has 10m open; the shortest failing length is 10m, starting at 2027-01-04T08:30Z
      FAIL 15m/50m: the worst 50m has 20m open; the shortest failing length is 46m, starting at 2027-01-04T08:30Z

    """
  with_logs(["gaps.csv"], () => {
    period = "--from 2027-01-04T08:30Z --until 2027-01-04T09:20Z"
    expect run_command("check gaps.csv --fill previous {period} -l 9m/10m -l 15m/50m")
      == CommandResult { exit_code: 1, stdout }
  })
}

test "a period's filled minutes include those before its log" with scenarios {
  stdout = """
    patchy.csv: 1h from 2027-01-04T07:45Z, with 30m of gaps filled as open
      FAIL 20m/1h: the worst 1h has 30m open; the shortest failing length is 31m, starting at 2027-01-04T07:45Z

    """
  with_logs(["patchy.csv"], () => {
    period = "--from 2027-01-04T07:45Z --until 2027-01-04T08:45Z"
    expect run_command("check patchy.csv --fill open {period} -l 20m/1h")
      == CommandResult { exit_code: 1, stdout }
  })
}

fn no_record(name: Str, covered: Str) -> Text {
  "busiest: {name}: the period has no recorded minute. "
    + "This log covers {covered} from 2027-01-04T00:00Z\n"
}

test "a hood needs a recorded minute in the period, and one is enough" with scenarios {
  dead = "2027-01-04T00:00Z,2027-01-05T00:00Z,closed\n"
  stdout = """
    live.csv: 1d from 2027-01-05T00:00Z, with 23h59m of gaps filled as closed
      pass 45m/1h: the worst 1h has 1m open

    """
  with_logs([], () => {
    write_file("dead.csv", dead)
    write_file("live.csv", "{dead}2027-01-05T00:00Z,open\n")
    period = "--from 2027-01-05T00:00Z --until 2027-01-06T00:00Z"
    expect run_command("check dead.csv live.csv --fill closed {period} -l 45m/1h")
      == CommandResult { exit_code: 2, stdout, stderr: no_record("dead.csv", "1d") }
  })
}

test "a period that's all in a gap can't be filled as open or closed" with scenarios {
  text = "2027-01-04T00:00Z,2027-01-04T08:00Z,closed\n2027-01-04T12:00Z,2027-01-05T00:00Z,closed\n"
  with_logs([], () => {
    write_file("gap.csv", text)
    period = "--from 2027-01-04T08:00Z --until 2027-01-04T12:00Z"
    expect run_command("query gap.csv 1h --fill {each("open", "closed")} {period}")
      == CommandResult { exit_code: 2, stderr: no_record("gap.csv", "1d") }
  })
}

test "the previous state can fill a period between two entries, but not after the last"
    with scenarios {
  stdout = """
    quiet.csv: 2h from 2027-01-04T10:00Z, with 2h of gaps filled as previous
      FAIL 45m/1h: the worst 1h has 1h open; the shortest failing length is 46m, starting at 2027-01-04T10:00Z

    """
  with_logs(["left.csv", "quiet.csv"], () => {
    period = "--from 2027-01-04T10:00Z --until 2027-01-04T12:00Z"
    expect run_command("check left.csv quiet.csv --fill previous {period} -l 45m/1h")
      == CommandResult { exit_code: 2, stdout, stderr: no_record("left.csv", "8h1m") }
  })
}

test "a hood that has no answer for the period is refused by name" with scenarios {
  is_empty = "the period is empty or backwards. This log covers 2d from 2027-01-04T00:00Z"
  needs_zone = "this log's times have a zone, so --from and --until need one too"
  refusals: List<(Text, Text)> = [
    ("--from 2027-01-04T09:00Z --until 2027-01-04T10:00+01:00", is_empty),
    ("--from 2027-01-06T00:00Z --fill open", is_empty),
    ("--from 2027-01-04T09:00", needs_zone),
    ("--from 2027-01-04T09:00Z --until 2027-01-04T10:00", needs_zone),
    (
      "--from 2027-01-03T23:00Z --fill previous",
      "the period starts 1h before this log does. To fill the gap, pass --fill open or --fill closed",
    ),
    (
      "--until 2027-01-06T00:01Z",
      "the period ends 1m after this log does. "
        + "To fill the gap, pass --fill open, --fill closed or --fill previous",
    ),
  ]
  with_logs(["hood3.csv"], () => {
    for (options, message) in refusals {
      expect run_command("query hood3.csv {options}")
        == CommandResult { exit_code: 2, stderr: "busiest: hood3.csv: {message}\n" }
    }
  })
}

test "a saved index is refused for a period, even its own" with scenarios {
  stdout = """
    hood3.csv: 3h55m from 2027-01-04T08:05Z
      FAIL 45m/1h: the worst 1h has 50m open; the shortest failing length is 56m, starting at 2027-01-04T08:05Z

    """
  stderr =
    "busiest: hood3.bwi: a saved index doesn't know when its hood was open, so give its log\n"
  with_logs(["hood3.csv"], () => {
    expect run_command("index hood3.csv -o hood3.bwi")
      == CommandResult { stdout: "hood3.csv: 2d from 2027-01-04T00:00Z\n" }
    period = "--from 2027-01-04T08:05Z --until 2027-01-04T12:00Z"
    expect run_command("check hood3.bwi hood3.csv {period} -l 45m/1h")
      == CommandResult { exit_code: 2, stdout, stderr }
    for arguments in ["query --from 2027-01-04T00:00Z", "table --until 2027-01-06T00:00Z"] {
      expect run_command("{arguments} hood3.bwi") == CommandResult { exit_code: 2, stderr }
    }
  })
}

test "a bad line after the period refuses its log" with scenarios {
  with_logs([], () => {
    expect run_command("table - --until 2027-01-04T00:01Z", input: "{log_text("hood3.csv")}\nopen")
      == CommandResult {
        exit_code: 2,
        stderr: "busiest: -: line 10: expected TIME,STATE or START,END,STATE\n",
      }
  })
}

test "check goes on past a log without zones, and one with a gap after the period" with scenarios {
  with_logs(["hood3.csv", "local.csv", "gaps.csv"], () => {
    expect run_command("check local.csv gaps.csv hood3.csv --until 2027-01-04T08:10Z -l 10m/10m")
      == CommandResult {
        exit_code: 2,
        stdout: "hood3.csv: 8h10m from 2027-01-04T00:00Z\n  pass 10m/10m: the worst 10m has 10m open\n",
        stderr: "busiest: local.csv: this log's times have no zone, so --from and --until can't "
          + "have one\nbusiest: gaps.csv: line 2: there's a gap of 5m from 2027-01-04T08:10Z. "
          + "To fill gaps, pass --fill open, --fill closed or --fill previous\n",
      }
  })
}

test "a time that can't be read refuses the run, as a period does for index or fan" with scenarios {
  (arguments, reason) = each(
    ("check hood3.csv -l 1h/1h --from 2027-01-04", "--from must be a time"),
    ("query hood3.csv --until 2027-01-04T08:30:15Z", "--until must be a time"),
    ("table hood3.csv --from=", "--from must be a time"),
    ("index hood3.csv -o hood3.bwi --from 2027-01-04T08:00Z", "unknown option --from"),
    ("fan hood3.csv --until 2027-01-04T08:00Z", "unknown option --until"),
  )
  with_logs(["hood3.csv"], () => {
    refused = run_command(arguments)
    expect refused.exit_code == 2 and refused.stdout == "" and refused.stderr.contains(reason)
  })
}

// How far in from a log's end a period's is, in hundredths of the log.
type Inset = Int where -20 <= it <= 110

test "for a period, every command prints what sliding a window over its minutes finds" (
  lines: Lines,
  fill: Fill?,
  from: Inset?,
  until: Inset?,
  needed: StretchLength,
  spare: StretchLength,
) with scenarios {
  set_time_limit(120s)
  origin = 1000
  (text, whole, _) = write_log(lines, :open, origin)
  (start, end) = (whole.size * (from else 0) / 100, whole.size * (100 - (until else 0)) / 100)
  limit = Limit { allowed: needed - 1, window: needed + spare - 1 }
  var hood = "log"
  if fill is some(method) { hood.add(" --fill {method.name}") }
  if until is not none { hood.add(" --until {time_at(origin + end)}") }
  if from is not none or until is none { hood.add(" --from {time_at(origin + start)}") }

  with_logs([], () => {
    write_file("log", text)
    tabled = run_command("table {hood}")
    queried = run_command("query {hood} {limit.window}")
    checked = run_command("check {hood} -l {limit}")
    (log, filled) = slow_period(lines, fill, start, end) else {
      for done in [tabled, queried, checked] {
        expect done.exit_code == 2
          and done.stdout == ""
          and done.stderr.starts_with("busiest: log: ")
          and done.stderr.lines().size == 1
      }

      return
    }

    summary = "log: {slow_extent(log, origin + start, filled, fill)}"
    stderr = slow_warning("log", lines, fill, origin + whole.size, origin + end)
    filling = if filled > 0 { "busiest: {summary}\n" } else { "" }
    expect tabled == CommandResult { stdout: slow_table(log), stderr: stderr + filling }

    answers = single_spaced(queried.stdout)
    expect answers[0] == summary
    expect answers[2..] == [slow_row(log, limit.window)]
    expect queried.exit_code == if limit.window <= log.size { 0 } else { 3 }
    expect queried.stderr == stderr + too_short("log: the period", log.size, limit.window)

    verdict = slow_verdict(log, limit, true, origin + start).replace("the log", "the period")
    stdout = "{summary}\n  {verdict}\n"
    expect checked == CommandResult { exit_code: exit_code_for([verdict]), stdout, stderr }
  })
}
