import server/scenarios { CommandResult, run_command, write_file }
import /src/fan_model { PlainLog, line_up }
import /src/log_model { GapLength, Lines, time_at, write_log }
import /src/minutes { length_text }
import /src/model { StretchLength }
import /src/named_logs { with_logs }
import /src/output_model {
  exit_code_for, single_spaced, slow_fan_rows, slow_verdict, slow_warning, too_short,
}

test "fan has a row for each number of hoods up to the peak, and for their sum" with scenarios {
  stdout = """
    a.csv: 2h from 2027-01-04T08:00Z
    b.csv: 2h from 2027-01-04T08:00Z
    c.csv: 2h from 2027-01-04T08:00Z
    together: 2h from 2027-01-04T08:00Z
    peak: 2 of 3 open, first at 2027-01-04T08:20Z
    window  minutes  hoods  most open  fewest open
    1h           60     1+         60           30
    1h           60     2+         25            0
    1h           60    sum         85           30
    30m          30     1+         30            0
    30m          30     2+         25            0
    30m          30    sum         55            0

    """
  with_logs(["a.csv", "b.csv", "c.csv"], () => {
    expect run_command("fan a.csv b.csv c.csv -w 1h --window 30m") == CommandResult { stdout }
  })
}

test "two files with equal contents are two hoods, whose peak may be 0" with scenarios {
  stdout = """
    one: 1w from 2027-01-04T08:00
    two: 1w from 2027-01-04T08:00
    together: 1w from 2027-01-04T08:00
    peak: 0 of 2 open, first at 2027-01-04T08:00
    window  minutes  hoods  most open  fewest open
    1h           60    sum          0            0
    1d         1440    sum          0            0
    1w        10080    sum          0            0

    """
  with_logs([], () => {
    for name in ["one", "two"] { write_file(name, "2027-01-04T08:00,2027-01-11T08:00,closed") }
    expect run_command("fan one two") == CommandResult { stdout }
  })
}

test "fan's totals can be more than the calendar has" with scenarios {
  stdout = """
    first: 1m from 0000-01-01T00:00
    last: 1m from 9999-12-31T23:59
    together: 521775w from 0000-01-01T00:00, with 1043549w6d23h58m outside the logs filled as open
    peak: 2 of 2 open, first at 0000-01-01T00:01
    window      minutes  hoods    most open  fewest open
    521775w  5259492000     1+   5259492000   5259492000
    521775w  5259492000     2+   5259491999   5259491999
    521775w  5259492000    sum  10518983999  10518983999

    """
  with_logs([], () => {
    write_file("first", "0000-01-01T00:00,closed")
    write_file("last", "9999-12-31T23:59,open")
    expect run_command("fan first last --fill open -w 521775w") == CommandResult { stdout }
  })
}

test "fan fills the minutes outside the logs, and has no answer beyond the span" with scenarios {
  stdout = """
    a.csv: 2h from 2027-01-04T08:00Z
    late_gap.csv: 2h from 2027-01-04T08:30Z, with 10m of gaps filled as open
    together: 2h30m from 2027-01-04T08:00Z, with 1h outside the logs filled as open
    peak: 2 of 2 open, first at 2027-01-04T08:00Z
    window  minutes  hoods  most open  fewest open
    1h           60     1+         60            0
    1h           60     2+         40            0
    1h           60    sum        100            0
    1d         1440     1+          -            -
    1d         1440     2+          -            -
    1d         1440    sum          -            -

    """
  stderr = "busiest: the span is shorter than a window, so that window has no answer\n"
  with_logs(["a.csv", "late_gap.csv"], () => {
    expect run_command("fan a.csv late_gap.csv --fill open -w 1h -w 1d")
      == CommandResult { exit_code: 3, stdout, stderr }
  })
}

test "fan can carry a log's last state on" with scenarios {
  stdout = """
    p.csv: 51m from 2027-01-04T08:00Z, with 48m of gaps filled as previous
    q.csv: 1h30m from 2027-01-04T08:00Z, with 1h27m of gaps filled as previous
    together: 1h30m from 2027-01-04T08:00Z, with 39m outside the logs filled as previous
    peak: 2 of 2 open, first at 2027-01-04T08:20Z
      FAIL 45m/1h30m: the worst 1h30m has 49m overloaded; the shortest failing length is 1h6m, starting at 2027-01-04T08:20Z

    """
  with_logs([], () => {
    write_file(
      "p.csv",
      "2027-01-04T08:00Z,open\n2027-01-04T08:30Z,closed\n2027-01-04T08:50Z,open\n",
    )
    write_file(
      "q.csv",
      "2027-01-04T08:00Z,closed\n2027-01-04T08:20Z,open\n2027-01-04T09:29Z,closed\n",
    )
    expect run_command("fan p.csv q.csv --fill previous --capacity 1 -l 45m/90m")
      == CommandResult { exit_code: 1, stdout }
  })
}

test "fan can answer for just the overlap" with scenarios {
  stdout = """
    a.csv: 2h from 2027-01-04T08:00Z
    late.csv: 2h from 2027-01-04T08:30Z
    together: 1h30m from 2027-01-04T08:30Z
    peak: 2 of 2 open, first at 2027-01-04T08:30Z
    window  minutes  hoods  most open  fewest open
    1h           60     1+         20            0
    1h           60     2+         10            0
    1h           60    sum         30            0

    """
  with_logs(["a.csv", "late.csv"], () => {
    expect run_command("fan a.csv late.csv --overlap -w 1h{each("", " --fill previous")}")
      == CommandResult { stdout }
  })
}

test "a log's summary counts all its filled minutes, even outside the overlap" with scenarios {
  stdout = """
    brief.csv: 1h from 2027-01-04T08:00Z
    patchy.csv: 1h30m from 2027-01-04T08:00Z, with 40m of gaps filled as open
    together: 1h from 2027-01-04T08:00Z
    peak: 1 of 2 open, first at 2027-01-04T08:00Z
    window  minutes  hoods  most open  fewest open
    30m          30     1+         20           10
    30m          30    sum         20           10

    """
  with_logs(["brief.csv", "patchy.csv"], () => {
    expect run_command("fan brief.csv patchy.csv --fill open --overlap -w 30m")
      == CommandResult { stdout }
  })
}

test "fan judges the overloaded minutes, shortest window first" with scenarios {
  input = """
    2027-01-04T08:00Z,2027-01-04T08:20Z,closed
    2027-01-04T08:20Z,2027-01-04T08:50Z,open
    2027-01-04T08:50Z,2027-01-04T09:40Z,closed
    2027-01-04T09:40Z,2027-01-04T10:00Z,open
    """
  stdout = """
    c.csv: 2h from 2027-01-04T08:00Z
    -: 2h from 2027-01-04T08:00Z
    a.csv: 2h from 2027-01-04T08:00Z
    together: 2h from 2027-01-04T08:00Z
    peak: 2 of 3 open, first at 2027-01-04T08:20Z
      FAIL 20m/30m: the worst 30m has 25m overloaded; the shortest failing length is 26m, starting at 2027-01-04T08:20Z
      pass 25m/1h: the worst 1h has 25m overloaded
      undecided 2h/1d: the span covers only 2h, with 35m overloaded

    """
  with_logs(["a.csv", "c.csv"], () => {
    arguments = "c.csv - a.csv --capacity 1 -l 2h/1d -l 25m/1h --limit 20m/30m"
    expect run_command("fan {arguments}", input: input) == CommandResult { exit_code: 1, stdout }
  })
}

test "a capacity can be any whole number" with scenarios {
  (capacity, most) = each((0, "40m"), (1, "0m"), (Int.max_value(), "0m"))
  with_logs(["a.csv"], () => {
    done = run_command("fan a.csv --capacity {capacity} -l 40m/1h")
    expect done.exit_code == 0 and done.stdout.ends_with("the worst 1h has {most} overloaded\n")
  })
}

test "fan takes a capacity and limits together, and not with windows" with scenarios {
  (options, reason) = each(
    ("--capacity 1", "together"),
    ("-l 1m/1h", "together"),
    ("--capacity 1 -w 1h", "together"),
    ("-l 1m/1h -w 1h", "together"),
    ("--capacity 1 -l 1m/1h -w 1h", "--window can't"),
    ("--capacity -1 -l 1m/1h", "--capacity must"),
    ("--capacity 1.5 -l 1m/1h", "--capacity has to be an integer"),
  )
  with_logs(["a.csv"], () => {
    refused = run_command("fan a.csv {options}")
    expect refused.exit_code == 2 and refused.stdout == "" and refused.stderr.contains(reason)
  })
}

test "fan refuses the whole run, and names the file" with scenarios {
  starts_late = "late.csv: this log starts 30m after a.csv does. "
    + "Pass --overlap, or to fill the gap, --fill open or --fill closed"
  is_saved = "saved: a saved index doesn't know when its hood was open, so give its log"
  refusals: List<(Text, Text)> = [
    (
      "a.csv short.csv -w 1h",
      "short.csv: this log ends 1m before a.csv does. "
        + "Pass --overlap, or to fill the gap, --fill open, --fill closed or --fill previous",
    ),
    ("a.csv late.csv --fill previous -w 1h", starts_late),
    ("late.csv a.csv", starts_late),
    (
      "a.csv next.csv --overlap --fill open",
      "next.csv: this log doesn't start until a.csv has ended, so they have no overlap",
    ),
    (
      "a.csv b.csv ./a.csv -w 1h",
      "./a.csv: this was already given as a.csv, and a hood counts only once",
    ),
    ("- a.csv -", "-: this was already given as -, and a hood counts only once"),
    (
      "a.csv gap --fill open",
      "gap: of this log and a.csv, one has time zones and the other doesn't",
    ),
    ("a.csv saved", is_saved),
    ("saved --fill closed", is_saved),
    ("a.csv nothing", "nothing: no such file or folder"),
    // This gap is outside the span.
    (
      "- gap --overlap",
      "gap: line 2: there's a gap of 2m from 2027-01-04T08:01. "
        + "To fill gaps, pass --fill open, --fill closed or --fill previous",
    ),
  ]
  with_logs(["gap", "a.csv", "b.csv", "late.csv", "short.csv"], () => {
    write_file("next.csv", "2027-01-04T10:00Z,open")
    expect run_command("index gap -o saved --fill open").exit_code == 0
    for (arguments, message) in refusals {
      expect run_command("fan {arguments}", input: "2027-01-04T08:00,open")
        == CommandResult { exit_code: 2, stderr: "busiest: {message}\n" }
    }
  })
}

data HoodLines { start: GapLength, lines: Lines }
type FanLines = List<HoodLines> where 1 <= it.size <= 4
type SmallCapacity = Int where 0 <= it <= 3

test "fan prints what counting each minute and sliding a window finds" (
  hood_lines: FanLines,
  fill: Fill,
  overlap: Bool,
  capacity: SmallCapacity,
  needed: StretchLength,
  spare: u8,
) with scenarios {
  set_time_limit(120s)
  limit = Limit { allowed: needed - 1, window: needed + spare }
  with_logs([], () => {
    var given = List<PlainLog>(), command = "fan --fill {fill.name}"
    if overlap { command.add(" --overlap") }
    for i, hood in hood_lines {
      (text, states, _) = write_log(hood.lines, fill, hood.start)
      write_file("log{i}", text)
      command.add(" log{i}")
      given.push(PlainLog { start: hood.start, states })
    }

    queried = run_command("{command} -w {limit.window} -w {needed}")
    checked = run_command("{command} --capacity {capacity} -l {limit}")
    plain = line_up(given, fill, overlap) else {
      for done in [queried, checked] { expect done.exit_code == 2 and done.stdout == "" }
      return
    }

    counts = plain.counts
    var warnings = ""
    for i, log in given {
      (log_end, end) = (log.start + log.states.size, plain.start + counts.size)
      warnings.add(slow_warning("log{i}", hood_lines[i].lines, fill, log_end, end))
    }

    expect checked.stderr == warnings
    expect queried.stderr == warnings + too_short("the span", counts.size, limit.window)

    first = counts.find_max_by(count => count) else panic("the span has a minute")
    var span = "together: {length_text(counts.size)} from {time_at(plain.start)}"
    if plain.outside > 0 {
      span.add(", with {length_text(plain.outside)} outside the logs filled as {fill.name}")
    }

    peak = "peak: {counts[first]} of {given.size} open, first at {time_at(plain.start + first)}"
    var table_lines: List<Text> = [span, peak, "window minutes hoods most open fewest open"]
    for length in [limit.window, needed] {
      table_lines += slow_fan_rows(counts, counts[first], length)
    }

    expect single_spaced(queried.stdout)[given.size..] == table_lines
    expect queried.exit_code == if limit.window <= counts.size { 0 } else { 3 }

    verdict = slow_verdict(counts.map(count => count > capacity), limit, true, plain.start)
      .replace("open", "overloaded")
      .replace("the log", "the span")
    expect checked.stdout.lines()[given.size..].join("\n") == "{span}\n{peak}\n  {verdict}"
    expect checked.exit_code == exit_code_for([verdict])
  })
}
