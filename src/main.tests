// These tests run the real main on a simulated machine.
import server/scenarios {
  CommandResult, check_all_or_nothing, read_file, read_file_bytes, run_command, write_file,
}

const morning = """
  2027-01-04T08:00Z,2027-01-04T08:30Z,open
  2027-01-04T08:30Z,2027-01-04T08:40Z,closed
  2027-01-04T08:40Z,2027-01-04T09:10Z,open
  2027-01-04T09:10Z,2027-01-04T10:00Z,closed
  """

const with_gap = "2027-01-04T08:00,open\n2027-01-04T08:03,closed\n"

fn with_logs(scene: fn()) {
  scenarios.run(main, autostart: false, files: [("morning", morning), ("gap", with_gap)], scene)
}

test "query answers each length" with scenarios {
  expected = """
    morning: 2h from 2027-01-04T08:00Z
    window  minutes  most open  fewest open
    30m          30         30            0
    1h           60         50           10
    2h          120         60           60

    """
  with_logs(() => {
    expect run_command("query morning 30 1h 2h") == CommandResult { stdout: expected }
  })
}

test "a window longer than the log has no answer" with scenarios {
  stdout = """
    -: 2h from 2027-01-04T08:00Z
    window  minutes  most open  fewest open
    1h           60         50           10
    1d         1440          -            -
    1w        10080          -            -

    """
  stderr = "busiest: -: the log is shorter than a window, so that window has no answer\n"
  with_logs(() => {
    expect run_command("query -", input: morning) == CommandResult { exit_code: 3, stdout, stderr }
  })
}

test "a gap is refused unless it's filled, and then the answer says so" with scenarios {
  with_logs(() => {
    expect run_command("table gap") == CommandResult {
      exit_code: 2,
      stderr: "busiest: gap: line 2: there's a gap of 2m from 2027-01-04T08:01. "
        + "To fill gaps, pass --fill open, --fill closed or --fill previous\n",
    }

    expect run_command("table gap --fill previous") == CommandResult {
      stdout: "minutes,most_open,fewest_open\n1,1,0\n2,2,1\n3,3,2\n4,3,3\n",
      stderr: "busiest: gap: 4m from 2027-01-04T08:00, with 2m of gaps filled as previous\n",
    }
  })
}

test "a missing file or a bad length is refused" with scenarios {
  with_logs(() => {
    expect run_command("query nothing")
      == CommandResult { exit_code: 2, stderr: "busiest: nothing: no such file or folder\n" }
    refused = run_command("query morning {each("0", "1x")}")
    expect refused.exit_code == 2 and refused.stderr.contains("a length of at least a minute")
  })
}

test "check gives each limit's verdict, shortest window first" with scenarios {
  stdout = """
    morning: 2h from 2027-01-04T08:00Z
      FAIL 45m/1h: the worst 1h has 50m open; the shortest failing length is 56m, first at 2027-01-04T08:00Z
      pass 1h/2h: the worst 2h has 1h open
      undecided 8h/1d: the log covers only 2h, with 1h open
      FAIL 59m/1w: the log covers only 2h, with 1h open; the shortest failing length is 1h10m, first at 2027-01-04T08:00Z

    """
  with_logs(() => {
    expect run_command("check morning -l 8h/1d -l 59m/1w -l 45m/1h --limit 1h/2h")
      == CommandResult { exit_code: 1, stdout }
  })
}

test "check's exit code is that of its worst outcome" with scenarios {
  (arguments, exit_code) = each(
    ("morning -l 50m/1h", 0),
    ("morning gap -l 50m/1h --fill open", 3),
    ("morning gap -l 49m/1h --fill open", 1),
    ("gap morning -l 49m/1h", 2),
    ("morning -l 1h/50m", 2),
    ("morning", 2),
  )
  with_logs(() => {
    expect run_command("check {arguments}").exit_code == exit_code
  })
}

test "check goes on past a hood that it can't read" with scenarios {
  with_logs(() => {
    expect run_command("check nothing morning -l 1h/1h") == CommandResult {
      exit_code: 2,
      stdout: "morning: 2h from 2027-01-04T08:00Z\n  pass 1h/1h: the worst 1h has 50m open\n",
      stderr: "busiest: nothing: no such file or folder\n",
    }
  })
}

test "a saved index answers as its log does, apart from a failure's time" with scenarios {
  with_logs(() => {
    expect run_command("index morning -o saved")
      == CommandResult { stdout: "morning: 2h from 2027-01-04T08:00Z\n" }
    expect run_command("table saved") == run_command("table morning")
    expect run_command("check saved -l 45m/1h") == CommandResult {
      exit_code: 1,
      stdout: "saved: 2h from 2027-01-04T08:00Z\n"
        + "  FAIL 45m/1h: the worst 1h has 50m open; the shortest failing length is 56m\n",
    }
  })
}

test "a saved index remembers how it was filled" with scenarios {
  with_logs(() => {
    expect run_command("index gap -o saved").exit_code == 2 and read_file_bytes("saved") is none
    expect run_command("index gap -o saved --fill closed").exit_code == 0
    expect run_command("query saved 1m{each("", " --fill closed")}").stdout
      .starts_with("saved: 4m from 2027-01-04T08:00, with 2m of gaps filled as closed\n")
    expect run_command("query saved 1m --fill open") == CommandResult {
      exit_code: 2,
      stderr: "busiest: saved: this index's gaps were already filled as closed\n",
    }
  })
}

test "a damaged index is refused" with scenarios {
  with_logs(() => {
    _ = run_command("index morning -o saved")
    var bytes = read_file_bytes("saved") else panic("it wasn't saved")
    bytes[40] ^= 1
    write_file("saved", bytes)
    expect run_command("query saved") == CommandResult {
      exit_code: 2,
      stderr: "busiest: saved: the index is damaged, so build it again from its log\n",
    }
  })
}

test "an index doesn't overwrite a log" with scenarios {
  with_logs(() => {
    expect run_command("index {each("morning", "-", "gap --fill open")} -o morning", input: morning)
      == CommandResult {
        exit_code: 2,
        stderr: "busiest: --out names a file that isn't an index, so it was left alone\n",
      }

    expect read_file("morning") == morning
  })
}

test "whatever fails, a saved index is the old one or the new one" with scenarios {
  with_logs(() => {
    _ = run_command("index gap -o saved --fill open")
    check_all_or_nothing("index morning -o saved", reads: ["query saved 1m"])
  })
}
