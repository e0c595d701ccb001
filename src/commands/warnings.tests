// When the commands warn that a hood is still open at the end of its log.
import server/scenarios { CommandResult, run_command }
import /src/named_logs { with_logs }
import /src/output_model { still_open }

test "check warns of a hood that was left open, and keeps its verdict" with scenarios {
  stdout = """
    left.csv: 8h1m from 2027-01-04T00:00Z, with 7h59m of gaps filled as previous
      pass 45m/1h: the worst 1h has 1m open

    """
  with_logs(["left.csv"], () => {
    expect run_command("check left.csv --fill previous -l 45m/1h")
      == CommandResult { stdout, stderr: still_open("left.csv", "2027-01-04T08:01Z") }
  })
}

test "fan warns of a hood that was left open at the end of the overlap" with scenarios {
  stdout = """
    left.csv: 8h1m from 2027-01-04T00:00Z, with 7h59m of gaps filled as previous
    quiet.csv: 12h1m from 2027-01-04T00:00Z, with 11h58m of gaps filled as previous
    together: 8h1m from 2027-01-04T00:00Z
    peak: 1 of 2 open, first at 2027-01-04T08:00Z
      pass 10m/1h: the worst 1h has 0m overloaded

    """
  with_logs(["left.csv", "quiet.csv"], () => {
    expect run_command("fan left.csv quiet.csv --fill previous --overlap --capacity 1 -l 10m/1h")
      == CommandResult { stdout, stderr: still_open("left.csv", "2027-01-04T08:01Z") }
  })
}

test "a period gets the warning only if it ends when the log does" with scenarios {
  (until, is_warned) = each(("08:00", false), ("08:01", true), ("08:02", false))
  with_logs(["left.csv"], () => {
    done = run_command("query left.csv 1h --fill previous --until 2027-01-04T{until}Z")
    expect done.exit_code == 0
    expect done.stderr == if is_warned { still_open("left.csv", "2027-01-04T08:01Z") } else { "" }
  })
}

test "a refused hood or a saved index gets no warning" with scenarios {
  (arguments, exit_code) = each(
    ("check saved -l 45m/1h", 0),
    ("check left.csv -l 45m/1h --from 2027-01-03T00:00Z", 2),
    ("index left.csv -o quiet.csv", 2),
    ("fan left.csv saved", 2),
  )
  with_logs(["left.csv", "quiet.csv"], () => {
    _ = run_command("index left.csv -o saved --fill previous")
    done = run_command("{arguments} --fill previous")
    expect done.exit_code == exit_code and not done.stderr.contains("still open")
  })
}

test "a hood can be left open in the calendar's last minute" with scenarios {
  zone = each("", "Z")
  with_logs([], () => {
    done = run_command("query - 1m --fill previous", input: "9999-12-31T23:59{zone},open")
    expect done.exit_code == 0 and done.stderr == still_open("-", "10000-01-01T00:00{zone}")
  })
}
