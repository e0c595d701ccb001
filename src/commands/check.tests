import server/scenarios { CommandResult, run_command }
import /src/named_logs { log_text, with_logs }

test "check gives each limit's verdict, shortest window first" with scenarios {
  stdout = """
    morning: 2h from 2027-01-04T08:00Z
      FAIL 45m/1h: the worst 1h has 50m open; the shortest failing length is 56m, starting at 2027-01-04T08:00Z
      pass 1h/2h: the worst 2h has 1h open
      undecided 8h/1d: the log covers only 2h, with 1h open
      FAIL 59m/1w: the log covers only 2h, with 1h open; the shortest failing length is 1h10m, starting at 2027-01-04T08:00Z

    """
  with_logs(["morning"], () => {
    expect run_command("check morning -l 8h/1d -l 59m/1w -l 45m/1h --limit 1h/2h")
      == CommandResult { exit_code: 1, stdout }
  })
}

// The limit is first broken at 08:40, by a longer window.
test "a verdict says where its shortest failing window starts" with scenarios {
  with_logs(["hood3.csv"], () => {
    expect run_command("check hood3.csv -l 30m/1d").stdout
      .ends_with("the shortest failing length is 31m, starting at 2027-01-04T14:00Z\n")
  })
}

test "check's exit code is that of its worst outcome" with scenarios {
  (arguments, exit_code) = each(
    ("morning -l 50m/1h", 0),
    ("morning gap -l 50m/1h --fill open", 3),
    ("morning gap -l 49m/1h --fill open", 1),
    ("gap morning -l 49m/1h", 2),
    ("morning -l 1h/50m", 2),
    ("morning", 2),
  )
  with_logs(["morning", "gap"], () => {
    expect run_command("check {arguments}").exit_code == exit_code
  })
}

test "check goes on past a hood that it can't read" with scenarios {
  with_logs(["morning"], () => {
    expect run_command("check nothing morning -l 1h/1h") == CommandResult {
      exit_code: 2,
      stdout: "morning: 2h from 2027-01-04T08:00Z\n  pass 1h/1h: the worst 1h has 50m open\n",
      stderr: "busiest: nothing: no such file or folder\n",
    }
  })
}

test "check reads standard input only once" with scenarios {
  with_logs([], () => {
    expect run_command("check - - -l 1h/1h", input: log_text("morning")) == CommandResult {
      exit_code: 2,
      stdout: "-: 2h from 2027-01-04T08:00Z\n  pass 1h/1h: the worst 1h has 50m open\n",
      stderr: "busiest: -: this input was already given, and can be read only once\n",
    }
  })
}

test "check reads a file again, by any name, but not standard input" with scenarios {
  answer = "1h from 2027-01-04T08:00Z\n  pass 10m/1h: the worst 1h has 10m open\n"
  with_logs(["brief.csv"], () => {
    expect run_command("check - brief.csv - ./brief.csv -l 10m/1h", input: log_text("brief.csv"))
      == CommandResult {
        exit_code: 2,
        stdout: "-: {answer}brief.csv: {answer}./brief.csv: {answer}",
        stderr: "busiest: -: this input was already given, and can be read only once\n",
      }
  })
}
