import server/scenarios { CommandResult, run_command }
import /src/named_logs { log_text, with_logs }

test "query answers each length" with scenarios {
  expected = """
    morning: 2h from 2027-01-04T08:00Z
    window  minutes  most open  fewest open
    30m          30         30            0
    1h           60         50           10
    2h          120         60           60

    """
  with_logs(["morning"], () => {
    expect run_command("query morning 30 1h 2h") == CommandResult { stdout: expected }
  })
}

test "a window longer than the log has no answer" with scenarios {
  stdout = """
    -: 2h from 2027-01-04T08:00Z
    window  minutes  most open  fewest open
    1h           60         50           10
    1d         1440          -            -
    1w        10080          -            -

    """
  stderr = "busiest: -: the log is shorter than a window, so that window has no answer\n"
  with_logs([], () => {
    expect run_command("query -", input: log_text("morning"))
      == CommandResult { exit_code: 3, stdout, stderr }
  })
}

test "a missing file or a bad length is refused" with scenarios {
  with_logs(["morning"], () => {
    expect run_command("query nothing")
      == CommandResult { exit_code: 2, stderr: "busiest: nothing: no such file or folder\n" }
    refused = run_command("query morning {each("0", "1x")}")
    expect refused.exit_code == 2 and refused.stderr.contains("a length of at least a minute")
  })
}
