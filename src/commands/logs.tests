// Which logs the commands accept, and how they refuse the rest.
import server/scenarios { CommandResult, read_file_bytes, run_command, write_file }
import /src/named_logs { log_text, with_logs }

test "a spreadsheet's export is read, with its heading, spaces and offsets" with scenarios {
  text = "# Hood 7\r\nStart,End,State\r\n\r\n"
    + "2027-01-04 01:00:00+01:00, 2027-01-04 09:00:00+01:00, CLOSED\r\n"
    + "2027-01-04T08:00Z,2027-01-04T08:30Z,1\r\n"
    + "2027-01-04T08:30Z,2027-01-04T08:40Z,0\r\n"
    + "2027-01-04T03:40-05:00,2027-01-04T04:10-05:00,Open\r\n"
    + "2027-01-04T09:10Z,2027-01-05T08:00Z,closed"
  stdout = """
    export.csv: 1d8h from 2027-01-04T00:00Z
    window  minutes  most open  fewest open
    1h           60         50            0
    1d         1440         60           60
    1w        10080          -            -

    """
  stderr = "busiest: export.csv: the log is shorter than a window, so that window has no answer\n"
  with_logs([], () => {
    write_file("export.csv", text)
    expect run_command("query export.csv") == CommandResult { exit_code: 3, stdout, stderr }
  })
}

test "a gap is refused unless it's filled, and then the answer says so" with scenarios {
  with_logs(["gap"], () => {
    expect run_command("table gap") == CommandResult {
      exit_code: 2,
      stderr: "busiest: gap: line 2: there's a gap of 2m from 2027-01-04T08:01. "
        + "To fill gaps, pass --fill open, --fill closed or --fill previous\n",
    }

    expect run_command("table gap --fill previous") == CommandResult {
      stdout: "minutes,most_open,fewest_open\n1,1,0\n2,2,1\n3,3,2\n4,3,3\n",
      stderr: "busiest: gap: 4m from 2027-01-04T08:00, with 2m of gaps filled as previous\n",
    }
  })
}

test "a log that's empty or out of order is refused" with scenarios {
  (input, message) = each(
    ("time,state\n", "the log has no entries"),
    (
      "2027-01-04T08:00,2027-01-04T08:30,1\n2027-01-04T08:29,0\n",
      "line 2: this is out of order, since earlier lines cover the time through 2027-01-04T08:29",
    ),
  )
  with_logs([], () => {
    expect run_command("table - --fill open", input: input)
      == CommandResult { exit_code: 2, stderr: "busiest: -: {message}\n" }
  })
}

fn zero_byte_in(name: Str, line: Int) -> Text {
  "busiest: {name}: line {line}: there's a zero byte, so the file is damaged or isn't UTF-8 text\n"
}

test "a log whose start was overwritten with zero bytes is refused" with scenarios {
  stdout = """
    hood3.csv: 2d from 2027-01-04T00:00Z
      FAIL 45m/1h: the worst 1h has 50m open; the shortest failing length is 56m, starting at 2027-01-04T08:00Z
      FAIL 30m/1d: the worst 1d has 1h40m open; the shortest failing length is 31m, starting at 2027-01-04T14:00Z

    """
  with_logs(["hood3.csv"], () => {
    write_file(
      "zeroed.csv",
      "\u{0}".repeat(180) + "start,end,state\n{log_text("hood3.csv")}\n"[180..],
    )
    expect run_command("check zeroed.csv hood3.csv -l 45m/1h -l 30m/1d")
      == CommandResult { exit_code: 2, stdout, stderr: zero_byte_in("zeroed.csv", 1) }
  })
}

test "every command refuses a log that's zeroed from the middle of a comment" with scenarios {
  text = "2027-01-04T00:00Z,2027-01-04T08:00Z,closed\n# ser" + "\u{0}".repeat(20)
  name = each("comment.csv", "-")
  with_logs([], () => {
    write_file("comment.csv", text)
    for command in [
      "index -o saved",
      "query",
      "table --until 2027-01-04T01:00Z",
      "check -l 45m/1h",
      "fan -w 1h",
    ] {
      expect run_command("{command} {name}", input: text)
        == CommandResult { exit_code: 2, stderr: zero_byte_in(name, 2) }
    }

    expect read_file_bytes("saved") is none
  })
}
