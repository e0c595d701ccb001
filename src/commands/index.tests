import server/scenarios {
  CommandResult, check_all_or_nothing, read_file, read_file_bytes, run_command, start_command,
  write_file,
}
import /src/named_logs { log_text, with_logs }
import /src/output_model { still_open }

test "a saved index answers as its log does, apart from a failure's time" with scenarios {
  with_logs(["morning"], () => {
    expect run_command("index morning -o saved")
      == CommandResult { stdout: "morning: 2h from 2027-01-04T08:00Z\n" }
    expect run_command("table saved") == run_command("table morning")
    expect run_command("check saved -l 45m/1h") == CommandResult {
      exit_code: 1,
      stdout: "saved: 2h from 2027-01-04T08:00Z\n"
        + "  FAIL 45m/1h: the worst 1h has 50m open; the shortest failing length is 56m\n",
    }
  })
}

test "a saved index remembers how it was filled" with scenarios {
  with_logs(["gap"], () => {
    expect run_command("index gap -o saved").exit_code == 2 and read_file_bytes("saved") is none
    expect run_command("index gap -o saved --fill closed").exit_code == 0
    expect run_command("query saved 1m{each("", " --fill closed")}").stdout
      .starts_with("saved: 4m from 2027-01-04T08:00, with 2m of gaps filled as closed\n")
    expect run_command("query saved 1m --fill open") == CommandResult {
      exit_code: 2,
      stderr: "busiest: saved: this index's gaps were already filled as closed\n",
    }
  })
}

test "a log of changes and its index agree, but for the warning and the time" with scenarios {
  text = """
    2027-01-04T08:00Z,open
    2027-01-04T08:20Z,closed
    2027-01-04T08:50Z,open
    2027-01-04T09:00Z,open

    """
  extent = "1h1m from 2027-01-04T08:00Z, with 57m of gaps filled as previous"
  stdout = """
    changes.bwi: {extent}
      FAIL 25m/1h: the worst 1h has 30m open; the shortest failing length is 56m
      undecided 31m/1d: the log covers only 1h1m, with 31m open
    changes.csv: {extent}
      FAIL 25m/1h: the worst 1h has 30m open; the shortest failing length is 56m, starting at 2027-01-04T08:00Z
      undecided 31m/1d: the log covers only 1h1m, with 31m open

    """
  stderr = still_open("changes.csv", "2027-01-04T09:01Z")
  with_logs([], () => {
    write_file("changes.csv", text)
    expect run_command("index changes.csv --fill previous -o changes.bwi")
      == CommandResult { stdout: "changes.csv: {extent}\n", stderr }
    expect run_command("check changes.bwi changes.csv --fill previous -l 31m/1d -l 25m/1h")
      == CommandResult { exit_code: 1, stdout, stderr }
    expect run_command("table changes.bwi --fill closed") == CommandResult {
      exit_code: 2,
      stderr: "busiest: changes.bwi: this index's gaps were already filled as previous\n",
    }

    expect run_command("index changes.bwi -o changes.csv") == CommandResult {
      exit_code: 2,
      stderr: "busiest: --out names a file that isn't an index, so it was left alone\n",
    }
  })
}

test "a damaged index is refused" with scenarios {
  with_logs(["morning"], () => {
    _ = run_command("index morning -o saved")
    var bytes = read_file_bytes("saved") else panic("it wasn't saved")
    bytes[each(4, 40, bytes.size - 1)] ^= 1
    write_file("saved", bytes)
    expect run_command("query saved") == CommandResult {
      exit_code: 2,
      stderr: "busiest: saved: the index is damaged, so build it again from its log\n",
    }
  })
}

test "a damaged index is called damaged, even where only a log would do" with scenarios {
  with_logs(["morning"], () => {
    _ = run_command("index morning -o saved")
    var bytes = read_file_bytes("saved") else panic("it wasn't saved")
    bytes[40] ^= 1
    write_file("saved", bytes)
    expect run_command(each("fan saved", "query saved --from 2027-01-04T08:00Z")) == CommandResult {
      exit_code: 2,
      stderr: "busiest: saved: the index is damaged, so build it again from its log\n",
    }
  })
}

test "an index whose first bytes are damaged isn't accepted as a log" with scenarios {
  with_logs(["morning"], () => {
    _ = run_command("index morning -o saved")
    var bytes = read_file_bytes("saved") else panic("it wasn't saved")
    bytes[each(0..4)] = each(u8('#'), u8('\n'), u8(0))
    write_file("saved", bytes)
    refused = run_command("check saved -l 1h/1h")
    expect refused.exit_code == 2 and refused.stdout == ""
  })
}

test "an index replaces an empty file, but not a short one" with scenarios {
  with_logs(["morning"], () => {
    write_file("empty", "")
    write_file("short", "ok")
    expect run_command("index morning -o empty").exit_code == 0
    expect run_command("table empty") == run_command("table morning")
    expect run_command("index morning -o short").exit_code == 2 and read_file("short") == "ok"
  })
}

test "an index doesn't overwrite a log" with scenarios {
  with_logs(["morning", "gap"], () => {
    expect run_command(
      "index {each("morning", "-", "gap --fill open")} -o morning",
      input: log_text("morning"),
    )
      == CommandResult {
        exit_code: 2,
        stderr: "busiest: --out names a file that isn't an index, so it was left alone\n",
      }

    expect read_file("morning") == log_text("morning")
  })
}

// As with `logger | tee log | busiest index - -o log`.
test "an index doesn't overwrite a log that was written while it read its input" with scenarios {
  with_logs([], () => {
    indexing = start_command("index - -o log")
    expect indexing.wait_for_exit(1s) is none
    write_file("log", log_text("morning"))
    indexing.type_text(log_text("morning"))
    indexing.close_input()
    expect indexing.wait_for_exit(1s) == 2
    expect read_file("log") == log_text("morning")
  })
}

test "whatever fails, a saved index is the old one or the new one" with scenarios {
  with_logs(["morning", "gap"], () => {
    _ = run_command("index gap -o saved --fill open")
    check_all_or_nothing("index morning -o saved", reads: ["query saved 1m"])
  })
}
