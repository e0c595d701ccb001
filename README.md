# Busiest Window Index

Finds the most and fewest minutes that a fume hood was open in any window of any length, and checks hoods against limits. Each extreme grows by zero or one as the window lengthens, so the answers for every length fit in two bits each. Ten years take 1.3 MB.

## Running it
Build it with `stet build`, which writes tmp/main.

    $ tmp/main query examples/hood3.csv 1h 8h 1d
    examples/hood3.csv: 2d from 2027-01-04T00:00Z
    window  minutes  most open  fewest open
    1h           60         50            0
    8h          480        100            0
    1d         1440        100           20

    $ tmp/main check examples/hood3.csv --limit 45m/1h --limit 4h/1d --limit 20h/1w
    examples/hood3.csv: 2d from 2027-01-04T00:00Z
      FAIL 45m/1h: the worst 1h has 50m open; the shortest failing length is 56m, first at 2027-01-04T08:00Z
      pass 4h/1d: the worst 1d has 1h40m open
      undecided 20h/1w: the log covers only 2d, with 2h open

    $ tmp/main index examples/hood3.csv -o tmp/hood3.bwi
    examples/hood3.csv: 2d from 2027-01-04T00:00Z

    $ tmp/main table tmp/hood3.bwi | head -3
    minutes,most_open,fewest_open
    1,1,0
    2,2,0

- Each command takes a log, a saved index, or `-` for standard input. `check` takes any number of them. Only a log can say when a failure happened.
- A length is written like `90`, `90m`, `1h30m`, `1d` or `2w`. With none, `query` answers for an hour, a day and a week.
- The limit `45m/1h` allows at most 45 open minutes in any hour. Its shortest failing length is that of the shortest window with 46.
- The exit code is 2 if anything was refused or couldn't be read or written, or else 1 if a hood failed a limit, or else 3 if a log was too short for an answer, or else 0.

## Logs
A log is for one hood. Each line gives a range of minutes, not including its end, or a single minute. The state is `open` or `1`, or `closed` or `0`.

    2027-01-04T08:00Z,2027-01-04T08:30Z,open
    2027-01-04T08:30Z,closed

Lines have to be in order, and can't overlap. Times are whole minutes, and end with `Z`, an offset such as `+01:00`, or nothing. Give offsets if the clocks change during the log.

A log that skips any minute is refused, unless you pass `--fill open`, `--fill closed` or `--fill previous`. The last keeps the state from before the gap, which also suits a logger that writes a line only when the state changes.

## Speed
A building's 40 ten-year logs, 1.7 GB in all, are indexed, checked together and queried, and four of their tables printed, in 1.0 to 1.4 s and under 10 MB. bench/ has the scripts that make and time that load. All times here are on four shared cores with AVX-512, with the logs in the system's cache.

| Ten-year log | `index` | Memory |
|-|-:|-:|
| A working lab, with 15 openings a day, as ranges | 0.015 s | 7 MB |
| The same, as a line a minute (130 MB) | 0.03 s | 7 MB |
| A hood that's used around the clock | 0.04 s | 9 MB |
| A timer | 0.015 s | 6 MB |
| A coin toss each minute | 0.12 s | 15 MB |
| Open and closed on alternate minutes | 0.15 s | 18 MB |
| Open for a random one of each two minutes | 106 s | 19 MB |

The last is the worst case known, and is quadratic, since every start is within a minute of the best and the log never repeats. A query of a ten-year index takes 1 to 2 ms, and its table 0.06 s to a file.

- **Reading.** A line that's laid out like an earlier one has only its digits read (src/shapes.stet), and a large file is read on every core.
- **Indexing.** The search starts windows only where a run starts, drops whole blocks of starts that can't win or only repeat earlier ones, and compares the rest at 512 lengths at once (src/busiest.stet). It needs a little over half a byte of memory a minute, and 4 bytes for each opening.
- **Checking** a log builds no index, and looks only at its limits' windows (src/windows.stet).

## What's proved
- The most open minutes that `query` reads from an index equal a bit-by-bit count of its string.
- Going by a saved index, a hood fails a limit exactly when some length up to the limit's window has too many open minutes, and the length named is the shortest. It passes only if the index reaches the window's length. Verdicts from a log are only tested.
- When an entry is added to a log, a gap before it is refused unless there's a way to fill it, and is then filled in that way. The entry lands on its own minutes, and earlier ones don't change. Reading entries from text, and joining the parts of a large file, are only tested.
- No contents of a saved index can crash the code that decodes it.

## What's only tested or checked
- **That the index matches sliding a window over the log is tested, not proved.** It's compared with a sliding window on every log of up to 9 minutes and on generated ones, with an unpruned search on logs of up to 200,000 minutes, and with a sliding window at ten lengths on four ten-year logs.
- **So are the verdicts from a log.** They're compared with trying every window, and with the verdicts from its index. Whenever a log fails a limit, the failing window is also counted again from the log's runs before it's reported. That's checked on every call, but can't be for a saved index.
- The quick ways of reading a log are compared with parsing each line in full and in order, and a table's rows with printing each length's answers.
- The fewest open minutes, the wording of the answers and the exit codes are tested. So is that a saved index reads back, is refused if it's cut short or has a bit flipped, and is saved whole or not at all.
