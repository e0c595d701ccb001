# Busiest Window Index

How many minutes was this fume hood open in its worst hour, day or week? A ventilation engineer needs to know that to size a laboratory's equipment. This program reads a log of when a hood was open, answers for any length of time, and checks the hood against your limits.

## A first example
This is examples/hood3.csv, which logs two days of one hood.

    start,end,state
    2027-01-04T00:00Z,2027-01-04T08:00Z,closed
    2027-01-04T08:00Z,2027-01-04T08:30Z,open
    2027-01-04T08:30Z,2027-01-04T08:40Z,closed
    2027-01-04T08:40Z,2027-01-04T09:10Z,open
    2027-01-04T09:10Z,2027-01-04T14:00Z,closed
    2027-01-04T14:00Z,2027-01-04T14:40Z,open
    2027-01-04T14:40Z,2027-01-05T10:00Z,closed
    2027-01-05T10:00Z,2027-01-05T10:20Z,open
    2027-01-05T10:20Z,2027-01-06T00:00Z,closed

Run `stet build` in this folder, which writes the program to tmp/main. Then ask for the most and the fewest minutes that the hood was open in any hour, any eight hours and any day.

    $ tmp/main query examples/hood3.csv 1h 8h 1d
    examples/hood3.csv: 2d from 2027-01-04T00:00Z
    window  minutes  most open  fewest open
    1h           60         50            0
    8h          480        100            0
    1d         1440        100           20

The worst hour has 50 open minutes. A window can start at any minute, and not just on the hour. You can write a length as `90`, `90m`, `1h30m`, `1d` or `2w`, and if you give none, `query` answers for an hour, a day and a week.

## Checking hoods against limits
The limit `45m/1h` allows at most 45 open minutes in any hour. `check` takes any number of hoods and limits.

    $ tmp/main check examples/hood3.csv --limit 45m/1h --limit 4h/1d --limit 20h/1w
    examples/hood3.csv: 2d from 2027-01-04T00:00Z
      FAIL 45m/1h: the worst 1h has 50m open; the shortest failing length is 56m, starting at 2027-01-04T08:00Z
      pass 4h/1d: the worst 1d has 1h40m open
      undecided 20h/1w: the log covers only 2d, with 2h open

The shortest failing length here is that of the shortest window with 46 open minutes. "starting at" is where that window begins, and is the earliest if several tie. A longer window may have broken the limit before then.

Every command exits with the first of these codes that applies. If the output's reader leaves early, as `head` does, the code is 141.

| Code | Meaning |
|-|-|
| 2 | Something was refused, or couldn't be read or written. |
| 1 | A hood or a fan failed a limit. |
| 3 | A log, a period or a fan's span was too short for an answer. |
| 0 | Everything was answered, and every limit was met. |

## Writing a log
A log is for one hood. Each line gives a range of minutes, not including its end, or a single minute. The state is `open` or `1`, or `closed` or `0`.

    2027-01-04T08:00Z,2027-01-04T08:30Z,open
    2027-01-04T08:30Z,closed

Lines have to be in order, and can't overlap. Times are whole minutes, and end with `Z`, an offset such as `+01:00`, or nothing. A log that holds a zero byte is refused, even if that's in a heading or a comment. In place of a file's name, you can give `-` for standard input.

A log that skips any minute is refused, unless you pass `--fill open`, `--fill closed` or `--fill previous`. The last keeps the state from before the gap, which also suits a logger that writes a line only when the state changes.

With `--fill previous`, every command warns on standard error of each log whose last minute is open and is also the last one answered for. That changes no answer or exit code, and a refused hood or a saved index gets no warning.

    busiest: left.csv: still open when its log ends at 2027-01-04T08:01Z, and no later time is counted

## Saving an index of every length
`index` saves a hood's answers for every length, and `table` prints them all as CSV.

    $ tmp/main index examples/hood3.csv -o tmp/hood3.bwi
    examples/hood3.csv: 2d from 2027-01-04T00:00Z

    $ tmp/main table tmp/hood3.bwi | head -3
    minutes,most_open,fewest_open
    1,1,0
    2,2,0

As a window lengthens by a minute, the most and the fewest open minutes each grow by zero or one. So an index needs only two bits for each length, and ten years take 1.3 MB. Every command but `fan` takes a saved index in place of its log, but only the log can say when a failure happened.

## Answering for a period
`query`, `table` and `check` take `--from TIME` and `--until TIME`, together or alone, and then answer for exactly that period of every hood.

    $ tmp/main check examples/hood3.csv --from 2027-01-05T00:00Z --limit 45m/1h --limit 2h/1w
    examples/hood3.csv: 1d from 2027-01-05T00:00Z
      pass 45m/1h: the worst 1h has 20m open
      undecided 2h/1w: the period covers only 1d, with 20m open

- The period includes `--from` and not `--until`. An end that's left out is the hood's own. A TIME is written as in a log, and has a zone just if the log's times do.
- Windows lie wholly inside the period, and the summary counts only the filled minutes inside it.
- Minutes of the period that are outside a hood's log are a gap, which needs `--fill`. `previous` can't fill those before the log.
- A hood is refused if the period has no recorded minute, whatever `--fill` says. One is enough. But `--fill previous` still answers for a period that lies between two entries, since a logger that writes only changes can be quiet that long.
- A log is still read whole, so a bad line or an unfilled gap anywhere refuses it. A hood is also refused if its period is empty or backwards, or if it's a saved index.

## Hoods that share a fan
`fan` lines up one or more logs by their times, and answers for them together. One may be `-`. It refuses a saved index, a file or pipe that's given twice, and a mix of logs with and without zones.

    $ tmp/main fan examples/hood3.csv examples/hood4.csv -w 1h
    examples/hood3.csv: 2d from 2027-01-04T00:00Z
    examples/hood4.csv: 2d from 2027-01-04T00:00Z
    together: 2d from 2027-01-04T00:00Z
    peak: 2 of 2 open, first at 2027-01-04T08:20Z
    window  minutes  hoods  most open  fewest open
    1h           60     1+         60            0
    1h           60     2+         20            0
    1h           60    sum         80            0

    $ tmp/main fan examples/hood3.csv examples/hood4.csv --capacity 1 --limit 10m/1h
    examples/hood3.csv: 2d from 2027-01-04T00:00Z
    examples/hood4.csv: 2d from 2027-01-04T00:00Z
    together: 2d from 2027-01-04T00:00Z
    peak: 2 of 2 open, first at 2027-01-04T08:20Z
      FAIL 10m/1h: the worst 1h has 20m overloaded; the shortest failing length is 21m, starting at 2027-01-04T08:20Z

- The row `2+` counts the minutes with at least two hoods open, and `sum` adds up every hood's open minutes in the same window. `-w` can be repeated, and defaults to an hour, a day and a week.
- A minute is overloaded if more hoods are open than `--capacity`. The limit `10m/1h` allows at most 10 such minutes in any hour.
- The span runs from the earliest start to the latest end. A hood's minutes outside its own log are a gap, which needs `--fill`, and `previous` refuses a log that starts late. With `--overlap`, the span is just the time that every log covers.

## Limits to know of
- **Times without zones can hide a failure, or invent one, when the clocks change.** An opening from 01:30 to 02:10 counts as 40 minutes, even if the clocks went back an hour during it. If they went forward, an hour that never happened is counted. Write your times with `Z` or an offset.
- **A logger that writes only changes needs `--until`, and shouldn't be used with `--overlap`.** Its log ends a minute after the last change, so a hood that was left open can pass a limit that it broke. `fan --overlap` stops where the first log ends, and misses any later overload. `index` and `fan` take no `--until`, so for them, end the log with a line for the hood's present state.
- **A first line with no digits is skipped as a heading, even if it's a damaged entry,** such as `,open`. The log then starts at its next entry, with no warning.
- **A log that's rewritten while it's read may not be noticed.** It can be read as part old and part new, and so pass a limit that both versions fail.
- **A file that's created at `--out` during the save can be replaced.** `index` refuses to replace anything but an index or an empty file, but it last looks just before the save begins.
- **`index`, `table` and a query for many lengths can be slow on unusual logs.** Ten years of a fast timer that's irregular, or changes its cycle, can take over a minute, as the table below shows. A query is only affected if it's of a log, and for more than 32 lengths.

## Speed
A building's 40 ten-year logs, 1.7 GB in all, are indexed, checked together and queried, and four of their tables printed, in 1.0 to 1.4 s and under 10 MB. bench/ has the scripts that make and time that load. All times here are on four shared cores with AVX-512, with the logs in the system's cache.

| Ten-year log | `index` | Memory |
|-|-:|-:|
| A working lab, with 15 openings a day, as ranges | 0.015 s | 7 MB |
| The same, as a line a minute (130 MB) | 0.03 s | 7 MB |
| A hood that's used around the clock | 0.04 s | 9 MB |
| A timer | 0.015 s | 6 MB |
| A coin toss each minute | 0.12 s | 15 MB |
| Open and closed on alternate minutes | 0.15 s | 18 MB |
| A timer of 10 minutes on and off for six years, and then of 5 | 10 s | 10 MB |
| Alternate minutes for four years, and then alternate pairs | 75 s | 17 MB |
| Open for a random one of each two minutes | 106 s | 19 MB |

The last three are quadratic, since many starts are close to the best, and the search only skips repeats of one cycle. The very last never repeats, and is the worst case known. A query of a ten-year index takes 1 to 2 ms, and its table 0.06 s to a file.

Querying a ten-year log for three lengths takes from 0.005 s for a working lab to 0.15 s for alternate minutes, however long the lengths are. A period that runs on to the year 9999 adds a few milliseconds and under 1 MB.

`fan` takes 1.4 s and 100 MB for the building's 40 logs, or 0.6 s with limits. Checking them all for one quarter takes about as long as checking them whole.

## What's proved
Stet's compiler proves the following for every input. The claims are put in terms of src/sliding.stet, which says what sliding a window over a log finds. Their lemmas are in src/proofs/.

- **The index matches a sliding window.** For any log and every length, it has the most and the fewest open minutes of any window (`Index.of`). That covers the whole search, with all of its shortcuts.
- **A query matches a sliding window,** from a log or from its index (`Source.query`). A length goes unanswered exactly when it's longer than the log.
- **Verdicts are right,** from a log or from its index (`Source.check`). A hood fails a limit exactly when some window no longer than the limit's has too many open minutes, and the length named is the shortest. A hood that doesn't fail passes if its log is at least as long as the limit's window, and is otherwise undecided. The worst window's count is right. From a log, "starting at" is where the first failing window of that shortest length begins, and a longer one may have failed earlier.
- **No minute is made up.** Each entry, which is the time and state read from a line, keeps its own minutes. Gaps between entries are filled as asked, and counted (`Reader` and `Reading`). An entry is refused exactly when it starts before the last one ends, follows a gap with no `--fill`, or disagrees with the others on having a zone. The same holds when a large file is read in parts.
- **A period has exactly its own minutes** (`Reading.cut`). Each recorded one keeps its time and its state, the rest are filled as asked, and the filled total counts just those. Cutting a log to a period is refused exactly when they disagree on having zones, the period is empty or backwards, a minute has no way to be filled, or the period has no record. It has one if an entry covers any of its minutes, or with `--fill previous` if it lies between two entries. Loading a hood for a period gives just those minutes, never without a record, and never a saved index (`load`).
- **A fan counts each hood once in every minute of its span,** in whatever order the logs come (`Fan.of`). Minutes outside a log are filled as asked, and counted. The logs are refused exactly when they disagree on having zones, the span is empty, or a minute has no way to be filled. Noticing that two names are one file is only tested.
- **A fan's answers match a sliding window** over those counts. That covers the peak and its first minute (`Tally.peak`), the numbers in every row (`Fan.query`), and the verdicts on overloaded minutes, as for a hood (`Fan.check`).
- **A saved index reads back,** in whatever pieces it arrives, with the same start, length, filling and answers (`encode`, `read_index`). It takes two bits a length, padded to whole words, and 35 bytes more.
- **An index is refused** if it has any one byte wrong, or isn't as long as its header says, and no contents can crash its decoder (`Decoder`).
- **Only `index` changes a file.** After reading its input it looks at `--out`, and doesn't save if it finds something other than an index there (src/commands/index.stet).

The proofs have these limits.

- They begin with entries, and end with numbers and verdicts. Text, on the way in or out, is only tested. So they'd still hold if a line were skipped, misread or wrongly refused, if a zone's offset were misapplied, or if the right minute were printed as the wrong date.
- They cover each step, and not a whole command. It's only tested that a command passes on your period, `--fill` and limits, and reports what came back.
- Telling a saved index from a log or any other file is only tested, both for reading it and for replacing it.
- They're about calls that finish. Apart from the decoder, nothing proves that the code can't panic, or how long it takes.
- They take it that the bytes which `encode` passes on are the ones in the file, and that the file doesn't change while it's read.

## What's only tested
- **Reading entries from text is only tested.** That includes reading times, and cutting a large file so that each line is read once and in order. The quick ways are compared with parsing each line in full. That parser is proved to refuse a line with a zero byte (`Reader.add_line`), but it's only tested that every such line reaches it.
- **The commands for single hoods are tested as a whole.** The tests cover which lengths each one keeps from an index, how it passes on `--fill`, `--from` and `--until`, and that it reads a pipe only once. They also cover the wording, the warnings, the table's rows and the exit codes. On generated logs, each command's output is compared with trying every window, from the log, from its saved index and for a period. Periods of a ten-year log are also compared with copies that were cut up beforehand.
- **`fan` is tested in the same way.** The tests cover how it passes on its logs and options, that it refuses a saved index or a repeated file, and its wording, warnings and exit codes. Its output is compared with counting each minute, on generated logs and for some rows and limits on forty ten-year ones.
- **The built program is tested with its real vector code.** It's compared with a plain search at every length on three logs of 2.2 million minutes, and with a sliding window at ten lengths on four ten-year logs. `query`'s numbers and time are compared with `fan`'s on seven ten-year timers and a far-off period. Memory is only measured by hand.
- **Saving is tested on a simulated disk.** The tests show that an index is saved whole or not at all, doesn't replace a log, and is refused if its first bytes no longer mark it as an index. Damage to several bytes is caught by a CRC-32, which can miss about one case in four billion.

Whenever a log fails a limit, the program also counts the failing window again from the log's runs before it reports it. The proof of the verdicts doesn't rest on that check.

## Working on the code
To check a change, run `stet prove --thorough` and then `stet test --thorough --scripts`. NOTES.md has the rules that must always hold.

- **Each command has a module in src/commands/,** where the tests that run whole commands are too. It gets its hoods from src/loading.stet, and its wording from src/report.stet.
- **A log is read by src/log_reader.stet,** and cut to a period by src/periods.stet. A line that's laid out like an earlier one has only its digits read (src/shapes.stet), and a large file is read on every core (src/log_files.stet).
- **An index is built by src/busiest.stet.** The search starts windows only where a run starts, drops whole blocks of starts that can't win or only repeat earlier ones, and compares the rest at 512 lengths at once. It needs a little over half a byte of memory a minute, and 4 bytes for each opening.
- **A log is checked and queried by src/windows.stet.** A check looks only at its limits' windows, and a query slides each window a run at a time. A query builds an index only where that's likely to be quicker, which is for very short lengths or many of them (src/hoods.stet).
- **A fan needs no index.** Its number of open hoods is kept as runs, and a window slides a run at a time (src/tally.stet).
- **The slow models that the tests compare with** are in the files whose names end in model.tests. Keep them, and the claims' spec functions, apart from the code that they check.
- **The scripts in test/ run the built program,** and slow/ has one that takes too long for every change.
