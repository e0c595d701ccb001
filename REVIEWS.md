# Reviews

## 2027-01-08, after "Answer for a chosen period"
**No bug found.**

### What I tried, on the built program
- About 11,000 generated logs against a separate minute-by-minute model, through all five commands. They mixed offsets, separators, spacing, line ends, comments, headings, gaps and fills, as files and pipes, some of them large enough to be read in parts. Periods began and ended at, beside and outside a log's ends. Every number, verdict, time and exit code that I compared agreed.
- 600 damaged copies of a large log, half of them where its parts meet, read in parts, as a stream and by the full parser alone. All three agreed each time.
- An index cut short at each byte, with each byte changed, and doubled. All were refused.
- Links, one input under several names, the program's output piped back in, `--out` naming the log by several routes, a full or closed output, and a large log renamed over, emptied or appended to while it was read.
- The whole calendar, a 200 MB comment, 3,000 hoods in one run, and fifteen kinds of ten-year log for speed.

### For the owner to decide
README.md or NOTES.md names each of these gaps. I saw each one, and the likeliest to hurt come first.

1. **A hood with no record in the period can pass.** `check examples/hood3.csv --from 2028-01-01T00:00Z --until 2028-04-01T00:00Z --fill closed -l 45m/1h` prints `pass` and exits 0, though the log ends in January 2027. So a `--fill` that's meant for short gaps also passes a dead logger, or a mistyped year. Only the summary's "13w of gaps filled" shows it. Should such a hood be refused, or undecided?
2. **A hood that was left open can pass.** README.md suggests `--fill previous` for a logger that writes only changes, but the last change then lasts one minute. The log `2027-01-04T00:00Z,closed`, `2027-01-04T08:00Z,open` passes `45m/1h`, with "1m open". With `--until 2027-01-05T00:00Z` it fails. Should that get a warning?
3. **Times without zones can hide a failure when the clocks go back.** `2027-10-31T01:30,2027-10-31T02:10,open`, between closed ranges, counts as 40m and passes `45m/1h`. If the clocks went back during it, the hood was open for 1h40m. Nothing in the output says that zones were missing.
4. **The slow indexing also slows `query`, and reaches steady timers.** Take ten years of a timer that's open for 2 minutes in each 5, with each edge a minute late at random. `index` took 59 s, `query LOG 365d` 12 s and `query LOG 1826d` 45 s, while `fan LOG -w 1826d` gave the same two numbers in 0.3 s. On README.md's worst log, that query took 85 s. Such timers of 10, 15 and 60 minutes took 30, 20 and 6 s to index. README.md warns only of indexing. Logs like a working lab's took well under a second.
5. **A log that's rewritten in place while it's read can pass a limit that both versions fail.** I moved the one open hour of a 30 MB log from its end to its start during `check -l 45m/1h`. Two runs of 40 printed "pass … 0m open" and exited 0. Replacing the file by a rename was safe.
6. **A file that's created at `--out` during the save is lost,** and `index` exits 0. It happened in 20 runs of 20 when I waited for the save to begin, but is unlikely by chance.
7. **A first entry that has lost its time is skipped as a heading.** The log `,open`, `2027-01-04T08:30Z,2027-01-04T10:00Z,closed` passes `0/1h` with no warning. The same line is refused anywhere else.
