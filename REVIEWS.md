# Reviews
The ticket "Mend three misleading passes, a misleading time and a slow query" has since dealt with gaps 1, 2, 8, 9, 11 and 12, and with `query` in gap 4. The owner chose to leave the others.

## 2027-01-08, after "Answer for a chosen period"
**No bug found.**

### What I tried, on the built program
- About 11,000 generated logs against a separate minute-by-minute model, through all five commands. They mixed offsets, separators, spacing, line ends, comments, headings, gaps and fills, as files and pipes, some of them large enough to be read in parts. Periods began and ended at, beside and outside a log's ends. Every number, verdict, time and exit code that I compared agreed.
- 600 damaged copies of a large log, half of them where its parts meet, read in parts, as a stream and by the full parser alone. All three agreed each time.
- An index cut short at each byte, with each byte changed, and doubled. All were refused.
- Links, one input under several names, the program's output piped back in, `--out` naming the log by several routes, a full or closed output, and a large log renamed over, emptied or appended to while it was read.
- The whole calendar, a 200 MB comment, 3,000 hoods in one run, and fifteen kinds of ten-year log for speed.

### For the owner to decide
README.md or NOTES.md names each of these gaps. I saw each one, and the likeliest to hurt come first.

1. **A hood with no record in the period can pass.** `check examples/hood3.csv --from 2028-01-01T00:00Z --until 2028-04-01T00:00Z --fill closed -l 45m/1h` prints `pass` and exits 0, though the log ends in January 2027. So a `--fill` that's meant for short gaps also passes a dead logger, or a mistyped year. Only the summary's "13w of gaps filled" shows it. Should such a hood be refused, or undecided?
2. **A hood that was left open can pass.** README.md suggests `--fill previous` for a logger that writes only changes, but the last change then lasts one minute. The log `2027-01-04T00:00Z,closed`, `2027-01-04T08:00Z,open` passes `45m/1h`, with "1m open". With `--until 2027-01-05T00:00Z` it fails. Should that get a warning?
3. **Times without zones can hide a failure when the clocks go back.** `2027-10-31T01:30,2027-10-31T02:10,open`, between closed ranges, counts as 40m and passes `45m/1h`. If the clocks went back during it, the hood was open for 1h40m. Nothing in the output says that zones were missing.
4. **The slow indexing also slows `query`, and reaches steady timers.** Take ten years of a timer that's open for 2 minutes in each 5, with each edge a minute late at random. `index` took 59 s, `query LOG 365d` 12 s and `query LOG 1826d` 45 s, while `fan LOG -w 1826d` gave the same two numbers in 0.3 s. On README.md's worst log, that query took 85 s. Such timers of 10, 15 and 60 minutes took 30, 20 and 6 s to index. README.md warns only of indexing. Logs like a working lab's took well under a second.
5. **A log that's rewritten in place while it's read can pass a limit that both versions fail.** I moved the one open hour of a 30 MB log from its end to its start during `check -l 45m/1h`. Two runs of 40 printed "pass … 0m open" and exited 0. Replacing the file by a rename was safe.
6. **A file that's created at `--out` during the save is lost,** and `index` exits 0. It happened in 20 runs of 20 when I waited for the save to begin, but is unlikely by chance.
7. **A first entry that has lost its time is skipped as a heading.** The log `,open`, `2027-01-04T08:30Z,2027-01-04T10:00Z,closed` passes `0/1h` with no warning. The same line is refused anywhere else.

## 2027-01-08, a second review of the same code
**No bug found.** I looked where the review above didn't.

### What I tried, on the built program
- 6,000 logs made to strain the search: timers, long cycles, changing habits and single stray minutes, with lengths and runs at and beside its block sizes. Each ran with and without AVX-512, on 1 to 16 cores (`STET_CORES`). For 5,800 of them, of up to 262,145 minutes, every row of `table` matched a plain sliding window. The other 200, of up to 3 million minutes, were compared between the two builds, and with `fan` at 100 lengths. The saved indexes, verdicts and failure times agreed for all of them.
- Each of the 256 byte values at each position of five lines, around the end of a leap day: 44,288 logs. A separate parser found the same open minutes, or refused the same line.
- A log and an index arriving a byte at a time, by pipe, non-blocking pipe and socket. Also a terminal, a closed standard input, pipes that stall for over a minute, and a slow reader of the output.
- 200 rounds of three saves and a query of one index at once, with one save sent a signal to stop. The index was always whole. A save that hit a file size limit left the old index, and an interrupted `check` printed no verdict.
- Odd file names, `--out` as a pipe, folder or dangling link, empty and overflowing option values, 40 logs with only 32 open files allowed, and UTF-16, compressed, archived and joined files.
- 17 more ten-year timers for speed: working hours only, clock changes, holidays, drift, restarts, dropouts and seasons. The slowest to index, alternate minutes in working hours, took 7 s, and the rest under 2 s.

### For the owner to decide
The first three are further cases of gaps 2, 7 and 3 above. I saw each one, and each follows the rules as they're written.

8. **`fan --overlap --fill previous` can pass an overloaded fan, if the loggers write only changes.** On 2027-01-04, one log says `closed` at 00:00Z and `open` at 08:00Z. Another says `closed` at 00:00Z, `open` at 09:00Z and `closed` at 12:00Z. With `--fill previous --capacity 1 -l 10m/1h` the fan fails. With `--overlap` as well it passes, since the span then ends at 08:01Z, as the `together` line shows.
9. **A log whose start was overwritten with zero bytes can pass.** `(head -c 180 /dev/zero; tail -c +181 examples/hood3.csv) | tmp/main check - -l 45m/1h` exits 0, though the intact log fails. The zeros and the rest of their line have no digits, so they're skipped as a heading, however many entries they replaced. Only the summary's later start shows it. Zeroing the first 1 to 100 blocks of 4 KB of a log with a line a minute went unrefused 36 times. The fan's ticket settled that `,open` is a heading. Should a line with zero bytes be one too?
10. **Times without zones can also give a false failure, when the clocks go forward.** `2027-03-28T00:50,2027-03-28T02:10,open`, between closed ranges, fails `45m/1h`. If the clocks skipped an hour during it, the hood was open for 20m.
11. **"first at" can be read as when the limit was first broken.** `check examples/hood3.csv -l 30m/1d` says "first at 2027-01-04T14:00Z", yet with `--until 2027-01-04T14:00Z` it still fails, from 08:00Z. The time is that of the shortest failing window, as README.md says. Should the earliest failure be named too?
12. **A far-off `--until` makes `query` take a lot of memory.** `query examples/hood3.csv 1h --fill previous --until 9999-12-31T23:59Z` took 1.2 GB, for a log of ten lines. `check` of a ten-year log up to that time took under 20 MB.

The fan's ticket has already accepted gaps 5 and 7 above, and the slow indexing in 4.
