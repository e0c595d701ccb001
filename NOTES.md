# Notes

## Open questions
- **What is a limit's "shortest failing length"?** A limit here is "at most 45m open in any 1h". Its shortest failing length is that of the shortest window with more than 45m open, which can be less than 1h.
- **What if a log is shorter than a limit's window?** The hood fails if the log already has too many open minutes. Otherwise the limit is undecided, which is neither a pass nor a failure.
- **Is a window with filled minutes "real"?** It's taken to be, since the user chose the filling. So `--fill open` can fail a hood on minutes that nobody recorded, and every answer from a filled log says how much was filled.
- **Should a log that changes while it's read be refused?** Lines that are appended meanwhile are left out, and a file that has shrunk is refused. But one that's rewritten in place can be read as part old and part new, and so pass a limit that both versions fail. Refusing every change would stop that, but would also now and then refuse a log that its logger is still adding to.
- **Should a heading have to look like one?** Any first line with no digits is skipped, even an entry that has lost its time, such as `,open`. The log then starts later, with no gap to refuse. Refusing a heading that ends with a state would catch that, but would also refuse `time,open`.
- **Does indexing have to be quick for every log?** Ten years of a fast timer whose period changes can take over a minute (README.md has the times). Following several cycles in a log would help there, at the cost of a larger search and proof.

## Rules that must always hold
1. The most and fewest open minutes for a length are what I'd get by sliding a window over the whole log.
2. My hood fails a limit only if a window in its log exceeds it, and never passes if one does.
3. The failing length that I'm told is the shortest there is.
4. No minute is made up: a log with a gap is refused unless I say how to fill it, and filling never changes a recorded minute.
5. A saved index takes two bits a length, and gives the same answers as its log. A damaged one is refused.

## Other rules
- A log runs from its first entry to the end of its last, so a final `TIME,STATE` line adds just one minute. Windows lie wholly inside it.
- Blank lines and lines that begin with `#` are skipped, and so is a first line with no digits, as a heading. Fields can't be quoted, and a state can be in either case.
- A time may have a space in place of its `T`, and seconds if they're `:00`. Any other seconds are refused, not rounded.
- A log's times either all have a zone or all lack one. Those with a zone are printed in UTC. A day is always 1,440 minutes.
- A limit that allows more time than its window has is refused, since it's probably backwards. Limits are only on the most time open.
- `check` lists limits by their windows, shortest first, and goes on past a hood that it can't read. It reads standard input or a pipe only once, and refuses any later mention of it, by whatever name.
- A saved index remembers how it was filled, and is refused with a different `--fill`. `table` reports filling on standard error.
- `index` won't replace a file that isn't an index, unless it's empty. It looks before reading its input, and again just before it saves.
