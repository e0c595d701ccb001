# Notes

## Open questions
None.

## Rules that must always hold
1. The most and fewest open minutes for a length are what I'd get by sliding a window over the whole log, or over just the period's minutes if I choose one.
2. My hood fails a limit only if a window in its log, and in the period if I choose one, exceeds it, and never passes if one does.
3. The failing length that I'm told is the shortest there is.
4. No minute is made up: a log with a gap is refused unless I say how to fill it, and filling never changes a recorded minute.
5. A saved index takes two bits a length, and gives the same answers as its log. A damaged one is refused.
6. Every number and verdict from `fan` is what I'd get by counting the open hoods in each minute and sliding a window over the span.
7. Each hood counts exactly once in every minute of the span, whatever order I name them in, and no minute is made up unless I said how.
8. With `--from` or `--until`, every hood is answered for exactly that period or refused, and every number, verdict and time comes from just the period's minutes.
9. No hood is answered for a period with no recorded minute, except between two entries with `--fill previous`.
10. No log that holds a zero byte gets an answer.

## Other rules
- A log runs from its first entry to the end of its last, so a final `TIME,STATE` line adds just one minute. Windows lie wholly inside it.
- Blank lines and lines that begin with `#` are skipped, and so is a first line with no digits, as a heading, even `,open`. Fields can't be quoted, and a state can be in either case.
- A time may have a space in place of its `T`, and seconds if they're `:00`. Any other seconds are refused, not rounded.
- A log's times either all have a zone or all lack one. Those with a zone are printed in UTC. A day is always 1,440 minutes.
- A limit that allows more time than its window has is refused, since it's probably backwards. Limits are only on the most time open.
- A log or a period that's shorter than a limit's window fails if it already has too many open minutes. Otherwise the limit is undecided.
- Filled minutes count as recorded ones do, so `--fill open` can fail a limit on minutes that nobody recorded. Every answer says how much was filled.
- `check` lists limits by their windows, shortest first, and goes on past a hood that it can't read. It reads standard input or a pipe only once, and refuses any later mention of it, by whatever name.
- A saved index remembers how it was filled, and is refused with a different `--fill`. `table` reports filling on standard error.
- `index` won't replace a file that isn't an index, unless it's empty. It looks before reading its input, and again just before it saves.
- `fan` refuses the whole run, and prints no answer, for a log that would be refused alone, a saved index, a file or pipe that's given twice by any name, or a mix of logs with and without zones. It reports only the first fault that it finds, and looks for repeats before it reads anything.
- `fan` takes logs without zones to be on the same clock.
- A hood's minutes outside its own log are a gap, which `--fill previous` can fill only after the log. `--overlap` leaves no such minutes, but a gap within a log is still refused or filled, even outside the span. A hood needn't have a recorded minute in `fan`'s span.
- `fan` takes `--capacity` and `--limit` together or not at all, and never with `--window`. Its verdicts follow `check`'s rules.
- A period includes `--from` and not `--until`, and an end that's left out is the hood's own. Only `query`, `table` and `check` take one. A TIME that can't be read refuses the run.
- With a period, a hood is refused by name if the period is empty or backwards, if rule 9 forbids an answer, if a TIME and the log disagree on having a zone, or if it's a saved index. A fault anywhere in its log refuses it too, and is the one that's reported.
- A period's minutes outside a hood's log are a gap, which `--fill previous` can fill only after the log. The summary counts all the filled minutes in the period, those included, and no others. If there are none, `table` reports no filling.
- The warning that a hood is still open comes before its answer, so a log that's named twice to `check` gets it twice. A log that fills the calendar's last minute is said to end at 10000-01-01T00:00.
