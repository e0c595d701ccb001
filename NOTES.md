# Notes

## Open questions
None.

## Rules that must always hold
1. The most and fewest open minutes for a length are what I'd get by sliding a window over the whole log.
2. My hood fails a limit only if a window in its log exceeds it, and never passes if one does. The failing length that I'm told is the shortest there is.
3. With `--from` or `--until`, every hood is answered for exactly that period or refused, and every number, verdict and time comes from just the period's minutes. A period with no recorded minute is refused, except between two entries with `--fill previous`.
4. No minute is made up. A gap, within a log or outside it in a period or a fan's span, is refused unless I say how to fill it, and filling never changes a recorded minute.
5. A saved index takes two bits a length, and gives the same answers as its log. A damaged one is refused.
6. Every number and verdict from `fan` is what I'd get by counting each hood exactly once in every minute of the span, whatever order I name them in, and sliding a window over those counts.
7. No log that holds a zero byte gets an answer.

## Other rules
These are the ones that neither SPEC.md nor README.md gives.

- A log runs from its first entry to the end of its last, and windows lie wholly inside it.
- Blank lines and lines that begin with `#` are skipped, and a heading may come after them. Fields can't be quoted, and a state can be in either case.
- A time may have a space in place of its `T`, and seconds if they're `:00`. Any other seconds are refused, not rounded.
- A log's times either all have a zone or all lack one. Those with a zone are printed in UTC. A day is always 1,440 minutes.
- A limit that allows more time than its window has is refused, since it's probably backwards. Limits are only on the most time open.
- A log, a period or a span that's shorter than a limit's window fails if it already has too many minutes. Otherwise the limit is undecided.
- Filled minutes count as recorded ones do, so `--fill open` can fail a limit on minutes that nobody recorded. Every answer says how much was filled, if any was, and `table` says it on standard error.
- Limits are listed by their windows, shortest first.
- `check` goes on past a hood that it refuses, and names it. It reads standard input or a pipe only once, and refuses any later mention of it, by whatever name.
- A saved index remembers how it was filled, and is refused with a different `--fill`.
- `index` won't replace a file that isn't an index, unless it's empty. It looks before reading its input, and again just before it saves.
- `fan` prints no answer if it refuses any input. It refuses each log that would be refused alone, even for a gap outside the span. It reports only the first fault that it finds, and looks for repeats, by any name, before it reads anything.
- `fan` takes logs without zones to be on the same clock, and a hood needn't have a recorded minute in its span.
- `fan` takes `--capacity` and `--limit` together or not at all, and never with `--window`. Its verdicts follow `check`'s rules.
- A `--from` or `--until` that can't be read refuses the whole run. If a log has a fault and its period would be refused too, the log's fault is the one that's reported.
- The warning that a hood is still open comes before its answer, so a log that's named twice to `check` gets it twice. A log that fills the calendar's last minute is said to end at 10000-01-01T00:00.
