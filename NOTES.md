# Notes

## Open questions
- **What is a limit's "shortest failing length"?** A limit here is "at most 45m open in any 1h". Its shortest failing length is that of the shortest window with more than 45m open, which can be less than 1h.
- **What if a log is shorter than a limit's window?** The hood fails if the log already has too many open minutes. Otherwise the limit is undecided, which is neither a pass nor a failure.
- **Is a window with filled minutes "real"?** It's taken to be, since the user chose the filling. So `--fill open` can fail a hood on minutes that nobody recorded, and every answer from a filled log says how much was filled.

## Rules that must always hold
1. The most and fewest open minutes for a length are what I'd get by sliding a window over the whole log.
2. My hood fails a limit only if a window in its log exceeds it, and never passes if one does.
3. The failing length that I'm told is the shortest there is.
4. No minute is made up: a log with a gap is refused unless I say how to fill it, and filling never changes a recorded minute.
5. A saved index takes two bits a length, and gives the same answers as its log. A damaged one is refused.
