#!/usr/bin/env python3
"""Runs the built program, $PROGRAM, on a fan's forty ten-year logs, and compares it with counting each minute."""
import itertools
import random

from helpers import output_of, slide, time_text, totals_before

DAYS = 3650
MINUTES = DAYS * 1440


def fan_lines(*arguments, exit_code=0):
    """Returns the lines after the logs' summaries, with one space between words."""
    lines = output_of("fan", *arguments, exit_code=exit_code).splitlines()
    return [" ".join(line.split()) for line in lines[40:]]


def write_log(name, changes):
    """Writes a log with 15 openings each working day, and adds them to each minute's change in open hoods."""
    days = (day for day in range(DAYS) if day % 7 < 5)
    edges = [day * 1440 + minute for day in days for minute in sorted(random.sample(range(480, 1080), 30))]
    for i, edge in enumerate(edges):
        changes[edge] += -1 if i % 2 else 1
    times = list(map(time_text, [0, *edges, MINUTES]))
    with open(name, "w") as log:
        log.writelines(f"{start},{end},{i % 2}\n" for i, (start, end) in enumerate(zip(times, times[1:])))


def at_least(counts, hoods):
    return counts.translate(bytes(count >= hoods for count in range(256)))


random.seed(1)
names = [f"hood{hood}.csv" for hood in range(40)]
changes = [0] * MINUTES
for name in names:
    write_log(name, changes)
counts = bytes(itertools.accumulate(changes))
peak = max(counts)

windows = {"1h": 60, "260w": 260 * 10080}
options = [f"-w{window}" for window in windows]
lines = fan_lines(*names, *options)
assert lines == fan_lines(*reversed(names), *options)
assert lines[1] == f"peak: {peak} of 40 open, first at {time_text(counts.index(peak))}", lines[1]
assert len(lines) == 3 + len(windows) * (peak + 1)
for label, counted in [("sum", counts), *((f"{hoods}+", at_least(counts, hoods)) for hoods in [1, 20, peak])]:
    for window, length in windows.items():
        totals = slide(totals_before(counted), length)
        assert f"{window} {length} {label} {max(totals)} {min(totals)}" in lines, (window, label)

overloaded = at_least(counts, 26)
most = max(slide(totals_before(overloaded), 60))
assert most < 60
when = list(itertools.compress(itertools.count(), overloaded))
shortest, first = min((last - start + 1, start) for start, last in zip(when, when[most - 1 :]))
worst = f"the worst 1h has {most}m overloaded"
length = "1h" if shortest == 60 else f"{shortest}m"
assert fan_lines(*names, "--capacity", "25", f"-l{most - 1}/1h", f"-l{most}/1h", exit_code=1)[2:] == [
    f"FAIL {most - 1}m/1h: {worst}; the shortest failing length is {length}, starting at {time_text(first)}",
    f"pass {most}m/1h: {worst}",
]
