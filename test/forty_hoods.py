#!/usr/bin/env python3
"""Runs the built program, $PROGRAM, on a fan's forty ten-year logs, and compares it with counting each minute."""
import datetime
import itertools
import operator
import os
import random
import subprocess

DAYS = 3650
MINUTES = DAYS * 1440
DATES = [(datetime.date(2017, 1, 2) + datetime.timedelta(days=day)).isoformat() for day in range(DAYS + 1)]
CLOCKS = [f"T{minute // 60:02}:{minute % 60:02}Z" for minute in range(1440)]


def run(*arguments, exit_code=0):
    """Returns the lines after the logs' summaries, with one space between words."""
    done = subprocess.run([os.environ["PROGRAM"], "fan", *arguments], capture_output=True, text=True, timeout=60)
    assert (done.returncode, done.stderr) == (exit_code, ""), done
    return [" ".join(line.split()) for line in done.stdout.splitlines()[40:]]


def time_text(minute):
    return DATES[minute // 1440] + CLOCKS[minute % 1440]


def write_log(name, changes):
    """Writes a log with 15 openings each working day, and adds them to each minute's change in open hoods."""
    days = (day for day in range(DAYS) if day % 7 < 5)
    edges = [day * 1440 + minute for day in days for minute in sorted(random.sample(range(480, 1080), 30))]
    for i, edge in enumerate(edges):
        changes[edge] += -1 if i % 2 else 1
    times = list(map(time_text, [0, *edges, MINUTES]))
    with open(name, "w") as log:
        log.writelines(f"{start},{end},{i % 2}\n" for i, (start, end) in enumerate(zip(times, times[1:])))


def slide(counts, length):
    before = list(itertools.accumulate(counts, initial=0))
    return list(map(operator.sub, before[length:], before))


def at_least(counts, hoods):
    return counts.translate(bytes(count >= hoods for count in range(256)))


random.seed(1)
names = [f"hood{hood}.csv" for hood in range(40)]
changes = [0] * MINUTES
for name in names:
    write_log(name, changes)
counts = bytes(itertools.accumulate(changes))
peak = max(counts)

windows = {"1h": 60, "260w": 260 * 10080}
options = [f"-w{window}" for window in windows]
lines = run(*names, *options)
assert lines == run(*reversed(names), *options)
assert lines[1] == f"peak: {peak} of 40 open, first at {time_text(counts.index(peak))}", lines[1]
assert len(lines) == 3 + len(windows) * (peak + 1)
for label, counted in [("sum", counts), *((f"{hoods}+", at_least(counts, hoods)) for hoods in [1, 20, peak])]:
    for window, length in windows.items():
        totals = slide(counted, length)
        assert f"{window} {length} {label} {max(totals)} {min(totals)}" in lines, (window, label)

overloaded = at_least(counts, 26)
most = max(slide(overloaded, 60))
assert most < 60
when = list(itertools.compress(itertools.count(), overloaded))
shortest, first = min((last - start + 1, start) for start, last in zip(when, when[most - 1 :]))
worst = f"the worst 1h has {most}m overloaded"
length = "1h" if shortest == 60 else f"{shortest}m"
assert run(*names, "--capacity", "25", f"-l{most - 1}/1h", f"-l{most}/1h", exit_code=1)[2:] == [
    f"FAIL {most - 1}m/1h: {worst}; the shortest failing length is {length}, starting at {time_text(first)}",
    f"pass {most}m/1h: {worst}",
]
