#!/usr/bin/env python3
"""Runs the built program, $PROGRAM, on logs that are costly to index, and compares query with fan."""
import random
import resource

from helpers import output_of, time_text

MINUTES = 3652 * 1440


def timed(*arguments):
    """Returns each line's words, and the processor time taken, which other work hardly changes."""
    before = sum(resource.getrusage(resource.RUSAGE_CHILDREN)[:2])
    output = output_of(*arguments)
    seconds = sum(resource.getrusage(resource.RUSAGE_CHILDREN)[:2]) - before
    return [line.split() for line in output.splitlines()], seconds


def write_log(openings):
    """Writes a line for each opening, and leaves the time between them to be filled as closed."""
    with open("log.csv", "w") as log:
        for start, minutes in openings:
            log.write(f"{time_text(start)},{time_text(start + minutes)},open\n")


def compare(lengths, fan_log="log.csv", period=()):
    fan_lines, fan_seconds = timed("fan", fan_log, "--fill", "closed", *(f"-w{length}" for length in lengths))
    lines, seconds = timed("query", "log.csv", "--fill", "closed", *period, *lengths)
    assert lines[2:] == [words[:2] + words[3:] for words in fan_lines if words[2] == "sum"], lines
    assert seconds < 3 * fan_seconds + 0.3, (lengths, seconds, fan_seconds)


def late_timer():
    write_log((start + random.randint(0, 1), 2) for start in range(0, MINUTES, 5))
    compare(["1826d"])


def far_off_period():
    write_log([(480, 30), (520, 30)])
    with open("log.csv") as log, open("long.csv", "w") as long:
        long.write(log.read() + "9999-12-31T23:58Z,closed\n")
    compare(["1h"], "long.csv", ["--until", "9999-12-31T23:59Z"])


def drawn_timer():
    """A timer changes its cycle up to twice, and in each part may be late at random."""
    edges = [0, *sorted(random.sample(range(MINUTES), random.randint(0, 2))), MINUTES]
    openings = []
    for first, end in zip(edges, edges[1:]):
        cycle = random.randint(2, 20)
        minutes, latest = random.randint(1, cycle - 1), random.randint(0, 1)
        openings += [(start + random.randint(0, latest), minutes) for start in range(first, end - cycle, cycle)]
    write_log(openings)
    compare([str(random.randint(1, longest)) for longest in [100, 10_000, 500_000, MINUTES - 100]])


def many_lengths_cost_about_an_index():
    write_log((start + random.randint(0, 30), random.randint(1, 30)) for start in range(0, MINUTES, 60))
    _, index_seconds = timed("index", "log.csv", "--fill", "closed", "-o", "log.bwi")
    lengths = [str(length) for length in range(1, 5001)]
    saved_lines, saved_seconds = timed("query", "log.bwi", *lengths)
    lines, seconds = timed("query", "log.csv", "--fill", "closed", *lengths)
    assert lines[1:] == saved_lines[1:]
    assert seconds < 3 * (index_seconds + saved_seconds) + 0.3, (seconds, index_seconds, saved_seconds)


random.seed(1)
many_lengths_cost_about_an_index()
for _ in range(6):
    drawn_timer()
far_off_period()
late_timer()
