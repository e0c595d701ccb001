#!/usr/bin/env python3
"""Runs the built program, $PROGRAM, on logs of two million minutes, and checks every length.

The proofs are about the source. This covers the vector code that it's compiled to, and each row of
a long table.
"""
import itertools
import random

from helpers import output_of, time_text

MINUTES = 2_200_000  # The search has six levels, and the table has numbers of seven digits.


def most_for_each_length(runs):
    """Tries the window from each run's start to each later run's end, and then those in between."""
    most = [0] * (MINUTES + 1)
    for first, (start, _) in enumerate(runs):
        count = 0
        for begin, end in runs[first:]:
            count += end - begin
            if count > most[end - start]:
                most[end - start] = count
    # A window loses at most one minute as it shortens by one, and none as it lengthens.
    shortened = list(itertools.accumulate(reversed(most), lambda longer, own: max(longer - 1, own)))
    return list(itertools.accumulate(reversed(shortened), max))


def compare(run_length):
    runs, lines, start, is_open = ([], []), [], 0, 0
    while start < MINUTES:
        end = min(start + run_length(start, is_open), MINUTES)
        runs[is_open].append((start, end))
        lines.append(f"{time_text(start, zone='')},{time_text(end, zone='')},{is_open}\n")
        start, is_open = end, 1 - is_open

    rows = output_of("table", "-", input="".join(lines)).splitlines()
    assert len(rows) == MINUTES + 1
    most_closed, most_open = map(most_for_each_length, runs)
    for length in range(1, MINUTES + 1):
        expected = f"{length},{most_open[length]},{length - most_closed[length]}"
        assert rows[length] == expected, (rows[length], expected)


def changing_habits(minute, is_open):
    longest = [(3000, 2), (300, 300), (1, 90_000), (90_000, 30), (2, 3000)][minute * 5 // MINUTES]
    return random.randint(1, longest[is_open])


def timer(minute, is_open):
    return (480 if is_open else 960) + (random.choice([-60, -1, 1, 60]) if random.random() < 0.003 else 0)


random.seed(1)
compare(lambda minute, is_open: random.randint(1, 1000))
compare(changing_habits)
compare(timer)
