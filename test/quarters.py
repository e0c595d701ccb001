#!/usr/bin/env python3
"""Runs the built program, $PROGRAM, on periods of a ten-year log, and on copies cut up by hand."""
import itertools
import random

from helpers import output_of, run, time_text

MINUTES = 10 * 365 * 1440
QUARTER = 91 * 1440


def length_text(minutes):
    text = ""
    for letter, size in [("w", 10080), ("d", 1440), ("h", 60), ("m", 1)]:
        count, minutes = divmod(minutes, size)
        text += f"{count}{letter}" if count else ""
    return text


def write_log(name, start, states):
    """Writes a line for each run, and leaves a gap where the state is None."""
    with open(name, "w") as log:
        for state, minutes in itertools.groupby(states):
            end = start + len(list(minutes))
            if state is not None:
                log.write(f"{time_text(start)},{time_text(end)},{state}\n")
            start = end


def compare(start, end, fill):
    states = [None] * max(-start, 0) + recorded[max(start, 0) : end] + [None] * max(end - MINUTES, 0)
    write_log("cut.csv", start, [int(fill == "open") if state is None else state for state in states])
    summary = f"{length_text(end - start)} from {time_text(start)}, "
    summary += f"with {length_text(states.count(None))} of gaps filled as {fill}\n"
    period = ["--from", time_text(start), "--until", time_text(end), "--fill", fill]

    rows = output_of("table", "log.csv", *period, stderr="busiest: log.csv: " + summary)
    assert rows == output_of("table", "cut.csv")

    answers = output_of("query", "cut.csv")
    with open("log.csv") as log:
        piped = output_of("query", "-", *period, input=log.read())
    assert piped == "-: " + summary + answers.split("\n", 1)[1], piped

    # One large log is read in parts, and many are shared out among the cores.
    limits = ["-l", "55m/1h", "-l", "13h/1d", "-l", "6d/1w"]
    cut = run("check", "cut.csv", *limits)
    assert cut.returncode in (0, 1), cut
    expected = "log.csv: " + summary + cut.stdout.split("\n", 1)[1]
    for copies in [1, 40]:
        verdicts = output_of("check", *["log.csv"] * copies, *limits, *period, exit_code=cut.returncode)
        assert verdicts == expected * copies


random.seed(1)
recorded = [0]
while len(recorded) < MINUTES:
    recorded += [random.choice([0, 1, 0, 1, None])] * random.randint(1, 40)
recorded[MINUTES - 1 :] = [1]
write_log("log.csv", 0, recorded)

middle = random.randrange(MINUTES - QUARTER)
compare(middle, middle + QUARTER, "closed")
compare(-1000, QUARTER, "open")
compare(MINUTES - QUARTER, MINUTES + 100_000, "closed")
compare(1, MINUTES - 1, "open")
