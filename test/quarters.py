#!/usr/bin/env python3
"""Runs the built program, $PROGRAM, on periods of a ten-year log, and on copies cut up by hand."""
import datetime
import itertools
import os
import random
import subprocess

MINUTES = 10 * 365 * 1440
QUARTER = 91 * 1440
START = datetime.datetime(2017, 1, 1)


def run(*arguments, stdin=None):
    done = subprocess.run([os.environ["PROGRAM"], *arguments], input=stdin, capture_output=True)
    assert done.returncode in (0, 1), (arguments, done.returncode, done.stderr)
    return done.returncode, done.stdout.decode()


def time_text(minute):
    return (START + datetime.timedelta(minutes=minute)).isoformat(timespec="minutes") + "Z"


def length_text(minutes):
    text = ""
    for letter, size in [("w", 10080), ("d", 1440), ("h", 60), ("m", 1)]:
        count, minutes = divmod(minutes, size)
        text += f"{count}{letter}" if count else ""
    return text


def write_log(name, start, states):
    """Writes a line for each run, and leaves a gap where the state is None."""
    with open(name, "w") as log:
        for state, minutes in itertools.groupby(states):
            end = start + len(list(minutes))
            if state is not None:
                log.write(f"{time_text(start)},{time_text(end)},{state}\n")
            start = end


def compare(start, end, fill):
    states = [None] * max(-start, 0) + recorded[max(start, 0) : end] + [None] * max(end - MINUTES, 0)
    write_log("cut.csv", start, [int(fill == "open") if state is None else state for state in states])
    summary = f"{length_text(end - start)} from {time_text(start)}, "
    summary += f"with {length_text(states.count(None))} of gaps filled as {fill}\n"
    period = ["--from", time_text(start), "--until", time_text(end), "--fill", fill]

    assert run("table", "log.csv", *period) == run("table", "cut.csv")

    code, answers = run("query", "cut.csv")
    with open("log.csv", "rb") as log:
        piped = run("query", "-", *period, stdin=log.read())
    assert piped == (code, "-: " + summary + answers.split("\n", 1)[1]), piped

    # One large log is read in parts, and many are shared out among the cores.
    limits = ["-l", "55m/1h", "-l", "13h/1d", "-l", "6d/1w"]
    code, verdicts = run("check", "cut.csv", *limits)
    expected = "log.csv: " + summary + verdicts.split("\n", 1)[1]
    for copies in [1, 40]:
        assert run("check", *["log.csv"] * copies, *limits, *period) == (code, expected * copies)


random.seed(1)
recorded = [0]
while len(recorded) < MINUTES:
    recorded += [random.choice([0, 1, 0, 1, None])] * random.randint(1, 40)
recorded[MINUTES - 1 :] = [1]
write_log("log.csv", 0, recorded)

middle = random.randrange(MINUTES - QUARTER)
compare(middle, middle + QUARTER, "closed")
compare(-1000, QUARTER, "open")
compare(MINUTES - QUARTER, MINUTES + 100_000, "closed")
compare(1, MINUTES - 1, "open")
