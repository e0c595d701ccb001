#!/usr/bin/env python3
"""Runs the built program, $PROGRAM, on ten-year logs, and compares it with a sliding window."""
import os
import random

from helpers import output_of, slide, time_text, totals_before

MINUTES = 10 * 365 * 1440


def write_log(run_length):
    """Writes a log as a spreadsheet would, and returns the open minutes before each minute."""
    states = bytearray()
    with open("log.csv", "w", encoding="utf-8-sig", newline="\r\n") as log:
        is_open = 0
        while len(states) < MINUTES:
            start = len(states)
            states += bytes([is_open]) * min(run_length(start, is_open), MINUTES - start)
            log.write(f"{time_text(start)},{time_text(len(states))},{is_open}\n")
            is_open = 1 - is_open
    return totals_before(states)


def compare(run_length):
    before = write_log(run_length)
    output_of("index", "log.csv", "-o", "log.bwi")
    assert os.path.getsize("log.bwi") == 35 + MINUTES // 4

    with open("log.bwi", "rb") as saved:
        rows = output_of("table", "-", input=saved.read()).splitlines()
    assert len(rows) == MINUTES + 1
    for length in [1, 60, 1440, 10080, MINUTES, *random.sample(range(1, MINUTES), 5)]:
        counts = slide(before, length)
        assert rows[length] == f"{length},{max(counts)},{min(counts)}", rows[length]

    most = max(slide(before, 10080))
    output_of("check", "log.bwi", "--limit", f"{most}/1w")
    shortest = next(n for n in range(1, 10081) if int(rows[n].split(",")[1]) == most)
    assert max(slide(before, shortest - 1)) == most - 1
    first = time_text(slide(before, shortest).index(most))
    verdict = output_of("check", "log.csv", "--limit", f"{most - 1}/1w", exit_code=1)
    assert verdict.endswith(f"starting at {first}\n"), verdict


def working_days(minute, is_open):
    is_night = minute % 1440 >= 1080 and not is_open
    return random.randint(800, 900) if is_night else random.randint(1, 40)


def timer(minute, is_open):
    return 10 if is_open else 110 + (60 if random.random() < 0.0005 else 0)


def changing_habits(minute, is_open):
    longest = [(3000, 2), (20, 20), (1, 400_000), (200, 30), (2, 3000)][minute * 5 // MINUTES]
    return random.randint(1, longest[is_open])


def check_together():
    """Checks logs of a line a minute, which are large enough for several cores to read at once."""
    names = []
    for hood in range(10):
        lines = [f"{time_text(i)},{'open' if i % 997 < 41 + hood else 'closed'}\n" for i in range(60_000)]
        if hood == 3:
            del lines[54_321]
        names.append(f"hood{hood}.csv")
        with open(names[-1], "w") as log:
            log.writelines(lines)

    expected = ""
    for hood, name in enumerate(names):
        worst = f"45m/1h: the worst 1h has {41 + hood}m open"
        failure = f"FAIL {worst}; the shortest failing length is 46m, starting at {time_text(0)}"
        answer = f"{name}: 5w6d16h from {time_text(0)}\n  {failure if hood > 4 else 'pass ' + worst}\n"
        if hood != 3:
            assert output_of("check", name, "-l", "45m/1h", exit_code=int(hood > 4)) == answer
            expected += answer

    gap = f"busiest: hood3.csv: line 54322: there's a gap of 1m from {time_text(54_321)}. "
    gap += "To fill gaps, pass --fill open, --fill closed or --fill previous\n"
    assert output_of("check", "hood3.csv", "-l", "45m/1h", exit_code=2, stderr=gap) == ""
    assert output_of("check", *names, "-l", "45m/1h", exit_code=2, stderr=gap) == expected

    # The gap is in a closed stretch, so only filling it as open adds to the hood's total.
    recorded = sum(i % 997 < 44 for i in range(60_000))
    for fill in ["open", "closed", "previous"]:
        options = ["--fill", fill, "-l", f"{recorded}/60000", "-l", "1h/1h"]
        fails = [hood > 3 or (hood == 3 and fill == "open") for hood in range(10)]
        alone = [output_of("check", name, *options, exit_code=int(failed)) for name, failed in zip(names, fails)]
        assert f"with 1m of gaps filled as {fill}\n" in alone[3], alone[3]
        assert output_of("check", *names, *options, exit_code=1) == "".join(alone)


random.seed(1)
compare(working_days)
compare(lambda minute, is_open: random.randint(1, 20))
compare(timer)
compare(changing_habits)
check_together()
