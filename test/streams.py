#!/usr/bin/env python3
"""Runs the built program, $PROGRAM, on real pipes and devices."""
import datetime
import itertools
import os
import subprocess

from helpers import run

START = datetime.datetime(2027, 1, 1)


def log_text(minutes):
    """The hood is open for the first hour. A line takes 32 bytes, so reads end between lines."""
    times = ((minute, START + datetime.timedelta(minutes=minute)) for minute in minutes)
    return "".join(f"{time.isoformat()},{int(minute < 60)}".ljust(31) + "\n" for minute, time in times)


WHOLE = log_text(range(1000))
WITH_GAP = log_text(minute for minute in range(1000) if minute != 100)


def rest_of_a_refused_log_does_not_pass():
    done = run("check", "-", "-", "-l", "45m/1h", input=WITH_GAP)
    assert (done.returncode, done.stdout) == (2, ""), done


def answer(name):
    return (
        f"{name}: 16h40m from 2027-01-01T00:00\n  FAIL 45m/1h: the worst 1h has 1h open; "
        "the shortest failing length is 46m, starting at 2027-01-01T00:00\n"
    )


def every_answer_is_for_a_whole_log():
    """Names one pipe in every way and order, among a file, which can be read any number of times."""
    os.symlink("/dev/stdin", "link")
    for names in itertools.product(["-", "/dev/stdin", "/dev/fd/0", "link", "log.csv"], repeat=3):
        first_use = next((i for i, name in enumerate(names) if name != "log.csv"), None)
        for text in [WITH_GAP, WHOLE]:
            answered = [
                name for i, name in enumerate(names) if name == "log.csv" or (i == first_use and text == WHOLE)
            ]
            refusals = len(names) - len(answered)
            done = run("check", *names, "-l", "45m/1h", input=text)
            assert done.stdout == "".join(map(answer, answered)), done
            assert (done.returncode, done.stderr.count("\n")) == (2 if refusals else 1, refusals), done


def each_named_pipe_is_read_once():
    writers = []
    for name in "ab":
        os.mkfifo(name)
        writers.append(subprocess.Popen(["cp", "log.csv", name]))
    try:
        done = run("check", "a", "-", "b", "./a", "-l", "45m/1h", input=WHOLE)
    finally:
        for writer in writers:
            writer.kill()
            writer.wait()
    assert (done.returncode, done.stdout) == (2, answer("a") + answer("-") + answer("b")), done


def fan_refuses_a_hood_that_is_named_twice():
    os.symlink("log.csv", "soft")
    os.link("log.csv", "hard")
    os.mkfifo("idle")  # It has no writer, so opening it would hang.

    def expect_refused(first, second, **streams):
        done = run("fan", first, second, **streams)
        message = f"busiest: {second}: this was already given as {first}, and a hood counts only once\n"
        assert (done.returncode, done.stdout, done.stderr) == (2, "", message), done

    stdin_names = ["-", "/dev/stdin", "/dev/fd/0"]
    for names in itertools.product(stdin_names, repeat=2):
        expect_refused(*names, input=WHOLE)
    for names in itertools.product([*stdin_names, "log.csv", "soft", "hard"], repeat=2):
        with open("log.csv") as redirected:
            expect_refused(*names, stdin=redirected)
    expect_refused("idle", "./idle")

    done = run("fan", "-", "log.csv", "-w", "1h", input=WHOLE)
    assert done.returncode == 0 and "peak: 2 of 2 open" in done.stdout, done


def check_can_name_the_file_that_is_its_input():
    with open("log.csv") as redirected:
        done = run("check", "log.csv", "-", "log.csv", "-", "-l", "45m/1h", stdin=redirected)
    assert (done.returncode, done.stdout) == (2, answer("log.csv") + answer("-") + answer("log.csv")), done
    assert done.stderr == "busiest: -: this input was already given, and can be read only once\n", done


def lost_output_exits_with_2():
    commands = [["query", "1h"], ["table"], ["check", "-l", "45m/1h"], ["index", "-o", "log.bwi"], ["fan"]]
    for command, *rest in commands:
        with open("/dev/full", "w") as full:
            done = run(command, "log.csv", *rest, stdout=full)
        assert (done.returncode, done.stderr) == (2, "busiest: standard output: the disk is full\n"), done


with open("log.csv", "w") as log:
    log.write(WHOLE)
rest_of_a_refused_log_does_not_pass()
every_answer_is_for_a_whole_log()
each_named_pipe_is_read_once()
fan_refuses_a_hood_that_is_named_twice()
check_can_name_the_file_that_is_its_input()
lost_output_exits_with_2()
