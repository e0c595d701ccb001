#!/usr/bin/env python3
"""Runs the built program, $PROGRAM, on real pipes and devices."""
import datetime
import os
import subprocess

START = datetime.datetime(2027, 1, 1)


def run(*arguments, **streams):
    streams = {"stdout": subprocess.PIPE, "stderr": subprocess.PIPE, **streams}
    return subprocess.run([os.environ["PROGRAM"], *arguments], text=True, timeout=60, **streams)


def log_text(minutes):
    """The hood is open for the first hour. A line takes 32 bytes, so reads end between lines."""
    times = ((minute, START + datetime.timedelta(minutes=minute)) for minute in minutes)
    return "".join(f"{time.isoformat()},{int(minute < 60)}".ljust(31) + "\n" for minute, time in times)


WITH_GAP = log_text(minute for minute in range(1000) if minute != 100)


def rest_of_a_refused_log_does_not_pass():
    done = run("check", "-", "-", "-l", "45m/1h", input=WITH_GAP)
    assert (done.returncode, done.stdout) == (2, ""), done


rest_of_a_refused_log_does_not_pass()
