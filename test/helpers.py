"""What the scripts in this folder share: running the built program, $PROGRAM, and writing times."""
import datetime
import functools
import itertools
import operator
import os
import subprocess

FIRST_DAY = datetime.date(2017, 1, 1)
CLOCKS = [f"T{minute // 60:02}:{minute % 60:02}" for minute in range(1440)]


def run(*arguments, input=None, stdin=None, stdout=subprocess.PIPE):
    """Returns the finished process, with what it printed as text. `input` is text or bytes for a pipe."""
    piped = input.encode() if isinstance(input, str) else input
    command = [os.environ["PROGRAM"], *arguments]
    done = subprocess.run(command, input=piped, stdin=stdin, stdout=stdout, stderr=subprocess.PIPE, timeout=60)
    done.stdout, done.stderr = (done.stdout or b"").decode(), done.stderr.decode()
    return done


def output_of(*arguments, exit_code=0, stderr="", input=None):
    """Returns the output of a run that has to end with just this exit code and these messages."""
    done = run(*arguments, input=input)
    assert (done.returncode, done.stderr) == (exit_code, stderr), (arguments, done.returncode, done.stderr)
    return done.stdout


@functools.cache
def date_text(day):
    return (FIRST_DAY + datetime.timedelta(days=day)).isoformat()


def time_text(minute, zone="Z"):
    """Returns a log's text for a minute, counted from the start of FIRST_DAY."""
    return date_text(minute // 1440) + CLOCKS[minute % 1440] + zone


def totals_before(counts):
    """Returns the total of the counts before each minute, and then of them all."""
    return list(itertools.accumulate(counts, initial=0))


def slide(before, length):
    """Returns the total in each window of this length, given what totals_before returned."""
    return list(map(operator.sub, before[length:], before))
