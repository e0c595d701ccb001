"""Times builds on the logs from make_logs.py: python3 bench/time_load.py FOLDER ROUNDS PROGRAM...

Every log is indexed, all are checked in one run, every index is queried, and four tables are
printed. Each part's best time is shown, and the builds have to write the same bytes.
"""
import collections
import glob
import os
import subprocess
import sys
import time
import zlib

folder, rounds, *programs = sys.argv[1:]
programs = [os.path.abspath(program) for program in programs]
os.chdir(folder)
hoods = sorted(log.removesuffix(".csv") for log in glob.glob("*.csv"))


def commands():
    for hood in hoods:
        yield "index " + hood.rstrip("0123456789"), ["index", f"{hood}.csv", "-o", f"{hood}.bwi"]
    yield "check", ["check", *(f"{hood}.csv" for hood in hoods), "-l45m/1h", "-l6h/1d", "-l25h/1w"]
    for hood in hoods:
        yield "query", ["query", f"{hood}.bwi"]
    for hood in ["ranges0", "minutes0", "busy0", "timer0"]:
        if hood in hoods:
            yield "table", ["table", f"{hood}.bwi"]


def run_load(program):
    seconds, checksum = collections.Counter(), 0
    for part, arguments in commands():
        with open("output", "wb") as output:
            start = time.perf_counter()
            code = subprocess.run([program, *arguments], stdout=output).returncode
            seconds[part] += time.perf_counter() - start
        assert code in (0, 1), arguments
        for name in ["output", arguments[-1]] if arguments[0] == "index" else ["output"]:
            with open(name, "rb") as written:
                checksum = zlib.crc32(written.read(), checksum + code)
        os.remove("output")
    seconds["total"] = sum(seconds.values())
    return seconds, checksum


runs = [[run_load(program) for program in programs] for _ in range(int(rounds))]
for part in runs[0][0][0]:
    best = [min(seconds[part] for seconds, _ in column) for column in zip(*runs)]
    print(f"{part:14}", *(f"{seconds:8.3f} s" for seconds in best))
assert len({checksum for row in runs for _, checksum in row}) == 1, "the outputs differ"
