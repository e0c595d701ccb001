"""Writes the logs that the program is timed on: python3 bench/make_logs.py FOLDER

FOLDER gets a building's 40 ten-year logs, which take 1.8 GB, and FOLDER/odd some unusual ones.
"""
import datetime
import itertools
import os
import random
import sys

DAYS = 3652
MINUTES = DAYS * 1440
FIRST_DAY = datetime.date(2017, 1, 2)  # a Monday
DATES = [(FIRST_DAY + datetime.timedelta(days=day)).isoformat() for day in range(DAYS + 1)]
CLOCKS = [f"{minute // 60:02}:{minute % 60:02}" for minute in range(1440)]


# Each pattern gives the minutes at which the state changes. A log begins closed.
def working_days():
    for day in range(DAYS):
        if day % 7 < 5:
            at = day * 1440 + 8 * 60
            for _ in range(random.randint(12, 18)):
                at += random.randint(1, 40)
                yield at
                at += random.randint(1, 30)
                yield at
            if random.random() < 0.05:
                yield at + 5
                yield at + random.randint(60, 360)


def alternating(open_minutes, closed_minutes):
    at = 0
    while True:
        yield at
        at += open_minutes()
        yield at
        at += closed_minutes()


def between(low, high):
    return lambda: random.randint(low, high)


def tosses():
    return next(count for count in itertools.count(1) if random.random() < 0.5)


def stretches(changes):
    edges = [0, *itertools.takewhile(lambda at: at < MINUTES, changes), MINUTES]
    return [(*pair, i % 2) for i, pair in enumerate(zip(edges, edges[1:])) if pair[0] < pair[1]]


def write(name, changes, by_minute=False, time="{}T{}Z", comma=",", states=("closed", "open")):
    def at(minute):
        return time.format(DATES[minute // 1440], CLOCKS[minute % 1440]) + comma

    with open(f"{name}.csv", "w") as log:
        for start, end, is_open in stretches(changes):
            if by_minute:
                log.writelines(f"{at(minute)}{states[is_open]}\n" for minute in range(start, end))
            else:
                log.write(f"{at(start)}{at(end)}{states[is_open]}\n")


os.makedirs(f"{sys.argv[1]}/odd", exist_ok=True)
os.chdir(sys.argv[1])
random.seed(1)
for number in range(24):
    write(f"ranges{number}", working_days())
for number in range(12):
    write(f"minutes{number}", working_days(), by_minute=True)
for number in range(3):
    write(f"busy{number}", alternating(between(1, 10), between(1, 18)))
write("timer0", alternating(between(10, 10), between(110, 110)))

write("odd/tosses", alternating(tosses, tosses), by_minute=True, states="01")
write("odd/flips", alternating(between(1, 1), between(1, 1)), by_minute=True)
write("odd/jitter", (120 * (i // 2) + 10 * (i % 2) + random.randint(0, 2) for i in itertools.count()))
write("odd/skips", alternating(between(10, 10), lambda: 230 if random.random() < 0.001 else 110))
write("odd/seldom", alternating(between(1, 5000), between(1, 500_000)))
write("odd/offsets", working_days(), True, "{} {}:00+01:00", states=("Closed\r", "Open\r"))
write("odd/padded", working_days(), True, " {}T{}", " , ")
