#!/usr/bin/env python3
"""european_tours.py PROGRAM...

Times each build on European tours, and checks that they all print the same. The time depends on the
bookings, so each tour is run with several sets of them.
"""
import datetime
import math
import os
import random
import statistics
import subprocess
import sys
import tempfile
import time

CITIES = {
    "London": (51.5, -0.1), "Paris": (48.9, 2.4), "Berlin": (52.5, 13.4), "Vienna": (48.2, 16.4),
    "Prague": (50.1, 14.4), "Munich": (48.1, 11.6), "Zürich": (47.4, 8.5), "Milan": (45.5, 9.2),
    "Rome": (41.9, 12.5), "Madrid": (40.4, -3.7), "Barcelona": (41.4, 2.2), "Lisbon": (38.7, -9.1),
    "Amsterdam": (52.4, 4.9), "Brussels": (50.8, 4.4), "Hamburg": (53.6, 10.0),
    "Copenhagen": (55.7, 12.6), "Stockholm": (59.3, 18.1), "Oslo": (59.9, 10.8),
    "Warsaw": (52.2, 21.0), "Budapest": (47.5, 19.0), "Helsinki": (60.2, 24.9),
    "Dublin": (53.3, -6.3), "Lyon": (45.8, 4.8), "Cologne": (50.9, 7.0), "Zagreb": (45.8, 16.0),
    "Athens": (38.0, 23.7), "Leipzig": (51.3, 12.4), "Geneva": (46.2, 6.1), "Kraków": (50.1, 19.9),
    "Ljubljana": (46.1, 14.5), "Frankfurt": (50.1, 8.7), "Turin": (45.1, 7.7),
}

# Each has a fixed cost, a cost for each km, fixed hours and a speed.
MODES = {"coach": (2800, 6, 0.5, 70), "train": (4500, 8, 1, 130), "flight": (13000, 7.5, 3, 750)}

# Each has its cities, its spare dates, how many runs to time, and their options.
TOURS = [
    (32, 0, 20, []), (26, 0, 5, []), (26, 0, 5, ["-j", "1"]), (20, 0, 100, []),
    (20, 11, 20, ["--in-a-row", "3"]), (20, 11, 5, ["--in-a-row", "3", "-j", "1"]),
    (26, 12, 5, ["--in-a-row", "3"]), (32, 12, 5, ["--in-a-row", "3"]),
]


def write_journeys(path, cities, rng):
    places = {city: (CITIES[city][0] * 111, CITIES[city][1] * 73) for city in cities}
    with open(path, "w") as sheet:
        print("from,to,cost,hours,by", file=sheet)
        for start, end in ((a, b) for a in cities for b in cities if a != b):
            km = math.dist(places[start], places[end])
            for by, (fixed, per_km, hours, speed) in MODES.items():
                cost = (fixed + per_km * km) * rng.uniform(0.95, 1.05)
                print(f"{start},{end},{cost:.2f},{hours + km / speed:.2f},{by}", file=sheet)


def write_halls(path, cities, dates, rng):
    with open(path, "w") as sheet:
        print("city", *dates, sep=",", file=sheet)
        for city in cities:
            print(city, *(rng.choice(["Opera", "free", "free"]) for _ in dates), sep=",", file=sheet)


def write_runs(size, spare, count):
    """Returns the arguments for each of `count` runs of one tour, with different bookings."""
    rng, cities, dates = random.Random(size), list(CITIES)[:size], [datetime.date(2027, 5, 1)]
    while len(dates) < size + spare:
        dates.append(dates[-1] + datetime.timedelta(1 if spare else rng.randint(1, 3)))
    write_journeys("journeys.csv", cities, rng)
    for run in range(count):
        write_halls(f"halls{run}.csv", cities, dates, rng)
    return [[f"halls{run}.csv", "journeys.csv", "--reserve", "16"] for run in range(count)]


def timed(command):
    start = time.perf_counter()
    output = subprocess.run(command, stdout=subprocess.PIPE, check=True).stdout
    return 1000 * (time.perf_counter() - start), output


programs = [os.path.abspath(program) for program in sys.argv[1:]]
with tempfile.TemporaryDirectory() as folder:
    os.chdir(folder)
    for size, spare, count, options in TOURS:
        runs, answers = write_runs(size, spare, count), set()
        print(f"{count} runs of {size} cities on {size + spare} dates", *options)
        for program in programs:
            times, outputs = zip(*(timed([program, *run, *options]) for run in runs))
            answers.add(outputs)
            spread = f"median {statistics.median(times):.1f}, slowest {max(times):.1f}"
            print(f"  {program}: {sum(times):.1f} ms in all, {spread}", flush=True)
        assert len(answers) == 1, "the programs disagree"
