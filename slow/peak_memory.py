#!/usr/bin/env python3
"""peak_memory.py PROGRAM

Checks that a tour stays within the least memory that it's accepted with. Run it by hand, on Linux,
after a change to what the search allocates. The gate doesn't, since the peak depends on the machine.
"""
import itertools
import os
import random
import subprocess
import sys
import tempfile

TOO_LARGE = 4
LEAST_LIMIT = 16  # Stet's runtime takes no less.


def write_sheets(size, dearest, journeys_per_pair):
    """City 0 is dear to leave and can't come last, so pruning is tried before the full table."""
    rng = random.Random(size)
    with open("halls.csv", "w") as sheet:
        print("city", *(f"2027-05-{day + 1:02}" for day in range(size)), sep=",", file=sheet)
        for city in range(size):
            cells = [rng.choice(["taken", "free", "free", "free"]) for _ in range(size - 1)]
            print(f"C{city}", *cells, "free" if city else "taken", sep=",", file=sheet)
    with open("journeys.csv", "w") as sheet:
        print("from,to,cost,hours,by", file=sheet)
        for start, end in itertools.permutations(range(size), 2):
            for _ in range(journeys_per_pair):
                cost = rng.randrange(100) if start else dearest
                print(f"C{start},C{end},{cost},1,chartered coach with a trailer", file=sheet)


def run(limit, threads):
    """Returns the exit code, and the peak. That and the limit are in MiB."""
    variables = os.environ | {"STET_MEMORY": f"{limit}M", "STET_CORES": str(threads)}
    quiet = {"stdout": subprocess.DEVNULL, "stderr": subprocess.DEVNULL}
    child = subprocess.Popen([program, "halls.csv", "journeys.csv"], env=variables, **quiet)
    _, status, usage = os.wait4(child.pid, 0)
    return os.waitstatus_to_exitcode(status), usage.ru_maxrss / 1024


def stays_within_its_limit(size, dearest, journeys_per_pair, threads):
    write_sheets(size, dearest, journeys_per_pair)
    smallest_table = 4 * size * 2 ** (size - 1) // 2**20
    for limit in itertools.count(max(smallest_table, LEAST_LIMIT)):
        code, peak = run(limit, threads)
        if code != TOO_LARGE:
            break
    assert code == 0, code
    tour = f"{size} cities, costs to {dearest}, {journeys_per_pair} a pair, {threads} threads"
    print(f"{tour}: {peak:.0f} of {limit} MiB", "OVER" * (peak > limit), flush=True)
    return peak <= limit


program = os.path.abspath(sys.argv[1])
with tempfile.TemporaryDirectory() as folder:
    os.chdir(folder)
    tours = itertools.product(range(18, 24), [10_000, 10_000_000], [1, 500], [1, 16])
    over = sum(not stays_within_its_limit(*tour) for tour in tours)
    assert not over, f"{over} tours went over their limits"
