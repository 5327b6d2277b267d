#!/usr/bin/env python3
"""peak_memory.py PROGRAM

Checks that a tour stays within the least memory that it's accepted with, and that one which is
refused stays within its limit too. Run it by hand, on Linux, after a change to what the search
allocates. The gate doesn't, since the peak depends on the machine.
"""
import bisect
import datetime
import itertools
import os
import random
import subprocess
import sys
import tempfile

IMPOSSIBLE = 1
TOO_LARGE = 4
LEAST_LIMIT = 16  # Stet's runtime takes no less.


def write_sheets(size, dearest, journeys_per_pair, prices=100, days=None, signed=0):
    """City 0 is dear to leave and can't come last, so pruning is tried before the full table."""
    rng = random.Random(size)
    dates = [datetime.date(2027, 5, 1) + datetime.timedelta(day) for day in days or range(size)]
    with open("halls.csv", "w") as sheet:
        print("city", *dates, sep=",", file=sheet)
        for city in range(size):
            cells = [rng.choice(["taken", "free", "free", "free"]) for _ in range(len(dates) - 1)]
            if 1 <= city <= signed:
                cells[5 * city] = "ours"
            print(f"C{city}", *cells, "free" if city else "taken", sep=",", file=sheet)
    with open("journeys.csv", "w") as sheet:
        print("from,to,cost,hours,by", file=sheet)
        for start, end in itertools.permutations(range(size), 2):
            for _ in range(journeys_per_pair):
                cost = rng.randrange(prices) if start else dearest
                print(f"C{start},C{end},{cost},1,chartered coach with a trailer", file=sheet)


def run(limit, threads, *options):
    """Returns the exit code, and the peak. That and the limit are in MiB."""
    variables = os.environ | {"STET_MEMORY": f"{limit}M", "STET_CORES": str(threads)}
    quiet = {"stdout": subprocess.DEVNULL, "stderr": subprocess.DEVNULL}
    command = [program, "halls.csv", "journeys.csv", *options]
    child = subprocess.Popen(command, env=variables, **quiet)
    _, status, usage = os.wait4(child.pid, 0)
    return os.waitstatus_to_exitcode(status), usage.ru_maxrss / 1024


def peak_for_reading(size, dearest, journeys_per_pair):
    """The limit doesn't cover reading. A mistake on the last line ends the run just after that."""
    write_sheets(size, dearest, journeys_per_pair)
    with open("journeys.csv", "a") as sheet:
        print("C0,C0,1,1,coach", file=sheet)
    return run(LEAST_LIMIT, 1)[1]


def stays_within_its_limit(size, dearest, journeys_per_pair, threads):
    reading = peak_for_reading(size, dearest, journeys_per_pair)
    write_sheets(size, dearest, journeys_per_pair)

    def is_accepted(limit):
        code, peak = run(limit, threads)
        assert peak <= limit or reading > limit, (size, peak, limit)
        return code != TOO_LARGE

    smallest_table = 4 * size * 2 ** (size - 1) // 2**20
    limits = range(max(smallest_table, LEAST_LIMIT), 3 * smallest_table + 100)
    limit = limits[bisect.bisect_left(limits, True, key=is_accepted)]
    code, peak = run(limit, threads)
    assert code == 0, code
    tour = f"{size} cities, costs to {dearest}, {journeys_per_pair} a pair, {threads} threads"
    print(f"{tour}: {peak:.0f} of {limit} MiB", "OVER" * (peak > limit), flush=True)
    return peak <= limit


def outgrows_no_limit(size, threads):
    """There's no room for the full table, so the pruned one grows until it's refused."""
    write_sheets(size, 10_000, 1, prices=4)
    shares = []
    for limit in (int(LEAST_LIMIT * 1.2**step) for step in range(1, 21)):
        code, peak = run(limit, threads)
        assert code == TOO_LARGE, code
        shares.append(peak / limit)
    print(f"{size} cities, {threads} threads: at most {max(shares):.0%} of the limit", flush=True)
    return max(shares) <= 1


def spare_dates_outgrow_no_limit(size, prices, dates, threads, signed=0):
    """The limits go from one that refuses most of these tours to one that few of them need."""
    in_a_row, power = dates
    write_sheets(size, prices - 1, 1, prices, [day**power for day in range(size + 12)], signed)
    shares = []
    for limit in (int(LEAST_LIMIT * 1.15**step) for step in range(22)):
        code, peak = run(limit, threads, "--in-a-row", str(in_a_row))
        assert code in (0, TOO_LARGE), code
        shares.append(peak / limit)
    tour = f"{size} cities on spare dates, {prices} prices, {in_a_row} in a row, {threads} threads"
    print(f"{tour}, {signed} signed: at most {max(shares):.0%} of the limit", flush=True)
    return max(shares) <= 1


def pricing_in_turn_outgrows_no_limit(prices, spare, threads):
    """City 1 is never free, so pricing takes many passes, with new tolls and bounds for each."""
    write_sheets(30, prices - 1, 1, prices, range(30 + spare))
    with open("halls.csv") as sheet:
        rows = [row.replace("free", "taken") if row.startswith("C1,") else row for row in sheet]
    with open("halls.csv", "w") as sheet:
        sheet.writelines(rows)
    shares = []
    for limit in (int(LEAST_LIMIT * 1.3**step) for step in range(12)):
        code, peak = run(limit, threads, "--in-a-row", "6" if spare else "30")
        assert code in (IMPOSSIBLE, TOO_LARGE), code
        shares.append(peak / limit)
    tour = f"a hall that's never free, {prices} prices, {spare} spare dates, {threads} threads"
    print(f"{tour}: at most {max(shares):.0%} of the limit", flush=True)
    return max(shares) <= 1


program = os.path.abspath(sys.argv[1])
with tempfile.TemporaryDirectory() as folder:
    os.chdir(folder)
    tours = itertools.product(range(18, 24), [10_000, 10_000_000], [1, 500], [1, 16])
    over = sum(not stays_within_its_limit(*tour) for tour in tours)
    over += sum(not outgrows_no_limit(*tour) for tour in itertools.product([29, 32], [1, 16]))
    calendars = [(3, 1), (8, 1), (16, 1), (99, 3)]  # The last has hundreds of kinds of leg.
    tours = itertools.product([17, 32], [4, 1000], calendars, [1, 16])
    over += sum(not spare_dates_outgrow_no_limit(*tour) for tour in tours)
    tours = itertools.product([17, 32], [4], [(3, 1), (99, 3)], [16])
    over += sum(not spare_dates_outgrow_no_limit(*tour, signed=3) for tour in tours)
    tours = itertools.product([4, 20, 1000], [0, 8], [1, 16])
    over += sum(not pricing_in_turn_outgrows_no_limit(*tour) for tour in tours)
    assert not over, f"{over} tours went over their limits"
