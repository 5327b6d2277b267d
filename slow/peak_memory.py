#!/usr/bin/env python3
"""peak_memory.py PROGRAM

Checks that a tour stays within the least memory that it's accepted with, and that one which is
refused stays within its limit too. Run it by hand, on Linux, after a change to what the search
allocates. The gate doesn't, since the peak depends on the machine.
"""
import bisect
import itertools
import os
import pathlib
import random
import sys
import tempfile

sys.path.insert(0, str(pathlib.Path(__file__).resolve().parent.parent / "test"))
import harness
from harness import FOUND, IMPOSSIBLE, TOO_LARGE, Sheets

LEAST_LIMIT = 16  # Stet's runtime takes no less.


def drawn_sheets(size, dearest, journeys_per_pair, prices=100, days=None, signed=0):
    """City 0 is dear to leave and can't come last, so pruning is tried before the full table.

    They can be written only once. Their journeys are drawn as they're written, since a child's peak
    includes the memory of this script.
    """
    rng, halls = random.Random(size), {}
    dates = [harness.day(offset) for offset in days or range(size)]
    for city in range(size):
        cells = [rng.choice(["taken", "free", "free", "free"]) for _ in range(len(dates) - 1)]
        if 1 <= city <= signed:
            cells[5 * city] = "ours"
        halls[f"C{city}"] = dict(zip(dates, [*cells, "free" if city else "taken"]))

    def journeys():
        yield ["from", "to", "cost", "hours", "by"]
        for start, end in itertools.permutations(range(size), 2):
            for _ in range(journeys_per_pair):
                cost = rng.randrange(prices) if start else dearest
                yield [f"C{start}", f"C{end}", cost, 1, "chartered coach with a trailer"]

    return Sheets(halls, journeys())


def run(limit, threads, *options):
    """Returns the exit code, and the peak. That and the limit are in MiB."""
    result = harness.run(*options, STET_MEMORY=f"{limit}M", STET_CORES=str(threads))
    return result.code, result.peak_mebibytes


def outgrows_no_limit(tour, limits, codes, threads, *options):
    """Runs the sheets that were last written under each limit, and expects one of these codes."""
    shares = []
    for limit in limits:
        code, peak = run(limit, threads, *options)
        assert code in codes, code
        shares.append(peak / limit)
    print(f"{tour}, {threads} threads: at most {max(shares):.0%} of the limit", flush=True)
    return max(shares) <= 1


def rising_limits(ratio, steps):
    return [int(LEAST_LIMIT * ratio**step) for step in steps]


def peak_for_reading(size, dearest, journeys_per_pair):
    """The limit doesn't cover reading. A mistake on the last line ends the run just after that."""
    sheets = drawn_sheets(size, dearest, journeys_per_pair)
    sheets.journeys = itertools.chain(sheets.journeys, [["C0", "C0", 1, 1, "coach"]])
    sheets.write()
    return run(LEAST_LIMIT, 1)[1]


def stays_within_its_limit(size, dearest, journeys_per_pair, threads):
    reading = peak_for_reading(size, dearest, journeys_per_pair)
    drawn_sheets(size, dearest, journeys_per_pair).write()

    def is_accepted(limit):
        code, peak = run(limit, threads)
        assert peak <= limit or reading > limit, (size, peak, limit)
        return code != TOO_LARGE

    smallest_table = 4 * size * 2 ** (size - 1) // 2**20
    limits = range(max(smallest_table, LEAST_LIMIT), 3 * smallest_table + 100)
    limit = limits[bisect.bisect_left(limits, True, key=is_accepted)]
    code, peak = run(limit, threads)
    assert code == FOUND, code
    tour = f"{size} cities, costs to {dearest}, {journeys_per_pair} a pair, {threads} threads"
    print(f"{tour}: {peak:.0f} of {limit} MiB", "OVER" * (peak > limit), flush=True)
    return peak <= limit


def ties_outgrow_no_limit(size, threads):
    """There's no room for the full table, so the pruned one grows until it's refused."""
    drawn_sheets(size, 10_000, 1, prices=4).write()
    limits = rising_limits(1.2, range(1, 21))
    return outgrows_no_limit(f"{size} cities", limits, [TOO_LARGE], threads)


def spare_dates_outgrow_no_limit(size, prices, dates, threads, signed=0):
    """The limits go from one that refuses most of these tours to one that few of them need."""
    in_a_row, power = dates
    days = [day**power for day in range(size + 12)]
    drawn_sheets(size, prices - 1, 1, prices, days, signed).write()
    tour = f"{size} cities on spare dates, {prices} prices, {in_a_row} in a row, {signed} signed"
    limits, options = rising_limits(1.15, range(22)), ["--in-a-row", str(in_a_row)]
    return outgrows_no_limit(tour, limits, [FOUND, TOO_LARGE], threads, *options)


def pricing_in_turn_outgrows_no_limit(prices, spare, threads):
    """City 1 is never free, so pricing takes many passes, with new tolls and bounds for each."""
    sheets = drawn_sheets(30, prices - 1, 1, prices, range(30 + spare))
    sheets.halls["C1"] = dict.fromkeys(sheets.dates(), "taken")
    sheets.write()
    tour = f"a hall that's never free, {prices} prices, {spare} spare dates"
    limits, options = rising_limits(1.3, range(12)), ["--in-a-row", "6" if spare else "30"]
    return outgrows_no_limit(tour, limits, [IMPOSSIBLE, TOO_LARGE], threads, *options)


os.environ["PROGRAM"] = os.path.abspath(sys.argv[1])
with tempfile.TemporaryDirectory() as folder:
    os.chdir(folder)
    tours = itertools.product(range(18, 24), [10_000, 10_000_000], [1, 500], [1, 16])
    over = sum(not stays_within_its_limit(*tour) for tour in tours)
    over += sum(not ties_outgrow_no_limit(*tour) for tour in itertools.product([29, 32], [1, 16]))
    calendars = [(3, 1), (8, 1), (16, 1), (99, 3)]  # The last has hundreds of kinds of leg.
    tours = itertools.product([17, 32], [4, 1000], calendars, [1, 16])
    over += sum(not spare_dates_outgrow_no_limit(*tour) for tour in tours)
    tours = itertools.product([17, 32], [4], [(3, 1), (99, 3)], [16])
    over += sum(not spare_dates_outgrow_no_limit(*tour, signed=3) for tour in tours)
    tours = itertools.product([4, 20, 1000], [0, 8], [1, 16])
    over += sum(not pricing_in_turn_outgrows_no_limit(*tour) for tour in tours)
    assert not over, f"{over} tours went over their limits"
