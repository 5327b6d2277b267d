"""Writes sheets, runs $PROGRAM and reads its answer, for the scripts in test/ and slow/.

Cities and dates go by the text that's in the sheets, so a booking is a pair such as
("C3", "2027-05-01").

Keep the imports light. A child's peak memory includes its parent's, and slow/peak_memory.py
measures peaks down to 16 MiB.
"""
import datetime
import decimal
import os
import pathlib
import re
import subprocess
import time
from collections import namedtuple

FOUND, IMPOSSIBLE, OUTPUT_LOST, TOO_LARGE = 0, 1, 3, 4
NO_CONCERT = "(no concert)"


def day(offset):
    return str(datetime.date(2027, 5, 1) + datetime.timedelta(offset))


def saved(name):
    """Returns the text of a file in test/."""
    return (pathlib.Path(__file__).parent / name).read_text("utf-8")


class Sheets:
    """A tour, for a test to change and then run."""

    def __init__(self, halls, journeys, options=()):
        self.halls = halls  # Each cell, by city and then by date.
        self.journeys = journeys  # Each row, starting with the header.
        self.options = options

    @staticmethod
    def saved_in(folder, *options):
        def rows(sheet):
            return [line.split(",") for line in saved(f"{folder}/{sheet}").splitlines()]

        header, *cities = rows("halls.csv")
        halls = {city: dict(zip(header[1:], cells)) for city, *cells in cities}
        return Sheets(halls, rows("journeys.csv"), options)

    def dates(self):
        return list(next(iter(self.halls.values())))

    def bookings(self):
        cells = [(city, *cell) for city, row in self.halls.items() for cell in row.items()]
        return [(city, date) for city, date, text in cells if text not in ("free", "ours")]

    def without(self, bookings):
        """Returns the tour as it would be if these bookings were moved."""
        halls = {city: dict(row) for city, row in self.halls.items()}
        for city, date in bookings:
            halls[city][date] = "free"
        return Sheets(halls, self.journeys, self.options)

    def write(self):
        halls = [["city", *self.dates()]]
        halls += [[city, *row.values()] for city, row in self.halls.items()]
        for name, rows in [("halls.csv", halls), ("journeys.csv", self.journeys)]:
            with open(name, "w", encoding="utf-8") as sheet:
                sheet.writelines(",".join(map(str, row)) + "\n" for row in rows)

    def answer(self, *options, **variables):
        self.write()
        return run(*self.options, *options, **variables)

    def answer_in_ten_seconds_and_four_gigabytes(self):
        result = self.answer(STET_MEMORY="4G")
        assert result.code in (FOUND, IMPOSSIBLE) and result.seconds < 10, result
        return result


class Answer(namedtuple("Answer", "code stdout stderr seconds cpu_seconds peak_mebibytes")):
    """What one run printed and took. `cpu_seconds` is on all threads, outside the kernel."""

    def itinerary(self):
        return self.stdout.split("\n\n")[0]

    def total(self):
        """Returns None if the tour is impossible."""
        assert self.code in (FOUND, IMPOSSIBLE), self
        if self.code == FOUND:
            return money(re.search(r"^Total +(\S+)$", self.itinerary(), re.M)[1])

    def rows(self):
        """Returns the city and the date of each row of the itinerary."""
        assert self.code == FOUND, self
        return [(row[1], row[0]) for row in dated_rows(self.itinerary())]

    def concerts(self):
        return [(city, date) for city, date in self.rows() if city != NO_CONCERT]

    def promised(self):
        """Returns the total for moving each booking that helps by itself."""
        return {(row[1], row[0]): money(row[3]) for row in self._booking_rows() if len(row) > 3}

    def together(self):
        """Returns the bookings that matter only together."""
        return {(row[1], row[0]) for row in self._booking_rows() if len(row) == 3}

    def _booking_rows(self):
        return dated_rows(self.stdout.split("\n\n")[1])


def dated_rows(table):
    return [re.split("  +", line) for line in table.splitlines() if line[:1].isdigit()]


def money(text):
    return decimal.Decimal(text.replace(",", ""))


def run(*options, output_mode="w", **variables):
    """Runs the program on the sheets that were last written. With mode "r", it can't print."""
    command = [os.environ["PROGRAM"], "halls.csv", "journeys.csv", *options]
    outputs = pathlib.Path("stdout.txt"), pathlib.Path("stderr.txt")
    outputs[0].write_text("")
    with outputs[0].open(output_mode) as stdout, outputs[1].open("w") as stderr:
        start = time.monotonic()
        child = subprocess.Popen(command, stdout=stdout, stderr=stderr, env=os.environ | variables)
        _, status, usage = os.wait4(child.pid, 0)
        seconds = time.monotonic() - start
    code, texts = os.waitstatus_to_exitcode(status), [path.read_text("utf-8") for path in outputs]
    return Answer(code, *texts, seconds, usage.ru_utime, usage.ru_maxrss / 1024)


def expect_promises_kept(sheets, result, bookings, solve=Sheets.answer):
    """Frees each booking in turn. That gives the promised total, or else changes nothing."""
    for booking in bookings:
        expected = result.promised().get(booking, result.total())
        assert solve(sheets.without([booking])).total() == expected, booking


def run_tests(names):
    """Runs each of a script's functions whose name starts with test_, given its globals()."""
    for name, test in list(names.items()):
        if name.startswith("test_"):
            test()
