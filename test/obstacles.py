#!/usr/bin/env python3
"""Runs the built program, $PROGRAM, on large tours that have one awkward city or date."""
import os
import pathlib
import random
import re
import subprocess
import time


class Sheets:
    """The two sheets in a folder beside this script, for a test to change."""

    def __init__(self, name, *options):
        self.folder, self.options = pathlib.Path(__file__).parent / name, options
        header, *rows = self.read("halls.csv")
        self.days = [day.removeprefix("2027-") for day in header[1:]]
        self.halls = {city: dict(zip(self.days, cells)) for city, *cells in rows}
        self.journeys = self.read("journeys.csv")

    def read(self, sheet):
        return [line.split(",") for line in (self.folder / sheet).read_text("utf-8").splitlines()]

    def free_only(self, city, *days):
        self.halls[city] = {day: "free" if day in days else "Opera" for day in self.days}

    def send_overseas(self, city, name):
        self.halls = {name if each == city else each: row for each, row in self.halls.items()}
        for row in self.journeys:
            if city in row[:2]:
                ends = [name if end == city else end for end in row[:2]]
                row[:] = [*ends, "61000", "12", "flight"]

    def answer_in_ten_seconds_and_four_gigabytes(self):
        halls = [["city", *(f"2027-{day}" for day in self.days)]]
        halls += [[city, *row.values()] for city, row in self.halls.items()]
        for sheet, rows in [("halls.csv", halls), ("journeys.csv", self.journeys)]:
            pathlib.Path(sheet).write_text("".join(",".join(row) + "\n" for row in rows), "utf-8")
        command = [os.environ["PROGRAM"], "halls.csv", "journeys.csv", *self.options]
        variables, start = os.environ | {"STET_MEMORY": "4G"}, time.monotonic()
        result = subprocess.run(command, capture_output=True, encoding="utf-8", env=variables)
        assert result.returncode in (0, 1) and time.monotonic() - start < 10, result
        return result

    def expect(self, code, name):
        result = self.answer_in_ten_seconds_and_four_gigabytes()
        assert (result.returncode, result.stdout) == (code, (self.folder / name).read_text("utf-8"))


def summer():
    return Sheets("european_summer", "--reserve", "16")


def may(in_a_row=10):
    return Sheets("month_of_may", "--both-ways", "--reserve", "16", "--in-a-row", str(in_a_row))


def one_overseas_concert_gets_its_savings():
    sheets = summer()
    sheets.send_overseas("Ljubljana", "New York")
    sheets.expect(0, "new_york.txt")


def a_contract_can_take_the_only_date_of_another_hall():
    sheets = may()
    sheets.free_only("Vienna", "05-13")
    sheets.halls["Paris"]["05-13"] = "ours"
    sheets.expect(1, "only_date_taken.txt")


def a_hall_that_is_never_free_is_not_blamed_on_memory():
    sheets = summer()
    sheets.free_only("Prague")
    sheets.expect(1, "prague_never_free.txt")


def a_holiday_in_every_hall_is_not_blamed_on_memory():
    sheets = summer()
    for row in sheets.halls.values():
        row["05-24"] = "Holiday"
    sheets.expect(1, "holiday.txt")


def two_contracts_can_hem_in_the_only_date_of_another_hall():
    sheets = may()
    sheets.free_only("Paris", "05-16")
    sheets.halls["Budapest"]["05-14"] = sheets.halls["Berlin"]["05-17"] = "ours"
    sheets.expect(0, "two_contracts.txt")


# Each makes some bookings cost far more than any others, or makes the tour impossible.
OBSTACLES = ["overseas", "never free", "holidays", "date taken", "date shared", "date hemmed in"]


def add_obstacle(sheets, obstacle, rng):
    days, spare = sheets.days, len(sheets.days) - len(sheets.halls)
    (city, second, third), at = rng.sample(list(sheets.halls), 3), rng.randrange(2, len(days) - 1)
    if obstacle == "overseas":
        sheets.halls[city] |= {day: "Opera" for day in days[:spare + 1] + days[-spare - 1:]}
        sheets.send_overseas(city, "Boston")
    elif obstacle == "never free":
        sheets.free_only(city)
    elif obstacle == "holidays":
        for day in rng.sample(days, spare + 1):
            for row in sheets.halls.values():
                row[day] = "Holiday"
    else:
        sheets.free_only(city, days[at])
    if obstacle == "date taken":
        sheets.halls[second][days[at]] = "ours"
    elif obstacle == "date shared":
        sheets.free_only(second, days[at])
    elif obstacle == "date hemmed in":
        sheets.halls[second][days[at - 2]] = sheets.halls[third][days[at + 1]] = "ours"


def printed_total(result):
    return re.findall(r"^Total +(\S+)$", result.stdout, re.M)


def an_obstacle_at_any_city_or_date_gets_its_whole_answer(make_sheets, seed):
    """No full table could check these, so a listed booking and a drawn one are freed instead."""
    for obstacle in OBSTACLES:
        sheets, rng = make_sheets(), random.Random(f"{obstacle} {seed}")
        add_obstacle(sheets, obstacle, rng)
        result = sheets.answer_in_ten_seconds_and_four_gigabytes()
        bookings = result.stdout.split("\n\n")[1]
        rows = re.findall(r"^2027-(\S+) +(\S+) +\w+ +([\d,]+\.\d\d)", bookings, re.M)
        promised = {(city, day): [total] for day, city, total in rows}
        cells = [(city, *cell) for city, row in sheets.halls.items() for cell in row.items()]
        booked = [(city, day) for city, day, text in cells if text not in ("free", "ours")]
        for city, day in rng.sample(list(promised), min(len(promised), 1)) + [rng.choice(booked)]:
            booking, sheets.halls[city][day] = sheets.halls[city][day], "free"
            freed = sheets.answer_in_ten_seconds_and_four_gigabytes()
            assert printed_total(freed) == promised.get((city, day), printed_total(result))
            sheets.halls[city][day] = booking


one_overseas_concert_gets_its_savings()
a_contract_can_take_the_only_date_of_another_hall()
a_hall_that_is_never_free_is_not_blamed_on_memory()
a_holiday_in_every_hall_is_not_blamed_on_memory()
two_contracts_can_hem_in_the_only_date_of_another_hall()
an_obstacle_at_any_city_or_date_gets_its_whole_answer(summer, seed=1)
an_obstacle_at_any_city_or_date_gets_its_whole_answer(summer, seed=2)
an_obstacle_at_any_city_or_date_gets_its_whole_answer(summer, seed=3)
an_obstacle_at_any_city_or_date_gets_its_whole_answer(lambda: may(in_a_row=4), seed=4)
