#!/usr/bin/env python3
"""Runs the built program, $PROGRAM, on large tours that have one awkward city or date."""
import itertools
import random

from harness import FOUND, IMPOSSIBLE, Sheets, expect_promises_kept, run_tests, saved

answer_in_time = Sheets.answer_in_ten_seconds_and_four_gigabytes


def summer():
    return Sheets.saved_in("european_summer", "--reserve", "16")


def may(in_a_row=10):
    options = ["--both-ways", "--reserve", "16", "--in-a-row", str(in_a_row)]
    return Sheets.saved_in("month_of_may", *options)


def free_only(sheets, city, *dates):
    sheets.halls[city] = {date: "free" if date in dates else "Opera" for date in sheets.dates()}


def send_overseas(sheets, city, name):
    sheets.halls = {name if each == city else each: row for each, row in sheets.halls.items()}
    for row in sheets.journeys:
        if city in row[:2]:
            ends = [name if end == city else end for end in row[:2]]
            row[:] = [*ends, "61000", "12", "flight"]


# Each makes some bookings cost far more than any others, or makes the tour impossible.
OBSTACLES = ["overseas", "never free", "holidays", "date taken", "date shared", "date hemmed in"]


def add_obstacle(sheets, obstacle, rng):
    days, spare = sheets.dates(), len(sheets.dates()) - len(sheets.halls)
    (city, second, third), at = rng.sample(list(sheets.halls), 3), rng.randrange(2, len(days) - 1)
    if obstacle == "overseas":
        sheets.halls[city] |= {day: "Opera" for day in days[:spare + 1] + days[-spare - 1:]}
        send_overseas(sheets, city, "Boston")
    elif obstacle == "never free":
        free_only(sheets, city)
    elif obstacle == "holidays":
        for day in rng.sample(days, spare + 1):
            for row in sheets.halls.values():
                row[day] = "Holiday"
    else:
        free_only(sheets, city, days[at])
    if obstacle == "date taken":
        sheets.halls[second][days[at]] = "ours"
    elif obstacle == "date shared":
        free_only(sheets, second, days[at])
    elif obstacle == "date hemmed in":
        sheets.halls[second][days[at - 2]] = sheets.halls[third][days[at + 1]] = "ours"


def expect_saved(sheets, code, name):
    result = answer_in_time(sheets)
    assert (result.code, result.stdout) == (code, saved(name)), result


def test_one_overseas_concert_gets_its_savings():
    sheets = summer()
    send_overseas(sheets, "Ljubljana", "New York")
    expect_saved(sheets, FOUND, "european_summer/new_york.txt")


def test_a_contract_can_take_the_only_date_of_another_hall():
    sheets = may()
    free_only(sheets, "Vienna", "2027-05-13")
    sheets.halls["Paris"]["2027-05-13"] = "ours"
    expect_saved(sheets, IMPOSSIBLE, "month_of_may/only_date_taken.txt")


def test_a_hall_that_is_never_free_is_not_blamed_on_memory():
    sheets = summer()
    free_only(sheets, "Prague")
    expect_saved(sheets, IMPOSSIBLE, "european_summer/prague_never_free.txt")


def test_a_holiday_in_every_hall_is_not_blamed_on_memory():
    sheets = summer()
    for row in sheets.halls.values():
        row["2027-05-24"] = "Holiday"
    expect_saved(sheets, IMPOSSIBLE, "european_summer/holiday.txt")


def test_two_contracts_can_hem_in_the_only_date_of_another_hall():
    sheets = may()
    free_only(sheets, "Paris", "2027-05-16")
    sheets.halls["Budapest"]["2027-05-14"] = sheets.halls["Berlin"]["2027-05-17"] = "ours"
    expect_saved(sheets, FOUND, "month_of_may/two_contracts.txt")


def test_an_obstacle_at_any_city_or_date_gets_its_whole_answer():
    """No full table could check these, so a listed booking and a drawn one are freed instead."""
    for seed, obstacle in itertools.product([1, 2, 3, 4], OBSTACLES):
        sheets = may(in_a_row=4) if seed == 4 else summer()
        rng = random.Random(f"{obstacle} {seed}")
        add_obstacle(sheets, obstacle, rng)
        result = answer_in_time(sheets)
        listed = list(result.promised())
        bookings = rng.sample(listed, min(len(listed), 1)) + [rng.choice(sheets.bookings())]
        expect_promises_kept(sheets, result, bookings, answer_in_time)


run_tests(globals())
