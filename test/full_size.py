#!/usr/bin/env python3
"""Runs the built program, $PROGRAM, on full-size tours and on real threads."""
import datetime
import math
import os
import pathlib
import random
import re
import shutil
import subprocess
import time


def date(concert):
    """The gaps between concerts are one day and two days in turn."""
    return datetime.date(2027, 5, 1) + datetime.timedelta(days=concert * 3 // 2)


def write_sheets(size, booked, journeys, dates=None, ours=()):
    """`booked` and `ours` have (city, date) pairs. `journeys` has (cost, hours) by (from, to)."""
    dates = dates or [date(concert) for concert in range(size)]
    with open("halls.csv", "w") as sheet:
        print("city", *dates, sep=",", file=sheet)
        for city in range(size):
            cells = ["taken" if (city, at) in booked else "free" for at in range(len(dates))]
            cells = ["ours" if (city, at) in ours else cell for at, cell in enumerate(cells)]
            print(f"C{city}", *cells, sep=",", file=sheet)
    with open("journeys.csv", "w") as sheet:
        print("from,to,cost,hours", file=sheet)
        for (start, end), choices in journeys.items():
            for cost, hours in choices:
                print(f"C{start},C{end},{cost},{hours}", file=sheet)


def run(*options, **variables):
    command = [os.environ["PROGRAM"], "halls.csv", "journeys.csv", *options]
    return subprocess.run(command, capture_output=True, text=True, env=os.environ | variables)


def total_and_order(result):
    assert result.returncode == 0, result
    itinerary = result.stdout.split("\n\n")[0]
    total = re.search(r"^Total +([\d,]+)\.00$", itinerary, re.M)[1]
    return int(total.replace(",", "")), [int(city) for city in re.findall(r" C(\d+)", itinerary)]


def promised_totals(result):
    rows = re.findall(r"^(\S+) +C(\d+) +taken +([\d,]+)\.00", result.stdout, re.M)
    return {(int(city), day): int(cost.replace(",", "")) for day, city, cost in rows}


def drawn_tour(size, seed, share_booked, prices):
    rng = random.Random(seed)
    pairs = [(a, b) for a in range(size) for b in range(size)]
    booked = {pair for pair in pairs if rng.random() < share_booked}
    journeys = {
        (a, b): [(rng.choice(prices), rng.randrange(1, 60)) for _ in range(2)]
        for a, b in pairs
        if a != b
    }
    return booked, journeys


def plain_held_karp(size, booked, journeys):
    """Keeps the least (total, order) for each set of cities and last city, in a dictionary."""
    states = {(1 << city, city): (0, [city]) for city in range(size) if (city, 0) not in booked}
    for concert in range(1, size):
        allowed = 24 * (date(concert) - date(concert - 1)).days
        onward = [[] for _ in range(size)]
        for (start, end), choices in journeys.items():
            costs = [cost for cost, hours in choices if hours <= allowed]
            if costs and (end, concert) not in booked:
                onward[start].append((end, min(costs)))
        following = {}
        for (played, last), (total, order) in states.items():
            for city, cost in onward[last]:
                if not played >> city & 1:
                    key, value = (played | 1 << city, city), (total + cost, order + [city])
                    following[key] = min(value, following.get(key, value))
        states = following
    return min(states.values())


def twenty_cities_match_a_plain_version():
    booked, journeys = drawn_tour(20, seed=1, share_booked=0.7, prices=range(1000, 30000))
    write_sheets(20, booked, journeys)
    assert total_and_order(run()) == plain_held_karp(20, booked, journeys)


def each_booking_saves_what_was_promised():
    booked, journeys = drawn_tour(20, seed=2, share_booked=0.15, prices=range(1000, 30000))
    write_sheets(20, booked, journeys)
    result = run()
    total, _ = total_and_order(result)
    promised = promised_totals(result)
    assert promised
    for city, concert in booked:
        write_sheets(20, booked - {(city, concert)}, journeys)
        assert total_and_order(run())[0] == promised.get((city, str(date(concert))), total)


def same_on_any_number_of_threads(*options):
    alone = run(*options, "--threads", "1")
    assert alone.returncode == 0, alone
    for threads in ["2", "3", "4", "7", "16"]:
        # The variable lets there be more threads than this machine has cores.
        assert run(*options, "--threads", threads, STET_CORES=threads).stdout == alone.stdout
    return alone


def ties_resolve_alike_on_any_number_of_threads():
    # With two prices, so many orders tie that it takes the full table.
    for prices in [[1, 2, 3, 4, 5], [1, 2]]:
        write_sheets(20, *drawn_tour(20, seed=3, share_booked=0.4, prices=prices))
        same_on_any_number_of_threads()


def tour_of_ties(size):
    """Every order costs the same, so nothing can be pruned."""
    return set(), {(a, b): [(10, 1)] for a in range(size) for b in range(size) if a != b}


def one_thread_uses_one_core():
    write_sheets(21, *tour_of_ties(21))
    start, busy_before = time.monotonic(), os.times().children_user
    assert run("--threads", "1").returncode == 0
    busy, elapsed = os.times().children_user - busy_before, time.monotonic() - start
    assert busy <= elapsed + 0.05, (busy, elapsed)  # CPU time is counted in ticks.


def tour_on_a_map(size, seed):
    rng = random.Random(seed)
    places = [(rng.randrange(2000), rng.randrange(2000)) for _ in range(size)]
    pairs = [(a, b) for a in range(size) for b in range(size)]
    kms = {(a, b): int(math.dist(places[a], places[b])) for a, b in pairs if a != b}
    journeys = {pair: [(2800 + 6 * km, km // 20), (13000 + 7 * km, 5)] for pair, km in kms.items()}
    return {pair for pair in pairs if rng.random() < 1 / 3}, journeys


def twenty_six_cities_match_the_full_table():
    """The expected answers came from the full table, which takes 3.5 GB for them."""
    write_sheets(26, *tour_on_a_map(26, seed=5))
    result = same_on_any_number_of_threads()
    assert total_and_order(result) == (135543, [
        16, 6, 21, 23, 13, 17, 11, 25, 18, 0, 14, 15, 24, 1, 8, 10, 22, 9, 20, 5, 3, 19, 2, 4, 7,
        12,
    ])
    assert promised_totals(result) == {
        (22, "2027-05-22"): 132755, (14, "2027-05-14"): 132809, (1, "2027-05-23"): 133281,
        (8, "2027-05-19"): 133754, (20, "2027-05-08"): 133931, (24, "2027-05-25"): 134058,
        (14, "2027-05-17"): 134099, (20, "2027-05-11"): 134225, (20, "2027-05-05"): 134621,
        (15, "2027-05-14"): 134704, (19, "2027-05-10"): 134705, (22, "2027-05-23"): 134732,
        (1, "2027-05-25"): 134751, (9, "2027-05-20"): 134801, (0, "2027-05-28"): 134813,
        (10, "2027-05-08"): 135023, (10, "2027-05-16"): 135049, (3, "2027-05-10"): 135071,
        (0, "2027-05-29"): 135161, (0, "2027-05-16"): 135263, (20, "2027-05-17"): 135485,
        (16, "2027-05-02"): 135513, (14, "2027-05-22"): 135521, (10, "2027-05-26"): 135533,
    }


def an_impossible_tour_lists_only_the_bookings_it_needs():
    booked, journeys = tour_on_a_map(20, seed=6)
    booked |= {(city, concert) for city in [3, 11, 17] for concert in range(20)}
    write_sheets(20, booked, journeys)
    result = run()
    assert result.returncode == 1, result
    days = [str(date(concert)) for concert in range(20)]
    rows = re.findall(r"^(\S+) +C(\d+) +taken$", result.stdout, re.M)
    listed = {(int(city), days.index(day)) for day, city in rows}
    write_sheets(20, booked - listed, journeys)
    assert f"for a total of {total_and_order(run())[0]:,}.00:" in result.stdout
    for booking in listed:
        write_sheets(20, (booked - listed) | {booking}, journeys)
        assert run().returncode == 1


def cities_along_a_road_are_played_in_order():
    road = random.Random(4).sample(range(23), 23)
    journeys = {
        (a, b): [(abs(road.index(a) - road.index(b)), 1)] for a in road for b in road if a != b
    }
    write_sheets(23, set(), journeys)
    assert total_and_order(run()) == (22, min(road, road[::-1]))


def large_tours_get_their_whole_answer_in_four_gigabytes():
    for name, options in [("thirty_cities", ["--reserve", "14"]), ("ring_of_towns", [])]:
        folder = pathlib.Path(__file__).parent / name
        for sheet in ["halls.csv", "journeys.csv"]:
            shutil.copyfile(folder / sheet, sheet)
        result = run("--both-ways", *options, STET_MEMORY="4G")
        assert (result.returncode, result.stdout) == (0, (folder / "expected.txt").read_text()), result


def thirty_two_cities_save_what_was_promised():
    booked, journeys = tour_on_a_map(32, seed=7)
    write_sheets(32, booked, journeys)
    result = same_on_any_number_of_threads()
    assert run(STET_MEMORY="4G").stdout == result.stdout
    total, promised = total_and_order(result)[0], promised_totals(result)
    assert promised
    for city, concert in random.Random(7).sample(sorted(booked), 40):
        write_sheets(32, booked - {(city, concert)}, journeys)
        assert total_and_order(run())[0] == promised.get((city, str(date(concert))), total)


def a_large_tour_names_its_forgotten_city():
    booked, journeys = tour_on_a_map(32, seed=8)
    write_sheets(32, booked, {pair: journeys[pair] for pair in journeys if 9 not in pair})
    result = run(STET_MEMORY="64M")
    expected = "The tour is impossible.\n\nNo journey is listed to or from C9.\n"
    assert (result.returncode, result.stdout) == (1, expected), result


def a_tour_too_large_for_memory_is_refused():
    write_sheets(32, *tour_of_ties(32))
    result = run(STET_MEMORY="1G")
    message = "tour: these 32 cities need more memory than there is room for\n"
    assert (result.returncode, result.stdout, result.stderr) == (4, "", message), result


def a_refused_tour_gets_its_warning():
    write_sheets(32, {(3, 0)}, tour_of_ties(32)[1])
    halls = pathlib.Path("halls.csv")
    halls.write_text(halls.read_text().replace("taken", "ours?"))
    result = run(STET_MEMORY="16M")
    assert (result.returncode, result.stdout, result.stderr.splitlines()) == (4, "", [
        'tour: warning: C3 on 2027-05-01 says "ours?", which is read as a booking',
        "tour: these 32 cities need more memory than there is room for",
    ]), result


def a_tour_with_room_for_only_its_table_is_refused():
    """The table takes 84 MiB, and the whole run about 100."""
    write_sheets(21, *tour_of_ties(21))
    assert run(STET_MEMORY="95M").returncode == 4
    assert run(STET_MEMORY="120M").returncode == 0


def a_small_tour_runs_in_the_least_memory_that_can_be_set():
    write_sheets(16, *tour_of_ties(16))
    assert run(STET_MEMORY="16M").returncode == 0


def lost_output_is_reported():
    for journeys in [{}, {(0, 1): [(5, 1)]}]:  # The first tour is impossible.
        write_sheets(2, set(), journeys)
        with open(os.devnull) as read_only:
            command = [os.environ["PROGRAM"], "halls.csv", "journeys.csv"]
            result = subprocess.run(command, stdout=read_only, stderr=subprocess.PIPE, text=True)
        assert result.returncode == 3, result
        assert result.stderr.startswith("tour: the output is incomplete"), result


def every_day(count):
    return [date(0) + datetime.timedelta(day) for day in range(count)]


def drawn_bookings(size, days, seed, share):
    rng = random.Random(seed)
    return {(city, day) for city in range(size) for day in range(days) if rng.random() < share}


def plain_day_by_day(size, days, booked, journeys, in_a_row):
    """Keeps the least (total, each day's city) for each state. City `size` is a day off."""
    states = {(0, None, None, 0): (0, [])}
    for day in range(days):
        following = {}
        for (played, last, last_day, run_length), (total, cities) in states.items():
            moves = [((played, last, last_day, 0), 0, size)]
            for city in range(size):
                if played >> city & 1 or (city, day) in booked or run_length == in_a_row:
                    continue
                costs = [0] if last is None else [
                    cost for cost, hours in journeys[last, city] if hours <= 24 * (day - last_day)
                ]
                if costs:
                    moves.append(((played | 1 << city, city, day, run_length + 1), min(costs), city))
            for key, cost, city in moves:
                value = (total + cost, cities + [city])
                if value[1].count(size) <= days - size:
                    following[key] = min(value, following.get(key, value))
        states = following
    return min(states.values())


def chosen_dates_match_a_plain_version():
    booked = drawn_bookings(11, 19, seed=9, share=0.5)
    for _, journeys in [tour_on_a_map(11, seed=9), drawn_tour(11, 9, 0, prices=[1, 2, 3])]:
        write_sheets(11, booked, journeys, every_day(19))
        for in_a_row in [2, 4]:
            result = run("--in-a-row", str(in_a_row))
            rows = re.findall(r"^2027\S+ +(?:C(\d+)|\(no concert\)$)", result.stdout, re.M)[:19]
            found = (total_and_order(result)[0], [int(city or 11) for city in rows])
            assert found == plain_day_by_day(11, 19, booked, journeys, in_a_row)


def a_month_gets_its_whole_answer_in_ten_seconds_and_four_gigabytes(name):
    folder = pathlib.Path(__file__).parent / name
    for sheet in ["halls.csv", "journeys.csv"]:
        shutil.copyfile(folder / sheet, sheet)
    start = time.monotonic()
    result = run("--reserve", "16", "--both-ways", "--in-a-row", "3", STET_MEMORY="4G")
    assert time.monotonic() - start < 10
    assert (result.returncode, result.stdout) == (0, (folder / "expected.txt").read_text()), result


def the_most_cities_and_dates_save_what_was_promised():
    booked, journeys = drawn_bookings(32, 44, seed=10, share=0.5), tour_on_a_map(32, seed=10)[1]
    dates, rest = every_day(44), ["--in-a-row", "3"]
    write_sheets(32, booked, journeys, dates)
    result = same_on_any_number_of_threads(*rest)
    assert run(*rest, STET_MEMORY="4G").stdout == result.stdout
    total, promised = total_and_order(result)[0], promised_totals(result)
    listed = [(city, day) for city, day in sorted(booked) if (city, str(dates[day])) in promised]
    assert listed
    for city, day in listed[:5] + random.Random(10).sample(sorted(booked), 5):
        write_sheets(32, booked - {(city, day)}, journeys, dates)
        assert total_and_order(run(*rest))[0] == promised.get((city, str(dates[day])), total)


def the_most_cities_and_dates_can_have_bookings_that_matter_together():
    booked, journeys = drawn_bookings(32, 44, seed=10, share=1 / 3), tour_on_a_map(32, seed=10)[1]
    days = [str(day) for day in every_day(44)]
    write_sheets(32, booked, journeys, days)
    result = run("--in-a-row", "3")
    rows = re.findall(r"^(\S+) +C(\d+) +taken$", result.stdout, re.M)
    listed = {(int(city), days.index(day)) for day, city in rows}
    write_sheets(32, booked - listed, journeys, days)
    ideal = total_and_order(run("--in-a-row", "3"))[0]
    assert f"it would cost {ideal:,}.00. Moving all of these" in result.stdout
    for booking in listed:
        write_sheets(32, (booked - listed) | {booking}, journeys, days)
        assert total_and_order(run("--in-a-row", "3"))[0] > ideal


def when_everything_ties_the_earliest_dates_win():
    write_sheets(16, *tour_of_ties(16), every_day(28))
    result = same_on_any_number_of_threads("--in-a-row", "3")
    played = re.findall(r"^2027-05-(\d+) +C(\d+)", result.stdout, re.M)
    assert played == [(f"{1 + city + city // 3:02}", str(city)) for city in range(16)]


def spare_dates_can_be_refused_for_memory_unless_they_are_too_few():
    write_sheets(32, *tour_of_ties(32), every_day(44))
    result = run("--in-a-row", "3", STET_MEMORY="200M")
    assert (result.returncode, result.stdout) == (4, ""), result
    result = run("--in-a-row", "2", STET_MEMORY="16M")
    reason = "These dates can't hold 32 concerts with at most 2 in a row."
    assert (result.returncode, result.stdout) == (1, f"The tour is impossible.\n\n{reason}\n"), result


def concerts(result, days):
    rows = re.findall(r"^(\S+) +C(\d+)", result.stdout.split("\n\n")[0], re.M)
    return {(int(city), days.index(day)) for day, city in rows}


def drawn_contracts(size, days, seed):
    """Returns a (city, date) for each city. Every fourth day is left for rest."""
    rng = random.Random(seed)
    playable = [day for day in range(days) if day % 4 != 3]
    return list(zip(rng.sample(range(size), size), rng.sample(playable, size)))


def a_month_keeps_any_number_of_signed_concerts_in_ten_seconds():
    """The itinerary is the same as if each of those halls were booked on every other date."""
    booked, journeys = drawn_bookings(20, 31, seed=11, share=1 / 3), tour_on_a_map(20, seed=11)[1]
    days = [str(day) for day in every_day(31)]
    for count in range(1, 21):
        ours = set(drawn_contracts(20, 31, seed=count)[:count])
        rest = ["--in-a-row", "3"] if count % 2 else []
        write_sheets(20, booked, journeys, days, ours)
        start = time.monotonic()
        result = run(*rest, STET_MEMORY="4G")
        assert time.monotonic() - start < 10
        assert result.returncode == 0 and ours <= concerts(result, days), result

        rows = {(city, day) for city, _ in ours for day in range(31)}
        write_sheets(20, (booked | rows) - ours, journeys, days)
        assert run(*rest).stdout.split("\n\n")[0] == result.stdout.split("\n\n")[0]


def the_most_cities_and_dates_save_what_was_promised_around_signed_concerts():
    booked, journeys = drawn_bookings(32, 44, seed=12, share=0.5), tour_on_a_map(32, seed=12)[1]
    days, rest = [str(day) for day in every_day(44)], ["--in-a-row", "3"]
    ours = set(drawn_contracts(32, 44, seed=12)[:10])
    write_sheets(32, booked, journeys, days, ours)
    result = same_on_any_number_of_threads(*rest)
    assert ours <= concerts(result, days)
    total, promised = total_and_order(result)[0], promised_totals(result)
    listed = [(city, days.index(day)) for city, day in promised]
    assert listed
    for city, day in listed[:5] + random.Random(12).sample(sorted(booked), 10):
        write_sheets(32, booked - {(city, day)}, journeys, days, ours)
        assert total_and_order(run(*rest))[0] == promised.get((city, days[day]), total)


def conflicting_contracts_are_not_refused_for_memory():
    reason = "No tour fits around the concerts that are ours, even with every hall free."
    every_cell = {(city, day) for city in range(32) for day in range(44)}
    too_long_a_run = {(city, 20 + city) for city in range(4)}
    for ours in [{(5, 1), (5, 40)}, {(5, 1), (6, 1)}, too_long_a_run, every_cell]:
        write_sheets(32, *tour_of_ties(32), every_day(44), ours)
        result = run("--in-a-row", "3", STET_MEMORY="64M")
        assert (result.returncode, result.stdout) == (1, f"The tour is impossible.\n\n{reason}\n")


twenty_cities_match_a_plain_version()
each_booking_saves_what_was_promised()
ties_resolve_alike_on_any_number_of_threads()
one_thread_uses_one_core()
twenty_six_cities_match_the_full_table()
an_impossible_tour_lists_only_the_bookings_it_needs()
cities_along_a_road_are_played_in_order()
large_tours_get_their_whole_answer_in_four_gigabytes()
thirty_two_cities_save_what_was_promised()
a_large_tour_names_its_forgotten_city()
a_tour_too_large_for_memory_is_refused()
a_refused_tour_gets_its_warning()
a_tour_with_room_for_only_its_table_is_refused()
a_small_tour_runs_in_the_least_memory_that_can_be_set()
lost_output_is_reported()
chosen_dates_match_a_plain_version()
a_month_gets_its_whole_answer_in_ten_seconds_and_four_gigabytes("month_of_may")
a_month_gets_its_whole_answer_in_ten_seconds_and_four_gigabytes("six_signed")
the_most_cities_and_dates_save_what_was_promised()
the_most_cities_and_dates_can_have_bookings_that_matter_together()
when_everything_ties_the_earliest_dates_win()
spare_dates_can_be_refused_for_memory_unless_they_are_too_few()
a_month_keeps_any_number_of_signed_concerts_in_ten_seconds()
the_most_cities_and_dates_save_what_was_promised_around_signed_concerts()
conflicting_contracts_are_not_refused_for_memory()
