#!/usr/bin/env python3
"""Runs the built program, $PROGRAM, on full-size tours and on real threads.

Tours are drawn with their cities and dates as numbers, and `sheets_for` gives them names.
"""
import math
import random

from harness import FOUND, IMPOSSIBLE, NO_CONCERT, OUTPUT_LOST, TOO_LARGE
from harness import Sheets, day, expect_promises_kept, run_tests, saved

THREE_IN_A_ROW = ("--in-a-row", "3")


def spaced_day(concert):
    """The gaps between concerts are one day and two days in turn."""
    return concert * 3 // 2


def sheets_for(size, booked, journeys, days=None, ours=(), options=()):
    """`booked` and `ours` have (city, date) pairs. `journeys` has (cost, hours) by (from, to).

    The dates are `days` days running, or else a spaced day for each concert.
    """
    def cell(pair):
        return "ours" if pair in ours else "taken" if pair in booked else "free"

    dates = [day(offset) for offset in (range(days) if days else map(spaced_day, range(size)))]
    halls = {
        f"C{city}": {date: cell((city, at)) for at, date in enumerate(dates)}
        for city in range(size)
    }
    rows = [[f"C{a}", f"C{b}", *choice] for (a, b), each in journeys.items() for choice in each]
    return Sheets(halls, [["from", "to", "cost", "hours"], *rows], options)


def named(pairs):
    """Names (city, date) pairs as `sheets_for` does, for days running."""
    return {(f"C{city}", day(offset)) for city, offset in pairs}


def total_and_order(result):
    return result.total(), [int(city.removeprefix("C")) for city, _ in result.concerts()]


def drawn_tour(size, seed, share_booked, prices):
    rng = random.Random(seed)
    pairs = [(a, b) for a in range(size) for b in range(size)]
    booked = {pair for pair in pairs if rng.random() < share_booked}
    journeys = {
        (a, b): [(rng.choice(prices), rng.randrange(1, 60)) for _ in range(2)]
        for a, b in pairs
        if a != b
    }
    return booked, journeys


def tour_of_ties(size):
    """Every order costs the same, so nothing can be pruned."""
    return set(), {(a, b): [(10, 1)] for a in range(size) for b in range(size) if a != b}


def tour_on_a_map(size, seed):
    rng = random.Random(seed)
    places = [(rng.randrange(2000), rng.randrange(2000)) for _ in range(size)]
    pairs = [(a, b) for a in range(size) for b in range(size)]
    kms = {(a, b): int(math.dist(places[a], places[b])) for a, b in pairs if a != b}
    journeys = {pair: [(2800 + 6 * km, km // 20), (13000 + 7 * km, 5)] for pair, km in kms.items()}
    return {pair for pair in pairs if rng.random() < 1 / 3}, journeys


def drawn_bookings(size, days, seed, share):
    rng = random.Random(seed)
    return {(city, date) for city in range(size) for date in range(days) if rng.random() < share}


def drawn_contracts(size, days, seed):
    """Returns a (city, date) for each city. Every fourth day is left for rest."""
    rng = random.Random(seed)
    playable = [date for date in range(days) if date % 4 != 3]
    return list(zip(rng.sample(range(size), size), rng.sample(playable, size)))


def booked_tour_on_a_map(size, days, seed, share, ours=(), options=THREE_IN_A_ROW):
    booked, journeys = drawn_bookings(size, days, seed, share), tour_on_a_map(size, seed)[1]
    return sheets_for(size, booked, journeys, days, ours, options)


def plain_held_karp(size, booked, journeys):
    """Keeps the least (total, order) for each set of cities and last city, in a dictionary."""
    states = {(1 << city, city): (0, [city]) for city in range(size) if (city, 0) not in booked}
    for concert in range(1, size):
        allowed = 24 * (spaced_day(concert) - spaced_day(concert - 1))
        onward = [[] for _ in range(size)]
        for (start, end), choices in journeys.items():
            costs = [cost for cost, hours in choices if hours <= allowed]
            if costs and (end, concert) not in booked:
                onward[start].append((end, min(costs)))
        following = {}
        for (played, last), (total, order) in states.items():
            for city, cost in onward[last]:
                if not played >> city & 1:
                    key, value = (played | 1 << city, city), (total + cost, order + [city])
                    following[key] = min(value, following.get(key, value))
        states = following
    return min(states.values())


def plain_day_by_day(size, days, booked, journeys, in_a_row):
    """Keeps the least (total, each day's city) for each state. City `size` is a day off."""
    states = {(0, None, None, 0): (0, [])}
    for today in range(days):
        following = {}
        for (played, last, last_day, run_length), (total, cities) in states.items():
            moves = [((played, last, last_day, 0), 0, size)]
            for city in range(size):
                if played >> city & 1 or (city, today) in booked or run_length == in_a_row:
                    continue
                costs = [0] if last is None else [
                    cost for cost, hours in journeys[last, city] if hours <= 24 * (today - last_day)
                ]
                if costs:
                    key = (played | 1 << city, city, today, run_length + 1)
                    moves.append((key, min(costs), city))
            for key, cost, city in moves:
                value = (total + cost, cities + [city])
                if value[1].count(size) <= days - size:
                    following[key] = min(value, following.get(key, value))
        states = following
    return min(states.values())


def same_on_any_number_of_threads(sheets):
    alone = sheets.answer("--threads", "1")
    assert alone.code == FOUND, alone
    for threads in ["2", "3", "4", "7", "16"]:
        # The variable lets there be more threads than this machine has cores.
        assert sheets.answer("--threads", threads, STET_CORES=threads).stdout == alone.stdout
    return alone


def expect_impossible(result, reason):
    expected = f"The tour is impossible.\n\n{reason}\n"
    assert (result.code, result.stdout) == (IMPOSSIBLE, expected), result


def test_twenty_cities_match_a_plain_version():
    tour = drawn_tour(20, seed=1, share_booked=0.7, prices=range(1000, 30000))
    assert total_and_order(sheets_for(20, *tour).answer()) == plain_held_karp(20, *tour)


def test_each_booking_saves_what_was_promised():
    sheets = sheets_for(20, *drawn_tour(20, seed=2, share_booked=0.15, prices=range(1000, 30000)))
    result = sheets.answer()
    assert result.code == FOUND and result.promised(), result
    expect_promises_kept(sheets, result, sheets.bookings())


def test_ties_resolve_alike_on_any_number_of_threads():
    # With two prices, so many orders tie that it takes the full table.
    for prices in [[1, 2, 3, 4, 5], [1, 2]]:
        tour = drawn_tour(20, seed=3, share_booked=0.4, prices=prices)
        same_on_any_number_of_threads(sheets_for(20, *tour))


def test_one_thread_uses_one_core():
    result = sheets_for(21, *tour_of_ties(21)).answer("--threads", "1")
    assert result.code == FOUND, result
    assert result.cpu_seconds <= result.seconds + 0.05, result  # CPU time is counted in ticks.


def test_twenty_six_cities_match_the_full_table():
    """The expected answers came from the full table, which takes 3.5 GB for them."""
    result = same_on_any_number_of_threads(sheets_for(26, *tour_on_a_map(26, seed=5)))
    assert total_and_order(result) == (135543, [
        16, 6, 21, 23, 13, 17, 11, 25, 18, 0, 14, 15, 24, 1, 8, 10, 22, 9, 20, 5, 3, 19, 2, 4, 7,
        12,
    ])
    totals = {
        (22, "2027-05-22"): 132755, (14, "2027-05-14"): 132809, (1, "2027-05-23"): 133281,
        (8, "2027-05-19"): 133754, (20, "2027-05-08"): 133931, (24, "2027-05-25"): 134058,
        (14, "2027-05-17"): 134099, (20, "2027-05-11"): 134225, (20, "2027-05-05"): 134621,
        (15, "2027-05-14"): 134704, (19, "2027-05-10"): 134705, (22, "2027-05-23"): 134732,
        (1, "2027-05-25"): 134751, (9, "2027-05-20"): 134801, (0, "2027-05-28"): 134813,
        (10, "2027-05-08"): 135023, (10, "2027-05-16"): 135049, (3, "2027-05-10"): 135071,
        (0, "2027-05-29"): 135161, (0, "2027-05-16"): 135263, (20, "2027-05-17"): 135485,
        (16, "2027-05-02"): 135513, (14, "2027-05-22"): 135521, (10, "2027-05-26"): 135533,
    }
    assert result.promised() == {(f"C{city}", date): cost for (city, date), cost in totals.items()}


def test_an_impossible_tour_lists_only_the_bookings_it_needs():
    booked, journeys = tour_on_a_map(20, seed=6)
    booked |= {(city, concert) for city in [3, 11, 17] for concert in range(20)}
    sheets = sheets_for(20, booked, journeys)
    result = sheets.answer()
    assert result.code == IMPOSSIBLE, result
    listed = result.together()
    assert f"for a total of {sheets.without(listed).answer().total():,}:" in result.stdout
    for booking in listed:
        assert sheets.without(listed - {booking}).answer().code == IMPOSSIBLE


def test_cities_along_a_road_are_played_in_order():
    road = random.Random(4).sample(range(23), 23)
    journeys = {
        (a, b): [(abs(road.index(a) - road.index(b)), 1)] for a in road for b in road if a != b
    }
    assert total_and_order(sheets_for(23, set(), journeys).answer()) == (22, min(road, road[::-1]))


def test_large_tours_get_their_whole_answer_in_four_gigabytes():
    for folder, options in [("thirty_cities", ["--reserve", "14"]), ("ring_of_towns", [])]:
        result = Sheets.saved_in(folder, "--both-ways", *options).answer(STET_MEMORY="4G")
        assert (result.code, result.stdout) == (FOUND, saved(f"{folder}/expected.txt")), result


def test_thirty_two_cities_save_what_was_promised():
    sheets = sheets_for(32, *tour_on_a_map(32, seed=7))
    result = same_on_any_number_of_threads(sheets)
    assert sheets.answer(STET_MEMORY="4G").stdout == result.stdout
    assert result.promised()
    expect_promises_kept(sheets, result, random.Random(7).sample(sheets.bookings(), 40))


def test_a_large_tour_names_its_forgotten_city():
    booked, journeys = tour_on_a_map(32, seed=8)
    sheets = sheets_for(32, booked, {pair: journeys[pair] for pair in journeys if 9 not in pair})
    expect_impossible(sheets.answer(STET_MEMORY="64M"), "No journey is listed to or from C9.")


def test_a_tour_too_large_for_memory_is_refused():
    result = sheets_for(32, *tour_of_ties(32)).answer(STET_MEMORY="1G")
    message = "tour: these 32 cities need more memory than there is room for\n"
    assert (result.code, result.stdout, result.stderr) == (TOO_LARGE, "", message), result


def test_a_refused_tour_gets_its_warning():
    sheets = sheets_for(32, *tour_of_ties(32))
    sheets.halls["C3"]["2027-05-01"] = "ours?"
    result = sheets.answer(STET_MEMORY="16M")
    assert (result.code, result.stdout, result.stderr.splitlines()) == (TOO_LARGE, "", [
        'tour: warning: C3 on 2027-05-01 says "ours?", which is read as a booking',
        "tour: these 32 cities need more memory than there is room for",
    ]), result


def test_a_tour_with_room_for_only_its_table_is_refused():
    """The table takes 84 MiB, and the whole run about 100."""
    sheets = sheets_for(21, *tour_of_ties(21))
    assert sheets.answer(STET_MEMORY="95M").code == TOO_LARGE
    assert sheets.answer(STET_MEMORY="120M").code == FOUND


def test_a_small_tour_runs_in_the_least_memory_that_can_be_set():
    assert sheets_for(16, *tour_of_ties(16)).answer(STET_MEMORY="16M").code == FOUND


def test_lost_output_is_reported():
    for journeys in [{}, {(0, 1): [(5, 1)]}]:  # The first tour is impossible.
        result = sheets_for(2, set(), journeys).answer(output_mode="r")
        assert result.code == OUTPUT_LOST, result
        assert result.stderr.startswith("tour: the output is incomplete"), result


def test_chosen_dates_match_a_plain_version():
    booked = drawn_bookings(11, 19, seed=9, share=0.5)
    for _, journeys in [tour_on_a_map(11, seed=9), drawn_tour(11, 9, 0, prices=[1, 2, 3])]:
        for in_a_row in [2, 4]:
            result = sheets_for(11, booked, journeys, 19).answer("--in-a-row", str(in_a_row))
            total, cities = plain_day_by_day(11, 19, booked, journeys, in_a_row)
            names = [f"C{city}" if city < 11 else NO_CONCERT for city in cities]
            rows = [(name, day(offset)) for offset, name in enumerate(names)]
            assert (result.total(), result.rows()) == (total, rows)


def test_a_month_gets_its_whole_answer_in_ten_seconds_and_four_gigabytes():
    for folder in ["month_of_may", "six_signed"]:
        sheets = Sheets.saved_in(folder, "--reserve", "16", "--both-ways", *THREE_IN_A_ROW)
        result = sheets.answer_in_ten_seconds_and_four_gigabytes()
        assert (result.code, result.stdout) == (FOUND, saved(f"{folder}/expected.txt")), result


def test_the_most_cities_and_dates_save_what_was_promised():
    sheets = booked_tour_on_a_map(32, 44, seed=10, share=0.5)
    result = same_on_any_number_of_threads(sheets)
    assert sheets.answer(STET_MEMORY="4G").stdout == result.stdout
    listed = [booking for booking in sheets.bookings() if booking in result.promised()]
    assert listed
    drawn = random.Random(10).sample(sheets.bookings(), 5)
    expect_promises_kept(sheets, result, listed[:5] + drawn)


def test_the_most_cities_and_dates_can_have_bookings_that_matter_together():
    sheets = booked_tour_on_a_map(32, 44, seed=10, share=1 / 3)
    result = sheets.answer()
    listed = result.together()
    ideal = sheets.without(listed).answer().total()
    assert f"it would cost {ideal:,}. Moving all of these" in result.stdout
    for booking in listed:
        assert sheets.without(listed - {booking}).answer().total() > ideal


def test_when_everything_ties_the_earliest_dates_win():
    sheets = sheets_for(16, *tour_of_ties(16), days=28, options=THREE_IN_A_ROW)
    played = same_on_any_number_of_threads(sheets).concerts()
    assert played == [(f"C{city}", day(city + city // 3)) for city in range(16)]


def test_spare_dates_can_be_refused_for_memory_unless_they_are_too_few():
    sheets = sheets_for(32, *tour_of_ties(32), days=44)
    result = sheets.answer(*THREE_IN_A_ROW, STET_MEMORY="200M")
    assert (result.code, result.stdout) == (TOO_LARGE, ""), result
    result = sheets.answer("--in-a-row", "2", STET_MEMORY="16M")
    expect_impossible(result, "These dates can't hold 32 concerts with at most 2 in a row.")


def test_a_month_keeps_any_number_of_signed_concerts_in_ten_seconds():
    """The itinerary is the same as if each of those halls were booked on every other date."""
    for count in range(1, 21):
        ours = set(drawn_contracts(20, 31, seed=count)[:count])
        options = THREE_IN_A_ROW if count % 2 else ()
        sheets = booked_tour_on_a_map(20, 31, seed=11, share=1 / 3, ours=ours, options=options)
        result = sheets.answer_in_ten_seconds_and_four_gigabytes()
        assert named(ours) <= set(result.concerts()), result

        for city, date in named(ours):
            sheets.halls[city] = dict.fromkeys(sheets.dates(), "taken") | {date: "free"}
        assert sheets.answer().itinerary() == result.itinerary()


def test_the_most_cities_and_dates_save_what_was_promised_around_signed_concerts():
    ours = set(drawn_contracts(32, 44, seed=12)[:10])
    sheets = booked_tour_on_a_map(32, 44, seed=12, share=0.5, ours=ours)
    result = same_on_any_number_of_threads(sheets)
    assert named(ours) <= set(result.concerts())
    listed = list(result.promised())
    assert listed
    drawn = random.Random(12).sample(sheets.bookings(), 10)
    expect_promises_kept(sheets, result, listed[:5] + drawn)


def test_conflicting_contracts_are_not_refused_for_memory():
    reason = "No tour fits around the concerts that are ours, even with every hall free."
    every_cell = {(city, date) for city in range(32) for date in range(44)}
    too_long_a_run = {(city, 20 + city) for city in range(4)}
    for ours in [{(5, 1), (5, 40)}, {(5, 1), (6, 1)}, too_long_a_run, every_cell]:
        sheets = sheets_for(32, *tour_of_ties(32), days=44, ours=ours)
        expect_impossible(sheets.answer(*THREE_IN_A_ROW, STET_MEMORY="64M"), reason)


run_tests(globals())
