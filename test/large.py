#!/usr/bin/env python3
"""Runs the built program on a large job board, on large banks of shifts, and on the longest combined cycle."""
import json
import os
import subprocess
import time

WEEK = ["mon", "tue", "wed", "thu", "fri", "sat", "sun"]
EVERY_TEN_MINUTES = [f"{hour:02}:{minute:02}" for hour in range(5, 24) for minute in range(0, 60, 10)]
TWENTY_MINUTES = {"minutes": 20}
LIMITS = {"longest_week": 2700, "longest_day": 780}
WIDE_SLEEP = {"from": "21:00", "to": "15:00", "unbroken_minutes": 420}
NIGHT_SLEEP = {"from": "22:00", "to": "08:00", "unbroken_minutes": 420}

# This and a two-day rota line up after 365,246 days, which is the most whole weeks in a thousand years.
HALF_THE_LONGEST_CYCLE = 182_623
LAST_DATE = "6999-12-31"


def clock(minute):
    return f"{minute // 60 % 24:02}:{minute % 60:02}"


def daily_buses(departures, **more):
    return {"bus": {"services": [{"weekdays": WEEK, "ride_minutes": 20, "departures": departures}], **more}}


def children(cycle_days, start="08:00", end="20:00", **more):
    """A commitment on the first Saturday of its cycle."""
    cycle = {"length": cycle_days, "starts": "2027-01-04", "days": [6]}
    return {"name": "children", "cycle": cycle, "from": start, "to": end, **more}


def seeker(commitments, leg=TWENTY_MINUTES, sleep=WIDE_SLEEP, **limits):
    return {"sleep": sleep, "commitments": commitments, "travel": {"site": {"there": leg, "back": leg}}, **limits}


def shift(days, start, end, is_optional=False):
    return {"days": list(days), "from": start, "to": end, "optional": is_optional}


def posting(cycle_days, shifts, number=0, start="2027-01-04"):
    return {
        "id": str(number), "title": "Job", "site": "site",
        "cycle_days": cycle_days, "earliest_start": start, "shifts": shifts,
    }


def days_and_lates(cycle_days, are_days_optional=False):
    days = range(1, cycle_days + 1)
    return [shift(days[::2], "09:00", "17:00", are_days_optional), shift(days, "14:00", "22:00", is_optional=True)]


def large_board():
    """Only the 21-day rotas meet every other Saturday whichever week they start, so 2,000 of these clash."""
    lengths = [7, 8, 14, 21, 28] * 2000
    return [posting(days, days_and_lates(days), number) for number, days in enumerate(lengths)]


def two_day_rota(shifts):
    return posting(2, shifts, start=LAST_DATE)


def run(command, person, postings, *more):
    with open("seeker", "w") as file:
        json.dump(person, file)
    with open("postings", "w") as file:
        json.dump({"postings": postings}, file)
    return subprocess.check_output([os.environ["PROGRAM"], command, "seeker", "postings", *more], text=True)


def rank(person, postings):
    return run("rank", person, postings)


def explain(person, job):
    return run("explain", person, [job], job["id"])


def test_large_board_by_bus():
    ranking = rank(seeker([children(14)], daily_buses(EVERY_TEN_MINUTES)), large_board())
    assert ranking.count("paid hours a week") == 8000 and ranking.count("clashes on") == 2000


def test_large_board_with_limits_and_other_work():
    ranking = rank(seeker([children(14, is_work=True)], **LIMITS), large_board())
    assert ranking.count("paid hours a week") == 8000 and ranking.count("clashes on") == 2000


def test_large_board_with_a_walk_after_the_last_bus():
    daytime = daily_buses(EVERY_TEN_MINUTES[:-13], walk_all_the_way=50)
    ranking = rank(seeker([children(14)], daytime), large_board())
    assert ranking.count("You'd walk all the way") == 8000 and ranking.count("clashes on") == 2000


def test_bank_of_odd_lengths_fills_each_week_to_the_minute():
    offers = [
        shift(range(1, 29), clock(37 * n), clock(37 * n + 180 + n * n % 419), is_optional=True) for n in range(40)
    ]
    assert "39.00 paid hours a week" in rank(seeker([children(14, is_work=True)], **LIMITS), [posting(28, offers)])


def test_bank_that_drifts_round_the_clock():
    """A shift is offered every quarter of an hour, and one can be worked every 29 h 15 min, which takes 39 weeks."""
    any_time = {"from": "12:00", "to": "12:00", "unbroken_minutes": 300}
    offers = [shift([1], clock(n), clock(n + 360), is_optional=True) for n in range(0, 1440, 15)]
    diary = explain(seeker([], sleep=any_time, longest_day=360, shortest_rest=1385), posting(1, offers))
    assert "34.46 paid hours a week" in diary and "This repeats every 273 days" in diary


def test_longest_cycle_fits_and_clashes():
    person = seeker([children(HALF_THE_LONGEST_CYCLE)])
    fit = two_day_rota(days_and_lates(2, are_days_optional=True))
    miss = posting(2, days_and_lates(2), number=1, start=LAST_DATE)
    assert "This repeats every 365246 days" in explain(person, fit)
    assert "clashes on 1 of 182,623 required shifts" in rank(person, [fit, miss])


def test_longest_cycle_with_a_stay_every_day_and_every_night_cut_short():
    nights = {"name": "nights", "weekdays": WEEK, "from": "23:00", "to": "10:00"}
    halves = two_day_rota([shift([1, 2], "20:20", "20:30"), shift([1, 2], "20:30", "20:40")])
    diary = explain(seeker([children(HALF_THE_LONGEST_CYCLE), nights]), halves)
    assert "too little sleep on 365246 nights in 365246." in diary and "kept for sleep" not in diary
    assert diary.count("staying on site") == diary.count("even without this job") == 365_246


def test_longest_cycle_with_every_week_filled():
    person = seeker([children(HALF_THE_LONGEST_CYCLE)], **LIMITS)
    assert "40.00 paid hours a week" in explain(person, two_day_rota(days_and_lates(2, are_days_optional=True)))


def test_longest_cycle_with_a_working_day_that_never_ends():
    person = seeker([children(HALF_THE_LONGEST_CYCLE)], shortest_rest=1440, **LIMITS)
    ranking = rank(person, [two_day_rota([shift([1, 2], "09:00", "17:00")])])
    assert "there's never a rest of 24 h (+365245 more)" in ranking and "56 h of work" in ranking


def evenings_with_a_slow_bus_home(sleep):
    """Gives the diary of the longest cycle, where there's no bus to work, and walking home is quicker."""
    person = seeker([children(HALF_THE_LONGEST_CYCLE)], daily_buses(["22:00"], walk_all_the_way=30), sleep)
    return explain(person, two_day_rota([shift([1, 2], "20:30", "21:30")]))


def test_longest_cycle_on_foot_where_the_bus_would_cost_sleep():
    diary = evenings_with_a_slow_bus_home({"from": "22:00", "to": "06:00"})
    assert "on 730492 journeys in 365246 days." in diary and diary.count("on foot") == 730_492


def test_longest_cycle_with_every_sleep_moved_for_the_bus():
    diary = evenings_with_a_slow_bus_home(NIGHT_SLEEP)
    assert "on 365246 journeys in 365246 days." in diary
    assert diary.count("home at 22:20") == diary.count("22:20-05:20  kept for sleep") == 365_246


def test_every_other_day_takes_two_cycles_if_they_keep_within_a_thousand_years():
    """Two cycles of 182,623 days just do, and two of 182,637 don't. No shift reaches the commitment's hour."""
    long_days = posting(1, [shift([1], "06:00", "00:00", is_optional=True)])
    for cycle_days, shown, shifts in [(182_623, 365_246, 182_623), (182_637, 182_637, 91_318)]:
        for limits in [{}, {"longest_day": 1080}]:
            person = seeker([children(cycle_days, "02:00", "03:00", allows_sleep=True)], sleep=NIGHT_SLEEP, **limits)
            diary = explain(person, long_days)
            assert f"This repeats every {shown} days" in diary and diary.count("optional shift") == shifts


for name, test in list(globals().items()):
    if name.startswith("test_"):
        began = time.monotonic()
        test()
        print(f"{name} took {time.monotonic() - began:.1f} s")
