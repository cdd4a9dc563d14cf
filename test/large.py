#!/usr/bin/env python3
"""Runs the built program on a large job board, and on the longest combined cycle."""
import json
import os
import subprocess
import time

WEEK = ["mon", "tue", "wed", "thu", "fri", "sat", "sun"]
EVERY_TEN_MINUTES = [f"{hour:02}:{minute:02}" for hour in range(5, 24) for minute in range(0, 60, 10)]
BUS = {"bus": {"services": [{"weekdays": WEEK, "ride_minutes": 20, "departures": EVERY_TEN_MINUTES}]}}


def seeker(cycle_days, leg):
    cycle = {"length": cycle_days, "starts": "2027-01-04", "days": [6]}
    return {
        "sleep": {"from": "21:00", "to": "15:00", "unbroken_minutes": 420},
        "commitments": [{"name": "children", "cycle": cycle, "from": "08:00", "to": "20:00"}],
        "travel": {"site": {"there": leg, "back": leg}},
    }


def posting(number, cycle_days, is_optional=False, start="2027-01-04"):
    days = list(range(1, cycle_days + 1))
    return {
        "id": str(number), "title": "Job", "site": "site",
        "cycle_days": cycle_days, "earliest_start": start,
        "shifts": [
            {"days": days[::2], "from": "09:00", "to": "17:00", "optional": is_optional},
            {"days": days, "from": "14:00", "to": "22:00", "optional": True},
        ],
    }


def clock(minute):
    return f"{minute // 60 % 24:02}:{minute % 60:02}"


def run(command, person, postings, *more):
    with open("seeker", "w") as file:
        json.dump(person, file)
    with open("postings", "w") as file:
        json.dump({"postings": postings}, file)
    began = time.monotonic()
    output = subprocess.check_output([os.environ["PROGRAM"], command, "seeker", "postings", *more], text=True)
    print(f"{command} of {len(postings)} took {time.monotonic() - began:.1f} s")
    return output


# Only the 21-day rotas meet the seeker's Saturday whichever week they start.
board = [posting(number, [7, 8, 14, 21, 28][number % 5]) for number in range(10_000)]
ranking = run("rank", seeker(14, BUS), board)
assert ranking.count("paid hours a week") == 8000 and ranking.count("clashes on") == 2000

# These line up after 365,246 days, which is the most whole weeks in a thousand years.
walker = seeker(182_623, {"minutes": 20})
longest = [posting(0, 2, is_optional=True, start="6999-12-31"), posting(1, 2, start="6999-12-31")]
assert "This repeats every 365246 days" in run("explain", walker, longest, "0")
assert "clashes on 1 of 182,623 required shifts" in run("rank", walker, longest)

# Every day of that cycle has a stay, and every night is cut short.
walker["commitments"].append({"name": "nights", "weekdays": WEEK, "from": "23:00", "to": "10:00"})
halves = [{"days": [1, 2], "from": "20:20", "to": "20:30"}, {"days": [1, 2], "from": "20:30", "to": "20:40"}]
diary = run("explain", walker, [{**longest[0], "shifts": halves}], "0")
assert "too little sleep on 365246 nights in 365246." in diary and "kept for sleep" not in diary
assert diary.count("staying on site") == diary.count("even without this job") == 365_246

# The same board, for a seeker with limits. Their Saturday is now twelve hours of other work.
LIMITS = {"longest_week": 2700, "longest_day": 780}
worker = {**seeker(14, {"minutes": 20}), **LIMITS}
worker["commitments"][0]["is_work"] = True
ranking = run("rank", worker, board)
assert ranking.count("paid hours a week") == 8000 and ranking.count("clashes on") == 2000

# A bank with 40 shifts a day, of odd lengths, can fill each week to the minute.
offers = [
    {"days": list(range(1, 29)), "from": clock(37 * n), "to": clock(37 * n + 180 + n * n % 419), "optional": True}
    for n in range(40)
]
assert "39.00 paid hours a week" in run("rank", worker, [{**posting(0, 28), "shifts": offers}])

# Every week of the longest cycle is filled as far as it can be, and then its one working day never ends.
walker = {**seeker(182_623, {"minutes": 20}), **LIMITS}
assert "40.00 paid hours a week" in run("explain", walker, longest, "0")
daily = [{**longest[1], "shifts": [{"days": [1, 2], "from": "09:00", "to": "17:00"}]}]
ranking = run("rank", {**walker, "shortest_rest": 1440}, daily)
assert "there's never a rest of 24 h (+365245 more)" in ranking and "56 h of work" in ranking

# The same board, for a seeker who walks home after the last bus.
daytime = {**BUS["bus"]["services"][0], "departures": EVERY_TEN_MINUTES[:-13]}
ranking = run("rank", seeker(14, {"bus": {"walk_all_the_way": 50, "services": [daytime]}}), board)
assert ranking.count("You'd walk all the way") == 8000 and ranking.count("clashes on") == 2000

# Every journey of the longest cycle is a walk. There's no bus there, and the one home would cost sleep.
slow = {"weekdays": WEEK, "ride_minutes": 20, "departures": ["22:00"]}
walker = seeker(182_623, {"bus": {"walk_all_the_way": 30, "services": [slow]}})
walker["sleep"] = {"from": "22:00", "to": "06:00"}
evenings = [{**longest[0], "shifts": [{"days": [1, 2], "from": "20:30", "to": "21:30"}]}]
diary = run("explain", walker, evenings, "0")
assert "on 730492 journeys in 365246 days." in diary and diary.count("on foot") == 730_492

# Each of those journeys home now has a slower bus that does no harm, once the night's sleep is moved.
walker["sleep"] = {"from": "22:00", "to": "08:00", "unbroken_minutes": 420}
diary = run("explain", walker, evenings, "0")
assert "on 365246 journeys in 365246 days." in diary
assert diary.count("home at 22:20") == diary.count("22:20-05:20  kept for sleep") == 365_246

# Every other day can be worked. Two cycles of 182,623 days just keep within a thousand years, and two of
# 182,637 don't. The commitment is at an hour that none of the shifts reach.
alternate = [{**posting(0, 1), "shifts": [{"days": [1], "from": "06:00", "to": "00:00", "optional": True}]}]
for cycle_days, shown, shifts in [(182_623, 365_246, 182_623), (182_637, 182_637, 91_318)]:
    for limits in [{}, {"longest_day": 1080}]:
        sleeper = {**seeker(cycle_days, {"minutes": 20}), "sleep": walker["sleep"], **limits}
        sleeper["commitments"][0].update({"from": "02:00", "to": "03:00", "allows_sleep": True})
        diary = run("explain", sleeper, alternate, "0")
        assert f"This repeats every {shown} days" in diary and diary.count("optional shift") == shifts

# A shift is offered every quarter of an hour, and one can be worked every 29 h 15 min, which takes 39 weeks.
drifter = {**seeker(7, {"minutes": 20}), "commitments": [], "longest_day": 360, "shortest_rest": 1385}
drifter["sleep"] = {"from": "12:00", "to": "12:00", "unbroken_minutes": 300}
offers = [{"days": [1], "from": clock(n), "to": clock(n + 360), "optional": True} for n in range(0, 1440, 15)]
diary = run("explain", drifter, [{**posting(0, 1), "shifts": offers}], "0")
assert "34.46 paid hours a week" in diary and "This repeats every 273 days" in diary
