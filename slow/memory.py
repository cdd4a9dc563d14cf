#!/usr/bin/env python3
"""Ranks 5,000 postings against a yearly commitment, and checks the most memory that was in use.

Run it by hand: stet build && PROGRAM=tmp/main slow/memory.py
"""
import json
import os
import resource
import subprocess
import tempfile
import time

WEEKDAYS = [day for day in range(1, 29) if day % 7 not in (6, 0)]
BOARD = [
    {
        "id": str(number), "title": "Job", "site": "site", "cycle_days": 28, "earliest_start": "2027-01-11",
        "shifts": [{"days": WEEKDAYS, "from": "09:00", "to": "17:00"}],
    }
    for number in range(5000)
]


def rank(*more_commitments):
    yearly = {"length": 365, "starts": "2027-03-01", "days": [1]}
    seeker = {
        "sleep": {"from": "22:00", "to": "08:00", "unbroken_minutes": 420},
        "commitments": [{"name": "birthday", "cycle": yearly, "from": "18:00", "to": "20:00"}, *more_commitments],
        "travel": {"site": {"there": {"minutes": 20}, "back": {"minutes": 20}}},
    }
    with tempfile.TemporaryDirectory() as folder:
        for name, content in [("seeker", seeker), ("postings", {"postings": BOARD})]:
            with open(f"{folder}/{name}", "w") as file:
                json.dump(content, file)
        began = time.monotonic()
        command = [os.environ["PROGRAM"], "rank", f"{folder}/seeker", f"{folder}/postings"]
        output = subprocess.check_output(command, text=True)
    megabytes = resource.getrusage(resource.RUSAGE_CHILDREN).ru_maxrss * 1024 / 1e6
    print(f"took {time.monotonic() - began:.1f} s, and at most {megabytes:.0f} MB so far")
    assert megabytes < 200
    return output


fits = [f"{n + 1}. Job ({n}): 40.00 paid hours a week\n   Start on Mon 2027-01-11.\n" for n in range(5000)]
assert rank() == "FITS\n" + "".join(fits)

# Here each job has a clash in every week of its 28 years.
ranking = rank({"name": "class", "weekdays": ["mon"], "from": "10:00", "to": "11:00"})
assert ranking.count("clashes on 1460 of 7,300 required shifts") == ranking.count("(+1459 more)") == 5000
