#!/usr/bin/env python3
# Runs the built program on registers far larger than an island's: a busy year, a long chain, and a
# long past.
import csv
import datetime
import os
import pathlib
import random
import re
import subprocess
import sys
import time

registers = pathlib.Path(__file__).resolve().parent.parent / "demo" / "registers.py"
start = datetime.datetime(2020, 1, 1)
columns = ["register", "flock", "event", "document", "from", "to", "at", "animals", "some_stayed"]


def history(flock, home, trips):
    """Each trip is an hour of the year and a holding, and both registers report it."""
    yield ["farm", flock, "first_kept", "", "", home, "", "", ""]
    for number, (hour, to) in enumerate(trips):
        for event, delay in [("departure", 0), ("arrival", 1)]:
            at = f"{start + datetime.timedelta(hours=hour + delay):%Y-%m-%dT%H:%M:%SZ}"
            for register in ["farm", "market"]:
                yield [register, flock, event, f"M{number}", home, to, at, 40, "false"]
        home = to


def listed_flocks(name, rows, *options):
    with open(f"{name}.csv", "w", newline="") as file:
        csv.writer(file).writerows([columns, *rows])
    began = time.monotonic()
    command = [os.environ["PROGRAM"], "F0", "--since", "2020-01-01", "--window", "14", *options]
    printed = subprocess.check_output([sys.executable, registers, f"{name}.csv", *command], text=True, timeout=300)
    print(f"{name}: {time.monotonic() - began:.1f} s")
    return re.findall(r"^  (F\d+), ", printed, re.MULTILINE), printed


# Everyone goes to the weekly mart three times, and then to one of 20 commons, so the complaint
# reaches them all.
size = int(os.environ.get("FLOCKS", 2000))
rng = random.Random(1)
rows = []
for n in range(size):
    weeks = [0, 10, 20] if n == 0 else sorted(rng.sample(range(40), 3))
    trips = [trip for week in weeks for trip in [(168 * week + 8, "Mart"), (168 * week + 15, f"H{n}")]]
    rows += history(f"F{n}", f"H{n}", trips + [(168 * 42, f"Common{n % 20}"), (168 * 46, f"H{n}")])
flocks, _ = listed_flocks("year", rows)
assert sorted(flocks) == sorted(f"F{n}" for n in range(size))
planned, printed = listed_flocks("year-plan", rows, "--visits", "20")
assert sorted(planned) == sorted(flocks)
assert "Holdings to visit: 20 recorded, 0 possible." in printed

# Then every second flock is slaughtered.
for n in range(1, size, 2):
    for event, hour in [("departure", "08"), ("arrival", "09")]:
        rows.append(["farm", f"F{n}", event, "Last", f"H{n}", "Works", f"2020-12-01T{hour}:00:00Z", 40, "false"])
planned, printed = listed_flocks("year-abattoir", rows, "--visits", "20", "--abattoir", "Works")
assert sorted(planned) == sorted(f"F{n}" for n in range(0, size, 2))
assert "at Works" not in printed

# Each flock moves in with the next, which moves on a few hours later.
links = 300
rows = [row for n in range(links + 1) for row in history(f"F{n}", f"H{n}", [(4 * n + 1, f"H{n + 1}")])]
flocks, printed = listed_flocks("chain", rows)
assert flocks == [f"F{n}" for n in range(links + 1)]
assert printed.count(" was with ") == links * (links + 1) // 2
planned, printed = listed_flocks("chain-plan", rows, "--visits", "20")
assert planned == flocks
assert printed.count(" was with ") == printed.count(" came from ") == links * (links + 1) // 2


def cpu_seconds_with_past(name, old_ground):
    """A thousand flocks meet at the mart once, after 80 outings each in the years before --since."""
    rows = []
    for n in range(1000):
        outings = [(-2000 * ago, old_ground(n)) for ago in range(80, 0, -1)] + [(0, "Mart")]
        trips = [trip for hour, to in outings for trip in [(hour + 8, to), (hour + 15, f"H{n}")]]
        rows += [row for row in history(f"F{n}", f"H{n}", trips) if row[0] == "farm"]
    began = os.times().children_user
    flocks, _ = listed_flocks(name, rows)
    assert len(flocks) == 1000
    return os.times().children_user - began


# Old meetings are no part of the inquiry, so they should cost no more than old outings alone.
assert cpu_seconds_with_past("together", lambda n: "Mart") < 2 * cpu_seconds_with_past("apart", lambda n: f"Hill{n}")
