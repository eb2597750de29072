#!/usr/bin/env python3
# Runs the built program on a thousand flocks that have sent lambs to one abattoir for ten years.
import csv
import datetime
import os
import pathlib
import random
import subprocess
import sys

registers = pathlib.Path(__file__).resolve().parent.parent / "demo" / "registers.py"
columns = ["register", "flock", "event", "document", "from", "to", "at", "animals", "some_stayed"]
last = datetime.datetime(2026, 10, 2, 8)


def lots(events):
    for n in range(1000):
        flock = f"F{n}" if n else "A"
        yield ["farm", flock, "first_kept", "", "", f"H{flock}", "", "", ""]
        for ago in range(29, -1, -1):
            for delay, event in enumerate(events):
                at = last + datetime.timedelta(days=-120 * ago, hours=delay)
                yield ["farm", flock, event, f"M{ago}", f"H{flock}", "Works", f"{at:%Y-%m-%dT%H:%M:%SZ}", 10, "true"]


def answer(rows, *options, since="2026-10-01"):
    """The time is the processor's, so that a busy machine doesn't fail the test."""
    with open("lots.csv", "w", newline="") as file:
        csv.writer(file).writerows([columns, *rows])
    began = os.times().children_user
    command = [os.environ["PROGRAM"], "A", "--since", since, "--window", "0", *options]
    printed = subprocess.check_output([sys.executable, registers, "lots.csv", *command], text=True, timeout=300)
    seconds = os.times().children_user - began
    print(f"{since} {' '.join(options)}: {seconds:.1f} s")
    assert seconds < 10, f"it took {seconds:.0f} seconds"
    return printed


arrived = list(lots(["departure", "arrival"]))
assert "Holdings to visit: 1001 recorded, 0 possible." in answer(arrived)
plan = answer(arrived, "--visits", "9")
assert "Holdings to visit: 2 recorded, 0 possible." in plan
assert "1. HA (recorded)" in plan and "2. Works (recorded)" in plan

unarrived = list(lots(["departure"]))
assert "Holdings to visit: 1 recorded, 1000 possible." in answer(unarrived, "--abattoir", "Works")


def mixed_lots(rng):
    """Lots go at any time to any of three holdings, with either report or both."""
    for n in range(1000):
        flock = f"F{n}" if n else "A"
        rows = []
        for number in range(30):
            at = f"{last - datetime.timedelta(hours=rng.randrange(24 * 3650)):%Y-%m-%dT%H:%M:%SZ}"
            to = rng.choice(["Works", "Works", "Yard", "Buyer"])
            for event in rng.choice([["departure", "arrival"], ["departure"], ["arrival"]]):
                rows.append(["farm", flock, event, f"M{number}", f"H{flock}", to, at, 10, "true"])
        yield ["farm", flock, "first_kept", "", "", f"H{flock}", "", "", ""]
        yield from rows


# Sheep that stay put mustn't be slow wherever they are, whenever they came, and whatever their papers.
mixed = list(mixed_lots(random.Random(1)))
for since in ["2016-01-01", "2022-01-01"]:
    assert answer(mixed, since=since).count("\n  F999, ") >= 2
    assert "Linked by flock name only" in answer(mixed, "--visits", "9", since=since)
