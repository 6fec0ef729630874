#!/usr/bin/env python3
"""Runs the built program on a town that's all one queued group, and checks its time and its area.

The time is compared with that of as many plain duplicates, so the machine's speed doesn't count.
The number of buildings can be given as an argument.
"""
import csv
import json
import math
import os
import random
import resource
import subprocess
import sys

BUILDINGS = int(sys.argv[1]) if len(sys.argv) > 1 else 60_000
MAX_SLOWDOWN = 15
PRIME = 2**127 - 1  # The exact areas are too long to add up here, so their remainders are compared.
rng = random.Random(1)
csv.field_size_limit(sys.maxsize)


def trace(x, y, width=1000, depth=1000):
    """A counterclockwise outline, in centimeters, drawn by a slightly shaky hand."""
    corners = [(x, y), (x + width, y), (x + width, y + depth), (x, y + depth)]
    return [(a + rng.randint(-30, 30), b + rng.randint(-30, 30)) for a, b in corners]


def dense_town(shift=0):
    side = math.isqrt(BUILDINGS // 2)
    return [trace(x * 1100 + shift, y * 1100 + shift) for x in range(side) for y in range(side)]


def run(name, first, second):
    """Returns the seconds of processor time that the program took."""
    for path, rings in (("first", first), ("second", second)):
        features = [{"type": "Feature", "geometry": {"type": "Polygon", "coordinates": [r + r[:1]]}} for r in rings]
        with open(path, "w") as file:
            file.write(json.dumps({"type": "FeatureCollection", "features": features}))

    before = resource.getrusage(resource.RUSAGE_CHILDREN).ru_utime
    subprocess.run([os.environ["PROGRAM"], "first", "second", "--out", name], check=True, stdout=subprocess.DEVNULL)
    return resource.getrusage(resource.RUSAGE_CHILDREN).ru_utime - before


def remainder(fraction):
    terms = []
    for digits in (fraction.split("/") + ["1"])[:2]:
        value = 0
        for digit in digits:
            value = (value * 10 + int(digit)) % PRIME
        terms.append(value)
    return terms[0] * pow(terms[1], -1, PRIME) % PRIME


def check_group(name, first, second):
    (group,) = csv.DictReader(open(f"{name}/queue.csv"))
    assert len(group["buildings"].split()) == len(first + second), name

    doubled = sum(p[0] * q[1] - p[1] * q[0] for r in first + second for p, q in zip(r, r[1:] + r[:1]))
    ground = remainder(f"{doubled}/2")
    for row in csv.DictReader(open(f"{name}/overlaps.csv")):
        ground -= 2 * remainder(row["shared_area"])
    assert remainder(group["disputed_area"]) == ground % PRIME, name


usual = run("duplicates", dense_town(), dense_town())

# The second volunteer's imagery is 3 m out, so each house overlaps its neighbors' tracings.
first, second = dense_town(), dense_town(shift=300)
slowdown = run("shifted", first, second) / usual
check_group("shifted", first, second)
assert slowdown <= MAX_SLOWDOWN, f"it took {slowdown:.0f} times as long as duplicates do"
