#!/usr/bin/env python3
"""Runs the built program on maps that are all one queued group, and checks its time and its area.

The time is compared with that of as many plain duplicates, so the machine's speed doesn't count.
One such group is also held back, settled, and refused, by a sheet with a row for each building.
The number of buildings can be given as an argument.
"""
import csv
import math
import os
import random
import resource
import subprocess
import sys

from layers import feature, write_layer

BUILDINGS = int(sys.argv[1]) if len(sys.argv) > 1 else 60_000
MAX_SLOWDOWN = 15
PRIME = 2**127 - 1  # The exact areas are too long to add up here, so their remainders are compared.
rng = random.Random(1)
csv.field_size_limit(sys.maxsize)


def trace(x, y, width=1000, depth=1000):
    """A counterclockwise outline, in centimeters, drawn by a slightly shaky hand."""
    corners = [(x, y), (x + width, y), (x + width, y + depth), (x, y + depth)]
    return [(a + rng.randint(-30, 30), b + rng.randint(-30, 30)) for a, b in corners]


def dense_town(shift=0):
    side = math.isqrt(BUILDINGS // 2)
    return [trace(x * 1100 + shift, y * 1100 + shift) for x in range(side) for y in range(side)]


def row(count, spacing):
    return [trace(x * spacing, 0) for x in range(count)]


def long_outline(count, spacing):
    """Its back wall slants through every house in the row, and crosses each at a new fraction."""
    end = count * spacing + 7
    return [(-100, -100), (end, -100), (end, 950), (-100, 851)]


# The ways in which overlaps can join a whole map: the kind of group, and what each volunteer drew.
MAPS = {
    # One volunteer's imagery is 3 m out, so each house overlaps its neighbors' tracings.
    "shifted": ("conflict", dense_town(), dense_town(shift=300)),
    # One volunteer's houses each run into the next.
    "own_overlaps": ("conflict", [], row(BUILDINGS, 930)),
    "terrace": ("split", [long_outline(BUILDINGS, 1100)], row(BUILDINGS, 1100)),
}


def run(name, first, second, options=(), exit_code=0):
    """Returns the seconds of processor time that the program took. Its messages go to a file."""
    for path, rings in (("first", first), ("second", second)):
        write_layer(path, [feature(ring) for ring in rings])

    before = resource.getrusage(resource.RUSAGE_CHILDREN).ru_utime
    command = [os.environ["PROGRAM"], "first", "second", "--out", name, *options]
    ran = subprocess.run(command, stdout=subprocess.DEVNULL, stderr=open("messages", "w"))
    assert ran.returncode == exit_code, open("messages").read(1000)
    return resource.getrusage(resource.RUSAGE_CHILDREN).ru_utime - before


def remainder(fraction):
    terms = []
    for digits in (fraction.split("/") + ["1"])[:2]:
        value = 0
        for digit in digits:
            value = (value * 10 + int(digit)) % PRIME
        terms.append(value)
    return terms[0] * pow(terms[1], -1, PRIME) % PRIME


def check_group(name, kind, first, second):
    (group,) = csv.DictReader(open(f"{name}/queue.csv"))
    assert group["kind"] == kind and len(group["buildings"].split()) == len(first + second), name

    # No ground is under three outlines. What's under two is disputed only if one volunteer drew both.
    doubled = sum(p[0] * q[1] - p[1] * q[0] for r in first + second for p, q in zip(r, r[1:] + r[:1]))
    ground = remainder(f"{doubled}/2")
    for pair in csv.DictReader(open(f"{name}/overlaps.csv")):
        is_own = pair["one"].split("/")[0] == pair["other"].split("/")[0]
        ground -= (1 if is_own else 2) * remainder(pair["shared_area"])
    assert remainder(group["disputed_area"]) == ground % PRIME, name


usual = run("duplicates", dense_town(), dense_town())
slowdowns = {}
for name, (kind, first, second) in MAPS.items():
    slowdowns[name] = round(run(name, first, second) / usual)
    check_group(name, kind, first, second)

# No walls cross in this group, so it's quick to compare, and a slow sheet would stand out.
ENCLOSED = ([trace(-100, -100, BUILDINGS * 1100 + 200, 1200)], row(BUILDINGS, 1100))

# Each sheet's decision for every house, and how many messages it should get.
SHEETS = {
    "held_back": ("keep", BUILDINGS),
    "settled": ("drop", 0),
    "chosen": ("first", 0),
    "refused": ("maybe", BUILDINGS),
}
for name, (decision, messages) in SHEETS.items():
    with open("sheet", "w") as file:
        file.write("building,decision\nfirst/#1,keep\n")
        file.writelines(f"second/#{number + 1},{decision}\n" for number in range(BUILDINGS))
    seconds = run(name, *ENCLOSED, ["--decisions", "sheet"], exit_code=int(name == "refused"))
    slowdowns[name] = round(seconds / usual)
    assert len(open("messages").readlines()) == messages, name

check_group("held_back", "split", *ENCLOSED)
assert open("settled/replaced.geojson").read().count('"review_replaced_by":"first/#1"') == BUILDINGS
assert not os.path.exists("refused")

print(f"times as long as duplicates: {slowdowns}")
assert max(slowdowns.values()) <= MAX_SLOWDOWN
