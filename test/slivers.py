#!/usr/bin/env python3
"""Runs the built program with --sliver on one very long row, and checks what must hold at any area.

The number of houses can be given as an argument.
"""
import csv
import filecmp
import os
import subprocess
import sys

from layers import feature, read_layer, write_layer

HOUSES = int(sys.argv[1]) if len(sys.argv) > 1 else 30_000
MISSED = range(5, HOUSES, 10)


def write_row(path, numbers, shift):
    features = []
    for number in numbers:
        x = number * 1000 + shift
        features.append(feature([(x, 0), (x + 1000, 0), (x + 1003, 1000), (x + 3, 1000)], id=number))
    write_layer(path, features)


def run(folder, *options, without_sliver="plain"):
    """Returns the queued groups, and the number of pairs that were named for holding some back."""
    command = [os.environ["PROGRAM"], "first", "second", "--out", folder, *options]
    ran = subprocess.run(command, check=True, capture_output=True)
    merged = {building["id"] for building in read_layer(f"{folder}/merged.geojson")}
    queue = [row["buildings"].split() for row in csv.DictReader(open(f"{folder}/queue.csv"))]
    ranks = {name: rank for rank, names in enumerate(queue) for name in names}

    assert filecmp.cmp(f"{folder}/overlaps.csv", f"{without_sliver}/overlaps.csv", shallow=False), folder
    for pair in csv.DictReader(open(f"{folder}/overlaps.csv")):
        assert not {pair["one"], pair["other"]} <= merged, (folder, pair)
        if pair["is_match"] == "true":
            assert ranks.get(pair["one"]) == ranks.get(pair["other"]), (folder, pair)
    return queue, len(ran.stderr.splitlines())


# In centimeters. Each of the second volunteer's outlines clips the next house by one square meter.
csv.field_size_limit(sys.maxsize)
write_row("first", range(HOUSES), 0)
write_row("second", [number for number in range(HOUSES) if number not in MISSED], 10)

# Each missed house queues all the matches back to the one that was missed before it.
stretches, _ = run("plain")
assert [len(names) for names in stretches] == [11] + [19] * (len(MISSED) - 1)
assert run("below", "--sliver", "9999") == (stretches, 0)
assert run("exact", "--sliver", "10000") == ([], 0)

# The second volunteer's outline can't be merged with the missed house that it clips.
beside_missed = [[f"first/{number - 1}", f"first/{number}", f"second/{number - 1}"] for number in MISSED]
assert run("largest", "--sliver", str(10**18), "--keep", "second") == (beside_missed, 0)

# With no matches, each house that both drew is a group. Those that clip a missed one are held back.
with open("sheet", "w") as file:
    file.write("building,decision\n")
    file.writelines(f"first/{number},second\nsecond/{number},\n" for number in range(HOUSES) if number not in MISSED)
held_back = [[f"first/{number - 1}", f"second/{number - 1}"] for number in MISSED]
run("strict", "-t", "1", without_sliver="strict")
reviewed = run("reviewed", "--sliver", "10000", "-t", "1", "--decisions", "sheet", without_sliver="strict")
assert reviewed == (held_back, len(MISSED))
