#!/usr/bin/env python3
"""Runs the built program on a large town of slanted buildings, and checks what it writes.

Shared areas are checked by another method, clipping, on a sample of the plots. Then its whole queue
is decided, as in a spreadsheet.
The number of plots can be given as an argument.
"""
import csv
import filecmp
import itertools
import os
import random
import subprocess
import sys
from fractions import Fraction

from layers import feature, read_layer, write_layer

PLOTS = int(sys.argv[1]) if len(sys.argv) > 1 else 50_000
EAST, NORTH = 50_000_000_000, 4_200_000_000  # Far from the origin, as real grids are.
rng = random.Random(1)


def trace(plot, left, right):
    """A counterclockwise, convex outline, in centimeters, drawn by a slightly shaky hand."""
    x, y = EAST + plot % 300 * 6000, NORTH + plot // 300 * 6000
    corners = [(left, 0), (right, 0), (right, 1000), (left, 1000)]
    return [(x + a + rng.randint(-30, 30), y + b + a // 4 + rng.randint(-30, 30)) for a, b in corners]


# What each volunteer draws on a plot, and what should become of it.
STORIES = [
    ("duplicates", [(0, 1200)], [(0, 1200)]),
    ("duplicates", [(0, 1000), (1100, 2100)], [(130, 1130), (1230, 2230)]),
    ("split", [(0, 2900)], [(0, 900), (1000, 1900), (2000, 2900)]),
    ("conflict", [(0, 1000)], [(600, 1800)]),
    ("new", [(0, 1000)], [(1100, 2100)]),
]


def sides(ring):
    return zip(ring, ring[1:] + ring[:1])


def area(ring):
    return Fraction(sum(p[0] * q[1] - p[1] * q[0] for p, q in sides(ring)), 2)


def clip(ring, window):
    for a, b in sides(window):
        inside = []
        for p, q in sides(ring):
            s, t = ((b[0] - a[0]) * (v[1] - a[1]) - (b[1] - a[1]) * (v[0] - a[0]) for v in (p, q))
            if s >= 0:
                inside.append(p)
            if s * t < 0:
                inside.append(tuple(p[i] + Fraction(s, s - t) * (q[i] - p[i]) for i in (0, 1)))
        ring = inside
    return ring


rings, expected, plots = {}, {}, []
for plot in range(PLOTS):
    story, firsts, seconds = STORIES[plot % len(STORIES)]
    plots.append([])
    for source, spans in (("first", firsts), ("second", seconds)):
        for number, span in enumerate(spans):
            name = f"{source}/{plot}-{number}"
            rings[name] = trace(plot, *span)
            plots[-1].append(name)
            if story in ("split", "conflict"):
                expected[name] = ("queued", story)
            elif story == "duplicates" and source == "second":
                expected[name] = ("replaced", f"first/{plot}-{number}")
            else:
                expected[name] = ("merged", None)

for source in ("first", "second"):
    features = [feature(ring, id=name.split("/")[1]) for name, ring in rings.items() if name.startswith(source)]
    rng.shuffle(features)
    write_layer(source, features)


def run(folder, *options):
    """Returns the layer that each building ended up in, with its kind or its successor."""
    subprocess.run([os.environ["PROGRAM"], "first", "second", "--out", folder, *options], check=True)
    found = {}
    for layer in ("merged", "replaced", "queued"):
        for building in read_layer(f"{folder}/{layer}.geojson"):
            name, labels = building["id"], building["properties"]
            assert name not in found, f"{name} appears twice"
            assert list(map(tuple, building["geometry"]["coordinates"][0][:-1])) == rings[name], name
            found[name] = (layer, labels.get("review_kind") or labels.get("review_replaced_by"))
    return found


found = run("result")
assert found == expected

shared = {(row["one"], row["other"]): row["shared_area"] for row in csv.DictReader(open("result/overlaps.csv"))}
queue = [(Fraction(row["disputed_area"]), row["buildings"].split()) for row in csv.DictReader(open("result/queue.csv"))]
assert all(a[0] >= b[0] for a, b in zip(queue, queue[1:])), "the queue is out of order"
disputed = {name: ground for ground, names in queue for name in names}
assert disputed.keys() == {name for name in found if found[name][0] == "queued"}

for names in rng.sample(plots, min(2000, PLOTS)):
    ground = sum(area(rings[name]) for name in names)
    for one, other in itertools.combinations(names, 2):
        exact = area(clip(rings[one], rings[other]))
        assert shared.get((one, other)) == (str(exact) if exact else None), (one, other)
        ground -= 2 * exact
    assert disputed.get(names[0], ground) == ground, names

# The reviewer prefers the first volunteer throughout, and leaves the sheet in another order.
rows = list(csv.DictReader(open("result/decisions.csv")))
assert [row["building"] for row in rows] == list(disputed)
for row in rows:
    name = row["building"]
    assert (int(row["x"]), int(row["y"])) == rings[name][0], name
    source, plot = name.split("-")[0].split("/")
    row["decision"] = "First" if source == "first" else ""
    expected[name] = ("merged", None) if source == "first" else ("replaced", f"first/{plot}-0")

rng.shuffle(rows)
with open("sheet", "w", encoding="utf-8-sig", newline="") as file:
    writer = csv.DictWriter(file, rows[0].keys(), quoting=csv.QUOTE_ALL)
    writer.writeheader()
    writer.writerows(rows)

assert run("settled", "--decisions", "sheet") == expected
run("again", "--decisions", "settled/decisions.csv")
files = os.listdir("settled")
assert len(files) == 6 and filecmp.cmpfiles("settled", "again", files, shallow=False)[0] == files
