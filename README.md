# footprints

Compares two volunteers' building outlines by exact shared area. It merges the duplicates, and
queues terraces drawn as one building and real disagreements for a person to review.

    stet build
    tmp/main example/ana.geojson example/ben.geojson --out tmp/result

prints

    10 buildings: 3 kept, 1 replaced, 6 queued
    new buildings: 2
    duplicate pairs: 1
    drawn as several: 1
    conflicts: 1

and tmp/result/queue.csv holds

    rank,kind,disputed_area,rounded,buildings
    1,conflict,1498/11,136.18,first/mill second/5
    2,split,8,8.00,first/terrace second/2 second/3 second/4

`--threshold` sets the least score for a match, as in `3/4`, `0.75` or `75%`, and is 3/5 by default.
`--keep second` keeps the second file's outline of two duplicates, in place of the first's.

## Input
Each file is a GeoJSON FeatureCollection of Polygons or MultiPolygons, which may have courtyards.
Coordinates are whole numbers from -10^18 to 10^18, on the same flat grid, such as centimeters east
and north. A building is named by its file and its `id`, as in `first/mill`, or `second/#3` for a
third feature that has none.

## How buildings are sorted
Two outlines overlap if they share some area. Their *score* is that area divided by the area that
they cover together. They *match* if they're by different volunteers, the score is at least the
threshold, and it's higher than any other score of either outline. Overlaps join buildings into
groups:

| Group | When | What happens |
|-|-|-|
| new | One building overlaps nothing. | It's kept. |
| duplicates | Every outline has a match, and no volunteer's own outlines overlap. | Of each match, one is kept and one is replaced. |
| split | One volunteer drew one outline, and the other several that don't overlap. Together they meet the threshold against it, and at least that share of each lies inside it. | All are queued. |
| conflict | Anything else. | All are queued. |

## Output
The folder has to be new or empty, and appears whole or not at all.

| File | Holds |
|-|-|
| merged.geojson | The kept buildings. Queued ones aren't here. |
| replaced.geojson | The replaced buildings, each with `review_replaced_by`. |
| queued.geojson | The queued buildings, each with `review_rank` and `review_kind`. |
| queue.csv | The queued groups, by most disputed ground, which is ground that only one volunteer drew as building. |
| overlaps.csv | Every overlapping pair, with its shared area and score, and whether it's a match. |

Features keep their geometry and properties, and gain `review_source`. Areas are in square grid
units. Import the fractions into a spreadsheet as text, or it may take them for dates.

The exit code is 0 for success, even with a queue, 1 for faulty input, 2 for a wrong option or a file
that can't be read, and 3 if the folder can't be saved.

## What's proved, and what's tested
Proved, for any buildings:
- Every building that was read is listed once among the kept, replaced or queued.
- Two outlines match just when the rule above says so of the scores that were found, with no rounding.
- A building is only replaced by its match, and that match is kept.
- A pair whose shared area comes out as zero is never an overlap, so it's never a match.
- Of two buildings that were found to overlap, at most one is kept.
- A building is queued just when its group has an overlap within one volunteer's work, or one with an
  unmatched outline.
- The queue is in order of the disputed areas that were found, given enough memory to compare them.
- Adding, subtracting, multiplying, dividing and comparing fractions is exact. That a common factor
  leaves no remainder is checked on every call.

Only tested:
- The geometry: finding the pairs, their areas and scores, that a shared wall has no area, disputed
  ground, and which outlines are refused. It's compared with two slow models, and with clipping.
- Joining buildings into groups, which of two duplicates is kept, and whether a queued group is a
  split or a conflict.
- Reading and writing the files, including kills, power cuts, a failing disk and two runs at once.

A town of 140,000 buildings takes about 4 seconds and 240 MB. Time grows with the square of one
outline's corners (two of 10,000 take 1.5 seconds), and of one queued group's size if its walls are
slanted (20,000 buildings take 5 seconds).
