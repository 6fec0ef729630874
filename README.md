# footprints

Compares two volunteers' building outlines by exact shared area. It merges the duplicates, and
queues terraces drawn as one building and real disagreements for a person to review. Their
decisions then finish the map.

    stet build
    tmp/main example/ana.geojson example/ben.geojson --out tmp/result

prints

    10 buildings: 3 kept, 1 replaced, 6 queued
    new buildings: 2
    duplicate pairs: 1
    drawn as several: 1
    conflicts: 1

and tmp/result/queue.csv holds

    rank,kind,disputed_area,rounded,buildings
    1,conflict,1498/11,136.18,first/mill second/5
    2,split,8,8.00,first/terrace second/2 second/3 second/4

`--threshold` sets the least score for a match, as in `3/4`, `0.75` or `75%`, and is 3/5 by default.
`--keep second` keeps the second file's outline of two duplicates, in place of the first's.
`--sliver AREA` stops slight overlaps from joining buildings into a group (see Slivers).
An option that takes a value is refused if it's given twice.

## Input
Each file is a GeoJSON FeatureCollection of Polygons or MultiPolygons, which may have courtyards.
Coordinates are whole numbers from -10^18 to 10^18, on the same flat grid, such as centimeters east
and north. A building is named by its file and its `id`, as in `first/mill`, or `second/#3` for a
third feature that has none.

A feature that has a repeated key anywhere inside it is listed as a faulty building, with that key. A
repeated key outside the features refuses the file too.

## How buildings are sorted
Two outlines overlap if they share some area. Their *score* is that area divided by the area that
they cover together. They *match* if they're by different volunteers, the score is at least the
threshold, and it's higher than any other score of either outline. Overlaps, apart from
slivers, join buildings into groups:

| Group | When | What happens |
|-|-|-|
| new | One building is in a group by itself. | It's kept. |
| duplicates | Every outline has a match, and no volunteer's own outlines overlap. | Of each match, one is kept and one is replaced. |
| split | One volunteer drew one outline, and the other several that don't overlap. Together they meet the threshold against it, and at least that share of each lies inside it. | All are queued. |
| conflict | Anything else. | All are queued. |

## Slivers
If a row is traced a little to one side, each outline clips its neighbor, and one missed house queues
the whole row. `--sliver AREA` prevents that. AREA is a whole number of square grid units from 0 to
10^18, and is 0 by default. On a centimeter grid, `--sliver 10000` is one square meter.

An overlap is a *sliver* if it isn't a match and its shared area is at most AREA, with no rounding,
whoever drew the two outlines. Slivers aren't added up. A sliver doesn't join buildings into a group,
so a building that has only slivers is new, and a match whose other overlaps are slivers is a pair of
duplicates. If other overlaps put both of its buildings in one group, it counts there like any other.
Scores, matches and overlaps.csv don't depend on AREA.

**No two merged buildings overlap, even by a sliver.** So if both of a sliver's buildings would be
kept, as when two new ones clip each other, it joins their groups after all, and they're queued. If a
reviewer's decisions would merge both, each one's group is held back, if it was queued. To go on, drop
one of the two. If the one to drop isn't queued, lower AREA below their shared area to bring it into
the group.

## Output
The folder has to be new or empty, and appears whole or not at all.

| File | Holds |
|-|-|
| merged.geojson | The kept buildings. Queued ones aren't here. |
| replaced.geojson | The replaced buildings, each with `review_replaced_by`. |
| queued.geojson | The queued buildings, each with `review_rank` and `review_kind`. |
| queue.csv | The queued groups, by most disputed ground, which is ground that only one volunteer drew as building. |
| overlaps.csv | Every overlapping pair, with its shared area and score, and whether it's a match. |
| decisions.csv | The sheet for a reviewer to fill in, with a row for each queued building. `x,y` is its first corner. |

Features keep their geometry and properties, and gain `review_source`. Areas are in square grid
units. Import the fractions into a spreadsheet as text, or it may take them for dates.

The exit code is 0 for success, even with a queue, 1 for faulty input, 2 for a wrong option or a file
that can't be read, and 3 if the folder can't be saved. Any other code means that the run was cut
short or couldn't print its summary, and the folder is then whole or missing.

## Settling the queue
Fill in the `decision` column of decisions.csv, and run again with the same files and options, into a
new folder:

    tmp/main example/ana.geojson example/ben.geojson --decisions tmp/result/decisions.csv --out tmp/day2

| Decision | Means |
|-|-|
| `keep`, `drop` | Keep or drop this building. |
| `first`, `second` | Among the rows that it reaches and that don't say keep or drop, keep that volunteer's buildings and drop the other's. |
| empty | Undecided, unless a `first` or `second` reaches it. A building with no row is always undecided. |

`first` or `second` *reaches* the rows of its group whose `rank` cell is the same as its own. So if
two ranks have since become one group, as when `--sliver` is forgotten, a choice for one doesn't decide
the other. The cells are compared with each other as text, without surrounding spaces, and never with
the new run's ranks. Two empty cells are the same, and with no `rank` column all are empty.

A decision may be in any letter case. Save the sheet as CSV with commas. Its rows and columns may be
in any order, and other columns are ignored, so they aren't copied to the next sheet. `building` and
`decision` are required, and `rank`, `x` and `y` are optional. Those five headings may be in any letter
case, with spaces around them.

`x` and `y` are checked if they're filled in. That check sees only the first corner, so it can miss a
redrawn outline or swapped files.

A group is *settled* when all its buildings are decided and no two kept ones share any area. They then
join merged.geojson or replaced.geojson, in input order, with `review_decision`. A dropped building's
`review_replaced_by` is the kept one of its group that shares most area with it, the earliest if
there's a tie, or null. Other groups stay queued whole. One that's fully decided but keeps overlapping
buildings, or would merge both sides of a sliver, is *held back*, and standard error names each such
pair. The summary ends with the number of groups that were settled and held back.

Carry on with the new decisions.csv. It lists the remaining queue, and then the settled groups with no
rank. Leave those rows in, since each run starts again from the volunteers' files.

A faulty sheet is refused, and each faulty row is listed. The faults are:
- broken CSV, or one of those five headings repeated, however it's spelled, or a required one missing
- an unknown decision, or both `first` and `second` in one group, whatever their ranks
- a `first` or `second` that would keep none of that volunteer's buildings among the rows that it
  reaches. To change your mind about a group, clear its other rows too. To drop a whole group, write
  `drop` on every row.
- a building that's in neither file, or is listed twice
- a decision for a building that the comparison doesn't queue, as may happen after raising `--sliver`
- an `x` or `y` that isn't the building's, as when deleting a feature has renumbered those without
  ids. A spreadsheet may round long coordinates, so import those columns as text, or clear them.

## What's proved, and what's tested
The rules below are proved for any run that has memory enough to finish. They all share two gaps:
- They take each area from the program's geometry. That it's the true area is only tested.
- They start from the outlines, options and decisions as those were read, and end at which buildings
  each layer holds. Reading them, and the text that's written, are only tested.

Proved of the layers, whatever the sheet and `--sliver` say:
- Each feature in the two files becomes one building, with a name of its own. It appears once, in the
  merged, replaced or queued layer, and those have no other features.
- No two merged buildings share any area, and a building that overlaps nothing is always merged.
- Unless a reviewer drops it, a building is only replaced by its match. That match is merged, and is
  by the volunteer that `--keep` names.

Proved of the comparison:
- Every two buildings that share some area are found as an overlap, once, with that area and its
  score. No others are, so a pair that shares no area is never a match.
- Two outlines match just when "How buildings are sorted" says so, with no rounding, whatever
  `--sliver` is. The threshold is the user's, and is always above 0 and at most 1.
- Every overlap that isn't a sliver joins its buildings into a group. So a match is always in one
  group, and with `--sliver 0` every overlap joins.
- A sliver joins its buildings just when the comparison would otherwise keep both. That's judged once,
  before any sliver has joined.
- Two buildings are in one group just when a chain of such joins leads from one to the other.
- A group is queued, whole, just when two of its outlines overlap and are by the same volunteer, or
  overlap while either has no match.
- The queue puts the most disputed ground first. Measuring that ground is only tested.
- Adding, subtracting, multiplying, dividing and comparing fractions is exact.

Proved of settling:
- If a sheet is accepted, each building is decided as the table of decisions says. With no row, or no
  sheet, it's undecided. An empty decision is only filled in by a `first` or `second` in the same
  group and with the same rank on the sheet.
- A group that's settled with `first` or `second` has at least one of that volunteer's buildings in
  the merged layer.
- A group is *ready* when all its buildings are decided and no two kept ones share any area. Only a
  ready group leaves the queue. It always does, unless a building that it keeps overlaps one that's
  kept by the comparison or by another ready group.
- A group leaves whole, and each building goes to the layer that was decided for it.
- What replaces a dropped building is the kept one of its group that shares most area with it, the
  earliest in a tie, or nothing if none shares any.

Proved of saving:
- Files are only written by the library's call that saves a whole folder. It may replace an empty
  folder, but is never asked to replace one that has anything in it.
- Apart from `--help`, the exit code is only 0 if that call succeeded.

Checked on every run:
- Each outline has a clear inside, or the run is refused. It's proved that no outline skips this
  check, and tested that the check refuses the right ones.
- Dividing a fraction's terms by their common factor leaves no remainder.

Only tested:
- The geometry: the area of an outline, the area that two share, and that a shared wall has none.
  It's compared with a slow model that cuts the map into slabs, and with clipping.
- A group's disputed ground, whether it's a split or a conflict, and the order of ties in the queue.
- Reading: a feature's corners, id and properties, the options, and a sheet's headings, rows, ranks
  and words. That includes refusing a repeated key, option or heading.
- Writing: that a feature keeps its geometry and properties, its `review_` labels, the three tables,
  the summary, and the held-back pairs that are named.
- That the merged and replaced layers are in input order.
- That a stale sheet is refused, as when an `x` or `y` isn't the building's, or a decided building is
  no longer queued, and that each faulty row is listed.
- That no work is lost: running again with the sheet that a run wrote gives the same six files.
- That files which name different grids are refused. A file that names none is taken on trust.
- That a file or a sheet with nothing wrong is accepted.
- That fractions are printed in lowest terms. No decision depends on that.
- That the saved folder has the six files, whole or not at all, despite kills, power cuts, a failing
  disk and two runs at once.

A slow model of the whole comparison checks all six files and the summary, on generated sheets and
villages with slanted walls, courtyards and buildings in two parts, with and without slivers.

A town of 140,000 buildings takes about 2 seconds and 240 MB, with or without a sheet. If overlaps
join it all into one group, as when one volunteer's imagery is a few meters out, it takes 7 seconds
and 360 MB on a centimeter grid, and 40 seconds on a millimeter grid, where the exact fractions are
longer. Time grows with the square of one outline's corners: two of 10,000 take a second, and one
building in 10,000 parts takes 17.
