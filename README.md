# footprints

After a flood, volunteer mappers sometimes trace the same neighborhood twice. This command makes one
map out of two volunteers' building outlines. It compares them by their exact shared area, keeps the
buildings that only one of them drew, and keeps one outline of each pair of duplicates. It queues the
rest, such as a terrace that was drawn as one building or a real disagreement, for a person to review.
That reviewer's decisions then finish the map.

## An example
Ana and Ben both traced one village. From the project's folder, build the program and compare their
files:

    stet build
    tmp/main example/ana.geojson example/ben.geojson --out tmp/day1

It prints this summary:

    10 buildings: 3 kept, 1 replaced, 6 queued
    new buildings: 2
    duplicate pairs: 1
    drawn as several: 1
    conflicts: 1

They both drew the school, so Ana's outline is kept and Ben's is replaced. Her chapel and his shed
share only a wall, so both are new. The other six buildings wait in tmp/day1/queue.csv, where `first`
is Ana and `second` is Ben:

    rank,kind,disputed_area,rounded,buildings
    1,conflict,1498/11,136.18,first/mill second/5
    2,split,8,8.00,first/terrace second/2 second/3 second/4

A reviewer looks at tmp/day1/queued.geojson on a map, and fills in the last column of
tmp/day1/decisions.csv. This one keeps Ana's mill, drops Ben's, and chooses Ben's three houses over
Ana's terrace. The filled sheet is in example/decisions.csv:

    rank,kind,building,x,y,decision
    1,conflict,first/mill,0,20,keep
    1,conflict,second/5,5,24,drop
    2,split,first/terrace,30,0,second
    2,split,second/2,30,0,
    2,split,second/3,38,0,
    2,split,second/4,46,0,

Run again with the same files and that sheet, into a new folder:

    tmp/main example/ana.geojson example/ben.geojson --decisions example/decisions.csv --out tmp/day2

Now nothing is queued:

    10 buildings: 7 kept, 3 replaced, 0 queued
    new buildings: 2
    duplicate pairs: 1
    drawn as several: 0
    conflicts: 0
    settled by review: 2
    held back: 0

The finished map is tmp/day2/merged.geojson. It has `first/school`, `first/mill`, `first/chapel`,
`second/2`, `second/3`, `second/4` and `second/6`, which is the shed. Nothing is ever overwritten, so
remove tmp/day1 and tmp/day2 before you run the example again.

## Options
    tmp/main FIRST SECOND --out FOLDER [options]

FIRST and SECOND are the two volunteers' files. An option that takes a value is refused if it's given
twice.

| Option | What it does |
|-|-|
| `-o`, `--out FOLDER` | It names the folder to write, which has to be new or empty. It's required. |
| `-t`, `--threshold SHARE` | It sets the least score for a match, as in `3/4`, `0.75` or `75%`. That has to be above 0 and at most 1, and is 3/5 by default. |
| `--keep NAME` | It says whose outline to keep of two duplicates, `first` or `second`. The default is `first`. |
| `--sliver AREA` | It stops slight overlaps from joining buildings into a group (see Slivers). AREA is a whole number of square grid units from 0 to 10^18, and is 0 by default. |
| `--decisions SHEET` | It applies a sheet that a reviewer has filled in (see Settling the queue). |
| `-h`, `--help` | It lists these options. |

## Input
Each file is a GeoJSON FeatureCollection of Polygons or MultiPolygons, which may have courtyards.
Coordinates are whole numbers from -10^18 to 10^18, on the same flat grid, such as centimeters east
and north. One feature is one building, even if a GIS has dissolved a whole neighborhood into it. A
building is named by its file and its `id`, as in `first/mill`, or `second/#3` for a third feature that
has none.

A feature that has a repeated key anywhere inside it is listed as a faulty building, with that key. A
repeated key outside the features refuses the file too.

## How buildings are sorted
Two outlines overlap if they share some area. Their *score* is that area divided by the area that
they cover together. They *match* if they're by different volunteers, the score is at least the
threshold, and it's higher than any other score of either outline. Overlaps, apart from
slivers, join buildings into groups:

| Group | When | What happens |
|-|-|-|
| new | One building is in a group by itself. | It's kept. |
| duplicates | Every outline has a match, and no volunteer's own outlines overlap. | Of each match, one is kept and one is replaced. |
| split | One volunteer drew one outline, and the other several that don't overlap. Together they meet the threshold against it, and at least that share of each lies inside it. | All are queued. |
| conflict | It's none of the above. | All are queued. |

## Slivers
If a row is traced a little to one side, each outline clips its neighbor, and one missed house queues
the whole row. `--sliver AREA` prevents that. On a centimeter grid, `--sliver 10000` is one square
meter. With the default of 0, no overlap is a sliver.

An overlap is a *sliver* if it isn't a match and its shared area is at most AREA, with no rounding,
whoever drew the two outlines. Slivers aren't added up. A sliver doesn't join buildings into a group,
so a building that has only slivers is new, and a match whose other overlaps are slivers is a pair of
duplicates. If other overlaps put both of its buildings in one group, it counts there like any other.
Scores, matches and overlaps.csv don't depend on AREA.

**No two merged buildings overlap, even by a sliver.** So if both of a sliver's buildings would be
kept, as when two new ones clip each other, it joins their groups after all, and they're queued. If a
reviewer's decisions would merge both, each one's group is held back, if it was queued. To go on, drop
one of the two. If the one to drop isn't queued, lower AREA below their shared area to bring it into
the group.

## Output
The folder appears whole or not at all, and holds six files.

| File | Holds |
|-|-|
| merged.geojson | The kept buildings. Queued ones aren't here. |
| replaced.geojson | The replaced buildings, each with `review_replaced_by`. |
| queued.geojson | The queued buildings, each with `review_rank` and `review_kind`. |
| queue.csv | The queued groups, by most disputed ground, which is ground that only one volunteer drew as building. |
| overlaps.csv | Every overlapping pair, with its shared area and score, and whether it's a match. |
| decisions.csv | The sheet for a reviewer to fill in, with a row for each queued building. `x,y` is its first corner. |

Features keep their geometry and properties, and gain `review_source`. Areas are in square grid
units. Import the fractions into a spreadsheet as text, or it may take them for dates.

The exit code is 0 for success, even with a queue, 1 for faulty input, 2 for a wrong option or a file
that can't be read, and 3 if the folder can't be saved. Any other code means that the run was cut
short or couldn't print its summary, and the folder is then whole or missing.

## Settling the queue
Fill in the `decision` column of decisions.csv, and pass it to `--decisions`. Use the same files and
options as before, and a new folder.

| Decision | Means |
|-|-|
| `keep`, `drop` | Keep or drop this building. |
| `first`, `second` | Among the rows that it reaches and that don't say keep or drop, keep that volunteer's buildings and drop the other's. |
| empty | The building is undecided, unless a `first` or `second` reaches it. A building with no row is always undecided. |

`first` or `second` *reaches* the rows of its group whose `rank` cell is the same as its own. So if
two ranks have since become one group, as when `--sliver` is forgotten, a choice for one doesn't decide
the other. The cells are compared with each other as text, without surrounding spaces, and never with
the new run's ranks. Two empty cells are the same, and with no `rank` column all are empty.

A decision may be in any letter case. Save the sheet as CSV with commas. Its rows and columns may be
in any order, and other columns are ignored, so they aren't copied to the next sheet. `building` and
`decision` are required, and `rank`, `x` and `y` are optional. Those five headings may be in any letter
case, with spaces around them.

`x` and `y` are checked if they're filled in. That check sees only the first corner, so it can miss a
redrawn outline or swapped files.

A group is settled in two steps:
1. It's *ready* when all its buildings are decided and no two kept ones share any area.
2. A ready group is *settled*, unless that would merge both sides of a sliver.

A settled group's buildings join merged.geojson or replaced.geojson, in input order, with
`review_decision`. A dropped building's `review_replaced_by` is the kept one of its group that shares
most area with it, the earliest if there's a tie, or null. Other groups stay queued whole. One that's
fully decided but fails either step is *held back*, and standard error names each pair of buildings
that holds it back. The summary ends with the number of groups that were settled and held back.

Carry on with the new decisions.csv. It lists the remaining queue, and then the settled groups with no
rank. Leave those rows in, since each run starts again from the volunteers' files.

A faulty sheet is refused, and each faulty row is listed. The faults are:
- broken CSV, or one of those five headings repeated, however it's spelled, or a required one missing
- an unknown decision, or both `first` and `second` in one group, whatever their ranks
- a `first` or `second` that would keep none of that volunteer's buildings among the rows that it
  reaches. To change your mind about a group, clear its other rows too. To drop a whole group, write
  `drop` on every row.
- a building that's in neither file, or is listed twice
- a decision for a building that the comparison doesn't queue, as may happen after raising `--sliver`
- an `x` or `y` that isn't the building's, as when deleting a feature has renumbered those without
  ids. A spreadsheet may round long coordinates, so import those columns as text, or clear them.

## Limits
- Settle the queue before you compare a merged layer with a third volunteer's file. Queued buildings
  aren't in that layer, so the third volunteer's building on disputed ground would pass as new.
- A match replaces a whole feature, even a detached part of it that overlaps nothing.
- A GeoJSON file of 1 GiB or more is refused.
- Features whose parts lie far apart are slow. With 5,000 of them in each file, a run takes about
  9 seconds.
- If you edit a sheet as text, two lone `"` marks make one note of the rows between them, whose
  decisions are then not read.

## Speed
A town of 140,000 buildings takes about 2 seconds and 240 MB, with or without a sheet. If overlaps
join it all into one group, as when one volunteer's imagery is a few meters out, it takes 7 seconds
and 360 MB on a centimeter grid, and 40 seconds on a millimeter grid, where the exact fractions are
longer. Time grows with the square of one outline's corners: two of 10,000 take a second, and one
building in 10,000 parts takes 17.

## What's proved, and what's tested
`stet prove` checks the proofs, and `stet test --scripts` runs the tests.

The rules below are proved for any run that has memory enough to finish. They all share two gaps:
- They take each area from the program's geometry. That it's the true area is only tested.
- They start from the outlines, options and decisions as those were read, and end at which buildings
  each layer holds. Reading them, and the text that's written, are only tested.

These are proved of the layers, whatever the sheet and `--sliver` say:
- Each feature in the two files becomes one building, with a name of its own. It appears once, in the
  merged, replaced or queued layer, and those have no other features.
- No two merged buildings share any area, and a building that overlaps nothing is always merged.
- Unless a reviewer drops it, a building is only replaced by its match. That match is merged, and is
  by the volunteer that `--keep` names.

These are proved of the comparison:
- Every two buildings that share some area are found as an overlap, once, with that area and its
  score. No others are, so a pair that shares no area is never a match.
- Two outlines match just when "How buildings are sorted" says so, with no rounding, whatever
  `--sliver` is. The threshold is the user's, and is always above 0 and at most 1.
- Every overlap that isn't a sliver joins its buildings into a group. So a match is always in one
  group, and with `--sliver 0` every overlap joins.
- A sliver joins its buildings just when the comparison would otherwise keep both. That's judged once,
  before any sliver has joined.
- Two buildings are in one group just when a chain of such joins leads from one to the other.
- A group is queued, whole, just when two of its outlines overlap and are by the same volunteer, or
  overlap while either has no match.
- The queue puts the most disputed ground first. Measuring that ground is only tested.
- Adding, subtracting, multiplying, dividing and comparing fractions is exact.

These are proved of settling:
- If a sheet is accepted, each building is decided as the table of decisions says. With no row, or no
  sheet, it's undecided. An empty decision is only filled in by a `first` or `second` in the same
  group and with the same rank on the sheet.
- A group that's settled with `first` or `second` has at least one of that volunteer's buildings in
  the merged layer.
- Only a ready group leaves the queue. It always does, unless a building that it keeps overlaps one
  that's kept by the comparison or by another ready group.
- A group leaves whole, and each building goes to the layer that was decided for it.
- What replaces a dropped building is the kept one of its group that shares most area with it, the
  earliest in a tie, or nothing if none shares any.

These are proved of saving:
- Files are only written by the library's call that saves a whole folder. It may replace an empty
  folder, but is never asked to replace one that has anything in it.
- Apart from `--help`, the exit code is only 0 if that call succeeded.

These are checked on every run:
- Each outline has a clear inside, or the run is refused. It's proved that no outline skips this
  check, and tested that the check refuses the right ones.
- Dividing a fraction's terms by their common factor leaves no remainder.

These are only tested:
- The geometry gives the true area of an outline and the area that two share, and a shared wall has
  none. It's compared with a slow model that cuts the map into slabs, and with clipping.
- A group gets the right disputed ground and the right kind, split or conflict, and ties in the queue
  keep their order.
- A feature's corners, id and properties are read correctly, and so are the options, and a sheet's
  headings, rows, ranks and words. A repeated key, option or heading is refused.
- A feature is written with its geometry, its properties and the right `review_` labels. The three
  tables, the summary and the held-back pairs that are named are right too.
- The merged and replaced layers are in input order.
- A stale sheet is refused, as when an `x` or `y` isn't the building's, or a decided building is no
  longer queued, and each faulty row is listed.
- No work is lost: running again with the sheet that a run wrote gives the same six files.
- Files that name different grids are refused. A file that names none is taken on trust.
- A file or a sheet with nothing wrong is accepted.
- Fractions are printed in lowest terms. No building's layer depends on that.
- The saved folder has the six files, and is whole or missing, despite kills, power cuts, a failing
  disk and two runs at once.

A slow model of the whole program checks all six files and the summary, on generated sheets and
villages with slanted walls, courtyards and buildings in two parts, with and without slivers.

## Finding your way in the code
`run` in src/main.stet calls each step in turn:
1. layer.stet reads each volunteer's buildings.
2. comparison.stet finds their overlaps and matches, and fates.stet sorts them into groups.
3. sheet.stet reads the reviewer's rows, and verdicts.stet turns their decisions into a *verdict* of
   keep or drop on each building.
4. settlement.stet settles the queue by those verdicts.
5. report.stet writes the text of the six files and the summary.

Each module's tests are beside it. Tests of whole runs are in src/runs/, by subject, and the scripts
in test/ run the built program on large maps.
