# Notes

## Open questions about the spec
- **What is the overlap threshold?** The spec gives no measure and no number. The overlap of two
  outlines is their shared area divided by the area that they cover together. The threshold is 3/5
  unless the user sets another, and an overlap equal to it meets it. "Best" is by the same measure.
- **Is one building drawn as several settled automatically?** No, it's queued. The single outline
  can't be the sole best choice of several, and only a person can say which drawing is right.
- **May part of a group be settled?** No. If any outline in a group has no match, the whole group is
  queued, so that the reviewer sees it together.
- **What is disputed ground?** The ground in a group that one volunteer drew as building and the
  other didn't. A terrace that both drew with the same outer walls has none, so it comes last.
- **Which of two duplicates is kept?** The first file's, unless the user chooses the second's.
- **What if one volunteer's own outlines overlap?** Their group is a conflict.
- **What if an outline has no clear inside,** as when it crosses itself? The run is refused and
  writes nothing, since any area given to that outline would be a guess.
- **Does disputed ground have to be printed exactly?** It is, though the spec only asks that of
  shared areas. For one group of 2,000 slanted buildings the fraction can outgrow a spreadsheet's
  cell, and for 140,000 it has 420,000 digits. Printing only the `rounded` column would avoid that.
- **May ids have spaces?** They may, but queue.csv separates a group's names by spaces, so a program
  that splits them there gets wrong names. queued.geojson has each building's rank, and is never in
  doubt. One row for each building would settle it, but changes the table.
- **May a volunteer's own properties be named like the review's?** A `review_source` such as "drone
  survey" is dropped without warning, as an earlier run's label would be. The run could be refused
  instead, unless the value is one that this program writes.
- **Can one feature be a whole neighborhood,** as after a GIS has dissolved a layer? It's taken as
  one building, so all that it overlaps is one group, and the run is slow (README.md has the times).
  Each part could be taken as a building instead.

## Rules that must always hold
1. Every input building appears once among the kept, replaced or queued.
2. Buildings that share only a wall or a corner are never duplicates.
3. An automatic match meets the threshold, with no rounding, and is the sole best choice for both
   outlines.
4. A building is only replaced by its match, and that match is in the merged layer.
5. No two buildings in the merged layer overlap.
6. Areas are exact, and the queue puts the most disputed ground first.
7. A run writes all of its files or none, and never overwrites anything.

## Other rules
- A refused run lists each faulty building of both files.
- A ring has to end where it starts, and may run either way around. Repeated corners, spikes and
  walls that only touch are allowed. An outline with no area, a courtyard that sticks out and parts
  that overlap are refused.
- `10.0` and `1e1` are whole numbers, and one of 16 or more digits may be in quotes. A height after
  the two coordinates is passed on, and not used.
- Two buildings in one file can't have the same id, and `7` is the same as `"7"`. An id such as
  `"#3"` also clashes with a third feature that has none.
- A `crs` member may be on a collection, a feature or a geometry, and the first is copied to the top
  of the layers. If any two name different grids, in one file or in both, the run is refused.
  `EPSG:32737` and `urn:ogc:def:crs:EPSG::32737` are one grid, and other names have to be the same.
- A collection's other members aren't copied.
- A replaced building's properties stay with it in replaced.geojson, and aren't added to the kept one.
- An input's own `review_source`, `review_replaced_by`, `review_rank` and `review_kind` are dropped,
  so a merged layer can be compared with a third volunteer's.
- Groups with equal disputed ground are queued in the order of their first buildings, with the first
  file before the second.
- A match in a queued group shows as one in overlaps.csv, as a hint, but replaces nothing.
- The folder that holds the output folder has to exist, and `--out .` is refused. A killed run may
  leave a folder named `.partial-tree-of-…` there, which the next run with that `--out` removes.
- `--out` can't be a link. An empty folder is replaced by the new one, so it loses permissions that
  a new folder wouldn't have, such as a group's right to write.
- If the summary can't be printed, the exit code isn't 0, but the folder has been saved.
