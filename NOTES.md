# Notes

## Rules that must always hold
These hold whatever the options and the sheet say.

### The layers
1. Every input building appears once among the kept, replaced or queued.
2. No two buildings in the merged layer overlap, even by a sliver.

### The comparison
3. Areas are exact, so buildings that share only a wall or a corner are never duplicates.
4. A match meets the threshold, with no rounding, and is the sole best choice for both outlines, which
   are in one group. A building is only replaced automatically by its match, and that match is in the
   merged layer.
5. The queue puts the most disputed ground first.

### Settling the queue
6. A queued building leaves the queue only by a reviewer's decision, with its whole group, and ends
   up as decided.
7. An empty decision is only filled in by a `first` or `second` in the same group and with the same
   rank on the sheet. A group that's settled with `first` or `second` has at least one of that
   volunteer's buildings in the merged layer.

### Saving
8. A run writes all of its files or none, and never overwrites anything.
9. No work is lost: running again with the sheet that a run wrote, and the same inputs and options,
   writes the same six files.

## Other rules

### Outlines
- A ring has to end where it starts, and may run either way around. Repeated corners, spikes and
  walls that only touch are allowed. An outline that has no area or crosses itself, a courtyard that
  sticks out and parts that overlap are refused.
- An outline's first corner is the first position of its first ring, as the file has it.
- In a coordinate, `10.0` and `1e1` are whole numbers, and one of 16 or more digits may be in quotes.
  A height after the two coordinates is passed on, and not used.
- `--sliver` is written in digits, so `10.0` and `1e4` are refused there.

### Ids and keys
- Two buildings in one file can't have the same id. `7` is the same as `"7"`, and `"#3"` is the same
  as a third feature's that has none.
- Ids may have spaces, though queue.csv separates a group's names by spaces. queued.geojson and
  decisions.csv are never in doubt.
- A feature that repeats `id` is listed by the last one, or by its place if that's no string or number.
- JSON that's nested over 10,000 deep is passed on unread, so a repeated key isn't seen there.

### Grids
- A `crs` member may be on a collection, a feature or a geometry. The first is copied to the top of
  the layers, and a collection's other members aren't copied.
- If any two name different grids, in one file or in both, the run is refused. `EPSG:32737` and
  `urn:ogc:def:crs:EPSG::32737` are one grid, and other names have to be the same.

### Properties
- A replaced building's properties stay with it in replaced.geojson, and aren't added to the kept one.
- An input's own `review_source`, `review_replaced_by`, `review_rank`, `review_kind` and
  `review_decision` are dropped without warning, whatever they say, so a merged layer can be compared
  with a third volunteer's.
- A building in an unfinished or held-back group gets no `review_decision`. Only the new sheet has
  its decision.

### The queue
- Disputed ground is printed exactly, even if the fraction outgrows a spreadsheet's cell. A terrace
  that both volunteers drew with the same outer walls has none, so it comes last.
- Groups with equal disputed ground are queued in the order of their first buildings, with the first
  file before the second.
- A match in a queued group shows as one in overlaps.csv, as a hint, but replaces nothing.

### Reading a sheet
- Building names have to be spelled exactly, spaces and letter case included.
- `x` and `y` are compared as numbers, so `10.0` and `1E+01` are 10.
- Rows end in LF or CRLF. A row may leave off its last cells, but one with a filled cell beyond the
  last heading is broken CSV.
- A row with nothing but spaces under `building`, `decision`, `x` and `y` is empty, whatever its rank
  and its other columns hold. Empty rows below the headings count in the rows' numbers, and those
  above them don't.
- Bytes that aren't UTF-8 do no harm in a column that's ignored, or in a rank.

### Messages
- A refused run lists each faulty building of both files. The sheet is only checked once they're
  sound, but one that can't be read exits 2 even if they aren't.
- Each row of a building that's listed twice is faulty, and so is each that says `first` or `second`
  in a group that has both. A row of broken CSV is shown by its text, in place of its building.
- A sliver that holds back two groups is named once. A group that's held back by its own overlaps has
  only those named.

### The output folder
- The folder that holds it has to exist, and `--out` can't be `.` or a link.
- An empty folder is replaced by the new one, so it loses permissions that a new folder wouldn't
  have, such as a group's right to write.
- A killed run may leave a folder named `.partial-tree-of-…` beside it, which the next run with that
  `--out` removes.
- It's saved before the summary is printed, so it's there even if printing fails.
