# Reviews

## 2027-01-07, of 4e5d7ef (after `--sliver`)
**No bug was found.**

### What was tried
- 40,000 random maps against a separate model in exact fractions: slanted and shared walls,
  courtyards, parts, ties, coordinates near 10^18, and varied thresholds, `--keep`, `--sliver` and
  sheets. The layers, overlaps, queue and held-back pairs all agreed, and each run's own sheet gave the
  same six files again.
- Odd text: ids with quotes, line breaks, NULs or 3 MB of letters, deeply nested properties, numbers
  that are nearly whole, faulty outlines, wrong options, and files or sheets that were cut short,
  doubled or in another encoding.
- Links, pipes, a merged layer as input, six runs into one folder at once, and kills while saving.
- Size: 142,000 buildings took 2 to 4 seconds, and 140,000 in one group 6 to 30. A file of 330 MB took
  2 seconds. One over 1 GiB is refused with a clear message, though README.md doesn't give that limit.

### For the owner to decide
Each of these was seen, and follows README.md or NOTES.md, but could hurt a user. The worst come
first. A building "at 5" is a 10 by 10 square whose first corner is 5,0.

1. **Lowering or forgetting `--sliver` lets `first` or `second` decide buildings that nobody looked
   at.** The first file has `a` at 0 and `c` at 14, and the second `b` at 5 and `d` at 19. At
   `--sliver 10` they're two groups. Write `first` beside `a`, and leave the other rows empty. Read
   that sheet at `--sliver 9`, or with no `--sliver`: all four are settled and `d` is dropped, with no
   warning. README.md asks for the same options, but also advises lowering AREA to free a held-back
   group. That's safe with the sheet that the held-back run wrote, which says only `keep` and `drop`.
   Should a sheet whose groups have changed be refused?
2. **A stale sheet can drop the wrong building, with no warning.** With the headings `X,Y` in place of
   `x,y`, corners aren't checked: after the first feature was deleted, `first/#1,0,0,drop` dropped the
   building at 100. Even `x,y` misses an outline that's redrawn from the same first corner. It also
   misses swapped files, if both outlines have the same id and first corner, and `first` then keeps the
   other volunteer's. Is that check enough?
3. **`--sliver` queues some buildings that its ticket calls new or duplicates** (the open question in
   NOTES.md). The ticket's first case queues nothing, but with `--keep second`, or its files swapped,
   it queues 3 of 5. If both volunteers draw the same row of 20 houses, each of which clips the next by
   an area of 10, `--sliver 10` still queues all 40. May merged buildings overlap by a sliver?
4. **A sliver can block a reviewer's decision, by the same rule.**
   - A 3 by 3 shed lies wholly inside the other volunteer's queued house. At `--sliver 10` it's merged
     as new. Keeping the house is then held back, and the sheet can't drop the shed.
   - In the map of item 1, `second` settles `a` and `b`. Adding `first` for `c` and `d` on a later day
     holds back both groups, so `b` leaves the merged layer again.
   - Lowering AREA can also take a building out of the queue, and so make the sheet faulty. With `a`,
     `b`, `c` and `d` at 0, 9, 17 and 22, `a` is queued at `--sliver 20`, but is new at 10.
5. **A file that names no grid is taken on trust,** and the output gets the other file's `crs`. Should
   that give a warning?
6. **An empty `--out` folder loses its permissions.** A team's folder went from mode 2775 to 755.
7. **The merged layer lacks a replaced duplicate's properties.** A `"damage": "destroyed"` that only
   the second volunteer recorded is only in replaced.geojson.

Two gaps that the owner has already accepted are as described: an input's own `review_` labels are
dropped without warning, and one building in 10,000 parts takes 14 seconds.

## 2027-01-07, of 1a3a24b (the same code, where the review above didn't look)
**No bug was found.**

### What was tried
- 30,000 tangled outlines on a 5 by 5 grid, with spikes, rings that touch or cross themselves,
  courtyards and islands. A separate exact model refused the same 19,883. On 2,000 small maps of the
  rest, it agreed with every listed shared area, disputed area and rounding.
- Mistakes in a town of 70,000 buildings a file: coordinates in degrees, no geometries, the same file
  twice, a file pasted into itself, a far outlier, a stray corner, and a boundary of 5,000 corners
  traced as a building. Also round huts, 1,000 copies of one house, and 200,000 properties. None took
  over 9 seconds.
- Sheets with bare CRs, stray quotes, notes of several lines and odd numbers for `x`. Odd thresholds,
  spellings of a `crs`, and properties with long numbers or half a surrogate pair.
- Folder names that are very long or aren't UTF-8, a user's own `.partial-tree-of-` folder, a limit on
  file size, and a full or closed standard output.

### For the owner to decide
Each of these was seen, and could be as intended, but could hurt a user. The worst come first, and
"at 5" means what it does above.

1. **`first` or `second` can drop a whole group, with no warning.** Both cases follow README.md's table
   of decisions. Should choosing a volunteer be refused if it keeps nothing?
   - A change of mind: the first file has `a` at 0, and the second `b` at 5. Settle them by `first`. In
     the sheet that this run writes, change `a`'s row to `second`. The program wrote `drop` on `b`'s
     row, so both are now dropped, and the house is in the merged layer from neither file.
   - The first file has `a` at 0 and `c` at 9, and the second has nothing there. `second` drops both,
     as it would if a reviewer filled it down the column.
2. **A second `--decisions` silently replaces the first.** With the files in example/, let one sheet
   settle the mill and another the terrace. Given both, the run exits 0, and the mill is queued and
   undecided in the new sheet. The first sheet needn't even exist. Should the repeat be refused?
3. **Ditto marks in a sheet that's edited as text swallow rows.** If two rows each have a lone `"` in a
   column of notes, that's valid CSV for one long note. The decisions after the first mark, up to the
   second, are ignored without warning, and are empty in the new sheet. Their groups stay queued.
4. **A repeated property name refuses the file without saying where.** One building with
   `"name":"A","name":"A"` gives only the file's name and "has a duplicate key in an object". No
   building, key or byte is named, and the file's other faulty buildings aren't listed.
5. **A whole detached part can be replaced without review.** The first file has `a` at 0. The second
   has one MultiPolygon, of the same square and an 8 by 8 one at 100. They match, at 25/41, so nothing
   at 100 is merged or queued. Should a match with a part that overlaps nothing be queued?
6. **A third volunteer's building can pass as new on disputed ground.** Queue `a` at 0 and `b` at 5,
   and compare that run's merged.geojson with a third file that has `c` at 2. `c` is merged as new.
   NOTES.md offers this use, and doesn't say to settle the queue first.
7. **Two kinds of map are slow.**
   - If each feature is two houses from anywhere in the town, as after dissolving by owner, 5,000
     features a file took 9 seconds, and 10,000 took 38. README.md doesn't give this case.
   - Its 40 seconds for 140,000 buildings in one group, on a millimeter grid, is about right. Twice as
     many took 127 seconds, and their disputed area has 4.7 million digits.

One blemish: only the summary's first number has separators, as in `140,000 buildings: 70000 kept`.

## The owner's answer to both reviews
Merged buildings may not overlap, even by a sliver. The owner had these fixed: the first review's item
1 and the headings in its item 2, and the second's items 1, 2 and 4. The other points are accepted as
they are.
