# Notes

## Open questions about the spec
- **What is the overlap threshold?** The spec gives no measure and no number. The overlap of two
  outlines is their shared area divided by the area that they cover together. The threshold is 3/5
  unless the user sets another, and an overlap equal to it meets it. "Best" is by the same measure.
- **Is one building drawn as several settled automatically?** No, it's queued. The single outline
  can't be the sole best choice of several, and only a person can say which drawing is right.
- **May part of a group be settled?** No. If any outline in a group has no match, the whole group is
  queued, so that the reviewer sees it together.
- **What is disputed ground?** The ground in a group that one volunteer drew as building and the
  other didn't. A terrace that both drew with the same outer walls has none, so it comes last.
- **Which of two duplicates is kept?** The first file's, unless the user chooses the second's.
- **What if one volunteer's own outlines overlap?** Their group is a conflict.
- **What if an outline has no clear inside,** as when it crosses itself? The run is refused and
  writes nothing, since any area given to that outline would be a guess.

## Rules that must always hold
1. Every input building appears once among the kept, replaced or queued.
2. Buildings that share only a wall or a corner are never duplicates.
3. An automatic match meets the threshold, with no rounding, and is the sole best choice for both
   outlines.
4. A building is only replaced by its match, and that match is in the merged layer.
5. No two buildings in the merged layer overlap.
6. Areas are exact, and the queue puts the most disputed ground first.
7. A run writes all of its files or none, and never overwrites anything.
