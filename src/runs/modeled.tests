// Whole runs that are compared with the slow model, in all six files and all that's printed.
import server/scenarios { run_command, write_file }
import /src/layer { Source }
import /src/main { with_tool }
import /src/model { Mark, Slight, Tenths }
import /src/sketches { Village }
import ./model_harness {
  RankCell, Reviewer, expect_files, expect_review_as_in_model, expected_summary, layer_of,
}

test "a run writes and prints all that the model expects" (
  village: Village,
  tenths: Tenths,
  keep: Source,
  area: Slight,
) with scenarios {
  sliver = each(0, area)
  drawn = village.sketches()
  street = sketches.street_of(drawn)
  no_rows = List.filled(drawn.size, model.Row { mark: :no_row })
  expected = street.expected_review(street.expected_outcome(tenths, keep, sliver), no_rows)
  with_tool(() => {
    write_file("one", layer_of(drawn, :first))
    write_file("two", layer_of(drawn, :second))
    expect run_command("one two -o o -t {tenths}/10 --keep {keep.name} --sliver {sliver}")
      == expected_summary(drawn.size, expected).printed()
    expect_files(drawn, expected)
  })
}

test "a run with any sheet does all that the model expects, and loses no work" (
  village: Village,
  reviewer: Reviewer,
  tenths: Tenths,
  keep: Source,
  area: Slight,
) with scenarios {
  sliver = each(0, area)
  ranked = Reviewer { ..reviewer, ranks: each([RankCell.empty; 9], reviewer.ranks) }
  with_tool(() => expect_review_as_in_model(village.sketches(), ranked, tenths, keep, sliver))
}

// Each house overlaps the next by one lot, so the middle one has a tie between its neighbors.
test "every way to mark three houses in a row does what the model expects" with scenarios {
  row = [(Source.first, 0), (:first, 2), (:second, 1)].map(((source, column)) => {
    sketches.plain(source, column, lots: 2)
  })

  var marks = [Mark.no_row; 9]
  for at in 0..row.size { marks[at] = each(Mark.all) }

  // One of the houses has a rank to itself, or none does.
  var ranks = [RankCell.empty; 9]
  ranks[each(0..=row.size)] = :one
  reviewer = Reviewer { marks, ranks, is_careful: false, is_bottom_up: false }
  with_tool(() => expect_review_as_in_model(row, reviewer, 6, :first, 0))
}

// The third house clips the second, which is new unless the fourth is there to queue it.
test "every way to decide both sides of a sliver does what the model expects" with scenarios {
  houses = [
    sketches.plain(:first, 0, lots: 2),
    sketches.plain(:first, 2, lots: 2),
    sketches.plain(:second, 1, lots: 1).widened(),
    sketches.plain(:second, 3, lots: 1),
  ]
  row = houses[..each(3, 4)]
  var marks = [Mark.no_row; 9]
  for at in 0..row.size { marks[at] = each(Mark.blank, Mark.keep, Mark.drop) }
  reviewer = Reviewer { marks, is_careful: false, is_bottom_up: false }
  with_tool(() => expect_review_as_in_model(row, reviewer, 6, :first, 8))
}
