// What --sliver changes, in the comparison and in settling.
import server/scenarios { run_command, write_file }
import /src/geojson { layer_of_blocks }
import /src/main { with_tool }
import ./helpers {
  expect_no_work_lost, refusal, rows_in, run_with_sheet, six_files, write_four_houses,
}
import ./summaries { Summary, one_conflict }

// The second volunteer traced the row a little to one side, and missed its last house.
fn write_short_row() {
  write_file("a", layer_of_blocks([
    (`"h1"`, 0, 0, 10, 10),
    (`"h2"`, 10, 0, 20, 10),
    (`"h3"`, 20, 0, 30, 10),
  ]))
  write_file("b", layer_of_blocks([("1", 1, 0, 11, 10), ("2", 11, 0, 21, 10)]))
}

test "slivers don't queue a row, and stay in overlaps.csv" with scenarios {
  with_tool(() => {
    write_short_row()
    expect run_command("a b --out o --sliver {each("10", "1000000000000000000")}")
      == Summary { buildings: 5, kept: 3, replaced: 2, new: 1, duplicates: 2 }.printed()

    expect run_command("a b --out plain") == one_conflict(5).printed()
    expect rows_in("o/overlaps.csv") == rows_in("plain/overlaps.csv")
    expect run_command("a b --out less --sliver {each(0, 9)}") == one_conflict(5).printed()
    expect six_files("less") == six_files("plain")
  })
}

test "a sliver's area isn't rounded, and one volunteer may have drawn both sides" with scenarios {
  with_tool(() => {
    write_file("a", layer_of_blocks([(`"h1"`, 0, 0, 10, 10), (`"h2"`, 10, 0, 20, 10)]))

    // This shares 10.5 with h2.
    write_file(
      "spur",
      layer_of_blocks([("1", 0, 0, 10, 10)]).replace("[10,0],", "[10,0],[13,0],[10,7],"),
    )
    expect run_command("a spur --out spurred --sliver 10") == one_conflict(3).printed()

    write_file("b", layer_of_blocks([("1", 0, 0, 11, 10), ("2", 10, 0, 20, 10)]))
    expect run_command("a b --out o --sliver 10")
      == Summary { buildings: 4, kept: 2, replaced: 2, duplicates: 2 }.printed()
  })
}

test "a sliver between a terrace's pieces still makes it a conflict" with scenarios {
  with_tool(() => {
    write_file("a", layer_of_blocks([(`"terrace"`, 0, 0, 20, 10)]))
    write_file("b", layer_of_blocks([("1", 0, 0, 11, 10), ("2", 10, 0, 20, 10)]))
    expect run_command("a b --out o --sliver 10") == one_conflict(3).printed()
  })
}

test "a group is settled without the neighbor that it clips" with scenarios {
  with_tool(() => {
    write_file("a", layer_of_blocks([(`"terrace"`, 0, 0, 25, 10), (`"mill"`, 30, 4, 40, 14)]))
    write_file("b", layer_of_blocks([
      ("1", 0, 0, 8, 10),
      ("2", 8, 0, 16, 10),
      ("3", 16, 0, 24, 10),
      ("4", 24, 0, 34, 10),
    ]))
    write_file(
      "sheet",
      "building,decision\nfirst/terrace,second\nsecond/1,\nsecond/2,\nsecond/3,\n"
        + "first/mill,\nsecond/4,\n",
    )
    ran = run_command("a b --out o --sliver 10 --decisions sheet")
    summary = Summary { buildings: 6, kept: 3, replaced: 1, queued: 2, conflicts: 1 }
    expect ran == summary.printed_with_sheet(settled: 1)

    expect_no_work_lost(ran, "a b --sliver 10")
  })
}

test "a decision is refused once --sliver has taken its building out of the queue" with scenarios {
  with_tool(() => {
    write_short_row()
    expect run_with_sheet("building,decision\nfirst/h3,keep\n").exit_code == 0
    expect run_command("a b --out later --sliver 10 --decisions sheet") == refusal(1, [
      "sheet: row 2 (first/h3): the building isn't queued, so it can't have a decision",
    ])
  })
}

test "a sliver that --keep second would merge queues only its own two groups" with scenarios {
  with_tool(() => {
    write_short_row()
    summary = Summary { buildings: 5, kept: 1, replaced: 1, queued: 3, duplicates: 1, conflicts: 1 }
    expect run_command("a b --out o --sliver 10 --keep second") == summary.printed()
  })
}

test "a sliver that holds back two groups is named once" with scenarios {
  with_tool(() => {
    write_four_houses()
    write_file(
      "sheet",
      "building,decision\nfirst/a,drop\nsecond/b,keep\nfirst/c,keep\nsecond/d,drop\n",
    )
    summary = Summary { buildings: 4, queued: 4, conflicts: 2 }
    expect run_command("a b --out o --sliver 10 --decisions sheet")
      == summary.printed_with_sheet(settled: 0, held_back: 2, pairs: [("first/c", "second/b")])
  })
}
