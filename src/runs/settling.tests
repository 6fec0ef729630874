// Sheets that are accepted, and what they settle.
import json
import server/scenarios { run_command, write_file }
import /src/geojson { layer_of_blocks }
import /src/main { with_tool }
import ./helpers {
  expect_no_work_lost, ids_in, rows_in, run_with_sheet, six_files, write_four_houses, write_town,
}
import ./summaries { Summary, one_conflict }

test "a sheet from a spreadsheet settles the whole queue" with scenarios {
  with_tool(() => {
    write_town()
    ran = run_with_sheet(
      "\u{feff}decision,note,building,x,y\r\nkeep,\"seen on foot, twice\",first/mill,0,20\r\n"
        + " DROP ,,second/5,5,24\r\n,,,,\r\nSecond,,first/terrace,30,0\r\n,,second/2,30,0\r\n"
        + ",,\"second/3\",,\r\n,,second/4,46,0\r\n,,first/school,0,0\r\n"
    )
    summary = Summary { buildings: 10, kept: 7, replaced: 3, new: 2, duplicates: 1 }
    expect ran == summary.printed_with_sheet(settled: 2)

    expect ids_in("o/replaced.geojson") == ["first/terrace", "second/1", "second/5"]
    expect_no_work_lost(ran)
  })
}

test "one group is held back, and another lacks a row" with scenarios {
  with_tool(() => {
    write_town()
    ran = run_with_sheet(
      "building,decision\nfirst/mill,keep\nsecond/5,keep\nfirst/terrace,first\nsecond/2,\nsecond/3,\n"
    )
    summary = Summary {
      buildings: 10,
      kept: 3,
      replaced: 1,
      queued: 6,
      new: 2,
      duplicates: 1,
      splits: 1,
      conflicts: 1,
    }

    expect ran
      == summary.printed_with_sheet(settled: 0, held_back: 1, pairs: [("first/mill", "second/5")])

    expect rows_in("o/decisions.csv") == [
      "1,conflict,first/mill,0,20,keep",
      "1,conflict,second/5,5,24,keep",
      "2,split,first/terrace,30,0,keep",
      "2,split,second/2,30,0,drop",
      "2,split,second/3,38,0,drop",
      "2,split,second/4,46,0,",
    ]
    expect_no_work_lost(ran)
  })
}

test "a group may keep both volunteers' buildings, or none" with scenarios {
  with_tool(() => {
    write_file("a", layer_of_blocks([
      (`"Plot 1, east"`, 0, 0, 10, 10),
      (`"truck"`, 40, 0, 44, 2),
      (`"barn"`, 60, 0, 70, 10),
    ]))
    write_file("b", layer_of_blocks([
      (`"a"`, 0, 0, 13, 10),
      (`"b"`, 10, 0, 20, 10),
      (`"truck"`, 43, 1, 47, 3),
      (`"barn"`, 66, 0, 76, 10),
    ]))
    ran = run_with_sheet(
      "building,decision\n\"first/Plot 1, east\",first\nsecond/a,\nsecond/b,keep\n"
        + "first/truck,drop\nsecond/truck,drop\nfirst/barn,\nsecond/barn,\n"
    )
    summary = Summary { buildings: 7, kept: 2, replaced: 3, queued: 2, conflicts: 1 }
    expect ran == summary.printed_with_sheet(settled: 2)

    expect ids_in("o/merged.geojson") == ["first/Plot 1, east", "second/b"]
    expect_no_work_lost(ran)
  })
}

test "first leaves another rank undecided, though the groups have joined since" with scenarios {
  with_tool(() => {
    write_four_houses()
    ran = run_with_sheet(
      "rank,kind,building,x,y,decision\n1,conflict,first/a,0,0,first\n1,conflict,second/b,5,0,\n"
        + "2,conflict,first/c,14,0,\n2,conflict,second/d,19,0,\n"
    )
    expect ran == one_conflict(4).printed_with_sheet(settled: 0)
    expect rows_in("o/decisions.csv") == [
      "1,conflict,first/a,0,0,keep",
      "1,conflict,first/c,14,0,",
      "1,conflict,second/b,5,0,drop",
      "1,conflict,second/d,19,0,",
    ]
    expect_no_work_lost(ran)
  })
}

test "a choice for each rank settles a joined group, under loose headings" with scenarios {
  with_tool(() => {
    write_four_houses()
    ran = run_with_sheet(
      " Rank ,Kind,BUILDING,X, y,Decision\n7,conflict,first/a,0,0,first\n 7 ,conflict,second/b,5,0,\n"
        + "8,,,,,\n9,conflict,first/c,14,0,\n9,conflict,second/d,19,0,first\n"
    )
    expect ran == Summary { buildings: 4, kept: 2, replaced: 2 }.printed_with_sheet(settled: 1)

    expect ids_in("o/merged.geojson") == ["first/a", "first/c"]
    expect_no_work_lost(ran)
  })
}

test "a chosen building may say keep, and drop on every row drops a group" with scenarios {
  with_tool(() => {
    write_four_houses()
    write_file(
      "sheet",
      "rank,kind,building,x,y,decision\n,conflict,first/a,0,0,second\n,conflict,second/b,5,0,keep\n"
        + "1,conflict,first/c,14,0,drop\n1,conflict,second/d,19,0,drop\n",
    )
    ran = run_command("a b --out o --sliver 10 --decisions sheet")
    expect ran == Summary { buildings: 4, kept: 1, replaced: 3 }.printed_with_sheet(settled: 2)

    expect ids_in("o/merged.geojson") == ["second/b"]
    expect_no_work_lost(ran, "a b --sliver 10")
  })
}

test "no work is lost, whatever a building's id" (id: Text) with scenarios {
  with_tool(() => {
    write_file("a", layer_of_blocks([(json.encode(id), -5, -1, 5, 9)]))
    write_file("b", layer_of_blocks([(json.encode(" \"{id},\r\n "), 0, 0, 10, 10)]))
    expect run_command("a b -o blank").exit_code == 0
    expect run_command("a b -o same --decisions blank/decisions.csv").exit_code == 0
    expect six_files("same") == six_files("blank")

    ran = run_with_sheet(six_files("blank")[5].trim_suffix("\n") + "first")
    expect ids_in("o/merged.geojson") == ["first/{id}"]
    expect_no_work_lost(ran)
  })
}
