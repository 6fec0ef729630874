// Runs the real main on a simulated machine. README.md's example is here, and the other whole runs
// are in runs/, by subject.
import server/scenarios { CommandResult, read_file, run_command, write_file }
import ./runs/helpers { contents_of, ids_in }
import ./runs/summaries { Summary }

pub const ana: [u8] = embed "../example/ana.geojson"
const ben: [u8] = embed "../example/ben.geojson"
const filled_sheet: [u8] = embed "../example/decisions.csv"

pub fn with_tool(scene: fn()) {
  scenarios.run(
    main,
    autostart: false,
    files: [("ana", ana.utf8_lossy()), ("ben", ben.utf8_lossy())],
    scene,
  )
}

test "the example" with scenarios {
  with_tool(() => {
    expect run_command("ana ben --out o") == CommandResult {
      stdout: "10 buildings: 3 kept, 1 replaced, 6 queued\n"
        + "new buildings: 2\nduplicate pairs: 1\ndrawn as several: 1\nconflicts: 1\n",
    }

    expect ids_in("o/merged.geojson") == ["first/school", "first/chapel", "second/6"]
    expect ids_in("o/replaced.geojson") == ["second/1"]
    expect ids_in("o/queued.geojson")
      == ["first/mill", "second/5", "first/terrace", "second/2", "second/3", "second/4"]
    expect read_file("o/queue.csv") == """
      rank,kind,disputed_area,rounded,buildings
      1,conflict,1498/11,136.18,first/mill second/5
      2,split,8,8.00,first/terrace second/2 second/3 second/4

      """
  })
}

test "the example's sheet is the first run's, filled in, and finishes the map" with scenarios {
  with_tool(() => {
    write_file("sheet", filled_sheet)
    expect run_command("ana ben --out day1").exit_code == 0
    expect contents_of("day1/decisions.csv").lines().map(row => "{row.cut_last(',').0}")
      == contents_of("sheet").lines().map(row => "{row.cut_last(',').0}")

    summary = Summary { buildings: 10, kept: 7, replaced: 3, new: 2, duplicates: 1 }
    expect run_command("ana ben --decisions sheet --out day2")
      == summary.printed_with_sheet(settled: 2)
    expect ids_in("day2/merged.geojson") == [
      "first/school", "first/mill", "first/chapel", "second/2", "second/3", "second/4", "second/6",
    ]
  })
}
