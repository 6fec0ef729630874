// Runs the real main on a simulated machine. README.md's example is here, and the other whole runs
// are in runs/, by subject.
import server/scenarios { CommandResult, read_file, run_command }
import ./runs/helpers { ids_in }

pub const ana: [u8] = embed "../example/ana.geojson"
const ben: [u8] = embed "../example/ben.geojson"

pub fn with_tool(scene: fn()) {
  scenarios.run(
    main,
    autostart: false,
    files: [("ana", ana.utf8_lossy()), ("ben", ben.utf8_lossy())],
    scene,
  )
}

test "the example" with scenarios {
  with_tool(() => {
    expect run_command("ana ben --out o") == CommandResult {
      stdout: "10 buildings: 3 kept, 1 replaced, 6 queued\n"
        + "new buildings: 2\nduplicate pairs: 1\ndrawn as several: 1\nconflicts: 1\n",
    }

    expect ids_in("o/merged.geojson") == ["first/school", "first/chapel", "second/6"]
    expect ids_in("o/replaced.geojson") == ["second/1"]
    expect ids_in("o/queued.geojson")
      == ["first/mill", "second/5", "first/terrace", "second/2", "second/3", "second/4"]
    expect read_file("o/queue.csv") == """
      rank,kind,disputed_area,rounded,buildings
      1,conflict,1498/11,136.18,first/mill second/5
      2,split,8,8.00,first/terrace second/2 second/3 second/4

      """
  })
}
