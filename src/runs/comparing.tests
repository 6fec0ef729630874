// How buildings are sorted, with no sheet and no slivers.
import server/scenarios { run_command, write_file }
import /src/geojson { collection, feature, layer_of_blocks }
import /src/main { with_tool }
import ./helpers { ids_in }
import ./summaries { Summary }

test "a score of just 3/5 matches, one of 59% doesn't, and a shared wall is new" with scenarios {
  with_tool(() => {
    write_file("a", layer_of_blocks([
      (`"a"`, 0, 0, 5, 10),
      (`"c"`, 20, 0, 120, 10),
      (`"e"`, 200, 0, 210, 10),
    ]))
    write_file("b", layer_of_blocks([
      (`"b"`, 0, 0, 3, 10),
      (`"d"`, 20, 0, 79, 10),
      (`"f"`, 210, 0, 220, 10),
    ]))
    summary = Summary {
      buildings: 6,
      kept: 3,
      replaced: 1,
      queued: 2,
      new: 2,
      duplicates: 1,
      conflicts: 1,
    }

    expect run_command("a b --out o") == summary.printed()
  })
}

test "two halves that each meet the threshold are a split, and neither matches" with scenarios {
  with_tool(() => {
    write_file("a", layer_of_blocks([(`"terrace"`, 0, 0, 10, 10)]))
    write_file("b", layer_of_blocks([("1", 0, 0, 5, 10), ("2", 5, 0, 10, 10)]))
    expect run_command("a b --out o --threshold 50%")
      == Summary { buildings: 3, queued: 3, splits: 1 }.printed()
  })
}

test "a building that fills a courtyard is new" with scenarios {
  yard = "[[10,10],[20,10],[20,20],[10,20],[10,10]]"
  cloister = "[[[0,0],[30,0],[30,30],[0,30],[0,0]],{yard}]"
  clockwise = "[[[0,0],[0,30],[30,30],[30,0],[0,0]],[[10,10],[10,20],[20,20],[20,10],[10,10]]]"
  infill = "[[{yard}],[[[40,0],[45,0],[45,5],[40,5],[40,0]]]]"
  with_tool(() => {
    write_file("a", collection([feature(`"id":"cloister",`, cloister)]))
    write_file("b", collection([
      feature(`"id":1,`, clockwise),
      feature(`"id":2,`, infill, "MultiPolygon"),
    ]))
    summary = Summary { buildings: 3, kept: 2, replaced: 1, new: 1, duplicates: 1 }
    expect run_command("a b --out o") == summary.printed()
    expect ids_in("o/merged.geojson") == ["first/cloister", "second/2"]
  })
}
