// These tests run the real main on a simulated machine.
import json
import server/scenarios {
  CommandResult, check_all_or_nothing, check_concurrent, main_host, read_file, run_command,
  write_file,
}
import ./geojson { collection, feature_with, ids_and_labels, layer_of_blocks }
import ./model { Mark, Outcome, Reviewed, Slight, Tenths }
import ./sketches { Sketch, Village }
import ./summaries { Summary, one_conflict }

const ana: [u8] = embed "../example/ana.geojson"
const ben: [u8] = embed "../example/ben.geojson"

fn with_tool(scene: fn()) {
  scenarios.run(
    main,
    autostart: false,
    files: [("ana", ana.utf8_lossy()), ("ben", ben.utf8_lossy())],
    scene,
  )
}

fn contents_of(path: Str) -> Text { read_file(path) else panic("no such file") }

fn ids_in(path: Str) -> List<Text> {
  layer = json.parse(contents_of(path))
  layer.at("features").items().map(feature => feature.at("id").text())
}

fn refusal(exit_code: u8, messages: [Str]) -> CommandResult {
  CommandResult { exit_code, stderr: messages.map(message => "footprints: {message}\n").join("") }
}

test "the example" with scenarios {
  with_tool(() => {
    expect run_command("ana ben --out o") == CommandResult {
      stdout: "10 buildings: 3 kept, 1 replaced, 6 queued\n"
        + "new buildings: 2\nduplicate pairs: 1\ndrawn as several: 1\nconflicts: 1\n",
    }

    expect ids_in("o/merged.geojson") == ["first/school", "first/chapel", "second/6"]
    expect ids_in("o/replaced.geojson") == ["second/1"]
    expect ids_in("o/queued.geojson")
      == ["first/mill", "second/5", "first/terrace", "second/2", "second/3", "second/4"]
    expect read_file("o/queue.csv") == """
      rank,kind,disputed_area,rounded,buildings
      1,conflict,1498/11,136.18,first/mill second/5
      2,split,8,8.00,first/terrace second/2 second/3 second/4

      """
  })
}

test "the options choose the threshold and whose outline is kept" with scenarios {
  with_tool(() => {
    expect run_command("ana ben -o at --threshold 7439/8601 --keep second").exit_code == 0
    expect ids_in("at/replaced.geojson") == ["first/school"]
    expect run_command("ana ben -o above --threshold 0.864899430298802465").exit_code == 0
    expect ids_in("above/replaced.geojson") == []
    expect run_command("ana ben -o o -t 60") == refusal(2, [
      "--threshold must be above 0 and at most 1, as in 3/5, 0.6 or 60% (see --help)",
    ])
  })
}

test "a merged layer can be compared again" with scenarios {
  with_tool(() => {
    expect run_command("ana ben -o o").exit_code == 0
    expect run_command("o/merged.geojson ben -o again").exit_code == 0
    expect ids_in("again/replaced.geojson") == ["second/1", "second/6"]
  })
}

test "the problems of both files are listed, and nothing is written" with scenarios {
  with_tool(() => {
    write_file("tangled", ana.utf8_lossy().replace("[20,0],[20,10]", "[20,10],[20,0]"))
    write_file("cut", "[")
    expect run_command("tangled cut -o o") == refusal(1, [
      "tangled: building school: the outline crosses itself",
      "cut: must be JSON, but ends too soon",
    ])
    expect run_command("ana nobody -o o") == refusal(2, [`"nobody": no such file or folder`])
    expect read_file("o/merged.geojson") is none
  })
}

test "a repeated property is listed with its building, beside the other faults" with scenarios {
  with_tool(() => {
    blocks =
      layer_of_blocks([(`"a"`, 0, 0, 10, 10), (`"depot"`, 50, 0, 60, 10), (`"flat"`, 70, 0, 80, 0)])
    write_file("a", blocks.replace(`"depot",`, `"depot","properties":{"name":"A","name":"A"},`))
    expect run_command("a ben -o o") == refusal(1, [
      `a: building depot: has a duplicate key in an object: "name"`,
      "a: building flat: the outline encloses no ground",
    ])
    expect read_file("o/merged.geojson") is none
  })
}

test "files on different grids are refused, and one file's grid is passed on" with scenarios {
  with_tool(() => {
    write_file("north", collection([], crs: `{"name":"north"}`))
    write_file("south", collection([], crs: `{"name":"south"}`))
    expect run_command("north south -o o")
      == refusal(1, ["the files have different crs members, so they aren't on one grid"])
    expect run_command("north north -o same").exit_code == 0
    expect run_command("ana south -o o").exit_code == 0
    expect json.parse(contents_of("o/merged.geojson")).at("crs").at("name").text() == "south"
    expect run_command("north ana -o n").exit_code == 0
    for name in ["merged", "replaced", "queued"] {
      expect json.parse(contents_of("n/{name}.geojson")).at("crs").json() == `{"name":"north"}`
    }
  })
}

fn named_crs(name: Str) -> Text { `{"type":"name","properties":{"name":"` + name + `"}}` }

test "one grid may be named in the short way and the long way" with scenarios {
  with_tool(() => {
    write_file("short", collection([], crs: named_crs("EPSG:32737")))
    write_file("long", collection([], crs: named_crs("urn:ogc:def:crs:EPSG::32737")))
    expect run_command("short long -o o").exit_code == 0
  })
}

test "files are refused if their geometries name different grids" with scenarios {
  with_tool(() => {
    polygon = `"type":"Polygon",`
    for (name, grid) in [("west", "EPSG:32736"), ("east", "EPSG:32737")] {
      write_file(name, ana.utf8_lossy().replace(polygon, "{polygon}\"crs\":{named_crs(grid)},"))
    }

    expect run_command("west east -o o")
      == refusal(1, ["the files have different crs members, so they aren't on one grid"])
  })
}

// Ways to name a grid. Those with the same `grid` name the same one.
table Crs         | grid: Int | written: Str {
  short           | 1         | "EPSG:32737"
  long            | 1         | "urn:ogc:def:crs:EPSG::32737"
  versioned       | 1         | "urn:ogc:def:crs:EPSG:6.6:32737"
  next_zone       | 2         | "EPSG:32738"
  next_zone_long  | 2         | "urn:ogc:def:crs:EPSG::32738"
  other_authority | 3         | "urn:ogc:def:crs:ESRI::32737"
  home_made       | 4         | "32737"
}

test "two files are refused just when they name different grids" with scenarios {
  (one, other) = (each(Crs.all), each(Crs.all))
  with_tool(() => {
    write_file("one", collection([], crs: named_crs(one.written)))
    write_file("two", collection([], crs: named_crs(other.written)))
    expect run_command("one two -o o").exit_code == if one.grid == other.grid { 0 } else { 1 }
  })
}

// A file of two buildings has five objects that may have a crs. `named` is for each in turn.
fn layer_naming(named: [Crs?]) -> Text {
  features = named[1..].chunks(2).map(own => {
    geometry =
      `{"type":"Polygon",` + crs_member(own[1]) + `"coordinates":[[[0,0],[3,0],[0,3],[0,0]]]}`
    feature_with(crs_member(own[0]), geometry)
  })

  collection(features, crs: named[0].map(grid => named_crs(grid.written)))
}

fn crs_member(named: Crs?) -> Text {
  if named is some(grid) { "\"crs\":{named_crs(grid.written)}," } else { "" }
}

test "wherever two grids are named, the run is refused, and one grid is passed on" with scenarios {
  var named = List<Crs?>.filled(10, none)
  later = each(1..10)
  other = each(Crs.long, Crs.next_zone)
  named[each(0..later)] = Crs.short
  named[later] = other
  with_tool(() => {
    write_file("one", layer_naming(named[..5]))
    write_file("two", layer_naming(named[5..]))
    is_one_grid = other.grid == Crs.short.grid
    expect run_command("one two -o o").exit_code == if is_one_grid { 0 } else { 1 }
    if is_one_grid {
      expect json.parse(contents_of("o/merged.geojson")).at("crs").json()
        == named_crs(Crs.short.written)
    }
  })
}

test "nothing is overwritten" with scenarios {
  with_tool(() => {
    expect run_command("ana ben -o o").exit_code == 0
    write_file("o/queue.csv", "half reviewed")
    expect run_command("ana ben -o o") == refusal(3, ["can't save o: it already exists"])
    expect run_command("ana ben -o ana") == refusal(3, ["can't save ana: it already exists"])
    expect read_file("o/queue.csv") == "half reviewed"
    expect read_file("ana") == ana.utf8_lossy()
  })
}

test "the folder may be an empty one, but its parent has to exist" with scenarios {
  with_tool(() => {
    main_host().edit_disk(disk => { disk.folders["empty"] = true })
    expect run_command("ana ben -o empty").exit_code == 0
    expect ids_in("empty/replaced.geojson") == ["second/1"]
    expect run_command("ana ben -o no/o") == refusal(3, ["can't save no/o: no such file or folder"])
    expect run_command("ana ben -o .")
      == refusal(3, ["can't save .: the path or the operation is invalid"])
  })
}

test "whatever fails, the folder is whole or missing" with scenarios {
  with_tool(() => check_all_or_nothing("ana ben -o o"))
}

test "two runs at once don't mix their files" with scenarios {
  with_tool(() => check_concurrent("ana ben -o o", "ben ana -o o", busy: ["busy"]))
}

fn write_town() {
  write_file("a", layer_of_blocks([
    (`"school"`, 0, 0, 20, 10),
    (`"terrace"`, 30, 0, 54, 10),
    (`"mill"`, 0, 20, 10, 30),
    (`"chapel"`, 30, 20, 40, 30),
  ]))
  write_file("b", layer_of_blocks([
    ("1", 1, 0, 21, 10),
    ("2", 30, 0, 38, 10),
    ("3", 38, 0, 46, 10),
    ("4", 46, 0, 54, 10),
    ("5", 5, 24, 15, 34),
    ("6", 40, 20, 44, 26),
  ]))
}

fn run_with_sheet(contents: Str) -> CommandResult {
  write_file("sheet", contents)
  run_command("a b --out o --decisions sheet")
}

fn six_files(folder: Str) -> List<Text> {
  layers = ["merged.geojson", "replaced.geojson", "queued.geojson"]
  (layers[..] + ["queue.csv", "overlaps.csv", "decisions.csv"]).map(name => {
    contents_of("{folder}/{name}")
  })
}

// Runs again with the sheet that was written to o.
fn expect_no_work_lost(earlier: CommandResult, arguments: Str = "a b") {
  expect run_command("{arguments} --out again --decisions o/decisions.csv") == earlier
  expect six_files("again") == six_files("o")
}

test "a sheet from a spreadsheet settles the whole queue" with scenarios {
  with_tool(() => {
    write_town()
    ran = run_with_sheet(
      "\u{feff}decision,note,building,x,y\r\nkeep,\"seen on foot, twice\",first/mill,0,20\r\n"
        + " DROP ,,second/5,5,24\r\n,,,,\r\nSecond,,first/terrace,30,0\r\n,,second/2,30,0\r\n"
        + ",,\"second/3\",,\r\n,,second/4,46,0\r\n,,first/school,0,0\r\n"
    )
    summary = Summary { buildings: 10, kept: 7, replaced: 3, new: 2, duplicates: 1 }
    expect ran == summary.printed_with_sheet(settled: 2)

    expect ids_in("o/replaced.geojson") == ["first/terrace", "second/1", "second/5"]
    expect_no_work_lost(ran)
  })
}

test "one group is held back, and another lacks a row" with scenarios {
  with_tool(() => {
    write_town()
    ran = run_with_sheet(
      "building,decision\nfirst/mill,keep\nsecond/5,keep\nfirst/terrace,first\nsecond/2,\nsecond/3,\n"
    )
    summary = Summary {
      buildings: 10,
      kept: 3,
      replaced: 1,
      queued: 6,
      new: 2,
      duplicates: 1,
      splits: 1,
      conflicts: 1,
    }

    expect ran
      == summary.printed_with_sheet(settled: 0, held_back: 1, pairs: [("first/mill", "second/5")])

    expect rows_in("o/decisions.csv") == [
      "1,conflict,first/mill,0,20,keep",
      "1,conflict,second/5,5,24,keep",
      "2,split,first/terrace,30,0,keep",
      "2,split,second/2,30,0,drop",
      "2,split,second/3,38,0,drop",
      "2,split,second/4,46,0,",
    ]
    expect_no_work_lost(ran)
  })
}

test "a group may keep both volunteers' buildings, or none" with scenarios {
  with_tool(() => {
    write_file("a", layer_of_blocks([
      (`"Plot 1, east"`, 0, 0, 10, 10),
      (`"truck"`, 40, 0, 44, 2),
      (`"barn"`, 60, 0, 70, 10),
    ]))
    write_file("b", layer_of_blocks([
      (`"a"`, 0, 0, 13, 10),
      (`"b"`, 10, 0, 20, 10),
      (`"truck"`, 43, 1, 47, 3),
      (`"barn"`, 66, 0, 76, 10),
    ]))
    ran = run_with_sheet(
      "building,decision\n\"first/Plot 1, east\",first\nsecond/a,\nsecond/b,keep\n"
        + "first/truck,drop\nsecond/truck,drop\nfirst/barn,\nsecond/barn,\n"
    )
    summary = Summary { buildings: 7, kept: 2, replaced: 3, queued: 2, conflicts: 1 }
    expect ran == summary.printed_with_sheet(settled: 2)

    expect ids_in("o/merged.geojson") == ["first/Plot 1, east", "second/b"]
    expect_no_work_lost(ran)
  })
}

test "a faulty sheet is refused, and nothing is written" with scenarios {
  with_tool(() => {
    write_town()
    expect run_with_sheet("building,decision\nfirst/mill,keep\nsecond/5,drop\nfirst/school,drop\n")
      == refusal(1, [
        "sheet: row 4 (first/school): the building isn't queued, so it can't have a decision",
      ])
    expect run_with_sheet(
      "building,decision\nfirst/terrace,first\nsecond/2,\nsecond/3,second\nsecond/4,\n"
    )
      == refusal(1, [
        "sheet: row 2 (first/terrace): the building's group has both first and second",
        "sheet: row 4 (second/3): the building's group has both first and second",
      ])
    expect run_with_sheet("building\n")
      == refusal(1, ["sheet: row 1: the heading decision is missing"])
    expect read_file("o/merged.geojson") is none
  })
}

test "a sheet is refused once a deleted feature has renumbered its building" with scenarios {
  with_tool(() => {
    write_file("a", layer_of_blocks([("null", 30, 0, 40, 10)]))
    write_file("b", layer_of_blocks([("1", 5, 5, 15, 15), ("2", 35, 5, 45, 15)]))
    expect run_with_sheet("rank,kind,building,x,y,decision\n1,conflict,first/#1,0,0,drop\n")
      == refusal(1, [
        "sheet: row 2 (first/#1): x and y don't fit the building, which starts at 30,0",
      ])
  })
}

test "a stale sheet is refused though its headings are X and Y" with scenarios {
  with_tool(() => {
    write_file("a", layer_of_blocks([("null", 100, 0, 110, 10)]))
    write_file("b", layer_of_blocks([(`"b"`, 105, 0, 115, 10)]))
    expect run_with_sheet("building,X,Y,decision\nfirst/#1,0,0,drop\nsecond/b,105,0,keep\n")
      == refusal(1, [
        "sheet: row 2 (first/#1): x and y don't fit the building, which starts at 100,0",
      ])
  })
}

test "a sheet that can't be read exits 2, even if a layer is faulty" with scenarios {
  with_tool(() => {
    write_file("cut", "[")
    expect run_command("ana {each("ben", "cut")} -o o --decisions lost")
      == refusal(2, [`"lost": no such file or folder`])
  })
}

// The second volunteer traced the row a little to one side, and missed its last house.
fn write_short_row() {
  write_file("a", layer_of_blocks([
    (`"h1"`, 0, 0, 10, 10),
    (`"h2"`, 10, 0, 20, 10),
    (`"h3"`, 20, 0, 30, 10),
  ]))
  write_file("b", layer_of_blocks([("1", 1, 0, 11, 10), ("2", 11, 0, 21, 10)]))
}

test "slivers don't queue a row, and stay in overlaps.csv" with scenarios {
  with_tool(() => {
    write_short_row()
    expect run_command("a b --out o --sliver {each("10", "1000000000000000000")}")
      == Summary { buildings: 5, kept: 3, replaced: 2, new: 1, duplicates: 2 }.printed()

    expect run_command("a b --out plain") == one_conflict(5).printed()
    expect rows_in("o/overlaps.csv") == rows_in("plain/overlaps.csv")
    expect run_command("a b --out less --sliver {each(0, 9)}") == one_conflict(5).printed()
    expect six_files("less") == six_files("plain")
  })
}

test "a sliver's area isn't rounded, and one volunteer may have drawn both sides" with scenarios {
  with_tool(() => {
    write_file("a", layer_of_blocks([(`"h1"`, 0, 0, 10, 10), (`"h2"`, 10, 0, 20, 10)]))

    // This shares 10.5 with h2.
    write_file(
      "spur",
      layer_of_blocks([("1", 0, 0, 10, 10)]).replace("[10,0],", "[10,0],[13,0],[10,7],"),
    )
    expect run_command("a spur --out spurred --sliver 10") == one_conflict(3).printed()

    write_file("b", layer_of_blocks([("1", 0, 0, 11, 10), ("2", 10, 0, 20, 10)]))
    expect run_command("a b --out o --sliver 10")
      == Summary { buildings: 4, kept: 2, replaced: 2, duplicates: 2 }.printed()
  })
}

test "a sliver between a terrace's pieces still makes it a conflict" with scenarios {
  with_tool(() => {
    write_file("a", layer_of_blocks([(`"terrace"`, 0, 0, 20, 10)]))
    write_file("b", layer_of_blocks([("1", 0, 0, 11, 10), ("2", 10, 0, 20, 10)]))
    expect run_command("a b --out o --sliver 10") == one_conflict(3).printed()
  })
}

test "a group is settled without the neighbor that it clips" with scenarios {
  with_tool(() => {
    write_file("a", layer_of_blocks([(`"terrace"`, 0, 0, 25, 10), (`"mill"`, 30, 4, 40, 14)]))
    write_file("b", layer_of_blocks([
      ("1", 0, 0, 8, 10),
      ("2", 8, 0, 16, 10),
      ("3", 16, 0, 24, 10),
      ("4", 24, 0, 34, 10),
    ]))
    write_file(
      "sheet",
      "building,decision\nfirst/terrace,second\nsecond/1,\nsecond/2,\nsecond/3,\n"
        + "first/mill,\nsecond/4,\n",
    )
    ran = run_command("a b --out o --sliver 10 --decisions sheet")
    summary = Summary { buildings: 6, kept: 3, replaced: 1, queued: 2, conflicts: 1 }
    expect ran == summary.printed_with_sheet(settled: 1)

    expect_no_work_lost(ran, "a b --sliver 10")
  })
}

test "a decision is refused once --sliver has taken its building out of the queue" with scenarios {
  with_tool(() => {
    write_short_row()
    expect run_with_sheet("building,decision\nfirst/h3,keep\n").exit_code == 0
    expect run_command("a b --out later --sliver 10 --decisions sheet") == refusal(1, [
      "sheet: row 2 (first/h3): the building isn't queued, so it can't have a decision",
    ])
  })
}

// One group, or at --sliver 10 two: a with b, and c with d.
fn write_four_houses() {
  write_file("a", layer_of_blocks([(`"a"`, 0, 0, 10, 10), (`"c"`, 14, 0, 24, 10)]))
  write_file("b", layer_of_blocks([(`"b"`, 5, 0, 15, 10), (`"d"`, 19, 0, 29, 10)]))
}

test "first leaves another rank undecided, though the groups have joined since" with scenarios {
  with_tool(() => {
    write_four_houses()
    ran = run_with_sheet(
      "rank,kind,building,x,y,decision\n1,conflict,first/a,0,0,first\n1,conflict,second/b,5,0,\n"
        + "2,conflict,first/c,14,0,\n2,conflict,second/d,19,0,\n"
    )
    expect ran == one_conflict(4).printed_with_sheet(settled: 0)
    expect rows_in("o/decisions.csv") == [
      "1,conflict,first/a,0,0,keep",
      "1,conflict,first/c,14,0,",
      "1,conflict,second/b,5,0,drop",
      "1,conflict,second/d,19,0,",
    ]
    expect_no_work_lost(ran)
  })
}

test "a choice for each rank settles a joined group, under loose headings" with scenarios {
  with_tool(() => {
    write_four_houses()
    ran = run_with_sheet(
      " Rank ,Kind,BUILDING,X, y,Decision\n7,conflict,first/a,0,0,first\n 7 ,conflict,second/b,5,0,\n"
        + "8,,,,,\n9,conflict,first/c,14,0,\n9,conflict,second/d,19,0,first\n"
    )
    expect ran == Summary { buildings: 4, kept: 2, replaced: 2 }.printed_with_sheet(settled: 1)

    expect ids_in("o/merged.geojson") == ["first/a", "first/c"]
    expect_no_work_lost(ran)
  })
}

fn keeps_nothing(row: Str) -> Text {
  "sheet: {row}: the decision would keep none of the second volunteer's buildings, "
    + "since those with this group and rank say drop, or there are none"
}

test "a change of mind on a settled group's row doesn't drop both houses" with scenarios {
  with_tool(() => {
    write_file("a", layer_of_blocks([(`"a"`, 0, 0, 10, 10)]))
    write_file("b", layer_of_blocks([(`"b"`, 5, 0, 15, 10)]))
    expect run_with_sheet(
      "rank,kind,building,x,y,decision\n,conflict,first/a,0,0,second\n,conflict,second/b,5,0,drop\n"
    ) == refusal(1, [keeps_nothing("row 2 (first/a)")])
    expect read_file("o/merged.geojson") is none
  })
}

test "a volunteer who drew nothing in a group can't be chosen for it" with scenarios {
  with_tool(() => {
    write_file("a", layer_of_blocks([(`"a"`, 0, 0, 10, 10), (`"c"`, 9, 0, 19, 10)]))
    write_file("b", layer_of_blocks([(`"far"`, 100, 0, 110, 10)]))
    expect run_with_sheet(
      "rank,kind,building,x,y,decision\n1,conflict,first/a,0,0,second\n1,conflict,first/c,9,0,second\n"
    ) == refusal(1, [keeps_nothing("row 2 (first/a)"), keeps_nothing("row 3 (first/c)")])
  })
}

test "a chosen building may say keep, and drop on every row drops a group" with scenarios {
  with_tool(() => {
    write_four_houses()
    write_file(
      "sheet",
      "rank,kind,building,x,y,decision\n,conflict,first/a,0,0,second\n,conflict,second/b,5,0,keep\n"
        + "1,conflict,first/c,14,0,drop\n1,conflict,second/d,19,0,drop\n",
    )
    ran = run_command("a b --out o --sliver 10 --decisions sheet")
    expect ran == Summary { buildings: 4, kept: 1, replaced: 3 }.printed_with_sheet(settled: 2)

    expect ids_in("o/merged.geojson") == ["second/b"]
    expect_no_work_lost(ran, "a b --sliver 10")
  })
}

test "a second sheet is refused, and doesn't replace the first" with scenarios {
  with_tool(() => {
    write_four_houses()
    write_file("one", "building,decision\nfirst/a,keep\nsecond/b,drop\n")
    write_file("two", "building,decision\nfirst/c,keep\nsecond/d,drop\n")
    expect run_command("a b --out o --sliver 10 --decisions one --decisions two")
      == refusal(2, ["--decisions was given twice (see --help)"])
    expect read_file("o/merged.geojson") is none
  })
}

test "no option may be given twice, in any spelling, even with the same value" with scenarios {
  (name, other_name, value) = each(
    ("--out", "-o", "o"),
    ("--threshold", "-t", "3/5"),
    ("--keep", "--keep", "first"),
    ("--sliver", "--sliver", "0"),
    ("--decisions", "--decisions", "sheet"),
  )
  spellings = ["{name} {value}", "{name}={value}", "{other_name} {value}"]
  twice = "{each(spellings)} ben {each(spellings)}"
  with_tool(() => {
    write_file("sheet", "building,decision\n")
    expect run_command(if name == "--out" { "ana {twice}" } else { "ana {twice} -o o" })
      == refusal(2, ["{name} was given twice (see --help)"])
    expect read_file("o/merged.geojson") is none
  })
}

test "--sliver has to be a whole number from 0 to 10^18" with scenarios {
  area = each(
    "0.5",
    "-1",
    "1000000000000000001",
    "99999999999999999999",
    "10.0",
    "1e4",
    "1/2",
    "ten",
    "",
  )
  with_tool(() => {
    ran = run_command("ana ben --out o --sliver={area}")
    expect ran.exit_code == 2 and ran.stdout == "" and ran.stderr.contains("--sliver")
    expect read_file("o/merged.geojson") is none
  })
}

test "--help gives an example of --sliver" with scenarios {
  with_tool(() => {
    help = run_command("--help").stdout.words().list().join(" ")
    expect help.contains("on a centimeter grid, --sliver 10000 is one square meter")
  })
}

// A sketch's id, and its one property, are its position among both volunteers' sketches.
fn layer_of(drawn: [Sketch], source: Source) -> Text {
  var features = List<Text>()
  for at, sketch in drawn {
    if sketch.source != source { continue }
    features.push(feature_with("\"id\":{at},\"properties\":\{\"n\":{at}},", sketch.geometry_json()))
  }

  collection(features)
}

fn name_of(drawn: [Sketch], at: Int) -> Text { "{drawn[at].source.name}/{at}" }

fn features_in(path: Str) -> List<Text> { ids_and_labels(contents_of(path), with_geometry: true) }

fn expected_feature(drawn: [Sketch], at: Int, labels: Str) -> Text {
  "{name_of(drawn, at)} \{n:{at},source:{drawn[at].source.name}{labels}} {drawn[at].geometry_json()}"
}

fn rows_in(path: Str) -> List<Text> { contents_of(path).lines()[1..].map(row => "{row}") }

fn expect_files(drawn: [Sketch], reviewed: Reviewed) {
  expected = reviewed.outcome
  expect features_in("o/merged.geojson") == expected.kept.map(at => {
    is_by_review = reviewed.settled.any(entry => entry.members.has(at))
    expected_feature(drawn, at, if is_by_review { ",decision:keep" } else { "" })
  })

  duplicates = expected.replaced_by.map(((at, keeper)) => (at, name_of(drawn, keeper)))
  dropped = reviewed.dropped.map(((at, keeper)) => {
    (at, (keeper.map(each => name_of(drawn, each)) else "null") + ",decision:drop")
  })

  expect features_in("o/replaced.geojson")
    == (duplicates + dropped).sorted()
      .map(((at, labels)) => { expected_feature(drawn, at, ",replaced_by:{labels}") })

  var queued = List<Text>(), rows = List<Text>()
  for place, entry in expected.queue {
    for at in entry.members {
      queued.push(expected_feature(drawn, at, ",rank:{place + 1},kind:{entry.kind}"))
    }

    names = entry.members.map(at => name_of(drawn, at)).join(" ")
    rows.push("{place + 1},{entry.kind},{entry.disputed},{entry.disputed.approximate()},{names}")
  }

  expect features_in("o/queued.geojson") == queued
  expect rows_in("o/queue.csv") == rows
  expect rows_in("o/overlaps.csv") == expected.pairs.map(pair => {
    "{name_of(drawn, pair.one)},{name_of(drawn, pair.other)},{pair.shared},{pair.score},{pair.is_match}"
  })

  expect rows_in("o/decisions.csv") == expected_sheet(drawn, reviewed)
}

fn expected_sheet(drawn: [Sketch], reviewed: Reviewed) -> List<Text> {
  var ranked: List<(Text, model.Entry)> = reviewed.settled.map(entry => ("", entry))
  for place, entry in reviewed.outcome.queue { ranked.insert(place, ("{place + 1}", entry)) }
  ranked.flat_map(((rank, entry)) => entry.members.map(at => {
    corner = drawn[at].polygons()[0].shell[0]
    "{rank},{entry.kind},{name_of(drawn, at)},{corner.x},{corner.y},{reviewed.words[at]}"
  }))
}

fn expected_summary(count: Int, reviewed: Reviewed) -> Summary {
  expected = reviewed.outcome
  Summary {
    buildings: count,
    kept: expected.kept.size,
    replaced: expected.replaced_by.size + reviewed.dropped.size,
    queued: expected.queue.sum(entry => entry.members.size),
    new: expected.new.size,
    duplicates: expected.replaced_by.size,
    splits: expected.queue.count(entry => entry.kind == "split"),
    conflicts: expected.queue.count(entry => entry.kind == "conflict"),
  }
}

test "a run writes and prints all that the model expects" (
  village: Village,
  tenths: Tenths,
  keep: Source,
  area: Slight,
) with scenarios {
  sliver = each(0, area)
  drawn = village.sketches()
  street = sketches.street_of(drawn)
  no_rows = List.filled(drawn.size, model.Row { mark: :no_row })
  expected = street.expected_review(street.expected_outcome(tenths, keep, sliver), no_rows)
  with_tool(() => {
    write_file("one", layer_of(drawn, :first))
    write_file("two", layer_of(drawn, :second))
    expect run_command("one two -o o -t {tenths}/10 --keep {keep.name} --sliver {sliver}")
      == expected_summary(drawn.size, expected).printed()
    expect_files(drawn, expected)
  })
}

// A village has at most nine buildings. Any nine marks would seldom be a sheet without faults, so a
// careful reviewer leaves unqueued buildings blank, and chooses just one volunteer in each group.
data Reviewer {
  marks: [Mark; 9],
  ranks: [RankCell; 9] = [RankCell.empty; 9],
  is_careful: Bool,
  is_bottom_up: Bool,
}

// Ways to fill in a rank. Those with the same `rank` are the same one.
table RankCell | rank: Int | written: Str {
  empty        | 0         | ""
  spaces       | 0         | "  "
  one          | 1         | "1"
  padded       | 1         | " 1 "
  decimal      | 2         | "1.0"
}

fn Reviewer.marks_for(self, count: Size, compared: Outcome) -> List<Mark> {
  List.filled_by(count, at => {
    if not @is_careful { return @marks[at] }
    entry = compared.queue.first_where(each => each.members.has(at)) else return :blank
    if @marks[at] is not :first | :second { return @marks[at] }
    entry.members.map(each => @marks[each]).first_where(mark => mark is :first | :second)
      else panic("this is one")
  })
}

fn expect_review_as_in_model(
  drawn: [Sketch],
  reviewer: Reviewer,
  tenths: Tenths,
  keep: Source,
  sliver: Slight,
) {
  street = sketches.street_of(drawn)
  compared = street.expected_outcome(tenths, keep, sliver)
  marks = reviewer.marks_for(drawn.size, compared)
  rows = street.everyone().map(at => model.Row { mark: marks[at], rank: reviewer.ranks[at].rank })
  var listed = street.everyone().filter(at => marks[at] is not :no_row)
  if reviewer.is_bottom_up { listed.reverse() }

  lines = listed.map(at => {
    "{reviewer.ranks[at].written},{name_of(drawn, at)},{marks[at].name.replace("blank", "")}\n"
  })

  write_file("sheet", "rank,building,decision\n" + lines.join(""))
  write_file("one", layer_of(drawn, :first))
  write_file("two", layer_of(drawn, :second))
  arguments = "one two -t {tenths}/10 --keep {keep.name} --sliver {sliver}"
  ran = run_command("{arguments} -o o --decisions sheet")

  faulty = street.faulty_rows(compared, rows)
  if not faulty.is_empty() {
    expect ran.exit_code == 1 and ran.stdout == "" and read_file("o/merged.geojson") is none
    expect ran.stderr.lines().map(line => "{line.cut(')').0}") == listed.filter_map(at => {
      if not faulty.has(at) { return none }
      "footprints: sheet: row {(try listed.find(at)) + 2} ({name_of(drawn, at)}"
    })

    return
  }

  expected = street.expected_review(compared, rows)
  pairs =
    expected.held_back_pairs.map(((one, other)) => (name_of(drawn, one), name_of(drawn, other)))
  summary = expected_summary(drawn.size, expected)
  expect ran == summary.printed_with_sheet(expected.settled.size, expected.held_back, pairs)
  expect_files(drawn, expected)
  expect_no_work_lost(ran, arguments)
}

test "a run with any sheet does all that the model expects, and loses no work" (
  village: Village,
  reviewer: Reviewer,
  tenths: Tenths,
  keep: Source,
  area: Slight,
) with scenarios {
  sliver = each(0, area)
  ranked = Reviewer { ..reviewer, ranks: each([RankCell.empty; 9], reviewer.ranks) }
  with_tool(() => expect_review_as_in_model(village.sketches(), ranked, tenths, keep, sliver))
}

// Each house overlaps the next by one lot, so the middle one has a tie between its neighbors.
test "every way to mark three houses in a row does what the model expects" with scenarios {
  row = [(Source.first, 0), (:first, 2), (:second, 1)].map(((source, column)) => {
    sketches.plain(source, column, lots: 2)
  })

  var marks = [Mark.no_row; 9]
  for at in 0..row.size { marks[at] = each(Mark.all) }

  // One of the houses has a rank to itself, or none does.
  var ranks = [RankCell.empty; 9]
  ranks[each(0..=row.size)] = :one
  reviewer = Reviewer { marks, ranks, is_careful: false, is_bottom_up: false }
  with_tool(() => expect_review_as_in_model(row, reviewer, 6, :first, 0))
}

// The third house clips the second, which is new unless the fourth is there to queue it.
test "every way to decide both sides of a sliver does what the model expects" with scenarios {
  houses = [
    sketches.plain(:first, 0, lots: 2),
    sketches.plain(:first, 2, lots: 2),
    sketches.plain(:second, 1, lots: 1).widened(),
    sketches.plain(:second, 3, lots: 1),
  ]
  row = houses[..each(3, 4)]
  var marks = [Mark.no_row; 9]
  for at in 0..row.size { marks[at] = each(Mark.blank, Mark.keep, Mark.drop) }
  reviewer = Reviewer { marks, is_careful: false, is_bottom_up: false }
  with_tool(() => expect_review_as_in_model(row, reviewer, 6, :first, 8))
}

test "no work is lost, whatever a building's id" (id: Text) with scenarios {
  with_tool(() => {
    write_file("a", layer_of_blocks([(json.encode(id), -5, -1, 5, 9)]))
    write_file("b", layer_of_blocks([(json.encode(" \"{id},\r\n "), 0, 0, 10, 10)]))
    expect run_command("a b -o blank").exit_code == 0
    expect run_command("a b -o same --decisions blank/decisions.csv").exit_code == 0
    expect six_files("same") == six_files("blank")

    ran = run_with_sheet(six_files("blank")[5].trim_suffix("\n") + "first")
    expect ids_in("o/merged.geojson") == ["first/{id}"]
    expect_no_work_lost(ran)
  })
}
