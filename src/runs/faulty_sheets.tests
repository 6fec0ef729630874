// Sheets that are refused.
import server/scenarios { read_file, run_command, write_file }
import /src/geojson { layer_of_blocks }
import /src/main { with_tool }
import ./helpers { refusal, run_with_sheet, write_town }

fn keeps_nothing(row: Str) -> Text {
  "sheet: {row}: the decision would keep none of the second volunteer's buildings, "
    + "since those with this group and rank say drop, or there are none"
}

test "a faulty sheet is refused, and nothing is written" with scenarios {
  with_tool(() => {
    write_town()
    expect run_with_sheet("building,decision\nfirst/mill,keep\nsecond/5,drop\nfirst/school,drop\n")
      == refusal(1, [
        "sheet: row 4 (first/school): the building isn't queued, so it can't have a decision",
      ])
    expect run_with_sheet(
      "building,decision\nfirst/terrace,first\nsecond/2,\nsecond/3,second\nsecond/4,\n"
    )
      == refusal(1, [
        "sheet: row 2 (first/terrace): the building's group has both first and second",
        "sheet: row 4 (second/3): the building's group has both first and second",
      ])
    expect run_with_sheet("building\n")
      == refusal(1, ["sheet: row 1: the heading decision is missing"])
    expect read_file("o/merged.geojson") is none
  })
}

test "a sheet that can't be read exits 2, even if a layer is faulty" with scenarios {
  with_tool(() => {
    write_file("cut", "[")
    expect run_command("ana {each("ben", "cut")} -o o --decisions lost")
      == refusal(2, [`"lost": no such file or folder`])
  })
}

test "a sheet is refused once a deleted feature has renumbered its building" with scenarios {
  with_tool(() => {
    write_file("a", layer_of_blocks([("null", 30, 0, 40, 10)]))
    write_file("b", layer_of_blocks([("1", 5, 5, 15, 15), ("2", 35, 5, 45, 15)]))
    expect run_with_sheet("rank,kind,building,x,y,decision\n1,conflict,first/#1,0,0,drop\n")
      == refusal(1, [
        "sheet: row 2 (first/#1): x and y don't fit the building, which starts at 30,0",
      ])
  })
}

test "a stale sheet is refused though its headings are X and Y" with scenarios {
  with_tool(() => {
    write_file("a", layer_of_blocks([("null", 100, 0, 110, 10)]))
    write_file("b", layer_of_blocks([(`"b"`, 105, 0, 115, 10)]))
    expect run_with_sheet("building,X,Y,decision\nfirst/#1,0,0,drop\nsecond/b,105,0,keep\n")
      == refusal(1, [
        "sheet: row 2 (first/#1): x and y don't fit the building, which starts at 100,0",
      ])
  })
}

test "a change of mind on a settled group's row doesn't drop both houses" with scenarios {
  with_tool(() => {
    write_file("a", layer_of_blocks([(`"a"`, 0, 0, 10, 10)]))
    write_file("b", layer_of_blocks([(`"b"`, 5, 0, 15, 10)]))
    expect run_with_sheet(
      "rank,kind,building,x,y,decision\n,conflict,first/a,0,0,second\n,conflict,second/b,5,0,drop\n"
    ) == refusal(1, [keeps_nothing("row 2 (first/a)")])
    expect read_file("o/merged.geojson") is none
  })
}

test "a volunteer who drew nothing in a group can't be chosen for it" with scenarios {
  with_tool(() => {
    write_file("a", layer_of_blocks([(`"a"`, 0, 0, 10, 10), (`"c"`, 9, 0, 19, 10)]))
    write_file("b", layer_of_blocks([(`"far"`, 100, 0, 110, 10)]))
    expect run_with_sheet(
      "rank,kind,building,x,y,decision\n1,conflict,first/a,0,0,second\n1,conflict,first/c,9,0,second\n"
    ) == refusal(1, [keeps_nothing("row 2 (first/a)"), keeps_nothing("row 3 (first/c)")])
  })
}
