fn rows_in(contents: [u8]) -> List<Text> {
  sheet = parse(contents)
  expect sheet.faults == []
  sheet.rows.map(row => "{row.number}|{row.building}|{row.x}|{row.y}|{row.decision}")
}

fn faults_in(contents: [u8]) -> List<Text> {
  faults = parse(contents).faults catch e { e.faults }
  faults.map(fault => fault.message())
}

test "a sheet is read as a spreadsheet saves it" {
  expect rows_in(
    "\u{feff}\"decision\",note,building,y,note,x\r\n"
      + "keep,\"seen on foot,\r\ntwice\",first/mill,20,,0\r\n"
      + ",,,,,\r\n"
      + "\r\n"
      + " ,a heading for the next street,,,,\r\n"
      + "\u{a0}DROP ,,\"second/\"\"5\"\" \", 24 ,,-5"
  ) == ["2|first/mill|0|20|keep", `6|second/"5" |-5|24|DROP`]
}

test "x and y may be left out, and so may a row's last cells" {
  expect rows_in("building,decision\nfirst/a,keep,,\nfirst/b\n")
    == ["2|first/a|||keep", "3|first/b|||"]
  expect rows_in("building,decision") == []
}

test "a rank is text without its surrounding spaces, and a row that has only a rank is empty" {
  filled = parse("building,decision,rank\nfirst/a,, 07\u{a0}\n,,8\nfirst/b,, \nfirst/c\n")
  expect filled.rows.map(row => "{row.number}|{row.rank}") == ["2|07", "4|", "5|"]
  expect filled.faults == []
  expect parse("building,decision\nfirst/a,keep\n").rows[0].rank == ""
}

test "the headings are row 1, even below empty rows" {
  expect rows_in("\u{feff}\n,,\nbuilding,decision\nfirst/a,drop\n") == ["2|first/a|||drop"]
}

test "notes in another encoding do no harm" {
  expect rows_in(concat(["note,building,decision\ncaf", [0xe9], ",first/é,keep\n"]))
    == ["2|first/é|||keep"]
}

test "ranks in another encoding are the same just when their bytes are" {
  (one, other) = (u8(each(0x80..=0xff)), u8(each(0xb0, 0xe0)))
  rows =
    parse(concat(["rank,building,decision\n1", [one], ",first/a,\n1", [other], ",first/b,\n"])).rows
  expect (rows[0].rank == rows[1].rank) == (one == other)
}

test "a byte that isn't UTF-8 is shown as U+FFFD" {
  expect rows_in(concat(["building,decision\nfirst/", [0xe9], ",", [0xe8]]))
    == ["2|first/\u{fffd}|||\u{fffd}"]
  expect faults_in(concat(["building,decision\n\"", [0xe9]]))
    == ["row 2 (\"\u{fffd}): broken CSV: a quote isn't closed"]
}

test "each faulty heading is listed" {
  expect faults_in(each("", "\u{feff}", ",\n\n")) == ["row 1: there are no headings"]
  expect faults_in("building;decision\n")
    == ["row 1: the heading building is missing", "row 1: the heading decision is missing"]
  expect faults_in("building,\"decision\n")
    == [`row 1 (building,"decision): broken CSV: a quote isn't closed`]
  for name in ["rank", "building", "x", "y", "decision"] {
    expect faults_in("rank,building,x,y,decision,{name}\n")
      == ["row 1: the heading {name} is repeated"]
  }
}

test "each broken row is listed, and the others are still read" {
  contents = "building,decision\nfirst/5\" pipe,keep\nfirst/a,keep\nfirst/Plot 1, east,drop\n"
    + "\"first/b,keep\nfirst/c,drop\n"
  expect parse(contents).rows.map(row => row.number) == [3]
  expect faults_in(contents) == [
    `row 2 (first/5" pipe,keep): broken CSV: an unquoted cell contains a quote`,
    "row 4 (first/Plot 1, east,drop): broken CSV: it has more cells than there are headings",
    `row 5 ("first/b,keep): broken CSV: a quote isn't closed`,
  ]
}

test "any name reads back, whatever note is beside it" (id: Text, note: Text) {
  var text = "note,building,decision\n"
  for _ in 0..2 {
    csv.add_exact_row(edit text, [note, "first/{id}", "keep"], ',', :crlf)
  }

  expect rows_in(text) == ["2|first/{id}|||keep", "3|first/{id}|||keep"]
}

test "a row may be longer than the library's usual limit" {
  name = "first/" + "a".repeat(1 << 20)
  expect parse("building,decision\n{name},keep\n").rows.map(row => row.building.size) == [name.size]
}

// A way to write a heading. `capitals` has an item for each letter of the longest.
data Spelling { before: Padding, capitals: [Bool; 8], after: Padding }

table Padding | written: Str {
  nothing     | ""
  spaces      | "  "
  tab         | "\t"
  no_break    | "\u{a0}"
}

fn Spelling.of(self, heading: Heading) -> Text {
  var word = ""
  for at, letter in heading.name.char_list() {
    word.push_char(if @capitals[at] { letter.upper_ascii() } else { letter })
  }

  "{@before.written}{word}{@after.written}"
}

fn headings_in(spellings: [Spelling]) -> Text {
  Heading.all.map(heading => spellings[Int(heading)].of(heading)).join(",")
}

test "every column is read however it's headed, and a name stays exact" (spellings: [Spelling; 5]) {
  expect parse("{headings_in(spellings)}\nA,First/Mill ,1,2,keep\n").rows
    == [Row { number: 2, rank: "A", building: "First/Mill ", x: "1", y: "2", decision: "keep" }]
}

test "a heading is repeated however it's spelled" (spellings: [Spelling; 5], again: Spelling) {
  heading = each(Heading.all)
  expect faults_in("{headings_in(spellings)},{again.of(heading)}\n")
    == ["row 1: the heading {heading.name} is repeated"]
}
