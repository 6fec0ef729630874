import ./comparison
import ./street { block, house }
import ./threshold

// A split, a conflict, a duplicate and a new building.
fn town() -> List<Building> {
  [
    house(:first, 0, 20),
    house(:first, 30, 40),
    house(:first, 50, 60),
    house(:second, 0, 10),
    house(:second, 10, 20),
    house(:second, 35, 45),
    house(:second, 50, 60),
    house(:second, 70, 80),
  ]
}

fn verdicts_from(rows: [Str], buildings: [Building] = town()) -> List<Text> {
  filled = sheet.parse("building,decision,x,y,rank\n" + rows.join("\n"))
  sorting = comparison.compare(buildings, threshold.usual, :first).sorting
  var decided = List<Text>()
  for at, verdict in from_sheet(filled, buildings, sorting) {
    if verdict is some(given) { decided.push("{given.name} {buildings[at].name()}") }
  }

  decided
}

fn faults_in(rows: [Str], buildings: [Building] = town()) -> List<Text> {
  _ = verdicts_from(rows, buildings) catch e { return e.faults.map(fault => fault.message()) }
  []
}

test "keep and drop are for one building, in any letter case" {
  expect verdicts_from(["second/35-45, DROP ", "first/0-20,Keep", "second/0-10,", "first/50-60,"])
    == ["keep first/0-20", "drop second/35-45"]
}

test "first and second are for the group's rows that don't say keep or drop" {
  expect verdicts_from(["second/0-10,", "first/0-20,Second", "second/10-20,second", "first/30-40,"])
    == ["drop first/0-20", "keep second/0-10", "keep second/10-20"]
  expect verdicts_from(["second/0-10,first", "first/0-20,", "second/10-20,keep"])
    == ["keep first/0-20", "drop second/0-10", "keep second/10-20"]
  expect verdicts_from(["first/0-20,second", "second/0-10,drop", "second/10-20,"])
    == ["drop first/0-20", "drop second/0-10", "keep second/10-20"]
}

test "a building with no row is undecided, and groups may choose differently" {
  expect verdicts_from(["first/0-20,first", "second/35-45,second"])
    == ["keep first/0-20", "keep second/35-45"]
}

test "a choice is faulty if the volunteer's buildings say drop, or have no row" {
  reason = "volunteer's buildings, since those with this group and rank say drop, or there are none"
  expect faults_in(["second/0-10,first", "first/0-20,drop", "second/10-20,keep"])
    == ["row 2 (second/0-10): the decision would keep none of the first {reason}"]
  expect faults_in(["first/0-20,first", "first/30-40,second"])
    == ["row 3 (first/30-40): the decision would keep none of the second {reason}"]
}

test "a choice has to keep a building of its own group and rank" {
  expect faults_in(["first/30-40,second,,,1", "second/35-45,keep,,,1"]) == []
  expect faults_in([
    "first/30-40,second,,,1",
    each("second/35-45,keep,,,2", "second/0-10,keep,,,1"),
  ]) == faults_in(["first/30-40,second"])
}

test "first and second in one group are faulty, whatever their ranks" {
  expect faults_in(["first/30-40,first,,,1", "second/35-45,second,,,2"]) == [
    "row 2 (first/30-40): the building's group has both first and second",
    "row 3 (second/35-45): the building's group has both first and second",
  ]
}

test "every faulty row is listed, in order" {
  expect faults_in([
    "first/0-20,first",
    "second/0-10,",
    "second/10-20,second,11",
    "first/30-40,maybe",
    "second/35-45,",
    `second/70-80,ke"ep`,
    "first/50-60,first",
    "second/50-60,second",
    "second/35-45,",
    "first/mill,",
    ",keep",
  ])
    == [
      "row 2 (first/0-20): the building's group has both first and second",
      "row 4 (second/10-20): the building's group has both first and second",
      "row 4 (second/10-20): x and y don't fit the building, which starts at 10,0",
      `row 5 (first/30-40): the decision "maybe" isn't keep, drop, first or second`,
      "row 6 (second/35-45): the building is listed more than once",
      `row 7 (second/70-80,ke"ep): broken CSV: an unquoted cell contains a quote`,
      "row 8 (first/50-60): the building isn't queued, so it can't have a decision",
      "row 9 (second/50-60): the building isn't queued, so it can't have a decision",
      "row 10 (second/35-45): the building is listed more than once",
      "row 11 (first/mill): the building is in neither file",
      "row 12: the building is in neither file",
    ]
}

test "a row's own faults are listed in one order" {
  expect faults_in(["first/50-60,maybe,1", "first/50-60,", "first/mill,never"]) == [
    `row 2 (first/50-60): the decision "maybe" isn't keep, drop, first or second`,
    "row 2 (first/50-60): the building is listed more than once",
    "row 2 (first/50-60): the building isn't queued, so it can't have a decision",
    "row 2 (first/50-60): x and y don't fit the building, which starts at 50,0",
    "row 3 (first/50-60): the building is listed more than once",
    `row 4 (first/mill): the decision "never" isn't keep, drop, first or second`,
    "row 4 (first/mill): the building is in neither file",
  ]
}

test "x and y are compared as exact numbers, even for a building that isn't queued" {
  far = [block(:first, -50_000_000_000, 999_999_999_999_999_999, 0, grid.max_coordinate)]
  name = far[0].name()
  for cells in [",", "-50000000000,", "-5.00E+10,999999999999999999.0", ",999999999999999999"] {
    expect faults_in(["{name},,{cells}"], far) == []
  }

  for cells in ["50000000000,", "-50000000000.1,", "west,", ",1E+18", ",1E+999", "-5E+10,0"] {
    expect faults_in(["{name},,{cells}"], far).size == 1
  }
}
