import ./geojson { collection, feature }

const triangle = "[[0,0],[3,0],[0,3],[0,0]]"
const repeats = "has a duplicate key in an object:"

fn problems_in(contents: Str) -> List<Text> {
  _ = parse(contents, :first) catch e { return e.problems }
  []
}

fn problems_with(coordinates: Str, kind: Str = "Polygon") -> List<Text> {
  problems_in(collection([feature("", coordinates, kind)]))
}

test "reads ids, properties, courtyards and parts" {
  layer = parse(
    collection([
      feature(`"id":"mill","properties":{"damage": [1, 2.50]},`, "[{triangle}]"),
      feature(`"id":7,"properties":null,`, "[[[0,0],[9,0],[0,9],[0,0]],{triangle}]"),
      feature("", "[[{triangle}],[[[5.0,0,2.5],[1e1,0,2.5],[5,-2,3],[5,0,2.5]]]]", "MultiPolygon"),
    ]),
    :first,
  )
  expect layer.buildings.map(building => "{building.id} {building.outline.area}")
    == ["mill 9/2", "7 36", "#3 19/2"]
  expect layer.buildings[0].properties == [Member { name: "damage", value_json: "[1,2.50]" }]
  expect layer.crs is none
  expect parse(collection([]), :first).buildings.is_empty()
}

test "a coordinate is never rounded" {
  reason = "must be a whole number from -10^18 to 10^18"
  for x in ["0.5", "1.0000000000000000001", "1000000000000000001", "-1e19", "null"] {
    expect problems_with("[[[0,0],[{x},0],[0,3],[0,0]]]")
      == [`building #1: "features[0].geometry.coordinates[0][1][0]": ` + reason]
  }

  expect problems_with("[[[0,0],[-1e18,0],[0,1000000000000000000],[0,0]]]") == []
}

test "a geometry has to be closed rings" {
  place = `building #1: "features[0].geometry`
  expect problems_with("[[[0,0],[3,0],[3,3],[0,3]]]")
    == ["{place}.coordinates[0]\": must end where it starts"]
  expect problems_with("[[]]") == ["{place}.coordinates[0]\": must have 4 or more items"]
  expect problems_with("[]") == ["{place}.coordinates\": must have 1 or more items"]
  expect problems_with("[1,2]", "Point") == ["{place}.type\": must be Polygon or MultiPolygon"]
}

test "every faulty building is listed" {
  expect problems_in(collection([
    feature(`"id":1,`, "[[[0,0],[4,4],[4,0],[0,4],[0,0]]]"),
    feature(`"id":2,`, "[{triangle}]"),
    feature(`"id":"2",`, "[{triangle}]"),
    feature(`"id":true,`, "[{triangle}]"),
    `{"type":"Polygon"}`,
  ]))
    == [
      "building 1: the outline crosses itself",
      "building 2: an earlier building has the same id",
      `"features[3].id": must be a string or a number`,
      `building #5: "features[4].type": must be Feature`,
    ]
}

test "a file has to be a FeatureCollection" {
  expect problems_in(feature("", "[{triangle}]")) == [`"type": must be FeatureCollection`]
  expect problems_in(`{"type":"FeatureCollection"}`) == [`"features": is needed`]
}

test "a crs that differs from an earlier one is pointed out" {
  expect problems_in(collection([
    feature(`"crs":{"name":"north"},`, "[{triangle}]"),
    feature(`"crs":null,`, "[{triangle}]"),
    feature(`"crs":{"name":"south"},`, "[{triangle}]"),
  ])) == [`"features[2].crs": must name the same grid as the rest of the file`]
}

// Gives each marked object of the JSON a key of its own, twice. Returns the JSON and those keys.
fn with_repeats(written: Str, marks: [Bool], stem: Str) -> (Text, List<Text>) {
  var text = "", keys = List<Text>()
  for at, piece in written.split('{').list()[1..] {
    text.push('{')
    if marks[at] {
      key = json.quote("{stem}{at}")
      text.add("{key}:1,{key}:1,")
      keys.push(key)
    }

    text.add(piece)
  }

  (text, keys)
}

test "a key that's repeated in any object is named, with its building if it has one" (
  outside: [Bool; 3],
  inside: [[Bool; 5]; 3],
  stem: Text,
) {
  frame = `{"type":"FeatureCollection","about":{"features":[{"n":1}]},"features":[`
  (opening, outer_keys) = with_repeats(frame, outside, stem)
  var features = List<Text>(), expected = List<Text>()
  if not outer_keys.is_empty() { expected.push("{repeats} {outer_keys.join(", ")}") }

  for id, marks in inside {
    members = "\"id\":{id}," + `"properties":{"visits":[[{"by":"ana"}]]},"extra":{"n":1},`
    (written, keys) = with_repeats(feature(members, "[{triangle}]"), marks, stem)
    features.push(written)
    if not keys.is_empty() { expected.push("building {id}: {repeats} {keys.join(", ")}") }
  }

  expect problems_in(opening + features.join(",") + "]}") == expected
}

test "a repeated key is named once, however it's written and whatever else is wrong" {
  expect problems_in(collection([
    feature(`"properties":{"a":1,"\u0061":2,"A":3,"b":{"a":1,"a":1,"a":1}},`, "[{triangle}]"),
    feature(`"id":"old","id":"new","geometry":null,`, "[{triangle}]"),
    feature(`"id":3,"id":true,`, "[{triangle}]"),
    feature(`"type":"Feature",`, "[[[0,0],[4,4],[4,0],[0,4],[0,0]]]"),
  ]))
    == [
      "building #1: {repeats} \"a\"",
      "building new: {repeats} \"id\", \"geometry\"",
      `"features[2].id": must be a string or a number`,
      "building #3: {repeats} \"id\"",
      "building #4: {repeats} \"type\"",
      "building #4: the outline crosses itself",
    ]
}

test "a second list of features doesn't replace the first" {
  twice = collection([feature("", "[{triangle}]")]).trim_suffix("}") + `,"features":[]}`
  expect problems_in(twice) == ["{repeats} \"features\""]
}

fn problems_at_depth(depth: Size, innermost: Str) -> List<Text> {
  properties = `{"in":`.repeat(depth) + innermost + "}".repeat(depth)
  problems_in(collection([feature("\"properties\":{properties},", "[{triangle}]")]))
}

test "a repeated key is found deep inside a property, and depth alone is no fault" {
  expect problems_at_depth(9990, `{"a":1,"a":1}`) == ["building #1: {repeats} \"a\""]
  expect problems_at_depth(20_000, `{"a":1}`) == []
}

test "a damaged file is read whole or refused with a reason" (position: u16, new_byte: u8?) {
  whole = collection([feature(`"id":1,"properties":{"a":1},`, "[[{triangle}]]", "MultiPolygon")])
  var contents = copy whole.bytes
  at = Int(position) % contents.size
  if new_byte is some(byte) { contents[at] = byte } else { contents.truncate(at) }

  layer = parse(contents, :first) catch e {
    expect not e.problems.is_empty()
    return
  }

  expect layer.buildings.size == 1
}
