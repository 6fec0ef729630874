// Reads one volunteer's buildings from a GeoJSON FeatureCollection.
import json
import ./crs { read_crs }
import ./grid { Point, max_coordinate }
import ./outline { Outline, Polygon }
import ./repeated_keys { describe_repeats }

// The parser can't say where a key is repeated, so that's left to this module. The depth is the
// most that the parser reads, and anything deeper is passed on unread.
const json_options = json.Options {
  allow_duplicates: true,
  max_depth: 10_000,
  keep_deeper_raw: true,
}

// Which of the two files a building came from.
pub type Source = first | second

// `crs` is the JSON that names the grid, if the file has any.
pub data Layer { crs: json.Tree?, buildings: List<Building> }

// `members` are those of the feature other than its id and properties, such as its geometry. They
// and the properties are kept to be written out again.
pub data Building {
  source: Source,
  id: Text,
  outline: Outline,
  members: List<Member>,
  properties: List<Member>,
}

pub data Member { name: Text, value_json: Text }

// The volunteers may have used the same ids, so a name includes the source.
pub fn Building.name(self) -> Text { "{@source.name}/{@id}" }

// Ids differ within a file, so no two buildings in a run have the same name.
pub proof fn names_tell_buildings_apart(one: Building, other: Building) {
  claim if one.name() == other.name() { one.source == other.source and one.id == other.id }
}

// Every faulty feature is listed, so that they can all be mended before the next run.
pub data BadLayer { problems: List<Text> }

// `buildings` is only complete if there are no problems.
data Features { buildings: List<Building>, problems: List<Text> }

// `buildings` has one building for each feature in the file, and no two have the same id. No key
// in the file is repeated, either outside the features or, as `are_made_from` says, inside one.
pub spec fn are_read_from(contents: [u8], source: Source, buildings: [Building]) -> Bool {
  opaque
  json.parse_with(contents, json_options) returns document
    and has_no_repeats(document.root(), except: "features")
    and document.root().at("features").items() returns items
    and items.list() returns _
    and are_made_from(items.list(), source, buildings)
}

spec fn are_made_from(features: [json.Node], source: Source, buildings: [Building]) -> Bool {
  buildings.size == features.size and have_own_ids(buildings) and every at, building in buildings {
    building.source == source
      and building.is_made_from(features[at])
      and has_no_repeats(features[at], except: none)
  }
}

spec fn has_no_repeats(value: json.Node, except: Str?) -> Bool {
  describe_repeats(value, except) returns _ and describe_repeats(value, except) is none
}

spec fn Building.is_made_from(self, feature: json.Node) -> Bool {
  opaque
  parse_building(feature, @source, @id) returns made and identical(made, self)
}

spec fn have_own_ids(buildings: [Building]) -> Bool {
  every later, building in buildings {
    every earlier in 0..later { buildings[earlier].id != building.id }
  }
}

pub fn parse(contents: [u8], source: Source) -> Layer {
  claim if succeeds { are_read_from(contents, source, result.buildings) }

  parse_collection(json.parse_with(contents, json_options).root(), source) catch json.Error(e) {
    fail BadLayer { problems: [e.public_message()] }
  }
}

fn parse_collection(root: json.Node, source: Source) -> Layer {
  if root.at("type").text() != "FeatureCollection" {
    fail root.at("type").error("must be FeatureCollection")
  }

  // The features are left out here because each is searched by itself, so that a repeated key in
  // one is listed with its building.
  var problems = List<Text>()
  if describe_repeats(root, except: "features") is some(problem) { problems.push(problem) }

  features = parse_features(root.at("features").items().list(), source)
  problems.append(features.problems)
  if not problems.is_empty() { fail BadLayer { problems } }

  Layer { crs: read_crs(root), buildings: features.buildings }
}

fn parse_features(features: [json.Node], source: Source) -> Features {
  claim if result.problems.is_empty() { are_made_from(features, source, result.buildings) }

  var buildings = List<Building>(), problems = List<Text>(), ids = Set<Text>()
  for at, feature in features {
    invariant if problems.is_empty() { are_made_from(features[..at], source, buildings) }
    invariant every building in buildings { ids.has(building.id) }

    var faults = List<Text>()
    if describe_repeats(feature) is some(repeats) { faults.push(repeats) }

    found_id: Text? = parse_id(feature.at("id"), at) catch e {
      problems.push(e.public_message())
      none
    }

    if found_id is some(id) {
      if ids.has(id) { faults.push("an earlier building has the same id") }

      ids.add(id)
      buildings.push(parse_building(feature, source, id)) catch e {
        faults.push(match e {
          json.Error(error) => error.public_message()
          outline.Flaw(flaw) => flaw.message
        })
      }
    }

    problems.append(faults.map(fault => "building {found_id else id_by_place(at)}: {fault}"))
  }

  Features { buildings, problems }
}

fn parse_id(id: json.Node, at: Size) -> Text {
  match id.value() {
    :text(written) | :number(written) => written
    :missing | :null => id_by_place(at)
    else => fail id.error("must be a string or a number")
  }
}

// A feature with no id, or a faulty one, is called by its place in the file, counting from 1.
fn id_by_place(at: Size) -> Text { "#{at + 1}" }

fn parse_building(feature: json.Node, source: Source, id: Str) -> Building {
  claim if succeeds { result.source == source and result.id == id }

  if feature.at("type").text() != "Feature" { fail feature.at("type").error("must be Feature") }

  properties = feature.at("properties")
  Building {
    source,
    id,
    outline: Outline(parse_geometry(feature.at("geometry"))),
    members: members_except(feature, ["id", "properties"]),
    properties: if properties.has_value() { members_except(properties, []) } else { [] },
  }
}

fn members_except(object: json.Node, names: [Str]) -> List<Member> {
  wanted = object.entries().filter(entry => not names.has(entry.name))
  wanted.map(entry => Member { name: entry.name, value_json: entry.value.json() })
}

fn parse_geometry(geometry: json.Node) -> List<Polygon> {
  coordinates = geometry.at("coordinates")
  match geometry.at("type").text() {
    "Polygon" => [parse_polygon(coordinates)]
    "MultiPolygon" => coordinates.items().map(polygon => parse_polygon(polygon))
    else => fail geometry.at("type").error("must be Polygon or MultiPolygon")
  }
}

fn parse_polygon(polygon: json.Node) -> Polygon {
  var rings = polygon.list(min_items: 1, f: ring => parse_ring(ring))
  shell = rings.remove(0)
  Polygon { shell, holes: rings }
}

fn parse_ring(ring: json.Node) -> List<Point> {
  var corners = ring.list(min_items: 4, f: position => parse_point(position))
  last = corners.pop()
  if last != corners[0] { fail ring.error("must end where it starts") }
  corners
}

// A third number is a height, which plays no part in an area.
fn parse_point(position: json.Node) -> Point {
  Point { x: parse_coordinate(position.item(0)), y: parse_coordinate(position.item(1)) }
}

fn parse_coordinate(number: json.Node) -> grid.Coordinate {
  number.decimal(-max_coordinate, max_coordinate, places: 0) catch _ {
    fail number.error("must be a whole number from -10^18 to 10^18")
  }
}
