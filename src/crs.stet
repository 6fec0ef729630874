// Reads and compares the `crs` members by which GeoJSON names a grid.
import json

pub data DifferentGrids {}

// Returns the crs for two files together, which is the first's if it has one. A file that names no
// grid is taken on trust.
pub fn common_crs(first: json.Tree?, second: json.Tree?) -> json.Tree? {
  if first is some(one) and second is some(other) and not is_same_grid(one.root(), other.root()) {
    fail DifferentGrids {}
  }

  first else second
}

// The collection, each feature and each geometry may have one. Returns the first, and fails if a
// later one names another grid.
pub fn read_crs(collection: json.Node) -> json.Tree? {
  var first: json.Tree? = none
  note_crs(collection, edit first)
  for feature in collection.at("features").items() {
    note_crs(feature, edit first)
    note_crs(feature.at("geometry"), edit first)
  }

  first
}

fn note_crs(object: json.Node, edit first: json.Tree?) {
  crs = object.at("crs")
  if not crs.has_value() { return }

  if first is some(earlier) {
    if not is_same_grid(earlier.root(), crs) {
      fail crs.error("must name the same grid as the rest of the file")
    }
  } else {
    first = crs.tree()
  }
}

// An EPSG code counts however it's written. Any other name has to be the same JSON.
fn is_same_grid(one: json.Node, other: json.Node) -> Bool {
  if epsg_code(one) is some(code) { return epsg_code(other) == code }
  one.equals(other)
}

// Reads EPSG:32737, or urn:ogc:def:crs:EPSG::32737, which may have a version before its code.
fn epsg_code(crs: json.Node) -> u64? {
  name = try crs.at("properties").at("name").as_text()
  if name.strip_prefix("EPSG:") is some(code) { return code.to_u64() }

  (_version, code) = (try name.strip_prefix("urn:ogc:def:crs:EPSG:")).cut(':')
  (try code).to_u64()
}
