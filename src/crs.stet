// Compares the `crs` members by which GeoJSON names a grid.
import json

// An EPSG code counts however it's written. Any other name has to be the same JSON.
pub fn is_same_grid(one: json.Tree, other: json.Tree) -> Bool {
  if epsg_code(one) is some(code) { return epsg_code(other) == code }
  one.root().equals(other.root())
}

// Reads EPSG:32737, or urn:ogc:def:crs:EPSG::32737, which may have a version before its code.
fn epsg_code(crs: json.Tree) -> u64? {
  name = try crs.at("properties").at("name").as_text()
  if name.strip_prefix("EPSG:") is some(code) { return code.to_u64() }

  (_version, code) = (try name.strip_prefix("urn:ogc:def:crs:EPSG:")).cut(':')
  (try code).to_u64()
}
