// Writes the GeoJSON that tests give to the program, and reads what it writes back.
import json

// `crs` is that member's JSON.
pub fn collection(features: [Text], crs: Text? = none) -> Text {
  object = json.object().text("type", "FeatureCollection").raw_list("features", features)
  if crs is some(grid) { object.raw("crs", grid).finish() } else { object.finish() }
}

// `members` is written as it is, so that it may repeat a key. Each member ends in a comma.
pub fn feature_with(members: Str, geometry: Str) -> Text {
  `{"type":"Feature",` + members + `"geometry":` + geometry + "}"
}

pub fn feature(members: Str, coordinates: Str, kind: Str = "Polygon") -> Text {
  feature_with(members, json.object().text("type", kind).raw("coordinates", coordinates).finish())
}

// Each building is the JSON of its id, then its left, bottom, right and top.
pub fn layer_of_blocks(blocks: [(Str, Int, Int, Int, Int)]) -> Text {
  collection(blocks.map(((id, left, bottom, right, top)) => {
    ring = [[left, bottom], [right, bottom], [right, top], [left, top], [left, bottom]]
    feature("\"id\":{id},", json.encode([ring]))
  }))
}

// Gives each feature as in `first/mill {source:first}`, with no quotes and no `review_`.
pub fn ids_and_labels(layer: Str, with_geometry: Bool = false) -> List<Text> {
  json.parse(layer).at("features").items().map(each => {
    labels = each.at("properties").json().replace("\"", "").replace("review_", "")
    geometry: Text = if with_geometry { " {each.at("geometry").json()}" } else { "" }
    "{each.at("id").text()} {labels}{geometry}"
  })
}
