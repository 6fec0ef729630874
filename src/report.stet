// Turns a review into the text of its files. Nothing is decided here.
import csv
import json
import ./layer { Building, Member }
import ./review { Review }

pub data File { name: Text, contents: Text }

pub fn files(buildings: [Building], review: Review, crs: json.Tree?) -> List<File> {
  kept = review.kept.map(at => feature(buildings[at], []))
  [
    File { name: "merged.geojson", contents: collection(kept, crs) },
    File {
      name: "replaced.geojson",
      contents: collection(replaced_features(buildings, review), crs),
    },
    File { name: "queued.geojson", contents: collection(queued_features(buildings, review), crs) },
    File { name: "queue.csv", contents: queue_table(buildings, review) },
    File { name: "overlaps.csv", contents: overlap_table(buildings, review) },
  ]
}

pub fn summary(buildings: [Building], review: Review) -> Text {
  // Each duplicate has one kept building, and the other kept ones overlap nothing.
  duplicates = review.replaced.size
  splits = review.queue.count(dispute => dispute.kind is :split)
  queued = review.queue.sum(dispute => dispute.members.size)
  """
    {buildings.size.with_noun("building")}: {review.kept.size} kept, {duplicates} replaced, {queued} queued
    new buildings: {review.kept.size - duplicates}
    duplicate pairs: {duplicates}
    drawn as several: {splits}
    conflicts: {review.queue.size - splits}
    """
}

fn replaced_features(buildings: [Building], review: Review) -> List<Text> {
  review.replaced.map(each => {
    keeper = buildings[review.pairs[each.pair].partner_of(each.building)]
    feature(buildings[each.building], [Label.replaced_by.of(keeper.name())])
  })
}

fn queued_features(buildings: [Building], review: Review) -> List<Text> {
  var features = List<Text>()
  for place, dispute in review.queue {
    labels = [Label.rank.of(place + 1), Label.kind.of(dispute.kind.name)]
    for at in dispute.members { features.push(feature(buildings[at], labels)) }
  }

  features
}

// What the review adds to a building's properties.
table Label   | property: Str {
  source      | "review_source"
  replaced_by | "review_replaced_by"
  rank        | "review_rank"
  kind        | "review_kind"
}

fn Label.of<T: json.Json>(self, value: T) -> Member {
  Member { name: @property, value_json: json.encode(value) }
}

fn feature(building: Building, labels: [Member]) -> Text {
  // An input may be the output of an earlier run, whose labels no longer apply.
  own = building.properties.filter(each => not Label.all.any(label => label.property == each.name))
  properties = with_members(json.object(), own + [Label.source.of(building.source.name)] + labels)
  start = json.object().text("id", building.name()).object("properties", properties)
  with_members(start, building.members).finish()
}

fn with_members(take object: json.Writer, members: [Member]) -> json.Writer {
  for member in members { object = object.raw(member.name, member.value_json) }
  object
}

// Each feature has its own line, so that the file can be searched and compared.
fn collection(features: [Text], crs: json.Tree?) -> Text {
  var text = `{"type":"FeatureCollection",`
  if crs is some(grid) { text.add("\"crs\":{grid.json()},") }
  text.add(`"features":[`)
  for at, each in features {
    text.add(if at == 0 { "\n{each}" } else { ",\n{each}" })
  }

  text + "\n]}\n"
}

fn queue_table(buildings: [Building], review: Review) -> Text {
  var text = "rank,kind,disputed_area,rounded,buildings\n"
  for place, dispute in review.queue {
    names = dispute.members.map(at => buildings[at].name()).join(" ")
    area = dispute.disputed
    add_row(edit text, ["{place + 1}", dispute.kind.name, "{area}", area.approximate(), names])
  }

  text
}

fn overlap_table(buildings: [Building], review: Review) -> Text {
  var text = "one,other,shared_area,score,is_match\n"
  for at, pair in review.pairs {
    is_match = review.decisions.matches[pair.one] == at
    add_row(edit text, [
      buildings[pair.one].name(),
      buildings[pair.other].name(),
      "{pair.shared}",
      "{pair.score}",
      "{is_match}",
    ])
  }

  text
}

fn add_row(edit text: Text, cells: [Text]) { csv.add_exact_row(edit text, cells, ',', :lf) }
