// Turns a comparison and its settlement into the text of the six files and the messages.
import csv
import json
import ./comparison { Comparison }
import ./disputes { Dispute }
import ./layer { Building, Member }
import ./settlement { Settlement, Verdict }

// `features` are those that a layer holds. A table has none.
pub data File { name: Text, contents: Text, features: ProofOnly<List<Feature>> }

// One line of a layer. `building` is a position in the list that was compared.
pub data Feature { building: Size, labels: ProofOnly<List<Member>>, text: Text }

// The file is a FeatureCollection of the buildings at these positions, and of nothing else.
pub spec fn File.is_layer_of(self, buildings: [Building], positions: [Size]) -> Bool {
  @features.map(each => each.building) == positions
    and (every each in @features { each.shows(buildings) })
    and any crs: json.Tree? {
      opening(crs) returns _ and @contents == opening(crs) + lines(@features) + closing
    }
}

spec fn Feature.shows(self, buildings: [Building]) -> Bool {
  opaque
  @building < buildings.size
    and @labels.size <= Size.max_items()
    and feature_text(buildings[@building], @labels) returns _
    and feature_text(buildings[@building], @labels) == @text
}

spec fn lines(features: [Feature]) -> [u8] {
  last = features.last() else return []
  lines(features[..features.size - 1]) + (if features.size == 1 { "\n" } else { ",\n" }) + last.text
}

pub spec fn are_files_of(files: [File], buildings: [Building], outcome: Settlement) -> Bool {
  files.size == 6
    and files[0].name == "merged.geojson"
    and files[0].is_layer_of(buildings, outcome.kept)
    and files[1].name == "replaced.geojson"
    and files[1].is_layer_of(buildings, outcome.replaced.map(each => each.building))
    and files[2].name == "queued.geojson"
    and files[2].is_layer_of(buildings, outcome.queue.flat_map(dispute => dispute.members))
    and files[3].features.is_empty()
    and files[4].features.is_empty()
    and files[5].features.is_empty()
}

pub spec fn times_written(files: [File], building: Int) -> Int {
  files.sum(file => file.features.count(each => each.building == building))
}

pub fn files(
  buildings: [Building],
  compared: Comparison,
  outcome: Settlement,
  crs: json.Tree?,
) -> List<File> {
  claim are_files_of(result, buildings, outcome)
  claim every building: Int {
    times_written(result, building) == outcome.appearances(building)
  } by {
    written_as_listed(result, buildings, outcome, building)
  }

  [
    layer_file("merged.geojson", kept_features(buildings, outcome), crs),
    layer_file("replaced.geojson", replaced_features(buildings, outcome), crs),
    layer_file("queued.geojson", queued_features(buildings, outcome.queue), crs),
    table_file("queue.csv", queue_table(buildings, outcome.queue)),
    table_file("overlaps.csv", overlap_table(buildings, compared)),
    table_file("decisions.csv", decision_sheet(buildings, outcome)),
  ]
}

pub fn summary(buildings: [Building], compared: Comparison, outcome: Settlement) -> Text {
  // Each duplicate has one building that the comparison kept, and its other kept ones are new.
  duplicates = compared.replaced.size
  splits = outcome.queue.count(dispute => dispute.kind is :split)
  queued = outcome.queue.sum(dispute => dispute.members.size)
  """
    {buildings.size.with_noun("building")}: {outcome.kept.size} kept, {outcome.replaced.size} replaced, {queued} queued
    new buildings: {compared.kept.size - duplicates}
    duplicate pairs: {duplicates}
    drawn as several: {splits}
    conflicts: {outcome.queue.size - splits}
    """
}

pub fn review_summary(outcome: Settlement) -> Text {
  "settled by review: {outcome.settled.size}\nheld back: {outcome.held_back.size}"
}

// A sliver may hold back two groups, but it's only named once.
pub fn held_back_warnings(buildings: [Building], outcome: Settlement) -> List<Text> {
  pairs = Set.of(outcome.held_back.flatten().map(pair => (pair.one, pair.other)))
  pairs.map(pair => {
    (one, other) = (buildings[pair.0].name(), buildings[pair.1].name())
    "held back: {one} and {other} overlap, but both are to be kept"
  })
}

fn kept_features(buildings: [Building], outcome: Settlement) -> List<Feature> {
  claim result.map(each => each.building) == outcome.kept
  claim every each in result { each.shows(buildings) }

  outcome.kept.map(at => feature(buildings, at, decision_labels(outcome.verdicts[at])))
}

fn replaced_features(buildings: [Building], outcome: Settlement) -> List<Feature> {
  claim result.map(each => each.building) == outcome.replaced.map(each => each.building)
  claim every each in result { each.shows(buildings) }

  outcome.replaced.map(each => {
    replaced_by = Label.replaced_by.of(each.successor.map(at => buildings[at].name()))
    labels = [replaced_by] + decision_labels(outcome.verdicts[each.building])
    feature(buildings, each.building, labels)
  })
}

// A building that was never queued has no verdict.
fn decision_labels(verdict: Verdict?) -> List<Member> {
  if verdict is some(given) { [Label.decision.of(given.name)] } else { [] }
}

fn queued_features(buildings: [Building], queue: [Dispute]) -> List<Feature> {
  claim result.map(each => each.building) == queue.flat_map(dispute => dispute.members)
  claim every each in result { each.shows(buildings) }

  var features = List<Feature>()
  for place, dispute in queue {
    labels = [Label.rank.of(place + 1), Label.kind.of(dispute.kind.name)]
    features.append(dispute.members.map(at => feature(buildings, at, labels)))
  }

  features
}

// What a run adds to a building's properties.
table Label   | property: Str {
  source      | "review_source"
  replaced_by | "review_replaced_by"
  rank        | "review_rank"
  kind        | "review_kind"
  decision    | "review_decision"
}

fn Label.of<T: json.Json>(self, value: T) -> Member {
  Member { name: @property, value_json: json.encode(value) }
}

fn feature(buildings: [Building], at: Size, labels: [Member]) -> Feature {
  claim result.building == at and result.shows(buildings)

  Feature { building: at, labels: proof_only(labels), text: feature_text(buildings[at], labels) }
}

fn feature_text(building: Building, labels: [Member]) -> Text {
  // An input may be the output of an earlier run, whose labels no longer apply.
  own = building.properties.filter(each => not Label.all.any(label => label.property == each.name))
  properties = with_members(json.object(), own + [Label.source.of(building.source.name)] + labels)
  start = json.object().text("id", building.name()).object("properties", properties)
  with_members(start, building.members).finish()
}

fn with_members(take object: json.Writer, members: [Member]) -> json.Writer {
  for member in members { object = object.raw(member.name, member.value_json) }
  object
}

// Each feature has its own line, so that the file can be searched and compared.
fn layer_file(name: Str, features: [Feature], crs: json.Tree?) -> File {
  claim result.name == name and identical(result.features, features)
  claim opening(crs) returns _ and result.contents == opening(crs) + lines(features) + closing

  var text = opening(crs)
  for at, each in features {
    text.add(if at == 0 { "\n" } else { ",\n" })
    text.add(each.text)
  }

  File { name, contents: text + closing, features: proof_only(features) }
}

fn opening(crs: json.Tree?) -> Text {
  var text = `{"type":"FeatureCollection",`
  if crs is some(grid) { text.add("\"crs\":{grid.json()},") }
  text + `"features":[`
}

const closing = "\n]}\n"

fn table_file(name: Str, take contents: Text) -> File {
  File { name, contents, features: proof_only([]) }
}

fn queue_table(buildings: [Building], queue: [Dispute]) -> Text {
  var text = "rank,kind,disputed_area,rounded,buildings\n"
  for place, dispute in queue {
    names = dispute.members.map(at => buildings[at].name()).join(" ")
    area = dispute.disputed
    add_row(edit text, ["{place + 1}", dispute.kind.name, "{area}", area.approximate(), names])
  }

  text
}

fn overlap_table(buildings: [Building], compared: Comparison) -> Text {
  var text = "one,other,shared_area,score,is_match\n"
  for at, pair in compared.pairs {
    is_match = compared.sorting.matches[pair.one] == at
    add_row(edit text, [
      buildings[pair.one].name(),
      buildings[pair.other].name(),
      "{pair.shared}",
      "{pair.score}",
      "{is_match}",
    ])
  }

  text
}

// Settled groups stay on the sheet, since the next run starts again from the volunteers' files.
fn decision_sheet(buildings: [Building], outcome: Settlement) -> Text {
  var text = "rank,kind,building,x,y,decision\n"
  for place, dispute in outcome.queue + outcome.settled {
    rank = if place < outcome.queue.size { "{place + 1}" } else { "" }
    for at in dispute.members {
      name = buildings[at].name()
      corner = buildings[at].outline.first_corner
      decision = outcome.verdicts[at].map(verdict => verdict.name) else ""
      add_row(edit text, [rank, dispute.kind.name, name, "{corner.x}", "{corner.y}", decision])
    }
  }

  text
}

fn add_row(edit text: Text, cells: [Text]) { csv.add_exact_row(edit text, cells, ',', :lf) }

proof fn written_as_listed(
  written: [File],
  buildings: [Building],
  outcome: Settlement,
  building: Int,
) {
  require are_files_of(written, buildings, outcome)
  claim times_written(written, building) == outcome.appearances(building)

  prove every file in written {
    file.features.count(each => each.building == building)
      == file.features.map(each => each.building).count(each => each == building)
  }

  queued_as_listed(outcome.queue, building)
  prove times_written(written, building)
    == written[0].features.count(each => each.building == building)
      + written[1].features.count(each => each.building == building)
      + written[2].features.count(each => each.building == building)
}

proof fn queued_as_listed(queue: [Dispute], building: Int) {
  claim queue.flat_map(dispute => dispute.members).count(each => each == building)
    == queue.sum(dispute => dispute.members.count(each => each == building))

  if queue.size > 0 { queued_as_listed(queue[..queue.size - 1], building) }
}
