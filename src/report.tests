import ./geojson { ids_and_labels }
import ./street { house }
import ./threshold

fn contents_of(
  name: Str,
  buildings: [Building],
  crs: json.Tree? = none,
  decided: [(Int, Verdict)] = [],
) -> Text {
  var verdicts = List<Verdict?>.filled(buildings.size, none)
  for (at, verdict) in decided { verdicts[at] = verdict }

  compared = comparison.compare(buildings, threshold.usual, :first)
  written = files(buildings, compared, settlement.settle(compared, verdicts), crs)
  written.first_where(file => file.name == name)?.contents else panic("no such file")
}

fn town() -> List<Building> {
  [
    house(:first, 0, 10),
    house(:first, 20, 40),
    house(:first, 50, 60),
    house(:second, 1, 11),
    house(:second, 20, 30),
    house(:second, 30, 40),
    house(:second, 55, 65),
    house(:second, 65, 70),
  ]
}

fn town_layer(name: Str, decided: [(Int, Verdict)] = []) -> List<Text> {
  ids_and_labels(contents_of(name, town(), none, decided))
}

test "each building is in one layer, with its labels" {
  expect town_layer("merged.geojson")
    == [`first/0-10 {source:first}`, `second/65-70 {source:second}`]
  expect town_layer("replaced.geojson") == [`second/1-11 {source:second,replaced_by:first/0-10}`]
  expect town_layer("queued.geojson") == [
    `first/50-60 {source:first,rank:1,kind:conflict}`,
    `second/55-65 {source:second,rank:1,kind:conflict}`,
    `first/20-40 {source:first,rank:2,kind:split}`,
    `second/20-30 {source:second,rank:2,kind:split}`,
    `second/30-40 {source:second,rank:2,kind:split}`,
  ]
}

test "the tables list the queue and every overlap" {
  expect contents_of("queue.csv", town()).lines() == [
    "rank,kind,disputed_area,rounded,buildings",
    "1,conflict,100,100.00,first/50-60 second/55-65",
    "2,split,0,0.00,first/20-40 second/20-30 second/30-40",
  ]
  expect contents_of("overlaps.csv", town()).lines() == [
    "one,other,shared_area,score,is_match",
    "first/0-10,second/1-11,90,9/11,true",
    "first/20-40,second/20-30,100,1/2,false",
    "first/20-40,second/30-40,100,1/2,false",
    "first/50-60,second/55-65,50,1/3,false",
  ]
}

test "the sheet has a row for each queued building" {
  expect contents_of("decisions.csv", town()).lines() == [
    "rank,kind,building,x,y,decision",
    "1,conflict,first/50-60,50,0,",
    "1,conflict,second/55-65,55,0,",
    "2,split,first/20-40,20,0,",
    "2,split,second/20-30,20,0,",
    "2,split,second/30-40,30,0,",
  ]
  expect contents_of("decisions.csv", []) == "rank,kind,building,x,y,decision\n"
}

test "a settled group leaves the queue, and the sheet keeps every verdict" {
  decided: List<(Int, Verdict)> = [(2, :drop), (6, :keep), (4, :keep)]
  expect town_layer("merged.geojson", decided) == [
    `first/0-10 {source:first}`,
    `second/55-65 {source:second,decision:keep}`,
    `second/65-70 {source:second}`,
  ]
  expect town_layer("replaced.geojson", decided) == [
    `first/50-60 {source:first,replaced_by:second/55-65,decision:drop}`,
    `second/1-11 {source:second,replaced_by:first/0-10}`,
  ]
  expect town_layer("queued.geojson", decided) == [
    `first/20-40 {source:first,rank:1,kind:split}`,
    `second/20-30 {source:second,rank:1,kind:split}`,
    `second/30-40 {source:second,rank:1,kind:split}`,
  ]
  expect contents_of("queue.csv", town(), none, decided).lines()[1..]
    == ["1,split,0,0.00,first/20-40 second/20-30 second/30-40"]
  expect contents_of("overlaps.csv", town(), none, decided) == contents_of("overlaps.csv", town())
  expect contents_of("decisions.csv", town(), none, decided).lines()[1..] == [
    "1,split,first/20-40,20,0,",
    "1,split,second/20-30,20,0,keep",
    "1,split,second/30-40,30,0,",
    ",conflict,first/50-60,50,0,drop",
    ",conflict,second/55-65,55,0,keep",
  ]
}

test "a dropped building with no successor is replaced by null" {
  expect town_layer("replaced.geojson", [(2, :drop), (6, :drop)])[0]
    == `first/50-60 {source:first,replaced_by:null,decision:drop}`
}

test "a feature keeps what it came with, apart from old labels" {
  geometry = `"geometry":{"type":"Polygon","coordinates":[[[0,0],[0,3.0],[3,0,2.5],[0,0]]]}`
  given = `{"type":"FeatureCollection","crs":{"type":"name"},"features":[{"type":"Feature","id":1,`
    + `"properties":{"note":"é\n","depth":1.50,"review_rank":4,"review_source":"second",`
    + `"review_kind":"split","review_replaced_by":"first/2","review_decision":"drop"},`
    + `"by":"Ana",`
    + geometry
    + "}]}"
  parsed = layer.parse(given, :first)
  expect contents_of("merged.geojson", parsed.buildings, parsed.crs).lines() == [
    `{"type":"FeatureCollection","crs":{"type":"name"},"features":[`,
    `{"id":"first/1","properties":{"note":"é\n","depth":1.50,"review_source":"first"},`
      + `"type":"Feature","by":"Ana",`
      + geometry
      + "}",
    "]}",
  ]
}

test "any id reads back from the layers and the tables" (id: Text) {
  twins = [Building { ..house(:first, 0, 10), id }, Building { ..house(:second, 0, 10), id }]
  merged = json.parse(contents_of("merged.geojson", twins))
  expect merged.at("features").item(0).at("id").text() == "first/{id}"
  expect csv.rows(contents_of("overlaps.csv", twins), ',')[1]
    == ["first/{id}", "second/{id}", "100", "1", "true"]
}
