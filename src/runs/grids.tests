// Files that name their grids by `crs` members.
import json
import server/scenarios { run_command, write_file }
import /src/geojson { collection, feature, feature_with }
import /src/main { ana, with_tool }
import ./helpers { contents_of, refusal }

// Ways to name a grid. Those with the same `grid` name the same one.
table Crs         | grid: Int | written: Str {
  short           | 1         | "EPSG:32737"
  long            | 1         | "urn:ogc:def:crs:EPSG::32737"
  versioned       | 1         | "urn:ogc:def:crs:EPSG:6.6:32737"
  next_zone       | 2         | "EPSG:32738"
  next_zone_long  | 2         | "urn:ogc:def:crs:EPSG::32738"
  other_authority | 3         | "urn:ogc:def:crs:ESRI::32737"
  home_made       | 4         | "32737"
}

fn named_crs(name: Str) -> Text { `{"type":"name","properties":{"name":"` + name + `"}}` }

// A file of two buildings has five objects that may have a crs. `named` is for each in turn.
fn layer_naming(named: [Crs?]) -> Text {
  features = named[1..].chunks(2).map(own => {
    geometry =
      `{"type":"Polygon",` + crs_member(own[1]) + `"coordinates":[[[0,0],[3,0],[0,3],[0,0]]]}`
    feature_with(crs_member(own[0]), geometry)
  })

  collection(features, crs: named[0].map(grid => named_crs(grid.written)))
}

fn crs_member(named: Crs?) -> Text {
  if named is some(grid) { "\"crs\":{named_crs(grid.written)}," } else { "" }
}

test "files on different grids are refused, and one file's grid is passed on" with scenarios {
  with_tool(() => {
    write_file("north", collection([], crs: `{"name":"north"}`))
    write_file("south", collection([], crs: `{"name":"south"}`))
    expect run_command("north south -o o")
      == refusal(1, ["the files have different crs members, so they aren't on one grid"])
    expect run_command("north north -o same").exit_code == 0
    expect run_command("ana south -o o").exit_code == 0
    expect json.parse(contents_of("o/merged.geojson")).at("crs").at("name").text() == "south"
    expect run_command("north ana -o n").exit_code == 0
    for name in ["merged", "replaced", "queued"] {
      expect json.parse(contents_of("n/{name}.geojson")).at("crs").json() == `{"name":"north"}`
    }
  })
}

test "one grid may be named in the short way and the long way" with scenarios {
  with_tool(() => {
    write_file("short", collection([], crs: named_crs("EPSG:32737")))
    write_file("long", collection([], crs: named_crs("urn:ogc:def:crs:EPSG::32737")))
    expect run_command("short long -o o").exit_code == 0
  })
}

test "files are refused if their geometries name different grids" with scenarios {
  with_tool(() => {
    polygon = `"type":"Polygon",`
    for (name, grid) in [("west", "EPSG:32736"), ("east", "EPSG:32737")] {
      write_file(name, ana.utf8_lossy().replace(polygon, "{polygon}\"crs\":{named_crs(grid)},"))
    }

    expect run_command("west east -o o")
      == refusal(1, ["the files have different crs members, so they aren't on one grid"])
  })
}

test "two files are refused just when they name different grids" with scenarios {
  (one, other) = (each(Crs.all), each(Crs.all))
  with_tool(() => {
    write_file("one", collection([], crs: named_crs(one.written)))
    write_file("two", collection([], crs: named_crs(other.written)))
    expect run_command("one two -o o").exit_code == if one.grid == other.grid { 0 } else { 1 }
  })
}

test "wherever two grids are named, the run is refused, and one grid is passed on" with scenarios {
  var named = List<Crs?>.filled(10, none)
  later = each(1..10)
  other = each(Crs.long, Crs.next_zone)
  named[each(0..later)] = Crs.short
  named[later] = other
  with_tool(() => {
    write_file("one", layer_naming(named[..5]))
    write_file("two", layer_naming(named[5..]))
    is_one_grid = other.grid == Crs.short.grid
    expect run_command("one two -o o").exit_code == if is_one_grid { 0 } else { 1 }
    if is_one_grid {
      expect json.parse(contents_of("o/merged.geojson")).at("crs").json()
        == named_crs(Crs.short.written)
    }
  })
}

test "the same outline in two zones is refused, and isn't a duplicate" with scenarios {
  square = feature("", "[[[0,0],[10,0],[10,10],[0,10],[0,0]]]")
  with_tool(() => {
    write_file("a", collection([square], crs: named_crs("EPSG:32736")))
    write_file("b", collection([square], crs: named_crs("urn:ogc:def:crs:EPSG::32737")))
    expect run_command("a b --out o")
      == refusal(1, ["the files have different crs members, so they aren't on one grid"])
  })
}
