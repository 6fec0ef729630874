// Writes the model's buildings and sheets as files, and checks a run against what the model
// expects.
import server/scenarios { read_file, run_command, write_file }
import /src/geojson { collection, feature_with, ids_and_labels }
import /src/layer { Source }
import /src/model { Mark, Outcome, Reviewed, Slight, Tenths }
import /src/sketches { Sketch }
import ./helpers { contents_of, expect_no_work_lost, rows_in }
import ./summaries { Summary }

// A village has at most nine buildings. Any nine marks would seldom be a sheet without faults, so a
// careful reviewer leaves unqueued buildings blank, and chooses just one volunteer in each group.
pub data Reviewer {
  marks: [Mark; 9],
  ranks: [RankCell; 9] = [RankCell.empty; 9],
  is_careful: Bool,
  is_bottom_up: Bool,
}

// Ways to fill in a rank. Those with the same `rank` are the same one.
pub table RankCell | rank: Int | written: Str {
  empty            | 0         | ""
  spaces           | 0         | "  "
  one              | 1         | "1"
  padded           | 1         | " 1 "
  decimal          | 2         | "1.0"
}

fn Reviewer.marks_for(self, count: Size, compared: Outcome) -> List<Mark> {
  List.filled_by(count, at => {
    if not @is_careful { return @marks[at] }
    entry = compared.queue.first_where(each => each.members.has(at)) else return :blank
    if @marks[at] is not :first | :second { return @marks[at] }
    entry.members.map(each => @marks[each]).first_where(mark => mark is :first | :second)
      else panic("this is one")
  })
}

pub fn expect_review_as_in_model(
  drawn: [Sketch],
  reviewer: Reviewer,
  tenths: Tenths,
  keep: Source,
  sliver: Slight,
) {
  street = sketches.street_of(drawn)
  compared = street.expected_outcome(tenths, keep, sliver)
  marks = reviewer.marks_for(drawn.size, compared)
  rows = street.everyone().map(at => model.Row { mark: marks[at], rank: reviewer.ranks[at].rank })
  var listed = street.everyone().filter(at => marks[at] is not :no_row)
  if reviewer.is_bottom_up { listed.reverse() }

  lines = listed.map(at => {
    "{reviewer.ranks[at].written},{name_of(drawn, at)},{marks[at].name.replace("blank", "")}\n"
  })

  write_file("sheet", "rank,building,decision\n" + lines.join(""))
  write_file("one", layer_of(drawn, :first))
  write_file("two", layer_of(drawn, :second))
  arguments = "one two -t {tenths}/10 --keep {keep.name} --sliver {sliver}"
  ran = run_command("{arguments} -o o --decisions sheet")

  faulty = street.faulty_rows(compared, rows)
  if not faulty.is_empty() {
    expect ran.exit_code == 1 and ran.stdout == "" and read_file("o/merged.geojson") is none
    expect ran.stderr.lines().map(line => "{line.cut(')').0}") == listed.filter_map(at => {
      if not faulty.has(at) { return none }
      "footprints: sheet: row {(try listed.find(at)) + 2} ({name_of(drawn, at)}"
    })

    return
  }

  expected = street.expected_review(compared, rows)
  pairs =
    expected.held_back_pairs.map(((one, other)) => (name_of(drawn, one), name_of(drawn, other)))
  summary = expected_summary(drawn.size, expected)
  expect ran == summary.printed_with_sheet(expected.settled.size, expected.held_back, pairs)
  expect_files(drawn, expected)
  expect_no_work_lost(ran, arguments)
}

// A sketch's id, and its one property, are its position among both volunteers' sketches.
pub fn layer_of(drawn: [Sketch], source: Source) -> Text {
  var features = List<Text>()
  for at, sketch in drawn {
    if sketch.source != source { continue }
    features.push(feature_with("\"id\":{at},\"properties\":\{\"n\":{at}},", sketch.geometry_json()))
  }

  collection(features)
}

fn name_of(drawn: [Sketch], at: Int) -> Text { "{drawn[at].source.name}/{at}" }

fn features_in(path: Str) -> List<Text> { ids_and_labels(contents_of(path), with_geometry: true) }

fn expected_feature(drawn: [Sketch], at: Int, labels: Str) -> Text {
  "{name_of(drawn, at)} \{n:{at},source:{drawn[at].source.name}{labels}} {drawn[at].geometry_json()}"
}

pub fn expect_files(drawn: [Sketch], reviewed: Reviewed) {
  expected = reviewed.outcome
  expect features_in("o/merged.geojson") == expected.kept.map(at => {
    is_by_review = reviewed.settled.any(entry => entry.members.has(at))
    expected_feature(drawn, at, if is_by_review { ",decision:keep" } else { "" })
  })

  duplicates = expected.replaced_by.map(((at, keeper)) => (at, name_of(drawn, keeper)))
  dropped = reviewed.dropped.map(((at, keeper)) => {
    (at, (keeper.map(each => name_of(drawn, each)) else "null") + ",decision:drop")
  })

  expect features_in("o/replaced.geojson")
    == (duplicates + dropped).sorted()
      .map(((at, labels)) => { expected_feature(drawn, at, ",replaced_by:{labels}") })

  var queued = List<Text>(), rows = List<Text>()
  for place, entry in expected.queue {
    for at in entry.members {
      queued.push(expected_feature(drawn, at, ",rank:{place + 1},kind:{entry.kind}"))
    }

    names = entry.members.map(at => name_of(drawn, at)).join(" ")
    rows.push("{place + 1},{entry.kind},{entry.disputed},{entry.disputed.approximate()},{names}")
  }

  expect features_in("o/queued.geojson") == queued
  expect rows_in("o/queue.csv") == rows
  expect rows_in("o/overlaps.csv") == expected.pairs.map(pair => {
    "{name_of(drawn, pair.one)},{name_of(drawn, pair.other)},{pair.shared},{pair.score},{pair.is_match}"
  })

  expect rows_in("o/decisions.csv") == expected_sheet(drawn, reviewed)
}

fn expected_sheet(drawn: [Sketch], reviewed: Reviewed) -> List<Text> {
  var ranked: List<(Text, model.Entry)> = reviewed.settled.map(entry => ("", entry))
  for place, entry in reviewed.outcome.queue { ranked.insert(place, ("{place + 1}", entry)) }
  ranked.flat_map(((rank, entry)) => entry.members.map(at => {
    corner = drawn[at].polygons()[0].shell[0]
    "{rank},{entry.kind},{name_of(drawn, at)},{corner.x},{corner.y},{reviewed.words[at]}"
  }))
}

pub fn expected_summary(count: Int, reviewed: Reviewed) -> Summary {
  expected = reviewed.outcome
  Summary {
    buildings: count,
    kept: expected.kept.size,
    replaced: expected.replaced_by.size + reviewed.dropped.size,
    queued: expected.queue.sum(entry => entry.members.size),
    new: expected.new.size,
    duplicates: expected.replaced_by.size,
    splits: expected.queue.count(entry => entry.kind == "split"),
    conflicts: expected.queue.count(entry => entry.kind == "conflict"),
  }
}
