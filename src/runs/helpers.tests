// Helpers for the tests in this folder, which run the real main on a simulated machine.
import json
import server/scenarios { CommandResult, read_file, run_command, write_file }
import /src/geojson { layer_of_blocks }

pub fn contents_of(path: Str) -> Text { read_file(path) else panic("no such file") }

pub fn ids_in(path: Str) -> List<Text> {
  layer = json.parse(contents_of(path))
  layer.at("features").items().map(feature => feature.at("id").text())
}

pub fn rows_in(path: Str) -> List<Text> { contents_of(path).lines()[1..].map(row => "{row}") }

pub fn six_files(folder: Str) -> List<Text> {
  layers = ["merged.geojson", "replaced.geojson", "queued.geojson"]
  (layers[..] + ["queue.csv", "overlaps.csv", "decisions.csv"]).map(name => {
    contents_of("{folder}/{name}")
  })
}

pub fn refusal(exit_code: u8, messages: [Str]) -> CommandResult {
  CommandResult { exit_code, stderr: messages.map(message => "footprints: {message}\n").join("") }
}

pub fn run_with_sheet(contents: Str) -> CommandResult {
  write_file("sheet", contents)
  run_command("a b --out o --decisions sheet")
}

// Runs again with the sheet that was written to o.
pub fn expect_no_work_lost(earlier: CommandResult, arguments: Str = "a b") {
  expect run_command("{arguments} --out again --decisions o/decisions.csv") == earlier
  expect six_files("again") == six_files("o")
}

pub fn write_town() {
  write_file("a", layer_of_blocks([
    (`"school"`, 0, 0, 20, 10),
    (`"terrace"`, 30, 0, 54, 10),
    (`"mill"`, 0, 20, 10, 30),
    (`"chapel"`, 30, 20, 40, 30),
  ]))
  write_file("b", layer_of_blocks([
    ("1", 1, 0, 21, 10),
    ("2", 30, 0, 38, 10),
    ("3", 38, 0, 46, 10),
    ("4", 46, 0, 54, 10),
    ("5", 5, 24, 15, 34),
    ("6", 40, 20, 44, 26),
  ]))
}

// One group, or at --sliver 10 two: a with b, and c with d.
pub fn write_four_houses() {
  write_file("a", layer_of_blocks([(`"a"`, 0, 0, 10, 10), (`"c"`, 14, 0, 24, 10)]))
  write_file("b", layer_of_blocks([(`"b"`, 5, 0, 15, 10), (`"d"`, 19, 0, 29, 10)]))
}
