// The command: reads the two layers, compares them, applies any reviewer's decisions, and saves the
// result as a new folder. The claims that tie those steps together are at the end of this file.
import cli
import file_trees
import io
import system
import ./comparison { Comparison }
import ./crs { common_crs }
import ./layer { Building, Layer, Source }
import ./overlaps
import ./report
import ./settlement { Verdict }
import ./sheet
import ./slivers { SliverArea }
import ./threshold { Threshold }
import ./verdicts

// Compares two volunteers' building outlines, and writes a merged layer and a review queue.
data Options {
  first: cli.File,  // one volunteer's GeoJSON
  second: cli.File,  // the other's
  out: cli.File,  // the folder to create, which may already exist if it's empty
  threshold: Threshold = threshold.usual,  // the least overlap for a match, such as 0.75 or 75%
  keep: Source = :first,  // whose outline to keep of two duplicates
  // an overlap of at most this area doesn't join buildings into a group,
  // unless it's a match or both would be kept; on a centimeter grid,
  // --sliver 10000 is one square meter
  sliver: SliverArea = 0,
  decisions: cli.File?,  // a decisions.csv that a reviewer has filled in
}

Options is cli.Cli {
  first as "FIRST"
  second as "SECOND"
  out as "-o --out FOLDER"
  threshold as "-t --threshold SHARE"
  keep as "--keep"
  sliver as "--sliver AREA"
  decisions as "--decisions SHEET"
}

data SheetFile { name: Text, contents: List<u8> }

type Failure = bad_input(problems: List<Text>) | read_failed(Text) | write_failed(Text)

fn main() -> u8 {
  claim if result == 0 { run never failed }

  // Apart from --help, success means that a run finished, and so that its folder was saved.
  claim if result == 0 { run returned _ or cli.report returned 0 }

  options = cli.read<Options>("footprints", reject_repeats: true) catch e { return cli.report(e) }
  run(options) catch failure {
    return match failure {
      :bad_input(problems) => complain(1, problems)
      :read_failed(message) => complain(2, [message])
      :write_failed(message) => complain(3, [message])
    }
  }

  0
}

fn run(options: Options) {
  claim if succeeds { save returned _ }

  var problems = List<Text>()
  first = load(options.first.path(), options.first.text(), :first, edit problems)
  second = load(options.second.path(), options.second.text(), :second, edit problems)
  filled = if options.decisions is some(file) { load_sheet(file) } else { none }
  (some(a), some(b)) = (first, second) else fail Failure.bad_input(problems)
  crs = common_crs(a.crs, b.crs) catch _ {
    fail Failure.bad_input(["the files have different crs members, so they aren't on one grid"])
  }

  buildings = a.buildings + b.buildings
  compared = comparison.compare(buildings, options.threshold, options.keep, options.sliver)
  outcome = settlement.settle(compared, read_verdicts(filled, buildings, compared))
  save(options.out.path(), report.files(buildings, compared, outcome, crs)) catch e {
    fail Failure.write_failed("can't save {options.out.text()}: {e}")
  }

  print_messages(report.held_back_warnings(buildings, outcome))
  Console.print(report.summary(buildings, compared, outcome))
  if filled is not none { Console.print(report.review_summary(outcome)) }
}

// Returns none if the file has problems, which it adds to the list.
fn load(path: Path, name: Str, source: Source, edit problems: List<Text>) -> Layer? {
  claim if succeeds and result is some(loaded) {
    any io.read(from, _) returned contents {
      from == path and layer.are_read_from(contents, source, loaded.buildings)
    }
  }

  contents = io.read(path) catch e { fail Failure.read_failed("{e}") }
  layer.parse(contents, source) catch e {
    for problem in e.problems { problems.push("{name}: {problem}") }
    none
  }
}

fn load_sheet(file: cli.File) -> SheetFile {
  claim if succeeds {
    any io.read(from, _) returned contents { from == file.path() and result.contents == contents }
  }

  contents = io.read(file.path()) catch e { fail Failure.read_failed("{e}") }
  SheetFile { name: file.text(), contents }
}

// With no sheet, nothing is decided.
fn read_verdicts(
  filled: SheetFile?,
  buildings: [Building],
  compared: Comparison,
) -> List<Verdict?> {
  claim if succeeds { result.size == buildings.size }
  claim if succeeds and filled is none {
    every verdict in result { verdict is none }
  }

  claim if succeeds and filled is some(file) {
    sheet.parse(file.contents) returns rows
      and verdicts.are_given_by(rows, buildings, compared.sorting, result)
      and verdicts.keep_the_chosen(rows, buildings, compared.sorting.groups, result)
  }

  file = filled else return List<Verdict?>.filled(buildings.size, none)
  verdicts.from_sheet(sheet.parse(file.contents), buildings, compared.sorting) catch e {
    fail Failure.bad_input(e.faults.map(fault => "{file.name}: {fault.message()}"))
  }
}

// The folder appears whole or not at all. One that has anything in it is refused, since it may hold
// the inputs, or a queue that someone is working through.
fn save(folder: Path, files: [report.File]) {
  claim never uses files except [file_trees.save_tree_with, file_trees.TreeWriter.add_file]
  claim before file_trees.save_tree_with(_, options, _) { not options.replace_target }
  claim if succeeds { file_trees.save_tree_with returned _ }

  options = system.TreeOptions {
    max_total_bytes: Size.largest(),
    mode: 0o666,
    allow_empty_target: true,
  }

  file_trees.save_tree_with(folder, options, tree => {
    for file in files { tree.add_file(file.name, fill: add => add(file.contents)) }
  })
}

fn complain(exit_code: u8, messages: [Text]) -> u8 {
  print_messages(messages)
  exit_code
}

fn print_messages(messages: [Text]) {
  for message in messages { Log.line("footprints: {system.unquoted_line(message)}") }
}

// The claims below are about the whole program. They follow the buildings from the user's files to
// the saved folder, so that what's proved of each step holds of what's saved.

// What's compared is all that was read from the two files, by the user's own options.
claim before comparison.compare(buildings, threshold, keep, sliver) {
  any cli.read<Options>(_, _, _, _, _) returned options {
    threshold == options.threshold
      and keep == options.keep
      and sliver == options.sliver
      and any load(first_path, _, first_source, _) returned some(a) {
        any load(second_path, _, second_source, _) returned some(b) {
          first_path == options.first.path()
            and second_path == options.second.path()
            and first_source is :first
            and second_source is :second
            and identical(buildings, a.buildings + b.buildings)
        }
      }
  }
}

// The verdicts are those of the user's sheet, if there is one.
claim before read_verdicts(filled, _, _) {
  any cli.read<Options>(_, _, _, _, _) returned options {
    if options.decisions is some(named) {
      any load_sheet(file) returned loaded { file.path() == named.path() and filled == loaded }
    } else {
      filled is none
    }
  }
}

claim before read_verdicts(_, listed, checked) {
  any comparison.compare(buildings, _, _, _) returned compared {
    identical(listed, buildings) and identical(checked, compared)
  }
}

claim before settlement.settle(compared, given) {
  any read_verdicts(_, _, checked) returned found {
    identical(checked, compared) and found == given
  }
}

// What's saved is that comparison as it was settled, and has each of those buildings once.
claim before save(_, files) {
  any comparison.compare(buildings, _, _, _) returned compared {
    any settlement.settle(given, _) returned outcome {
      identical(given, compared)
        and report.are_files_of(files, buildings, outcome)
        and every building in 0..buildings.size { report.times_written(files, building) == 1 }
    }
  }
}

// Whatever the sheet says, no ground is in the merged layer twice.
claim before report.files(buildings, _, outcome, _) {
  overlaps.stand_apart(buildings, outcome.kept)
}

// A group that's settled with first or second has a building of that volunteer's in the merged
// layer.
claim before report.files(buildings, _, outcome, _) {
  any read_verdicts(filled, _, _) returned _ {
    if filled is some(file) {
      sheet.parse(file.contents) returns rows
        and verdicts.merges_the_chosen(rows, buildings, outcome)
    }
  }
}

// Nothing is written except by `save`, from `run`.
claim never uses files except [io.read, save]
claim never uses save except [run]
