// The command: reads the two layers, compares them, and saves the result as a new folder.
import cli
import file_trees
import io
import system
import ./layer { Layer, Source }
import ./report
import ./review
import ./threshold { Threshold }

// Compares two volunteers' building outlines, and writes a merged layer and a review queue.
data Options {
  first: cli.File,  // one volunteer's GeoJSON
  second: cli.File,  // the other's
  out: cli.File,  // the folder to create, which may already exist if it's empty
  threshold: Threshold = threshold.usual,  // the least overlap for a match, such as 0.75 or 75%
  keep: Source = :first,  // whose outline to keep of two duplicates
}

Options is cli.Cli {
  first as "FIRST"
  second as "SECOND"
  out as "-o --out FOLDER"
  threshold as "-t --threshold SHARE"
  keep as "--keep"
}

type Failure = bad_input(problems: List<Text>) | read_failed(Text) | write_failed(Text)

fn main() -> u8 {
  options = cli.read<Options>("footprints") catch e { return cli.report(e) }
  run(options) catch failure {
    return match failure {
      :bad_input(problems) => complain(1, problems)
      :read_failed(message) => complain(2, [message])
      :write_failed(message) => complain(3, [message])
    }
  }

  0
}

fn run(options: Options) {
  var problems = List<Text>()
  first = load(options.first.path(), options.first.text(), :first, edit problems)
  second = load(options.second.path(), options.second.text(), :second, edit problems)
  (some(a), some(b)) = (first, second) else fail Failure.bad_input(problems)
  if a.crs is some(one) and b.crs is some(other) and not one.root().equals(other.root()) {
    fail Failure.bad_input(["the files have different crs members, so they aren't on one grid"])
  }

  crs = a.crs else b.crs
  buildings = a.buildings + b.buildings
  outcome = review.compare(buildings, options.threshold, options.keep)
  save(options.out.path(), report.files(buildings, outcome, crs)) catch e {
    fail Failure.write_failed("can't save {options.out.text()}: {e}")
  }

  Console.print(report.summary(buildings, outcome))
}

// Returns none if the file has problems, which it adds to the list.
fn load(path: Path, name: Str, source: Source, edit problems: List<Text>) -> Layer? {
  contents = io.read(path) catch e { fail Failure.read_failed("{e}") }
  layer.parse(contents, source) catch e {
    for problem in e.problems { problems.push("{name}: {problem}") }
    none
  }
}

// The folder appears whole or not at all. One that has anything in it is refused, since it may hold
// the inputs, or a queue that someone is working through.
fn save(folder: Path, files: [report.File]) {
  options = system.TreeOptions {
    max_total_bytes: Size.largest(),
    mode: 0o666,
    allow_empty_target: true,
  }

  file_trees.save_tree_with(folder, options, tree => {
    for file in files { tree.add_file(file.name, fill: add => add(file.contents)) }
  })
}

fn complain(exit_code: u8, messages: [Text]) -> u8 {
  for message in messages { Log.line("footprints: {system.unquoted_line(message)}") }
  exit_code
}
