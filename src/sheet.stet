// Reads the rows of a decisions sheet, as a spreadsheet saves it. What they mean isn't judged here.
import csv
import system
import unicode

// `faults` are those of the rows that are broken CSV, which aren't in `rows`.
pub data Sheet { rows: List<Row>, faults: List<Fault> }

// The headings are row 1. An id may end in a space, so `building` is the one cell not trimmed.
pub data Row { number: Int, rank: Text, building: Text, x: Text, y: Text, decision: Text }

// `subject` is the row's building, or its text if it's broken.
pub data Fault { row: Int, subject: Text = "", reason: Text }

pub data BadSheet { faults: List<Fault> }

pub fn Fault.message(self) -> Text {
  if @subject.is_empty() { "row {@row}: {@reason}" } else { "row {@row} ({@subject}): {@reason}" }
}

table Heading | is_required: Bool {
  rank        | false
  building    | true
  x           | false
  y           | false
  decision    | true
}

// One row of the file. A broken one has a `flaw`, and no cells.
data Record { first_line: Text, cells: List<Text>, flaw: csv.ErrorKind? }

// Fails if the headings are faulty, since no row can be read without them.
pub fn parse(contents: [u8]) -> Sheet {
  // A spreadsheet may save in another encoding. Each byte that isn't UTF-8 gets its own escape, as
  // in a file's name, so that ranks which differ stay different.
  records = split_records(system.decode_file_name(contents))
  top = records.find_where(record => not record.is_blank()) else records.size
  headings = read_headings(records.get(top))
  columns = Heading.all.map(heading => headings.find(heading.name))

  var sheet = Sheet { rows: [], faults: [] }
  for at in top + 1..records.size {
    record = records[at]
    number = at - top + 1
    if record.flaw is some(flaw) {
      sheet.faults.push(record.fault(number, "{flaw.message()}"))
    } else if record.row(number, columns) is some(row) {
      // A comma without quotes would leave the wrong cell under a heading.
      if record.cells.find_last_where(cell => not is_blank(cell)) is some(last)
          and last >= headings.size {
        sheet.faults.push(record.fault(number, "it has more cells than there are headings"))
      } else {
        sheet.rows.push(row)
      }
    }
  }

  sheet
}

// Reads by lines, so as to go on past a broken row. A blank line is a row too, as in a spreadsheet.
fn split_records(text: Str) -> List<Record> {
  var reader = csv.line_reader(','), records = List<Record>()
  reader.max_row_bytes = Size.largest()
  for line in text.split_inclusive('\n') {
    if not reader.is_mid_row() {
      records.push(Record { first_line: line.trim(), cells: [], flaw: none })
    }

    edit record = records[records.size - 1]
    match reader.add_line(line) {
      :row => record.cells = reader.row
      :invalid(flaw) => record.flaw = flaw
      :need_input => {}
    }
  }

  if reader.end() is :invalid(flaw) { records[records.size - 1].flaw = flaw }
  records
}

fn read_headings(top: read Record?) -> List<Text> {
  record = top else fail BadSheet { faults: [Fault { row: 1, reason: "there are no headings" }] }
  if record.flaw is some(flaw) {
    fail BadSheet { faults: [record.fault(1, "{flaw.message()}")] }
  }

  headings = record.cells.map(cell => unicode.trim(cell).lower_ascii())
  var faults = List<Fault>()
  for heading in Heading.all {
    count = headings.count(each => each == heading.name)
    if count > 1 {
      faults.push(Fault { row: 1, reason: "the heading {heading.name} is repeated" })
    } else if count == 0 and heading.is_required {
      faults.push(Fault { row: 1, reason: "the heading {heading.name} is missing" })
    }
  }

  if not faults.is_empty() { fail BadSheet { faults } }
  headings
}

// `columns` says where each heading is. Returns none if there's nothing under any but `rank`.
fn Record.row(self, number: Int, columns: [Int?]) -> Row? {
  cells = columns.map(column => if column is some(at) { @cells.get(at) else "" } else { "" })
  if Heading.all.all(heading => heading is :rank or is_blank(cells[Int(heading)])) { return none }

  Row {
    number,
    rank: unicode.trim(cells[Int(Heading.rank)]),
    building: readable(cells[Int(Heading.building)]),
    x: unicode.trim(cells[Int(Heading.x)]),
    y: unicode.trim(cells[Int(Heading.y)]),
    decision: readable(unicode.trim(cells[Int(Heading.decision)])),
  }
}

fn Record.is_blank(self) -> Bool { @flaw is none and @cells.all(cell => is_blank(cell)) }

fn Record.fault(self, number: Int, reason: Str) -> Fault {
  Fault { row: number, subject: readable(@first_line), reason: "broken CSV: {reason}" }
}

fn is_blank(cell: Str) -> Bool { unicode.trim(cell).is_empty() }

// Puts U+FFFD in place of the bytes that were escaped, for text that a message may show.
fn readable(text: Str) -> Text { system.raw_name_bytes(text).utf8_lossy() }
