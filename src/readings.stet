// Reads the CSV file of measurements or counts.
import csv
import json
import unicode
import ./times { Time }

// What a file's numbers are, and the name of the column that has them.
pub table Kind    | column: Str {
  measurements    | "value"
  defectives      | "defective"  // units that failed, out of those inspected
  defects         | "defects"  // flaws in an amount inspected, of which one unit may have many
  defects_per_row | "defects"  // flaws with no amount given, so that each row is taken for one unit
}

pub data Reading {
  line: Int,
  time: Time,
  value: F64,  // the measurement or the count
  units: F64,  // how much was inspected, which is 1 for a measurement
}

pub data Dataset { kind: Kind, readings: List<Reading> }

// These ranges keep every total, rate and limit finite, and every count exact.
const max_magnitude = 1e100
const min_amount = 1e-100
const max_count = 1e15

table Number  | description: Str {
  measurement | "a number from -1e100 to 1e100"
  count       | "a whole number from 0 to 1e15"
  unit_count  | "a whole number from 1 to 1e15"
  amount      | "a positive number from 1e-100 to 1e100"
}

fn Number.allows(self, number: F64) -> Bool {
  is_whole = number == number.floor()
  match self {
    :measurement => number.abs() <= max_magnitude
    :count => is_whole and 0.0 <= number <= max_count
    :unit_count => is_whole and 1.0 <= number <= max_count
    :amount => min_amount <= number <= max_magnitude
  }
}

pub type BadData =
  | not_utf8
  | lone_quote(line: Int)
  | missing_column(Text)
  | unclear_kind
  | bad_cell(line: Int, column: Text, found: Text, expected: Text)
  | too_many_defective(line: Int)

pub BadData is Shown {
  fn text(self) -> Text {
    match self {
      :not_utf8 => "the file isn't UTF-8 text"
      :lone_quote(line) => "line {line}: a lone quote joins this row to a later line"
      :missing_column(name) => "the header has no column named {name}"
      :unclear_kind => "the header needs exactly one of the columns value, defective and defects"
      :bad_cell(line, column, found, expected) =>
        "line {line}: {column} must be {expected}, not {json.encode(found)}"
      :too_many_defective(line) => "line {line}: more units are defective than were inspected"
    }
  }
}

// `csv.named_reader` would refuse any repeated name, even among the columns that aren't used.
data Header { line: Size, names: List<Text> }
data Row { header: read Header, line: Size, cells: [Text] }

fn kind_of(header: Header) -> Kind {
  defects: Kind = if header.names.has("inspected") { :defects } else { :defects_per_row }
  [kind] = [Kind.measurements, :defectives, defects].filter(known => header.names.has(known.column))
    else fail BadData.unclear_kind
  kind
}

fn cell(row: Row, column: Str) -> Str {
  Header { line, names } = row.header
  at = names.find(column) else fail BadData.missing_column(column)
  if names[at + 1..].has(column) { fail csv.ParseError { line, kind: :duplicate_column } }
  row.cells[at].trim()
}

fn number_in(row: Row, column: Str, expected: Number) -> F64 {
  text = cell(row, column)
  if text.to_float() is some(number) and expected.allows(number) { return number }
  fail BadData.bad_cell(row.line, column, text, expected.description)
}

fn parse_row(row: Row, kind: Kind) -> Reading {
  if row.cells.size != row.header.names.size {
    fail csv.ParseError { line: row.line, kind: :wrong_cell_count }
  }

  written = cell(row, "time")
  time = Time.read(written)
    else fail BadData.bad_cell(row.line, "time", written, "written like 2027-01-04 08:30")

  value = number_in(row, kind.column, if kind is :measurements { :measurement } else { :count })
  units = match kind {
    :defectives => number_in(row, "inspected", :unit_count)
    :defects => number_in(row, "inspected", :amount)
    :defects_per_row | :measurements => 1.0
  }

  if kind is :defectives and value > units { fail BadData.too_many_defective(row.line) }
  Reading { line: row.line, time, value, units }
}

const line_breaks = ascii_set("\r\n")

// To CSV, a ditto mark opens a quoted cell, which takes in every row up to the next quote. Its text
// then begins with the comma or the line break that was meant to end the cell.
fn joins_lines_by_lone_quote(text: Str) -> Bool {
  line_end = text.bytes.find_in(line_breaks) else return false
  first_line = unicode.trim(text[..line_end])
  first_line.is_empty() or first_line.starts_with(",")
}

fn next_row(edit rows: csv.Reader) -> Bool {
  if not rows.next() { return false }
  if rows.row.any(text => joins_lines_by_lone_quote(text)) { fail BadData.lone_quote(rows.line) }
  true
}

pub fn parse(bytes: [u8]) -> Dataset {
  var rows = csv.reader(bytes.utf8() else fail BadData.not_utf8, ',')
  if not next_row(edit rows) { fail BadData.missing_column("time") }
  header = Header { line: rows.line, names: rows.row.map(name => name.trim().lower_ascii()) }
  if not header.names.has("time") { fail BadData.missing_column("time") }
  kind = kind_of(header)

  var readings = List<Reading>()
  while next_row(edit rows) {
    readings.push(parse_row(Row { header, line: rows.line, cells: rows.row }, kind))
  }

  Dataset { kind, readings }
}
