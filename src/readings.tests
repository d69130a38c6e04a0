// What the file holds, or why it's refused.
fn outcome(file: [u8]) -> Text {
  dataset = parse(file) catch e { return "{e}" }
  rows = dataset.readings.map(row => "{row.line} {row.time} {row.value}/{row.units}")
  "{dataset.kind.name}: {rows.join(", ")}"
}

test "the columns say what kind of data a file has" {
  expect outcome("time,value\n2027-01-04,-1.5\n") == "measurements: 2 2027-01-04 -1.5/1"
  expect outcome("time,defective,inspected\n2027-01-04,50,50") == "defectives: 2 2027-01-04 50/50"
  expect outcome("time,defects\n2027-01-04,0\n") == "defects_per_row: 2 2027-01-04 0/1"
  expect outcome("time,defects,inspected\n2027-01-04,7,2.5\n") == "defects: 2 2027-01-04 7/2.5"
}

test "a spreadsheet's export is read, and its lines keep their numbers" {
  export = "Note, Value ,TIME\r\n\"two\r\nlines\", 5 ,2027-01-04\r\n\r\n,6, 2027-01-05\r\n"
  expect outcome(concat([[0xef, 0xbb, 0xbf], export]))
    == "measurements: 2 2027-01-04 5/1, 5 2027-01-05 6/1"
}

test "columns that aren't used may share a name" {
  expect outcome(
    "time,{each("unit,value,unit", "Note,value,note", " ,value, ")}\n2027-01-04,g,5,C\n"
  ) == "measurements: 2 2027-01-04 5/1"
}

// A column that's put in at some place, with one of a few names so that they often repeat.
data Extra { place: u8, name: u8, cell: Text }

// The cell spans lines, and its text begins, after any spaces, with a comma or a line break.
fn is_refused(cell: Str) -> Bool {
  chars = cell.char_list()
  chars.any(char => char is '\r' | '\n')
    and chars.filter(char => char is '\r' | '\n' or not char.is_space()) is [',' | '\r' | '\n', ..]
}

test "other columns make no difference, unless a lone quote joins lines" (extras: List<Extra>) {
  var columns: List<(Text, Text)> = [("time", "2027-01-04"), ("defects", "7"), ("inspected", "2")]
  for extra in extras {
    name = ["note", "Note", "", " ", "times"][extra.name % 5]
    quoted = "\"{extra.cell.replace("\"", "\"\"")}\""
    columns.insert(Int(extra.place) % (columns.size + 1), (name, quoted))
  }

  file = "{columns.map(column => column.0).join(",")}\n{columns.map(column => column.1).join(",")}"
  expect outcome(file)
    == if extras.any(extra => is_refused(extra.cell)) {
      "line 2: a lone quote joins this row to a later line"
    } else {
      "defects: 2 2027-01-04 7/2"
    }
}

type Space = Char where it is ' ' | '\t' | '\u{a0}'
type Spaces = List<Space> where it.size <= 2

fn text_of(spaces: [Space]) -> Text { spaces.map(space => "{space}").join("") }

// What a person might type in a column of notes.
type Note = empty | word | quoted | two_lines | ditto(Spaces)

fn Note.typed(self) -> Text {
  match self {
    :empty => ""
    :word => "new roll"
    :quoted => `", and more"`
    :two_lines => "\"new roll,\nfrom the store\""
    :ditto(spaces) => "\"{text_of(spaces)}"
  }
}

type Place = Int where 0 <= it < 12

test "a ditto mark never loses a row, whatever notes are around it" (notes: [(Place, Note)]) {
  // The header and three rows have three notes each: at the start, in the middle and at the end.
  var cells: List<Text> = List.filled(12, "")
  for (place, note) in notes { cells[place] = note.typed() }
  lines = List.filled_by(4, at => {
    (time, value) = if at == 0 { ("time", "value") } else { ("2027-01-04", "{at}") }
    "{cells[3 * at]},{time},{cells[3 * at + 1]},{value},{cells[3 * at + 2]}"
  })

  dataset = parse(lines.join(each("\n", "\r\n", "\n\n"))) catch _ {
    expect cells.any(cell => unicode.trim(cell) == `"`)
    return
  }

  expect dataset.readings.map(reading => reading.value) == [1.0, 2.0, 3.0]
}

test "two ditto marks in a column are refused, with the first one's line" (spaces: Spaces) {
  (column, first, gap) = (each(0..5), each(0..3), each(1, 2))
  var rows: List<List<Text>> = [["a", "time", "b", "value", "c"]]
  rows.grow_by(4, ["", "2027-01-04", "", "1", ""])
  rows[first][column] = Note.ditto(spaces).typed()
  rows[first + gap][column] = `"`
  expect outcome(rows.map(row => row.join(",")).join(each("\n", "\r\n")))
    == "line {first + 1}: a lone quote joins this row to a later line"
}

test "a bare CR between two ditto marks is a line break too" {
  expect outcome("time,value,note\n2027-01-04,1,\"\r2027-01-05,2,\"\n")
    == "line 2: a lone quote joins this row to a later line"
}

test "a quoted cell is read if it's on one line, or begins with anything else" {
  note = each(`","`, `" , a"`, `" "`, `""`, "\"a\n\"", "\" a,\r\n,b\"", "\"\"\"\n\"", "\";\n\"")
  expect outcome("time,value,note\n2027-01-04,1,{note}\n") == "measurements: 2 2027-01-04 1/1"
}

test "a row needs a cell for each column, so a decimal comma can't cut a number short" {
  expect outcome("time,value,note\n2027-01-04,1,a\n2027-01-05,{each("5", "5,5,a", "5,5,")}\n")
    == "a row has a different number of cells than the header, on line 3"
}

test "a column that's used can't be there twice" {
  expect outcome("time,defects,inspected,{each("time", "Defects", "inspected ")}\n2027-01-04,1,1,1")
    == "two columns have the same name, on line 1"
}

test "a header that leaves any doubt is refused" {
  expect outcome(each("", "value\n")) == "the header has no column named time"
  expect outcome(each("time,weight\n", "time,value,defects\n"))
    == "the header needs exactly one of the columns value, defective and defects"
  expect outcome("time,defective\n2027-01-04,1\n") == "the header has no column named inspected"
}

test "a bad cell is refused with its line" {
  expect outcome("time,value\nnoon,1\n")
    == `line 2: time must be written like 2027-01-04 08:30, not "noon"`
  expect outcome("time,defective,inspected\n2027-01-04,6,5\n")
    == "line 2: more units are defective than were inspected"
  expect outcome([0xff]) == "the file isn't UTF-8 text"
}

test "a measurement is a finite number" {
  value = each("", "n/a", "nan", "inf", "-1e101")
  expect outcome("time,value\n2027-01-04,{value}\n")
    == "line 2: value must be a number from -1e100 to 1e100, not \"{value}\""
}

test "a count is a whole number" {
  count = each("-1", "1.5", "1e16")
  expect outcome("time,defects\n2027-01-04,{count}\n")
    == "line 2: defects must be a whole number from 0 to 1e15, not \"{count}\""
}

test "something has to be inspected" {
  file = "time,{each("defective", "defects")},inspected\n2027-01-04,0,{each(0, -1)}\n"
  expect outcome(file).starts_with("line 2: inspected must be")
}

test "a damaged file is refused, or gives only possible readings" (position: u16, new_byte: u8?) {
  var file = copy "time,defective,inspected\n\"2027-01-04T08:30+01:00\",3,50\n".bytes
  at = Int(position) % file.size
  if new_byte is some(byte) { file[at] = byte } else { file.truncate(at) }
  dataset = parse(file) catch _ { return }
  expect dataset.readings.all(row => 0.0 <= row.value <= row.units and row.units >= 1.0)
}
