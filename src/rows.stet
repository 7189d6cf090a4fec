// Reads a CSV file as records, with one for each line below the header.
import csv
import format
import unicode
import ./lines { Line, filled_lines, read_line }
import ./names { appearance, is_blank, without_invisibles }

// What was read from a file, and the columns that had something in them and weren't read.
pub data Contents<Row> { rows: List<Row>, ignored_columns: List<Text> }

// Row has a field for each column, and one of them has to be `id`. The lines are checked in order,
// so that the mistake that's reported is the first.
pub fn read_rows<Row: csv.Csv + Owned>(text: Str) -> Contents<Row> {
  lines = filled_lines(text)
  header = lines.first() else Line { number: 1, text: "" }
  headings = read_headings(header)
  var reader = reader_for(header, headings)
  known = csv.column_names<Row>()
  optional = optional_columns<Row>()
  check_header(header, reader.names, required: known.filter(name => not optional.has(name)))

  options = csv.RecordOptions { trim_cells: true, allow_missing: optional.map(name => name[..]) }
  var rows = List<Row>(), ids = SeenIds {}, ignored = ignored_columns(headings, reader.names, known)
  for line in lines[1..] {
    read_line(edit reader, line)
    row = reader.decode<Row>(options) catch bad { fail line.mistake("{bad.column}: {bad.message}") }
    ids.add(unicode.trim(reader.get("id") else panic("the header was checked")), line)
    for edit column in ignored { column.look_at(reader.row) }
    rows.push(row)
  }

  filled = ignored.filter(column => column.has_something)
  Contents { rows, ignored_columns: filled.map(column => column.name) }
}

// ## The header

fn read_headings(header: Line) -> List<Text> {
  var reader = csv.line_reader(',')
  read_line(edit reader, Line { ..header, text: without_invisibles(header.text) })
  reader.row.map(heading => "{unicode.trim(heading)}")
}

// Returns a reader for the rows below this header, which knows each column by its heading's key.
// A LineReader only takes its names from the first line that it reads, and can't rename them. So
// the keys are written out as a header for it, and that's also how a repeated one is refused.
fn reader_for(header: Line, headings: [Text]) -> csv.LineReader {
  var keys = "", reader = csv.named_line_reader(',')
  csv.add_exact_row(edit keys, headings.map(heading => unicode.name_key(heading)), ',')
  read_line(edit reader, Line { ..header, text: keys })
  reader
}

// A file may lack a column if its field has a default.
fn optional_columns<Row: csv.Csv>() -> List<Text> {
  :record(fields) = format.layout<Row, csv.Format>.shape() else panic("a row is a record")
  fields.filter(field => field.has_default).map(field => field.name)
}

fn check_header(header: Line, keys: [Text], required: [Text]) {
  missing = required.filter(name => not keys.has(name))
  if not missing.is_empty() { fail header.mistake("the header lacks {missing.join(", ")}") }
}

// ## Repeated ids

// The plan names soles by id, so two that look alike would read like a sole promised twice.
type SeenIds { line_by_appearance: Map<Text, Int> = Map() }

fn SeenIds.add(edit self, id: Str, line: Line) {
  seen = appearance(id)
  if @line_by_appearance.get(seen) is some(earlier) {
    fail line.mistake("the id {id} is already on line {earlier}")
  }

  @line_by_appearance[seen] = line.number
}

// ## Ignored columns

data IgnoredColumn { at: Size, name: Text, has_something: Bool = false }

fn ignored_columns(headings: [Text], keys: [Text], known: [Text]) -> List<IgnoredColumn> {
  var ignored = List<IgnoredColumn>()
  for at, heading in headings {
    if known.has(keys[at]) { continue }
    name = if is_blank(heading) { "column {at + 1}" } else { heading }
    ignored.push(IgnoredColumn { at, name })
  }

  ignored
}

fn IgnoredColumn.look_at(edit self, cells: [Text]) {
  @has_something = @has_something or not is_blank(cells[@at])
}
