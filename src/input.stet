// Reads the two CSV files. Both lists come back in an order of their own, so that the order of a
// file's lines can't change the plan.
import csv
import unicode
import ./cells { AskedMaterials, AskedThickness, Count, Name, TicketId, Urgency }
import ./lines { Line, Mistake, filled_lines, read_line }
import ./names {
  appearance, id_order, is_blank, material_key, material_spelling, without_invisibles,
}
import ./shop { Measure, Outline, Request, Sole, Ticket }

// What was read from a file, and the columns that had something in them and weren't read.
pub data Contents<Row> { rows: List<Row>, ignored_columns: List<Text> }

data TicketRow {
  id: TicketId,
  left_length: Measure,
  left_width: Measure,
  right_length: Measure,
  right_width: Measure,
  material: AskedMaterials = AskedMaterials { names: [] },
  thickness: AskedThickness = AskedThickness { range: none },
  rush: Urgency = Urgency { is_rush: false },
}

data SoleRow {
  id: Name,
  length: Measure,
  width: Measure,
  material: Name,
  thickness: Measure,
  quantity: Count = Count { soles: 1 },
}

TicketRow is csv.Csv
SoleRow is csv.Csv

pub fn read_tickets(text: Str) -> Contents<Ticket> {
  file = read_rows<TicketRow>(text, optional_columns: ["material", "thickness", "rush"])
  var tickets = file.rows.map(row => Ticket {
    id: unicode.trim(row.id),
    left: Outline { length: row.left_length, width: row.left_width },
    right: Outline { length: row.right_length, width: row.right_width },
    request: Request { materials: row.material.names, thickness: row.thickness.range },
    is_rush: row.rush.is_rush,
  })

  tickets.sort_by(ticket => id_order(ticket.id))
  Contents { rows: tickets, ignored_columns: file.ignored_columns }
}

// Soles that match are side by side, with the smaller ones first, so the search tries those first.
// A line with none in stock is checked, and then left out.
pub fn read_soles(text: Str) -> Contents<Sole> {
  file = read_rows<SoleRow>(text, optional_columns: ["quantity"])
  rows = file.rows.filter(row => row.quantity.soles > 0)
  spellings = material_spellings(rows)
  var soles = rows.map(row => Sole {
    id: unicode.trim(row.id),
    outline: Outline { length: row.length, width: row.width },
    material: spellings.get(material_key(row.material)) else panic("each row has one"),
    thickness: row.thickness,
    quantity: row.quantity.soles,
  })

  soles.sort_by(
    sole => (
      (sole.material[..], sole.thickness),
      (sole.outline.length, sole.outline.width),
      id_order(sole.id),
    )
  )

  Contents { rows: soles, ignored_columns: file.ignored_columns }
}

// The plan compares materials letter for letter, so a request has to use the stock's spelling.
pub fn spell_like_stock(edit tickets: [Ticket], soles: [Sole]) {
  spellings = Map.of(soles, sole => (material_key(sole.material), sole.material))
  for edit ticket in tickets {
    for edit name in ticket.request.materials {
      if spellings.get(material_key(name)) is some(stocked) { name = stocked }
    }
  }
}

// Materials match by their keys, but a key isn't fit to print, as it has "ss" for "ß". So each key
// gets one of the spellings that were typed. The greatest doesn't depend on the order of the lines.
fn material_spellings(rows: [SoleRow]) -> Map<Text, Text> {
  var spellings = Map<Text, Text>()
  for row in rows {
    spelling = material_spelling(row.material)
    edit chosen = spellings.get_or_insert(material_key(row.material), spelling)
    if spelling > chosen { chosen = spelling }
  }

  spellings
}

fn read_rows<Row: csv.Csv + Owned>(text: Str, optional_columns: [Str]) -> Contents<Row> {
  lines = filled_lines(text)
  header = lines.first() else Line { number: 1, text: "" }
  headings = read_headings(header)
  var reader = reader_for(header, headings)
  columns = csv.column_names<Row>()
  missing = columns.filter(name => not reader.names.has(name) and not optional_columns.has(name))
  if not missing.is_empty() { fail header.mistake("the header lacks {missing.join(", ")}") }

  options = csv.RecordOptions { trim_cells: true, allow_missing: optional_columns }
  var rows = List<Row>(), lines_by_id = Map<Text, Int>()
  var is_ignored = List.filled(headings.size, false)
  for line in lines[1..] {
    read_line(edit reader, line)
    row = reader.decode<Row>(options) catch bad { fail line.mistake("{bad.column}: {bad.message}") }

    // The plan names soles by id, so two that look alike would read like a sole promised twice.
    id = unicode.trim(reader.get("id") else panic("the header was checked"))
    if lines_by_id.get(appearance(id)) is some(earlier) {
      fail line.mistake("the id {id} is already on line {earlier}")
    }

    lines_by_id[appearance(id)] = line.number
    rows.push(row)
    for at, cell in reader.row {
      if is_ignored[at] or columns.has(reader.names[at]) { continue }
      is_ignored[at] = not is_blank(cell)
    }
  }

  Contents { rows, ignored_columns: name_columns(headings, is_ignored) }
}

fn name_columns(headings: [Text], is_chosen: [Bool]) -> List<Text> {
  var names = List<Text>()
  for at, heading in headings {
    if is_chosen[at] {
      names.push(if is_blank(heading) { "column {at + 1}" } else { heading })
    }
  }

  names
}

fn read_headings(header: Line) -> List<Text> {
  var reader = csv.line_reader(',')
  read_line(edit reader, Line { ..header, text: without_invisibles(header.text) })
  reader.row.map(heading => "{unicode.trim(heading)}")
}

// A reader for the rows below this header, which knows each column by the key of its heading.
fn reader_for(header: Line, headings: [Text]) -> csv.LineReader {
  var keys = "", reader = csv.named_line_reader(',')
  csv.add_exact_row(edit keys, headings.map(heading => unicode.name_key(heading)), ',')
  read_line(edit reader, Line { ..header, text: keys })
  reader
}
