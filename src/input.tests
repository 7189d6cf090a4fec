import random
import ./drawn { Sheet, draw_shop, sole_sheet, ticket_sheet }
import ./files {
  complaint, shown_soles, shown_tickets, sole_header, soles_in, ticket_header, tickets_in,
  unclosed_quote,
}
import ./samples { outline, sole }

test "a ticket has a size for each shoe" {
  expect tickets_in(ticket_header + "T1,270,95,272.5,96.125\n")
    == [Ticket { id: "T1", left: outline(270, 95), right: outline(272.5, 96.125) }]
}

test "a spreadsheet's columns, spacing, capitals and empty rows are accepted" {
  text = "\u{feff}Material, ID ,Thickness,Note,Width,Length\r\n"
    + " Rubber , S1 ,4.0,\"old, but fine\",110,300\r\n,,,,,\r\n\r\n"

  expect soles_in(text) == [sole("S1", 300, 110, material: "rubber", thickness: 4)]
}

test "a header alone is an empty list" {
  expect tickets_in(ticket_header) == [] and soles_in(sole_header) == []
}

test "a missing column is named, even if there are no rows" {
  expect complaint("id,length,width\n") == "1: the header lacks material, thickness"
  expect complaint("") == "1: the header lacks id, length, width, material, thickness"
}

const not_a_number = "must be a number with at most 3 decimal places"
const wrong_size = "a row has a different number of cells than the header"

table BadRow    | row: Str                     | complaint: Text {
  zero          | "S1,0,110,rubber,4"          | "2: length: must be more than 0"
  negative      | "S1,300,-1,rubber,4"         | "2: width: must be more than 0"
  unit          | "S1,300,110,rubber,4mm"      | "2: thickness: {not_a_number}"
  too_fine      | "S1,300.0001,110,rubber,4"   | "2: length: {not_a_number}"
  too_large     | "S1,10000000000000000,1,a,4" | "2: length: {not_a_number}"
  no_number     | "S1,,110,rubber,4"           | "2: length: is empty, but {not_a_number}"
  no_id         | " ,300,110,rubber,4"         | "2: id: can't be blank"
  no_material   | "S1,300,110,,4"              | "2: material: can't be blank"
  short         | "S1,300,110,rubber"          | "2: {wrong_size}"
  decimal_comma | "S1,300,110,rubber,4,5"      | "2: {wrong_size}"
  open_quote    | "S1,300,110,\"rubber,4"      | "2: {unclosed_quote}"
}

test "a bad row is refused, with its line and the reason" {
  bad = each(BadRow.all)
  expect complaint(sole_header + bad.row) == bad.complaint
}

test "any damage to a file is read or refused, without a panic" (position: u8, byte: Ascii) {
  var bytes = copy (sole_header + "S1,300,110.5,\"rubber\",4\nS2,1,1,a,1\n").bytes
  bytes[Int(position) % bytes.size] = byte
  _ = complaint(bytes.utf8_lossy())
}

test "an empty row is skipped wherever it is, and still counts as a line" {
  empty = each("", " \t", ",,", ",,,,", " , ,,,,,,\r") + "\n"
  text = "\u{feff}" + empty + sole_header + empty + "S1,300,110,rubber,4\n" + empty
  expect soles_in(text) == [sole("S1", 300, 110)]
  expect complaint(text + "S2,0,110,rubber,4\n") == "6: length: must be more than 0"
}

test "a row of quoted blanks is empty, but a blank line doesn't close a quote" {
  expect soles_in(sole_header + `"","",""," ",""`) == []
  expect complaint(sole_header + "\"S\n,\n1\",300,110,rubber,4") == "2: {unclosed_quote}"
}

const noted_header = "id,length,width,material,thickness,note\n"

test "ditto marks don't make a sole vanish" {
  soles = "A,300,110,rubber,4,Vibram\nB,300,110,rubber,4,\"\nC,300,110,rubber,4,\"\n"
  expect complaint(noted_header + soles) == "3: {unclosed_quote}"
}

test "an open quote and an inch mark don't make tickets vanish" {
  text = """
    id,left_length,left_width,right_length,right_width,note
    T1,270,95,270,95,"rush
    T2,270,95,270,95,
    T3,270,95,270,95,heel 2"
    """

  expect tickets_in(text) fails Mistake { line: 2, .. }
}

// Tries a quote at the start of each cell, with another at the end of each cell from there on.
fn expect_no_row_lost(edit rng: random.Rng, sheet: Sheet, count_rows: fn(Str) -> Int?) {
  short = Sheet { ..sheet, rows: sheet.rows.first_items(3) }
  file = short.file(edit rng)
  expect count_rows(file) == short.rows.size
  for open in 0..file.size {
    if open > 0 and file[open - 1] is not ',' | '\n' { continue }
    for close in open..file.size {
      if file[close] is not ',' | '\r' | '\n' { continue }
      spoiled = "{file[..open]}\"{file[open..close]}\"{file[close..]}"
      if count_rows(spoiled) is some(count) { expect count == short.rows.size }
    }
  }
}

test "wherever two stray quotes land, the file is refused or every row is read" (seed: u64) {
  var rng = random.new(seed)
  sample = draw_shop(edit rng)
  tickets = ticket_sheet(edit rng, sample)
  soles = sole_sheet(edit rng, sample)
  expect_no_row_lost(edit rng, tickets, file => (tickets_in(file) catch _ { return none }).size)
  expect_no_row_lost(edit rng, soles, file => (soles_in(file) catch _ { return none }).size)
}

const stray_marks: List<Text> = ["\"", "\"", "\"", "\"new", "2\"", "\"\""]

// The lines of a file with up to four columns of notes. In two lines, which may include the header,
// most notes are stray marks, and one may be missing.
fn draw_marked_lines(edit rng: random.Rng, sheet: Sheet) -> List<Text> {
  var rows = ([sheet.columns] + sheet.rows).map(row => row.map(cell => drawn.typed(cell)))
  marked = [rng.below(rows.size), rng.below(rows.size)]
  var column = 0
  for n in 0..1 + rng.below(4) {
    if rng.below(3) == 0 { column = rng.below(sheet.columns.size + 1) }
    for at, edit row in rows {
      if not marked.has(at) or rng.below(4) == 0 {
        row.insert(column, "note {n}")
      } else if rng.below(8) > 0 {
        row.insert(column, stray_marks[rng.below(stray_marks.size)])
      }
    }
  }

  rows.map(row => row.join(","))
}

fn expect_one_row_a_line(lines: [Text], read: fn(Str) -> List<Text> fails Mistake) {
  rows = read(lines.join("\n")) catch _ { return }
  expect rows.size == lines.size - 1
  for line in lines[1..] {
    alone = read("{lines[0]}\n{line}") catch _ { panic("a line was only read along with another") }
    expect alone.size == 1 and rows.has(alone[0])
  }
}

test "a file is refused, or each line is one row, just as if it were the only one" (seed: u64) {
  var rng = random.new(seed)
  sample = draw_shop(edit rng)
  tickets = ticket_sheet(edit rng, sample)
  soles = sole_sheet(edit rng, sample)
  for _ in 0..20 {
    expect_one_row_a_line(draw_marked_lines(edit rng, tickets), shown_tickets)
    expect_one_row_a_line(draw_marked_lines(edit rng, soles), shown_soles)
  }
}

// Puts a line break inside the quotes of each cell in turn, in the header and a blank row too.
fn expect_breaks_refused(sheet: Sheet, line_break: Str, read: fn(Str) -> List<Text> fails Mistake) {
  var rows = ([sheet.columns] + sheet.rows).map(row => row + ["note"])
  rows.insert(1, List.filled(rows[0].size, ""))
  expect (read(all_quoted(rows)) catch _ { panic("it has no mistake") }).size == sheet.rows.size
  for at, row in rows {
    for column in 0..row.size {
      var broken = copy rows
      broken[at][column] += line_break
      expect read(all_quoted(broken)) fails Mistake { line, message }
        and line == at + 1
        and message.ends_with("a cell must stay on one line")
    }
  }
}

fn all_quoted(rows: [List<Text>]) -> Text { rows.map(row => "\"{row.join("\",\"")}\"\n").join("") }

test "a line break in any cell is refused, on the line where its quote opens" (seed: u64) {
  var rng = random.new(seed)
  sample = drawn.draw_rush_shop(edit rng)
  line_break = each("\n", "\r\n", "\r")
  expect_breaks_refused(ticket_sheet(edit rng, sample), line_break, shown_tickets)
  expect_breaks_refused(sole_sheet(edit rng, sample), line_break, shown_soles)
}

test "a note of several lines is refused, whatever is in it" {
  note = each("new\nstock", "heel, toe, edge,\nwelt, dye, wax, laces", "sizes\n41, 42, 43")
  expect complaint(noted_header + "S1,300,110,rubber,4,\"{note}\"") == "2: {unclosed_quote}"
  expect complaint("note,{sole_header}\"{note}\",S1,300,110,rubber,4") == "2: {unclosed_quote}"
}

test "a note on one line may have commas, numbers and quotes, and be of any length" {
  note = each("sizes, tried: 41, 42, 43, 44, 45", "heel 2\"\"", "\"\"", "heel, ".repeat(200_000))
  expect soles_in(noted_header + "S1,300,110,rubber,4,\"{note}\"") == [sole("S1", 300, 110)]
}

test "an inch mark doesn't close a quote that opens after it" {
  expect complaint(noted_header + "S1,300,110,rubber,4\",\"new\nstock\"") == "2: {unclosed_quote}"
  expect complaint("heel 2\",\"note,{sole_header}") == "1: {unclosed_quote}"
}

test "an open quote doesn't hide an earlier mistake" {
  expect complaint(sole_header + "S1,0,110,rubber,4\n\"") == "2: length: must be more than 0"
}

test "a row of quoted blanks above the header, or of a no-break space, is skipped" {
  expect complaint(`"","","","",""` + "\n" + sole_header) == "accepted"
  expect complaint(sole_header + "\u{a0}\n") == "accepted"
}

test "a row of any number of blank cells is skipped, above the header or below it" {
  blank = each("", " ", "\u{a0}", "\u{200b}", "\"\"", "\" \u{3000}\"")
  empty = List.filled(each(1, 2, 5, 7), blank).join(",") + each("\n", "\r\n")
  expect soles_in(empty + sole_header + empty + "S1,300,110,rubber,4\n" + empty)
    == [sole("S1", 300, 110)]
}

test "a stray quote in the header can't make more columns of the last row" {
  text = "id,length,width,material,thickness,\"note\nS1,300\",110,rubber,4,\n"
  expect complaint(text) == "1: {unclosed_quote}"
}

test "a heading of several lines is refused" {
  text = "id,length,width,material,thickness,\"bought in\n2026\"\nS1,300,110,rubber,4,yes\n"
  expect complaint(text) == "1: {unclosed_quote}"
}

test "a blank heading may repeat, but no other" {
  blank = each("", " ", "\"\"")
  expect complaint("{blank},{blank},{sole_header}") == "accepted"
  expect complaint("note, NOTE,{sole_header}") == "1: two columns have the same name"
}

fn expect_header_goes_by_looks(
  edit rng: random.Rng,
  sheet: Sheet,
  read: fn(Str) -> List<Text> fails Mistake,
) {
  file = sheet.file(edit rng)
  header = file.lines()[0]
  body = file[header.size..]
  for _ in 0..10 {
    expect read(drawn.haunted(edit rng, header) + body) == read(file)
  }

  for heading in header.split(',') {
    expect read("{drawn.haunted(edit rng, heading)},{header}") fails Mistake {
      line: 1,
      message: "two columns have the same name",
    }
  }
}

test "headers that look the same are read the same, and so are repeats" (seed: u64) {
  var rng = random.new(seed)
  sample = drawn.draw_rush_shop(edit rng)
  expect_header_goes_by_looks(edit rng, ticket_sheet(edit rng, sample), shown_tickets)
  expect_header_goes_by_looks(edit rng, drawn.boxed_sheet(edit rng, sample), shown_soles)
}

test "an invisible character doesn't count inside a heading's quotes, or beside them" {
  heading = each("\"quantity\u{200b}\"", "\"quantity\"\u{200b}", "\u{feff}\"quantity\"")
  expect soles_in("{sole_header.trim()},{heading}\nS1,300,110,rubber,4,2")
    == [sole("S1", 300, 110, quantity: 2)]
}
