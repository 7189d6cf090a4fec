import random
import ./drawn { Sheet, ticket_sheet }
import ./files {
  complaint, shown_soles, shown_tickets, sole_header, soles_in, ticket_header, tickets_in,
  unclosed_quote,
}
import ./samples { outline, sole }

test "a ticket has a size for each shoe" {
  expect tickets_in(ticket_header + "T1,270,95,272.5,96.125\n")
    == [Ticket { id: "T1", left: outline(270, 95), right: outline(272.5, 96.125) }]
}

test "a spreadsheet's columns, spacing, capitals and empty rows are accepted" {
  text = "\u{feff}Material, ID ,Thickness,Note,Width,Length\r\n"
    + " Rubber , S1 ,4.0,\"old, but fine\",110,300\r\n,,,,,\r\n\r\n"

  expect soles_in(text) == [sole("S1", 300, 110, material: "rubber", thickness: 4)]
}

test "a header alone is an empty list" {
  expect tickets_in(ticket_header) == [] and soles_in(sole_header) == []
}

test "a missing column is named, even if there are no rows" {
  expect complaint("id,length,width\n") == "1: the header lacks material, thickness"
  expect complaint("") == "1: the header lacks id, length, width, material, thickness"
}

const not_a_number = "must be a number with at most 3 decimal places"
const wrong_size = "a row has a different number of cells than the header"

table BadRow    | row: Str                     | complaint: Text {
  zero          | "S1,0,110,rubber,4"          | "2: length: must be more than 0"
  negative      | "S1,300,-1,rubber,4"         | "2: width: must be more than 0"
  unit          | "S1,300,110,rubber,4mm"      | "2: thickness: {not_a_number}"
  too_fine      | "S1,300.0001,110,rubber,4"   | "2: length: {not_a_number}"
  too_large     | "S1,10000000000000000,1,a,4" | "2: length: {not_a_number}"
  no_number     | "S1,,110,rubber,4"           | "2: length: is empty, but {not_a_number}"
  no_id         | " ,300,110,rubber,4"         | "2: id: can't be blank"
  no_material   | "S1,300,110,,4"              | "2: material: can't be blank"
  short         | "S1,300,110,rubber"          | "2: {wrong_size}"
  decimal_comma | "S1,300,110,rubber,4,5"      | "2: {wrong_size}"
  open_quote    | "S1,300,110,\"rubber,4"      | "2: {unclosed_quote}"
}

test "a bad row is refused, with its line and the reason" {
  bad = each(BadRow.all)
  expect complaint(sole_header + bad.row) == bad.complaint
}

test "any damage to a file is read or refused, without a panic" (position: u8, byte: Ascii) {
  var bytes = copy (sole_header + "S1,300,110.5,\"rubber\",4\nS2,1,1,a,1\n").bytes
  bytes[Int(position) % bytes.size] = byte
  _ = complaint(bytes.utf8_lossy())
}

test "an open quote doesn't hide an earlier mistake" {
  expect complaint(sole_header + "S1,0,110,rubber,4\n\"") == "2: length: must be more than 0"
}

test "a blank heading may repeat, but no other" {
  blank = each("", " ", "\"\"")
  expect complaint("{blank},{blank},{sole_header}") == "accepted"
  expect complaint("note, NOTE,{sole_header}") == "1: two columns have the same name"
}

fn expect_header_goes_by_looks(
  edit rng: random.Rng,
  sheet: Sheet,
  read: fn(Str) -> List<Text> fails Mistake,
) {
  file = sheet.file(edit rng)
  header = file.lines()[0]
  body = file[header.size..]
  for _ in 0..10 {
    expect read(drawn.haunted(edit rng, header) + body) == read(file)
  }

  for heading in header.split(',') {
    expect read("{drawn.haunted(edit rng, heading)},{header}") fails Mistake {
      line: 1,
      message: "two columns have the same name",
    }
  }
}

test "headers that look the same are read the same, and so are repeats" (seed: u64) {
  var rng = random.new(seed)
  sample = drawn.draw_rush_shop(edit rng)
  expect_header_goes_by_looks(edit rng, ticket_sheet(edit rng, sample), shown_tickets)
  expect_header_goes_by_looks(edit rng, drawn.boxed_sheet(edit rng, sample), shown_soles)
}

test "an invisible character doesn't count inside a heading's quotes, or beside them" {
  heading = each("\"quantity\u{200b}\"", "\"quantity\"\u{200b}", "\u{feff}\"quantity\"")
  expect soles_in("{sole_header.trim()},{heading}\nS1,300,110,rubber,4,2")
    == [sole("S1", 300, 110, quantity: 2)]
}
