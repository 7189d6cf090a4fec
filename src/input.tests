import ./files { complaint, sole_header, soles_in, ticket_header, tickets_in, unclosed_quote }
import ./samples { outline, sole }

test "a ticket has a size for each shoe" {
  expect tickets_in(ticket_header + "T1,270,95,272.5,96.125\n")
    == [Ticket { id: "T1", left: outline(270, 95), right: outline(272.5, 96.125) }]
}

test "a spreadsheet's columns, spacing, capitals and empty rows are accepted" {
  text = "\u{feff}Material, ID ,Thickness,Note,Width,Length\r\n"
    + " Rubber , S1 ,4.0,\"old, but fine\",110,300\r\n,,,,,\r\n\r\n"

  expect soles_in(text) == [sole("S1", 300, 110, material: "rubber", thickness: 4)]
}

test "a header alone is an empty list" {
  expect tickets_in(ticket_header) == [] and soles_in(sole_header) == []
}

const not_a_number = "must be a number with at most 3 decimal places"
const wrong_size = "a row has a different number of cells than the header"

table BadRow    | row: Str                     | complaint: Text {
  zero          | "S1,0,110,rubber,4"          | "2: length: must be more than 0"
  negative      | "S1,300,-1,rubber,4"         | "2: width: must be more than 0"
  unit          | "S1,300,110,rubber,4mm"      | "2: thickness: {not_a_number}"
  too_fine      | "S1,300.0001,110,rubber,4"   | "2: length: {not_a_number}"
  too_large     | "S1,10000000000000000,1,a,4" | "2: length: {not_a_number}"
  no_number     | "S1,,110,rubber,4"           | "2: length: is empty, but {not_a_number}"
  no_id         | " ,300,110,rubber,4"         | "2: id: can't be blank"
  no_material   | "S1,300,110,,4"              | "2: material: can't be blank"
  short         | "S1,300,110,rubber"          | "2: {wrong_size}"
  decimal_comma | "S1,300,110,rubber,4,5"      | "2: {wrong_size}"
  open_quote    | "S1,300,110,\"rubber,4"      | "2: {unclosed_quote}"
}

test "a bad row is refused, with its line and the reason" {
  bad = each(BadRow.all)
  expect complaint(sole_header + bad.row) == bad.complaint
}

test "any damage to a file is read or refused, without a panic" (position: u8, byte: Ascii) {
  var bytes = copy (sole_header + "S1,300,110.5,\"rubber\",4\nS2,1,1,a,1\n").bytes
  bytes[Int(position) % bytes.size] = byte
  _ = complaint(bytes.utf8_lossy())
}

test "an open quote doesn't hide an earlier mistake" {
  expect complaint(sole_header + "S1,0,110,rubber,4\n\"") == "2: length: must be more than 0"
}
