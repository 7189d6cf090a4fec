// Tests of reading a file as a whole. The tests of each subject, such as ids, are in rules/.
import ./files { sole_header, stock_in, ticket_header, tickets_in }
import ./samples { outline, stock_line }

test "a ticket has a size for each shoe" {
  expect tickets_in(ticket_header + "T1,270,95,272.5,96.125\n")
    == [Ticket { id: "T1", left: outline(270, 95), right: outline(272.5, 96.125) }]
}

test "a spreadsheet's columns, spacing, capitals and empty rows are accepted" {
  text = "\u{feff}Material, ID ,Thickness,Note,Width,Length\r\n"
    + " Rubber , S1 ,4.0,\"old, but fine\",110,300\r\n,,,,,\r\n\r\n"

  expect stock_in(text) == [stock_line("S1", 300, 110, material: "rubber", thickness: 4)]
}

test "a header alone is an empty list" {
  expect tickets_in(ticket_header) == [] and stock_in(sole_header) == []
}
