// A row whose cells are all blank is skipped.
import server/scenarios
import ../command { expect_report }
import ../files { complaint, counted_header, sole_header, stock_in, ticket_header, unclosed_quote }
import ../samples { stock_line }

test "an empty row is skipped wherever it is, and still counts as a line" {
  empty = each("", " \t", ",,", ",,,,", " , ,,,,,,\r") + "\n"
  text = "\u{feff}" + empty + sole_header + empty + "S1,300,110,rubber,4\n" + empty
  expect stock_in(text) == [stock_line("S1", 300, 110)]
  expect complaint(text + "S2,0,110,rubber,4\n") == "6: length: must be more than 0"
}

test "a row of quoted blanks is empty, but a blank line doesn't close a quote" {
  expect stock_in(sole_header + `"","",""," ",""`) == []
  expect complaint(sole_header + "\"S\n,\n1\",300,110,rubber,4") == "2: {unclosed_quote}"
}

test "a row of quoted blanks above the header, or of a no-break space, is skipped" {
  expect complaint(`"","","","",""` + "\n" + sole_header) == "accepted"
  expect complaint(sole_header + "\u{a0}\n") == "accepted"
}

test "a row of any number of blank cells is skipped, above the header or below it" {
  blank = each("", " ", "\u{a0}", "\u{200b}", "\"\"", "\" \u{3000}\"")
  empty = List.filled(each(1, 2, 5, 7), blank).join(",") + each("\n", "\r\n")
  expect stock_in(empty + sole_header + empty + "S1,300,110,rubber,4\n" + empty)
    == [stock_line("S1", 300, 110)]
}

test "a spreadsheet's blank rows and blank columns are passed over in both files" with scenarios {
  tickets = "\u{feff},,,\r\n{ticket_header.trim()},customer,,\r\n"
    + "\"\",\"\",\"\"\r\nT1,250,90,250,90,\"Lee, Ann\",,\r\n"
  soles = "{counted_header.trim()},shelf\nR,260,100,rubber,4,2,\n\nX,256,96,rubber,4,0,top\n"
  expected = """
    1 of 1 ticket can be finished with a 3 mm margin.

    Job  Left sole      Right sole     Material  Thickness
    T1   R (260 x 100)  R (260 x 100)  rubber    4 mm

    """
  warnings =
    "solematch: tickets: ignored columns: customer\n" + "solematch: soles: ignored columns: shelf\n"

  expect_report(tickets, soles, expected, warnings)
}
