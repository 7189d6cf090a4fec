// A column is known by how its heading looks, and no heading may repeat.
import random
import server/scenarios
import ../command { expect_refused, expect_report, with_tool }
import ../drawn { Sheet, boxed_sheet, draw_rush_shop, haunted, ticket_sheet }
import ../files {
  complaint, counted_header, shown_stock, shown_tickets, sole_header, stock_in, ticket_header,
}
import ../lines { Mistake }
import ../samples { stock_line }

// ## Missing and repeated headings

test "a missing column is named, even if there are no rows" {
  expect complaint("id,length,width\n") == "1: the header lacks material, thickness"
  expect complaint("") == "1: the header lacks id, length, width, material, thickness"
}

test "a blank heading may repeat, but no other" {
  blank = each("", " ", "\"\"")
  expect complaint("{blank},{blank},{sole_header}") == "accepted"
  expect complaint("note, NOTE,{sole_header}") == "1: two columns have the same name"
}

// ## Invisible characters

test "a zero-width space after quantity doesn't drop the column" with scenarios {
  soles = """
    id,length,width,material,thickness,quantity\u{200b}
    A,260,100,rubber,4,0
    B,260,100,rubber,4,0
    C,300,110,leather,5,6
    """
  expected = """
    2 of 2 tickets can be finished with a 3 mm margin.

    Job  Left sole      Right sole     Material  Thickness
    T1   C (300 x 110)  C (300 x 110)  leather   5 mm
    T2   C (300 x 110)  C (300 x 110)  leather   5 mm

    """

  expect_report(ticket_header + "T1,250,90,250,90\nT2,250,90,250,90\n", soles, expected)
}

test "invisible characters in the tickets' headings lose no request or rush" with scenarios {
  tickets = "id\u{200b},left_length,left_width,right_length,right_width,"
    + "material\u{200e},\u{feff}thickness,ru\u{200b}sh\n"
    + "T1,250,90,250,90,leather,,\nT2,250,90,250,90,,6,\nT3,250,90,250,90,,,yes\n"
  expected = """
    1 of 3 tickets can be finished with a 3 mm margin.

    Job        Left sole      Right sole     Material  Thickness
    T3 (rush)  R (260 x 100)  R (260 x 100)  rubber    4 mm

    Left over  Why
    T1         no pair that fits is leather
    T2         no pair that fits is 6 mm

    """

  expect_report(tickets, counted_header + "R,260,100,rubber,4,2\n", expected)
}

test "an invisible character doesn't let a heading repeat" with scenarios {
  tickets = "{ticket_header.trim()},rush,RU\u{200b}SH\nT1,250,90,250,90,yes,no\n"
  with_tool(() => expect_refused("tickets", tickets, "line 1: two columns have the same name"))
}

test "an invisible character doesn't count inside a heading's quotes, or beside them" {
  heading = each("\"quantity\u{200b}\"", "\"quantity\"\u{200b}", "\u{feff}\"quantity\"")
  expect stock_in("{sole_header.trim()},{heading}\nS1,300,110,rubber,4,2")
    == [stock_line("S1", 300, 110, quantity: 2)]
}

fn expect_header_goes_by_looks(
  edit rng: random.Rng,
  sheet: Sheet,
  read: fn(Str) -> List<Text> fails Mistake,
) {
  file = sheet.file(edit rng)
  header = file.lines()[0]
  body = file[header.size..]
  for _ in 0..10 { expect read(haunted(edit rng, header) + body) == read(file) }

  for heading in header.split(',') {
    expect read("{haunted(edit rng, heading)},{header}") fails Mistake {
      line: 1,
      message: "two columns have the same name",
    }
  }
}

test "headers that look the same are read the same, and so are repeats" (seed: u64) {
  var rng = random.new(seed)
  sample = draw_rush_shop(edit rng)
  expect_header_goes_by_looks(edit rng, ticket_sheet(edit rng, sample), shown_tickets)
  expect_header_goes_by_looks(edit rng, boxed_sheet(edit rng, sample), shown_stock)
}
