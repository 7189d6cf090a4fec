// A ticket may ask for materials and a thickness, and never gets any others.
import unicode
import server/scenarios
import ../command { audit_drawn_shop, audited_reports, expect_refused, expect_report, with_tool }
import ../drawn { draw_choosy_shop }
import ../files { counted_header, odd_words, sole_header, stock_in, ticket_header, tickets_in }
import ../input { spell_like_stock }
import ../lines { Mistake }
import ../samples { between }
import ../shop { Request, Ticket }

// ## Reading a request

fn asking_for(material: Str, thickness: Str) -> List<Ticket> {
  tickets_in(" Material,THICKNESS ,{ticket_header}{material},{thickness},T1,270,95,270,95")
}

test "a blank cell asks for nothing" {
  blank = each("", " ", "\"\"", "\u{a0}", "\u{200b}")
  expect asking_for(blank, blank) == tickets_in(ticket_header + "T1,270,95,270,95")
}

test "a list of materials keeps its order, and loses its capitals and spaces" {
  expect asking_for("Rubber | soft\u{a0} CREPE|\u{200b}cork", "")[0].request
    == Request { materials: ["rubber", "soft crepe", "cork"] }
}

test "a thickness is one size or a range" {
  expect asking_for("", each("5", " 5.0 ", "5 to 5.000"))[0].request.thickness == between(5, 5)
  expect asking_for("", each("4 to 10.5", "4.0\u{a0}to  10.50"))[0].request.thickness
    == between(4, 10.5)
}

// ## Bad requests

test "an empty or repeated name in a list is refused" {
  slip =
    each("|", "a|", "|a", "a| |b", "a|\u{200b}", "a|b| A", "wei\u{df}|WEISS", "\u{e9}|e\u{301}")
  expect asking_for(slip, "") fails Mistake {
    line: 2,
    message: "material: can't have an empty or repeated name in its list",
  }
}

test "any other form of thickness is refused" {
  slip = each(
    "6 to 4",
    "4-6",
    "4to6",
    "4 TO 6",
    "4 to",
    "to 6",
    "4 to 5 to 6",
    "4|6",
    "4 6",
    "5 mm",
    "thin",
    "0",
    "0 to 4",
    "-1",
    "4 to 5.0001",
  )

  _ = asking_for("", slip) catch mistake {
    expect mistake.line == 2 and mistake.message.starts_with("thickness: must be one size")
    return
  }

  panic("it was accepted")
}

test "a backward range or a repeated name is pointed out" with scenarios {
  (cells, column) = each(("rubber,6 to 4", "thickness"), ("rubber|leather|Rubber,4", "material"))
  tickets = "{ticket_header.trim()},material,thickness\nT1,250,90,250,90,{cells}\n"
  with_tool(() => expect_refused("tickets", tickets, "line 2: {column}: "))
}

// ## Matching the stock

test "a request matches the stock however either is spelled, and takes the stock's spelling" {
  word = each(odd_words + ["cr\u{ea}pe", "cre\u{302}pe", "\u{130}pek"])
  spellings: List<Text> = [word, unicode.upper(word)]
  stock = stock_in(sole_header + "S1,300,110,{each(spellings)},4")
  var tickets = asking_for("Cork|{each(spellings)}", "")
  spell_like_stock(edit tickets, stock)
  expect tickets[0].request.materials == ["cork", stock[0].material]
}

test "a request matches the stock under another spelling, and prints as the stock's"
    with scenarios {
  tickets = "{ticket_header.trim()},material\nT1,250,90,250,90,WEISS\n"
  expected = """
    1 of 1 ticket can be finished with a 3 mm margin.

    Job  Left sole      Right sole     Material  Thickness
    T1   A (260 x 100)  A (260 x 100)  wei\u{df}      4 mm

    """

  expect_report(tickets, counted_header + "A,260,100,Wei\u{df},4,2\n", expected)
}

test "each job gets the material and thickness that its ticket asks for" with scenarios {
  tickets = """
    id,left_length,left_width,right_length,right_width,material,thickness
    T1,250,90,250,90, Leather ,
    T2,250,90,250,90,,
    T3,250,90,250,90,rubber,6
    T4,250,90,250,90,,5.5 to 6
    T5,250,90,250,90,,4 to 5
    """
  soles = """
    id,length,width,material,thickness,quantity
    R4,260,100,rubber,4,10
    R6,270,104,rubber,6,10
    L5,300,110,leather,5,10
    """
  expected = """
    5 of 5 tickets can be finished with a 3 mm margin.

    Job  Left sole       Right sole      Material  Thickness
    T1   L5 (300 x 110)  L5 (300 x 110)  leather   5 mm
    T2   R4 (260 x 100)  R4 (260 x 100)  rubber    4 mm
    T3   R6 (270 x 104)  R6 (270 x 104)  rubber    6 mm
    T4   R6 (270 x 104)  R6 (270 x 104)  rubber    6 mm
    T5   R4 (260 x 100)  R4 (260 x 100)  rubber    4 mm

    """

  expect_report(tickets, soles, expected)
}

// ## Substitutes

test "substitutes are made if that finishes another job" with scenarios {
  tickets = """
    id,left_length,left_width,right_length,right_width,material
    T1,250,90,250,90,leather|rubber
    T2,250,90,250,90,rubber|crepe
    T3,280,100,280,100,
    """
  soles = """
    id,length,width,material,thickness,quantity
    L,300,110,leather,5,2
    R,260,100,rubber,4,2
    C,260,100,crepe,6,2
    """
  expected = """
    3 of 3 tickets can be finished with a 3 mm margin.

    Job  Left sole      Right sole     Material                     Thickness
    T1   R (260 x 100)  R (260 x 100)  rubber (instead of leather)  4 mm
    T2   C (260 x 100)  C (260 x 100)  crepe (instead of rubber)    6 mm
    T3   L (300 x 110)  L (300 x 110)  leather                      5 mm

    """

  expect_report(tickets, soles, expected)
}

test "a substitute names the first choice, even one that's out of stock" with scenarios {
  tickets = """
    id,left_length,left_width,right_length,right_width,material,thickness
    T1,250,90,250,90,Cork | leather | rubber,
    T2,250,90,250,90,leather|rubber,4
    """
  soles = """
    id,length,width,material,thickness,quantity
    L1,280,106,leather,5,4
    L2,300,110,leather,5,4
    R,260,100,rubber,4,4
    K,260,100,cork,4,0
    """
  expected = """
    2 of 2 tickets can be finished with a 3 mm margin.

    Job  Left sole       Right sole      Material                     Thickness
    T1   L1 (280 x 106)  L1 (280 x 106)  leather (instead of cork)    5 mm
    T2   R (260 x 100)   R (260 x 100)   rubber (instead of leather)  4 mm

    """

  expect_report(tickets, soles, expected)
}

test "the ticket that waits is the one that would need a substitute" with scenarios {
  tickets = """
    id,left_length,left_width,right_length,right_width,material
    T1,250,90,250,90,
    T2,250,90,250,90,rubber|leather
    T3,250,90,250,90,crepe|rubber|leather
    T4,250,90,250,90,cork|crepe
    """
  soles = """
    id,length,width,material,thickness,quantity
    L,300,110,leather,5,2
    R,270,104,rubber,4,2
    C,260,100,crepe,6,2
    """
  expected = """
    3 of 4 tickets can be finished with a 3 mm margin.

    Job  Left sole      Right sole     Material  Thickness
    T1   L (300 x 110)  L (300 x 110)  leather   5 mm
    T2   R (270 x 104)  R (270 x 104)  rubber    4 mm
    T3   C (260 x 100)  C (260 x 100)  crepe     6 mm

    Left over  Why
    T4         each pair that fits as asked has a sole that went to T3

    """

  expect_report(tickets, soles, expected)
}

// ## Offers

test "each spare material and thickness that fits is offered once, in order" with scenarios {
  tickets = """
    id,left_length,left_width,right_length,right_width,material,thickness
    T1,280,100,280,100,leather,
    T2,250,90,250,90,cork|leather,
    T3,250,90,250,90,leather|EVA|cork,6 to 8.5
    T4,280,100,280,100,rubber,
    T5,310,100,250,90,cork,
    """
  soles = """
    id,length,width,material,thickness,quantity
    L,300,110,leather,5,3
    R10,260,100,rubber,10,2
    R4,260,100,rubber,4,2
    R4b,270,104,rubber,4,2
    C1,260,100,crepe,6,1
    C2,300,110,crepe,6,1
    """
  expected = """
    1 of 5 tickets can be finished with a 3 mm margin.

    Job  Left sole      Right sole     Material  Thickness
    T1   L (300 x 110)  L (300 x 110)  leather   5 mm

    Left over  Why
    T2         each pair that fits as asked has a sole that went to T1; could offer crepe 6 mm, rubber 4 mm, rubber 10 mm
    T3         no pair that fits is leather, eva or cork, 6 to 8.5 mm; could offer crepe 6 mm, rubber 4 mm, rubber 10 mm
    T4         no pair that fits is rubber
    T5         no sole leaves the margin on the left shoe (310 x 100)

    """

  expect_report(tickets, soles, expected)
}

test "a thickness just outside a range is offered, and not given" with scenarios {
  tickets = """
    id,left_length,left_width,right_length,right_width,thickness
    T1,250,90,250,90,4 to 5
    T2,250,90,250,90,6
    T3,280,100,280,100,8
    """
  soles = """
    id,length,width,material,thickness,quantity
    A,300,110,rubber,4,1
    B,300,110,rubber,5,1
    C,260,100,rubber,5.001,2
    """
  expected = """
    0 of 3 tickets can be finished with a 3 mm margin.

    Left over  Why
    T1         no pair that fits is 4 to 5 mm; could offer rubber 5.001 mm
    T2         no pair that fits is 6 mm; could offer rubber 5.001 mm
    T3         a sole fits each shoe, but no two of one material and thickness fit both

    """

  expect_report(tickets, soles, expected)
}

// ## Drawn shops

test "with requests, every printed word follows from the files, in any order" (seed: u64)
    with scenarios {
  audit_drawn_shop(seed, draw_choosy_shop, is_boxed: true)
}

test "drawn requests get substitutes, reasons and offers, and each is right" with scenarios {
  reports = audited_reports(200, draw_choosy_shop, is_boxed: true)
  for words in [
    "instead of", "no pair that", " to 10 mm", "as asked", "fits has", "offer", "mm, ",
  ] {
    expect reports.contains(words)
  }
}
