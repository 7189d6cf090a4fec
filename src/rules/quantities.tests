// A line of stock may have a quantity, which counts as that many single soles.
import random
import server/scenarios
import ../command { audit_drawn_shop, expect_refused, expect_report, print_plan, with_tool }
import ../drawn { draw_boxed_shop, draw_shop }
import ../files { complaint, counted_header, sole_header, stock_in, ticket_header, tickets_in }
import ../samples { stock_line }

// ## Reading a quantity

test "a quantity is a whole number, however it's written" {
  two = each("2", " 2 ", "2.0", "2.0000", "02", "\"2\"")
  expect stock_in(counted_header + "S1,300,110,rubber,4,{two}")
    == [stock_line("S1", 300, 110, quantity: 2)]
}

test "a quantity isn't refused for being large" {
  huge = each("9223372036854775807", "9223372036854775808", "9".repeat(400) + ".00")
  expect stock_in(counted_header + "S1,300,110,rubber,4,{huge}")[0].quantity == Int.max_value()
}

test "only the heading quantity counts, and only for soles" {
  expect stock_in("qty,{sole_header}0,S1,300,110,rubber,4") == [stock_line("S1", 300, 110)]
  expect stock_in(" QUANTITY ,{sole_header}0,S1,300,110,rubber,4") == []
  expect tickets_in("quantity,{ticket_header}none,T1,270,95,270,95")
    == tickets_in(ticket_header + "T1,270,95,270,95")
}

test "a quantity may come first, be a million, or end in .0" with scenarios {
  tickets = "T1,250,90,250,90\nT2,280,100,280,100\nT3,282,100,282,100\n"
  soles = """
    Quantity,id,length,width,material,thickness
    1000000,B,300,110,rubber,4
    2.0,A,260,100,rubber,4
    """
  expected = """
    3 of 3 tickets can be finished with a 3 mm margin.

    Job  Left sole      Right sole     Material  Thickness
    T1   A (260 x 100)  A (260 x 100)  rubber    4 mm
    T2   B (300 x 110)  B (300 x 110)  rubber    4 mm
    T3   B (300 x 110)  B (300 x 110)  rubber    4 mm

    """

  expect_report(ticket_header + tickets, soles, expected)
}

// ## Bad quantities

test "a quantity that isn't a whole number, 0 or more, is refused" {
  huge = "9".repeat(30)
  slip = each("-1", "2.5", "0.0001", "six", "2 pairs", "\"1,000\"", ".", "-{huge}", "{huge}.5")
  expect complaint(counted_header + "S1,300,110,rubber,4,{slip}")
    == "2: quantity: must be a whole number, 0 or more"
}

test "a blank quantity isn't taken for 1 or for 0" {
  blank = each("", " ", "\"\"", "\u{a0}")
  expect complaint(counted_header + "S1,300,110,rubber,4,{blank}").starts_with("2: quantity: ")
}

test "a blank, fractional or negative quantity is pointed out" with scenarios {
  slip = each("", "2.5", "-1")
  with_tool(() => {
    soles = counted_header + "A,260,100,rubber,4,2\nB,300,110,rubber,4,{slip}\n"
    expect_refused("soles", soles, "line 3: quantity: ")
  })
}

// ## Lines with none in stock

test "a line with quantity 0 is left out, and doesn't change how a material is spelled" {
  text = counted_header + "A,300,110,wei\u{df},4,0\nB,300,110,weiss,4,1\n"
  expect stock_in(text) == [stock_line("B", 300, 110, material: "weiss")]
}

test "a line with quantity 0 is still checked, and its id still can't repeat" {
  expect complaint(counted_header + "A,0,110,rubber,4,0") == "2: length: must be more than 0"
  expect complaint(counted_header + "A,300,110,rubber,4,0\nA,300,110,rubber,4,{each(0, 1)}")
    == "3: the id A is already on line 2"
}

test "a line with quantity 0 is never promised, and one with 6 does three jobs" with scenarios {
  tickets = "T1,250,90,250,90\nT2,250,90,250,90\nT3,280,100,280,100\n"
  soles = counted_header + "A,260,100,rubber,4,0\nB,260,100,rubber,4,0\nC,300,110,leather,5,6\n"
  expected = """
    3 of 3 tickets can be finished with a 3 mm margin.

    Job  Left sole      Right sole     Material  Thickness
    T1   C (300 x 110)  C (300 x 110)  leather   5 mm
    T2   C (300 x 110)  C (300 x 110)  leather   5 mm
    T3   C (300 x 110)  C (300 x 110)  leather   5 mm

    """

  expect_report(ticket_header + tickets, soles, expected)
}

test "no reason counts a sole that isn't in stock, or makes a pair of one sole" with scenarios {
  tickets = "T1,250,90,250,90\nT2,290,100,290,100\nT3,256,94,250,90\n"
  soles = counted_header + "A,260,100,rubber,4,1\nB,300,110,rubber,4,0\n"
  expected = """
    0 of 3 tickets can be finished with a 3 mm margin.

    Left over  Why
    T1         a sole fits each shoe, but no two of one material and thickness fit both
    T2         no sole leaves the margin on either shoe (290 x 100, 290 x 100)
    T3         no sole leaves the margin on the left shoe (256 x 94)

    """

  expect_report(ticket_header + tickets, soles, expected)
}

// ## Plans

test "a line's soles go to different jobs, and one job may take two" with scenarios {
  tickets = "T1,250,90,250,90\nT2,258,96,252,92\n"
  soles = counted_header + "A,260,100,rubber,4,3\nB,300,110,rubber,4,1\n"
  expected = """
    2 of 2 tickets can be finished with a 3 mm margin.

    Job  Left sole      Right sole     Material  Thickness
    T1   A (260 x 100)  A (260 x 100)  rubber    4 mm
    T2   B (300 x 110)  A (260 x 100)  rubber    4 mm

    """

  expect_report(ticket_header + tickets, soles, expected)
}

test "a job is named once in a reason, whichever lines it took from" with scenarios {
  tickets = """
    T1,270,94,264,94
    T2,270,94,264,94
    T3,264,94,264,98
    T4,264,94,264,98
    T5,270,94,264,98
    """
  soles = counted_header + "L,280,100,rubber,4,2\nW,270,106,rubber,4,2\nS,270,100,rubber,4,4\n"
  expected = """
    4 of 5 tickets can be finished with a 3 mm margin.

    Job  Left sole      Right sole     Material  Thickness
    T1   L (280 x 100)  S (270 x 100)  rubber    4 mm
    T2   L (280 x 100)  S (270 x 100)  rubber    4 mm
    T3   S (270 x 100)  W (270 x 106)  rubber    4 mm
    T4   S (270 x 100)  W (270 x 106)  rubber    4 mm

    Left over  Why
    T5         each pair that fits has a sole that went to T1, T2, T3 or T4

    """

  expect_report(ticket_header + tickets, soles, expected)
}

test "a quantity of 1 on every line gives the same plan as no column" (seed: u64) with scenarios {
  var rng = random.new(seed)
  sample = draw_shop(edit rng)
  with_tool(() => {
    expect print_plan(edit rng, sample, is_boxed: true) == print_plan(edit rng, sample)
  })
}

test "with quantities, every printed word is as if each sole had a line" (seed: u64)
    with scenarios {
  audit_drawn_shop(seed, draw_boxed_shop, is_boxed: true)
}
