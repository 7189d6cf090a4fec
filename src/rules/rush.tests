// Rush tickets go first, unless that costs a job or adds a substitute. src/plan.tests checks the
// choice against trying everything.
import random
import unicode
import server/scenarios { CommandResult, run_command, write_file }
import ../command {
  audit_drawn_shop, expect_refused, expect_report, note_warnings, print_plan, refusal, with_tool,
}
import ../drawn {
  boxed_sheet, draw_choosy_shop, draw_rush_shop, haunted, one_of, plain, ticket_sheet,
}
import ../files { counted_header, sole_header, stock_in, ticket_header, tickets_in }
import ../lines { Mistake }
import ../samples { stock_line }
import ../shop { Ticket }

// ## Reading the column

fn with_rush(cell: Str) -> List<Ticket> {
  tickets_in(" Rush ,{ticket_header}{cell},T1,270,95,270,95")
}

test "yes marks a rush ticket, whatever its capitals and the spaces around it" {
  expect with_rush(each("yes", " YES ", "\" Yes\"", "\u{a0}yes\u{200b}"))[0].is_rush
}

test "no or a blank is the same as having no rush column" {
  cell = each("no", " NO ", "", " ", "\"\"", "\u{a0}", "\u{200b}")
  expect with_rush(cell) == tickets_in(ticket_header + "T1,270,95,270,95")
  expect not with_rush(cell)[0].is_rush
}

test "a rush column is ignored for soles" {
  expect stock_in("rush,{sole_header}Friday,S1,300,110,rubber,4") == [stock_line("S1", 300, 110)]
}

test "any other word for rush is refused" {
  slip = each("Friday", "y", "n", "true", "false", "1", "0", "rush", "y es", "yes!", "yes|no", "-")
  expect with_rush(slip) fails Mistake { line: 2, message: "rush: must be yes, no or blank" }
}

test "a rush cell that isn't yes, no or blank is pointed out" with scenarios {
  tickets = "{ticket_header.trim()},rush\nT1,250,90,250,90,yes\nT2,250,90,250,90,Friday\n"
  with_tool(() => expect_refused("tickets", tickets, "line 3: rush: "))
}

// ## Who is served

test "a rush ticket gets the only pair, and a reason names it by its id alone" with scenarios {
  tickets = """
    id,left_length,left_width,right_length,right_width,rush
    T1,250,90,250,90,
    T2,250,90,250,90,yes
    T3,250,90,250,90,no
    """
  soles = counted_header + "R,260,100,rubber,4,2\n"
  expected = """
    1 of 3 tickets can be finished with a 3 mm margin.

    Job        Left sole      Right sole     Material  Thickness
    T2 (rush)  R (260 x 100)  R (260 x 100)  rubber    4 mm

    Left over  Why
    T1         each pair that fits has a sole that went to T2
    T3         each pair that fits has a sole that went to T2

    """

  expect_report(tickets, soles, expected)
}

test "two rush tickets get the two pairs, however the column is written" with scenarios {
  tickets = """
     Rush ,id,left_length,left_width,right_length,right_width
     YES ,T4,250,90,250,90
    No,T3,250,90,250,90
    Yes,T2,250,90,250,90
     ,T1,250,90,250,90
    """
  soles = counted_header + "R,260,100,rubber,4,5\n"
  expected = """
    2 of 4 tickets can be finished with a 3 mm margin.

    Job        Left sole      Right sole     Material  Thickness
    T2 (rush)  R (260 x 100)  R (260 x 100)  rubber    4 mm
    T4 (rush)  R (260 x 100)  R (260 x 100)  rubber    4 mm

    Left over  Why
    T1         each pair that fits has a sole that went to T2 or T4
    T3         each pair that fits has a sole that went to T2 or T4

    """

  expect_report(tickets, soles, expected)
}

test "a rush job moves to other soles, so that a second can be finished" with scenarios {
  tickets = """
    id,left_length,left_width,right_length,right_width,material,rush
    T1,250,90,250,90,,yes
    T2,250,90,250,90,rubber,
    T3,280,100,280,100,,yes
    """
  soles = counted_header + "L,300,110,leather,5,2\nR,260,100,rubber,4,2\n"
  expected = """
    2 of 3 tickets can be finished with a 3 mm margin.

    Job        Left sole      Right sole     Material  Thickness
    T1 (rush)  R (260 x 100)  R (260 x 100)  rubber    4 mm
    T3 (rush)  L (300 x 110)  L (300 x 110)  leather   5 mm

    Left over  Why
    T2         each pair that fits as asked has a sole that went to T1

    """

  expect_report(tickets, soles, expected)
}

test "of two tickets that need a substitute, the rush one gets it" with scenarios {
  tickets = """
    id,left_length,left_width,right_length,right_width,material,rush
    T1,250,90,250,90,leather|rubber,
    T2,250,90,250,90,leather|rubber,yes
    """
  soles = counted_header + "R,260,100,rubber,4,2\n"
  expected = """
    1 of 2 tickets can be finished with a 3 mm margin.

    Job        Left sole      Right sole     Material                     Thickness
    T2 (rush)  R (260 x 100)  R (260 x 100)  rubber (instead of leather)  4 mm

    Left over  Why
    T1         each pair that fits as asked has a sole that went to T2

    """

  expect_report(tickets, soles, expected)
}

test "six rush tickets go before an ordinary one, and its reason counts them" with scenarios {
  tickets = """
    id,left_length,left_width,right_length,right_width,rush
    T1,250,90,250,90,
    T2,250,90,250,90,yes
    T3,250,90,250,90,yes
    T4,250,90,250,90,yes
    T5,250,90,250,90,yes
    T6,250,90,250,90,yes
    T7,250,90,250,90,yes
    """
  soles = """
    id,length,width,material,thickness,quantity
    R,260,100,rubber,4,13
    """
  expected = """
    6 of 7 tickets can be finished with a 3 mm margin.

    Job        Left sole      Right sole     Material  Thickness
    T2 (rush)  R (260 x 100)  R (260 x 100)  rubber    4 mm
    T3 (rush)  R (260 x 100)  R (260 x 100)  rubber    4 mm
    T4 (rush)  R (260 x 100)  R (260 x 100)  rubber    4 mm
    T5 (rush)  R (260 x 100)  R (260 x 100)  rubber    4 mm
    T6 (rush)  R (260 x 100)  R (260 x 100)  rubber    4 mm
    T7 (rush)  R (260 x 100)  R (260 x 100)  rubber    4 mm

    Left over  Why
    T1         each pair that fits has a sole that went to one of 6 other jobs

    """

  expect_report(tickets, soles, expected)
}

test "a rush ticket waits so that two ordinary jobs are finished" with scenarios {
  tickets = """
    id,left_length,left_width,right_length,right_width,rush
    T1,280,100,280,100,yes
    T2,280,100,250,90,
    T3,250,90,280,100,
    """
  soles = """
    id,length,width,material,thickness,quantity
    L,300,110,rubber,4,2
    R,260,100,rubber,4,2
    """
  expected = """
    2 of 3 tickets can be finished with a 3 mm margin.

    Job  Left sole      Right sole     Material  Thickness
    T2   L (300 x 110)  R (260 x 100)  rubber    4 mm
    T3   R (260 x 100)  L (300 x 110)  rubber    4 mm

    Left over  Why
    T1 (rush)  each pair that fits has a sole that went to T2 or T3

    """

  expect_report(tickets, soles, expected)
}

test "a rush ticket waits if it could only have its second choice" with scenarios {
  tickets = """
    id,left_length,left_width,right_length,right_width,material,rush
    T1,250,90,250,90,leather|rubber,yes
    T2,250,90,250,90,rubber,
    """
  soles = """
    id,length,width,material,thickness,quantity
    R,260,100,rubber,4,2
    """
  expected = """
    1 of 2 tickets can be finished with a 3 mm margin.

    Job  Left sole      Right sole     Material  Thickness
    T2   R (260 x 100)  R (260 x 100)  rubber    4 mm

    Left over  Why
    T1 (rush)  each pair that fits as asked has a sole that went to T2

    """

  expect_report(tickets, soles, expected)
}

test "with rush tickets, every printed word follows from the files, in any order" (seed: u64)
    with scenarios {
  audit_drawn_shop(seed, draw_rush_shop, is_boxed: true)
}

// ## Only a rush ticket is marked as one

test "a rush ticket that's left over is marked, and gets its reason and offers" with scenarios {
  tickets = """
    id,left_length,left_width,right_length,right_width,material,rush
    T1,250,90,250,90,,
    T2,250,90,250,90,cork,yes
    T3,310,112,250,90,,yes
    """
  soles = counted_header + "R,260,100,rubber,4,4\n"
  expected = """
    1 of 3 tickets can be finished with a 3 mm margin.

    Job  Left sole      Right sole     Material  Thickness
    T1   R (260 x 100)  R (260 x 100)  rubber    4 mm

    Left over  Why
    T2 (rush)  no pair that fits is cork; could offer rubber 4 mm
    T3 (rush)  no sole leaves the margin on the left shoe (310 x 112)

    """

  expect_report(tickets, soles, expected)
}

test "a rush column with no rush ticket leaves no mark" with scenarios {
  tickets = """
    id,left_length,left_width,right_length,right_width,rush
    T1,250,90,250,90,no
    T2,280,100,280,100,
    """
  soles = counted_header + "L,300,110,leather,5,2\nR,260,100,rubber,4,2\n"
  expected = """
    2 of 2 tickets can be finished with a 3 mm margin.

    Job  Left sole      Right sole     Material  Thickness
    T1   R (260 x 100)  R (260 x 100)  rubber    4 mm
    T2   L (300 x 110)  L (300 x 110)  leather   5 mm

    """

  expect_report(tickets, soles, expected)
}

test "a rush column with no yes gives the same report as no column" (seed: u64) with scenarios {
  var rng = random.new(seed)
  sample = draw_choosy_shop(edit rng)
  var sheet = ticket_sheet(edit rng, sample)
  sheet.columns.push("rush")
  for at, edit row in sheet.rows {
    row.push(if at % 2 == 0 { "no" } else { "" })
  }

  with_tool(() => {
    printed = print_plan(edit rng, sample, is_boxed: true)
    soles = boxed_sheet(edit rng, sample)
    write_file("tickets", sheet.file(edit rng))
    write_file("soles", soles.file(edit rng))
    expect run_command("tickets soles -m {plain(sample.margin)}")
      == CommandResult { stdout: printed, stderr: note_warnings(sheet, soles) }
  })
}

const use_rush_column = "id: can't end in (rush), so use the rush column to mark a rush ticket"

test "a ticket's id can't end in (rush)" with scenarios {
  tickets = ticket_header + "T1,250,90,250,90\nT2 (Rush) ,250,90,250,90\n"
  with_tool(() => expect_refused("tickets", tickets, "line 3: {use_rush_column}"))
}

test "a sole's id may end in (rush), and a ticket's still can't be blank" {
  expect stock_in(sole_header + "S1 (rush),300,110,rubber,4") == [stock_line("S1 (rush)", 300, 110)]
  expect tickets_in(ticket_header + "\u{200b},270,95,270,95") fails Mistake {
    line: 2,
    message: "id: can't be blank",
  }
}

const id_starts: List<Text> = ["", "T2", " T2 ", "T2\u{a0}", "(rush) T2 ", "rush "]
const id_marks: List<Text> = ["(rush)", "(RUSH)", "(Rush)", "(rush", "rush)", "(brush)", "[rush]"]
const id_ends: List<Text> = ["", "", " ", "\u{a0}\u{3000}", " B"]

fn looks_rush(title: Str) -> Bool { unicode.upper(unicode.trim(title)).ends_with("(RUSH)") }

test "a ticket looks like a rush one just when it is, and no other id is refused" (seed: u64)
    with scenarios {
  var rng = random.new(seed)
  seen = [id_starts, id_marks, id_ends].map(choices => one_of(edit rng, choices)).join("")
  id = if rng.below(2) == 0 { seen } else { haunted(edit rng, seen) }
  (heading, cell) = each(("", ""), (",rush", ",no"), (",rush", ",yes"))
  with_tool(() => {
    write_file("tickets", "{ticket_header.trim()}{heading}\n{id},250,90,250,90{cell}\n")
    ran = run_command("tickets soles -m 3")
    if looks_rush(seen) {
      expect ran == refusal("tickets, line 2: {use_rush_column}")
    } else {
      expect ran.exit_code == 0
      job = ran.stdout.lines()[3]
      expect looks_rush(job.cut_text("  S").0) == (cell == ",yes")
    }
  })
}
