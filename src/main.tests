// Tests of the command as a whole. The tests of each subject, such as quantities, are in rules/.
import random
import server/scenarios { CommandResult, run_command, start_command, write_file }
import ./command { audit_drawn_shop, audited_reports, expect_report, with_tool }
import ./drawn { draw_shop }
import ./files { counted_header, sole_header, ticket_header }
import ./samples { Pile, Shelf, small_shop }

// ## Plans

test "the sample's plan" with scenarios {
  expected = """
    3 of 6 tickets can be finished with a 3 mm margin.

    Job  Left sole       Right sole      Material  Thickness
    T1   S3 (255 x 95)   S4 (260 x 98)   leather   5 mm
    T3   S5 (276 x 102)  S6 (270 x 100)  crepe     6 mm
    T4   S1 (300 x 112)  S2 (300 x 112)  rubber    4 mm

    Left over  Why
    T2         each pair that fits has a sole that went to T4
    T5         no sole leaves the margin on the left shoe (310 x 112)
    T6         a sole fits each shoe, but no two of one material and thickness fit both

    """

  with_tool(() => {
    expect run_command("tickets soles --margin 3") == CommandResult { stdout: expected }
  })
}

test "each shoe gets its own sole, which may just fit, and is never turned sideways"
    with scenarios {
  tickets = """
    id,left_length,left_width,right_length,right_width
    T10,270,95,260,95
    T11,245,88,300,112
    T9,245,88,245.5,88
    """
  soles = """
    id,length,width,material,thickness
    A,275,100,Soft  Crepe,4.0
    B,265,100,soft crepe,4
    C,250,93,leather,5
    D,250.5,93,leather,5
    E,120,310,leather,5
    """
  expected = """
    2 of 3 tickets can be finished with a 2.5 mm margin.

    Job  Left sole      Right sole      Material    Thickness
    T9   C (250 x 93)   D (250.5 x 93)  leather     5 mm
    T10  A (275 x 100)  B (265 x 100)   soft crepe  4 mm

    Left over  Why
    T11        no sole leaves the margin on the right shoe (300 x 112)

    """

  expect_report(tickets, soles, expected, margin: "2.5")
}

test "no tickets make an empty plan" with scenarios {
  with_tool(() => {
    write_file("tickets", ticket_header)
    expect run_command("tickets soles -m 0")
      == CommandResult { stdout: "0 of 0 tickets can be finished with a 0 mm margin.\n" }
  })
}

test "two files with only their headers make an empty plan" with scenarios {
  expected = "0 of 0 tickets can be finished with a 0 mm margin.\n"
  expect_report(ticket_header, sole_header, expected, margin: "0")
}

test "a thousand tickets are counted without a comma" with scenarios {
  tickets = List.filled_by(1000, n => "T{n},250,90,250,90\n")
  with_tool(() => {
    write_file("tickets", ticket_header + tickets.join(""))
    write_file("soles", counted_header + "R,260,100,rubber,4,2000\n")
    expect run_command("tickets soles -m 3").stdout.lines()[0]
      == "1000 of 1000 tickets can be finished with a 3 mm margin."
  })
}

test "the order of the lines doesn't change what's printed" (pile: Pile, shelf: Shelf, seed: u64)
    with scenarios {
  sample = small_shop(pile, shelf)
  var tickets = sample.tickets.map(
    t => "{t.id},{t.left.length},{t.left.width},{t.right.length},{t.right.width}\n"
  )
  var soles = sample.stock.map(
    s => "{s.id},{s.outline.length},{s.outline.width},{s.material},{s.thickness}\n"
  )
  with_tool(() => {
    write_file("tickets", ticket_header + tickets.join(""))
    write_file("soles", sole_header + soles.join(""))
    first = run_command("tickets soles -m 1")
    expect first.exit_code == 0

    var rng = random.new(seed)
    rng.shuffle(edit tickets)
    rng.shuffle(edit soles)
    write_file("tickets", ticket_header + tickets.join(""))
    write_file("soles", sole_header + soles.join(""))
    expect run_command("tickets soles -m 1") == first
  })
}

// ## Drawn shops

test "every printed word follows from the files, however they're written" (seed: u64)
    with scenarios {
  audit_drawn_shop(seed, draw_shop)
}

test "drawn shops get every kind of reason, and each is right" with scenarios {
  reports = audited_reports(100, draw_shop)
  for words in ["either shoe", "left shoe", "right shoe", "no two of", " or T", ", T", "4.001 mm"] {
    expect reports.contains(words)
  }
}

// ## The command line and exit codes

test "the margin has to be given, as a number that isn't negative" with scenarios {
  with_tool(() => {
    ran = run_command("tickets soles" + each("", " -m -1", " -m wide"))
    expect ran.exit_code == 2 and ran.stdout == "" and ran.stderr.contains("-m")
  })
}

test "a reader that goes away ends the tool with 141" with scenarios {
  with_tool(() => {
    process = start_command("tickets soles -m 3")
    process.close_output()
    expect process.wait_for_exit(1m) == 141
    expect process.stderr() == ""
  })
}
