// These tests run the real main on a simulated machine.
import random
import server/scenarios { CommandResult, run_command, start_command, write_file }
import ./audit
import ./drawn { Sheet, draw_shop, plain, sole_sheet, ticket_sheet }
import ./samples { Pile, Shelf, small_shop }

const sample_tickets: [u8] = embed "../sample/tickets.csv"
const sample_soles: [u8] = embed "../sample/soles.csv"
const ticket_header = "id,left_length,left_width,right_length,right_width\n"
const sole_header = "id,length,width,material,thickness\n"

fn with_tool(scene: fn()) {
  scenarios.run(main, autostart: false, files: [], () => {
    write_file("tickets", sample_tickets)
    write_file("soles", sample_soles)
    scene()
  })
}

test "the sample's plan" with scenarios {
  expected = """
    3 of 6 tickets can be finished with a 3 mm margin.

    Job  Left sole       Right sole      Material  Thickness
    T1   S3 (255 x 95)   S4 (260 x 98)   leather   5 mm
    T3   S5 (276 x 102)  S6 (270 x 100)  crepe     6 mm
    T4   S1 (300 x 112)  S2 (300 x 112)  rubber    4 mm

    Left over  Why
    T2         each pair that fits has a sole that went to T4
    T5         no sole leaves the margin on the left shoe (310 x 112)
    T6         a sole fits each shoe, but no two of one material and thickness fit both

    """

  with_tool(() => {
    expect run_command("tickets soles --margin 3") == CommandResult { stdout: expected }
  })
}

test "no tickets make an empty plan" with scenarios {
  with_tool(() => {
    write_file("tickets", ticket_header)
    expect run_command("tickets soles -m 0")
      == CommandResult { stdout: "0 of 0 tickets can be finished with a 0 mm margin.\n" }
  })
}

fn refusal(message: Str) -> CommandResult {
  CommandResult { exit_code: 2, stderr: "solematch: {message}\n" }
}

test "a bad file is named, and no plan is printed" with scenarios {
  with_tool(() => {
    write_file("bad", sole_header + "S1,300,110,rubber,0\n")
    expect run_command("tickets bad -m 3") == refusal("bad, line 2: thickness: must be more than 0")
    write_file("latin", concat([sole_header, "S1,300,110,cr", [0xea], "pe,4\n"]))
    expect run_command("tickets latin -m 3") == refusal("latin: it isn't UTF-8 text")
    expect run_command("tickets lost -m 3") == refusal("lost: no such file or folder")
    expect run_command("soles tickets -m 3") == refusal(
      "soles, line 1: the header lacks left_length, left_width, right_length, right_width"
    )
  })
}

test "the margin has to be given, as a number that isn't negative" with scenarios {
  with_tool(() => {
    ran = run_command("tickets soles" + each("", " -m -1", " -m wide"))
    expect ran.exit_code == 2 and ran.stdout == "" and ran.stderr.contains("-m")
  })
}

test "the order of the lines doesn't change what's printed" (pile: Pile, shelf: Shelf, seed: u64)
    with scenarios {
  sample = small_shop(pile, shelf)
  var tickets = sample.tickets.map(
    t => "{t.id},{t.left.length},{t.left.width},{t.right.length},{t.right.width}\n"
  )
  var soles = sample.soles.map(
    s => "{s.id},{s.outline.length},{s.outline.width},{s.material},{s.thickness}\n"
  )
  with_tool(() => {
    write_file("tickets", ticket_header + tickets.join(""))
    write_file("soles", sole_header + soles.join(""))
    first = run_command("tickets soles -m 1")
    expect first.exit_code == 0

    var rng = random.new(seed)
    rng.shuffle(edit tickets)
    rng.shuffle(edit soles)
    write_file("tickets", ticket_header + tickets.join(""))
    write_file("soles", sole_header + soles.join(""))
    expect run_command("tickets soles -m 1") == first
  })
}

// Writes the shop's files in a new way each time, and returns what's printed for them.
fn print_plan(edit rng: random.Rng, sample: Shop) -> Text {
  write_file("tickets", ticket_sheet(edit rng, sample).file(edit rng))
  write_file("soles", sole_sheet(edit rng, sample).file(edit rng))
  ran = run_command("tickets soles -m {plain(sample.margin)}")
  expect ran.exit_code == 0 and ran.stderr == ""
  ran.stdout
}

test "every printed word follows from the files, however they're written" (seed: u64)
    with scenarios {
  var rng = random.new(seed)
  sample = draw_shop(edit rng)
  with_tool(() => {
    printed = print_plan(edit rng, sample)
    audit.check_report(sample, printed)
    expect print_plan(edit rng, sample) == printed
  })
}

test "drawn shops get every kind of reason, and each is right" with scenarios {
  var rng = random.new(1), all_printed = ""
  with_tool(
    () => for _ in 0..100 {
      sample = draw_shop(edit rng)
      printed = print_plan(edit rng, sample)
      audit.check_report(sample, printed)
      all_printed += printed
    }
  )

  for words in ["either shoe", "left shoe", "right shoe", "no two of", " or T", ", T", "4.001 mm"] {
    expect all_printed.contains(words)
  }
}

const size_slips: List<Text> = ["", "0", "-270", "27O", "270,5", "270 mm", "270.0001"]

// Puts each slip in each column of one row in turn, and then gives that row an earlier one's id.
fn expect_slips_refused(edit rng: random.Rng, name: Str, sheet: Sheet) {
  if sheet.rows.is_empty() { return }
  row = rng.below(sheet.rows.size)
  for at, column in sheet.columns {
    for slip in if column == "id" or column == "material" { size_slips[..1] } else { size_slips } {
      var spoiled = copy sheet
      spoiled.rows[row][at] = slip
      expect_refused(name, spoiled.file(edit rng), "line {row + 2}: {column}: ")
    }
  }

  if row == 0 { return }
  earlier = rng.below(row)
  id = sheet.rows[earlier][0]
  var repeated = copy sheet
  repeated.rows[row][0] = id
  complaint = "line {row + 2}: the id {id} is already on line {earlier + 2}"
  expect_refused(name, repeated.file(edit rng), complaint)
}

fn expect_refused(name: Str, file: Str, complaint: Str) {
  write_file(name, file)
  ran = run_command("tickets soles -m 3")
  expect ran.exit_code == 2 and ran.stdout == ""
  expect ran.stderr.starts_with("solematch: {name}, {complaint}")
}

test "a slip in any cell of either file is pointed out, and no plan is printed" (seed: u64)
    with scenarios {
  var rng = random.new(seed)
  sample = draw_shop(edit rng)
  tickets = ticket_sheet(edit rng, sample)
  soles = sole_sheet(edit rng, sample)
  with_tool(() => {
    expect_slips_refused(edit rng, "soles", soles)
    write_file("soles", sample_soles)
    expect_slips_refused(edit rng, "tickets", tickets)
  })
}

test "a reader that goes away ends the tool with 141" with scenarios {
  with_tool(() => {
    process = start_command("tickets soles -m 3")
    process.close_output()
    expect process.wait_for_exit(1m) == 141
    expect process.stderr() == ""
  })
}
