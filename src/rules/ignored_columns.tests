// A column with something in it is either used or named on standard error.
import random
import server/scenarios { run_command, start_command, write_file }
import ../audit
import ../command { expect_report, refusal, with_tool }
import ../drawn { Sheet, boxed_sheet, draw_rush_shop, one_of, plain, ticket_sheet, typed }
import ../files { counted_header, sole_header, ticket_header }

// ## How they're named

test "ignored columns are named as typed, or by position, unless they're blank" with scenarios {
  tickets = """
    id, Customer ,left_length,left_width,right_length,right_width,notes,rush?,
    T1,"Lee, Ann",250,90,250,90,,yes,
    T2,"\"\"",250,90,250,90, ,,yes
    """
  expected = """
    2 of 2 tickets can be finished with a 3 mm margin.

    Job  Left sole      Right sole     Material  Thickness
    T1   R (260 x 100)  R (260 x 100)  rubber    4 mm
    T2   R (260 x 100)  R (260 x 100)  rubber    4 mm

    """
  warnings = "solematch: tickets: ignored columns: Customer, rush?, column 9\n"

  expect_report(tickets, counted_header + "R,260,100,rubber,4,4\n", expected, warnings)
}

test "a qty column is named, and still ignored" with scenarios {
  tickets = ticket_header + "T1,250,90,250,90\n"
  soles = "{sole_header.trim()},qty\nR,260,100,rubber,4,6\n"
  expected = """
    0 of 1 ticket can be finished with a 3 mm margin.

    Left over  Why
    T1         a sole fits each shoe, but no two of one material and thickness fit both

    """
  warnings = "solematch: soles: ignored columns: qty\n"

  expect_report(tickets, soles, expected, warnings)
}

test "a long list of columns is named in full, and can't send commands to the terminal"
    with scenarios {
  headings = List.filled_by(500, n => "extra {n}")
  with_tool(() => {
    row = "x,".repeat(501) + "T1,250,90,250,90\n"
    write_file("tickets", "{headings.join(",")},\u{1b}[2J,{ticket_header}{row}")
    expect run_command("tickets soles -m 3").stderr
      == "solematch: tickets: ignored columns: {headings.join(", ")}, \\x1b[2J\n"
  })
}

// ## When they're named

const noted_tickets = "note,{ticket_header}new heel,T1,250,90,250,90\n"

test "no column is named if a mistake stops the plan" with scenarios {
  with_tool(() => {
    write_file("tickets", noted_tickets)
    expect run_command("tickets lost -m 3") == refusal("lost: no such file or folder")
  })
}

test "columns are named even if the plan's reader goes away" with scenarios {
  with_tool(() => {
    write_file("tickets", noted_tickets)
    process = start_command("tickets soles -m 3")
    process.close_output()
    expect process.wait_for_exit(1m) == 141
    expect process.stderr() == "solematch: tickets: ignored columns: note\n"
  })
}

// ## Drawn files

// Each is a heading as it's typed, and as it's named. The blank ones are named by position.
const odd_headings: List<(Text, Text)> = [
  ("rush?", "rush?"),
  (" Materials\t", "Materials"),
  ("\u{a0}QTY\u{200e}", "QTY"),
  ("left  length", "left  length"),
  ("right-width", "right-width"),
  ("\"paid, \"\"cash\"\"\"", "paid, \"cash\""),
  ("Gr\u{f6}\u{df}e", "Gr\u{f6}\u{df}e"),
  ("", ""),
  (" ", ""),
  (" \u{200b}", ""),
]

const blank_cells: List<Text> = ["", " ", "\"\"", "\u{a0}", "\u{200b}"]
const filled_cells: List<Text> = ["yes", "0", "-", "\",\"", "\"\"\"\""]

// Writes the sheet with some more columns, each of which has something in one row at most. One may
// be a column of the other file. Returns the line that should be printed about them, if any.
fn write_with_extras(edit rng: random.Rng, name: Str, sheet: Sheet, foreign: Str) -> Text {
  var extras = odd_headings + [("{foreign}", "{foreign}")]
  rng.shuffle(edit extras)
  var rows = ([sheet.columns] + sheet.rows).map(row => row.map(cell => typed(cell)))
  var ignored = List<Text>(), next = 0
  for (heading, shown) in extras.first_items(rng.below(6)) {
    column = next + rng.below(rows[0].size + 1 - next)
    next = column + 1
    for edit row in rows { row.insert(column, one_of(edit rng, blank_cells)) }
    rows[0][column] = heading
    filled = rng.below(rows.size)
    if filled == 0 { continue }
    rows[filled][column] = one_of(edit rng, filled_cells)
    ignored.push(if shown == "" { "column {column + 1}" } else { shown })
  }

  write_file(name, rows.map(row => row.join(",")).join("\n"))
  if ignored.is_empty() { "" } else { "solematch: {name}: ignored columns: {ignored.join(", ")}\n" }
}

test "each column with something in it is used or named, and never both" (seed: u64)
    with scenarios {
  var rng = random.new(seed)
  sample = draw_rush_shop(edit rng)
  tickets = ticket_sheet(edit rng, sample)
  soles = boxed_sheet(edit rng, sample)
  with_tool(() => {
    stderr = write_with_extras(edit rng, "tickets", tickets, foreign: "quantity")
      + write_with_extras(edit rng, "soles", soles, foreign: "rush")
    ran = run_command("tickets soles -m {plain(sample.margin)}")
    expect ran.exit_code == 0 and ran.stderr == stderr
    audit.check_report(sample, ran.stdout)
  })
}
