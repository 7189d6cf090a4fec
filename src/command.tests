// Ways for tests to run the real main, on a simulated machine.
import random { Rng }
import server/scenarios { CommandResult, run_command, write_file }
import ./audit
import ./drawn { Sheet, boxed_sheet, plain, sole_sheet, ticket_sheet }
import ./main
import ./shop { Shop }

const sample_tickets: [u8] = embed "../sample/tickets.csv"
pub const sample_soles: [u8] = embed "../sample/soles.csv"

// The machine starts with the sample's two files, as "tickets" and "soles".
pub fn with_tool(scene: fn()) {
  scenarios.run(main.main, autostart: false, files: [], () => {
    write_file("tickets", sample_tickets)
    write_file("soles", sample_soles)
    scene()
  })
}

pub fn expect_report(
  tickets: Str,
  soles: Str,
  expected: Str,
  warnings: Str = "",
  margin: Str = "3",
) {
  with_tool(() => {
    write_file("tickets", tickets)
    write_file("soles", soles)
    expect run_command("tickets soles --margin {margin}")
      == CommandResult { stdout: expected, stderr: warnings }
  })
}

pub fn refusal(message: Str) -> CommandResult {
  CommandResult { exit_code: 2, stderr: "solematch: {message}\n" }
}

// Draws a shop, audits its report, and expects the same one when its files are written another way.
pub fn audit_drawn_shop(seed: u64, draw: fn(edit Rng) -> Shop, is_boxed: Bool = false) {
  var rng = random.new(seed)
  sample = draw(edit rng)
  with_tool(() => {
    printed = print_plan(edit rng, sample, is_boxed)
    audit.check_report(sample, printed)
    expect print_plan(edit rng, sample, is_boxed) == printed
  })
}

// Audits the reports for this many drawn shops, and returns them all, end to end.
pub fn audited_reports(count: Size, draw: fn(edit Rng) -> Shop, is_boxed: Bool = false) -> Text {
  var rng = random.new(1), reports = ""
  with_tool(
    () => for _ in 0..count {
      sample = draw(edit rng)
      printed = print_plan(edit rng, sample, is_boxed)
      audit.check_report(sample, printed)
      reports += printed
    }
  )

  reports
}

// The rest are for use inside `with_tool`.

// Replaces one of the two files, and expects a message about it that starts with the complaint.
pub fn expect_refused(name: Str, file: Str, complaint: Str) {
  write_file(name, file)
  ran = run_command("tickets soles -m 3")
  expect ran.exit_code == 2 and ran.stdout == ""
  expect ran.stderr.starts_with("solematch: {name}, {complaint}")
}

// Writes the shop's files in a new way each time, and returns what's printed for them.
pub fn print_plan(edit rng: Rng, sample: Shop, is_boxed: Bool = false) -> Text {
  tickets = ticket_sheet(edit rng, sample)
  write_file("tickets", tickets.file(edit rng))
  soles = if is_boxed { boxed_sheet(edit rng, sample) } else { sole_sheet(edit rng, sample) }
  write_file("soles", soles.file(edit rng))
  ran = run_command("tickets soles -m {plain(sample.margin)}")
  expect ran.exit_code == 0 and ran.stderr == note_warnings(tickets, soles)
  ran.stdout
}

// A sheet's file has a column of notes, which is filled in every row.
pub fn note_warnings(tickets: Sheet, soles: Sheet) -> Text {
  var warnings = ""
  if not tickets.rows.is_empty() { warnings += "solematch: tickets: ignored columns: note\n" }
  if not soles.rows.is_empty() { warnings += "solematch: soles: ignored columns: note\n" }
  warnings
}
