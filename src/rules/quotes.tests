// Every row is one line, so a quote has to close on the line where it opens.
import random
import server/scenarios
import ../command { expect_refused, with_tool }
import ../drawn { Sheet, draw_rush_shop, draw_shop, sole_sheet, ticket_sheet, typed }
import ../files {
  complaint, shown_stock, shown_tickets, sole_header, stock_in, ticket_header, tickets_in,
  unclosed_quote,
}
import ../lines { Mistake }
import ../samples { stock_line }

// ## Notes

const noted_header = "id,length,width,material,thickness,note\n"

test "a note on one line may have commas, numbers and quotes, and be of any length" {
  note = each("sizes, tried: 41, 42, 43, 44, 45", "heel 2\"\"", "\"\"", "heel, ".repeat(200_000))
  expect stock_in(noted_header + "S1,300,110,rubber,4,\"{note}\"") == [stock_line("S1", 300, 110)]
}

test "a note of several lines is refused, whatever is in it" {
  note = each("new\nstock", "heel, toe, edge,\nwelt, dye, wax, laces", "sizes\n41, 42, 43")
  expect complaint(noted_header + "S1,300,110,rubber,4,\"{note}\"") == "2: {unclosed_quote}"
  expect complaint("note,{sole_header}\"{note}\",S1,300,110,rubber,4") == "2: {unclosed_quote}"
}

test "a true note of two lines is refused too" with scenarios {
  tickets = "{ticket_header.trim()},notes\nT1,250,90,250,90,\"new heel\nand laces\"\n"
  with_tool(() => expect_refused("tickets", tickets, "line 2: {unclosed_quote}"))
}

test "a heading of several lines is refused" {
  text = "id,length,width,material,thickness,\"bought in\n2026\"\nS1,300,110,rubber,4,yes\n"
  expect complaint(text) == "1: {unclosed_quote}"
}

// ## Ditto marks and inch marks

test "ditto marks don't make a sole vanish" {
  soles = "A,300,110,rubber,4,Vibram\nB,300,110,rubber,4,\"\nC,300,110,rubber,4,\"\n"
  expect complaint(noted_header + soles) == "3: {unclosed_quote}"
}

test "ditto marks in three columns don't make one ticket of two" with scenarios {
  tickets = """
    id,customer,phone,due,left_length,left_width,right_length,right_width
    T1,Ann Lee,555-0101,Friday,250,90,250,90
    T2,",",",290,104,290,104
    T3,",",",250,90,250,90

    """

  with_tool(() => expect_refused("tickets", tickets, "line 3: {unclosed_quote}"))
}

test "ditto marks in three columns don't make a line of stock vanish" with scenarios {
  soles = """
    id,length,width,material,thickness,quantity,supplier,shelf,bought
    A,260,100,rubber,4,2,Vibram,top,May
    B,270,100,rubber,4,2,",","
    C,280,100,rubber,4,2,",","

    """

  with_tool(() => expect_refused("soles", soles, "line 3: {unclosed_quote}"))
}

test "a ditto mark in a row that's a cell short doesn't swallow the next" with scenarios {
  tickets = "{ticket_header.trim()},notes,rush\nT2,250,90,250,90,\"\nT3,250,90,250,90,\",yes\n"
  with_tool(() => expect_refused("tickets", tickets, "line 2: {unclosed_quote}"))
}

test "an open quote and an inch mark don't make tickets vanish" {
  text = """
    id,left_length,left_width,right_length,right_width,note
    T1,270,95,270,95,"rush
    T2,270,95,270,95,
    T3,270,95,270,95,heel 2"
    """

  expect tickets_in(text) fails Mistake { line: 2, .. }
}

test "an inch mark doesn't close a quote that opens after it" {
  expect complaint(noted_header + "S1,300,110,rubber,4\",\"new\nstock\"") == "2: {unclosed_quote}"
  expect complaint("heel 2\",\"note,{sole_header}") == "1: {unclosed_quote}"
}

test "a stray quote in the header can't make more columns of the last row" {
  text = "id,length,width,material,thickness,\"note\nS1,300\",110,rubber,4,\n"
  expect complaint(text) == "1: {unclosed_quote}"
}

// ## Stray quotes in drawn files

// Tries a quote at the start of each cell, with another at the end of each cell from there on.
fn expect_no_row_lost(edit rng: random.Rng, sheet: Sheet, count_rows: fn(Str) -> Int?) {
  short = Sheet { ..sheet, rows: sheet.rows.first_items(3) }
  file = short.file(edit rng)
  expect count_rows(file) == short.rows.size
  for open in 0..file.size {
    if open > 0 and file[open - 1] is not ',' | '\n' { continue }
    for close in open..file.size {
      if file[close] is not ',' | '\r' | '\n' { continue }
      spoiled = "{file[..open]}\"{file[open..close]}\"{file[close..]}"
      if count_rows(spoiled) is some(count) { expect count == short.rows.size }
    }
  }
}

test "wherever two stray quotes land, the file is refused or every row is read" (seed: u64) {
  var rng = random.new(seed)
  sample = draw_shop(edit rng)
  tickets = ticket_sheet(edit rng, sample)
  soles = sole_sheet(edit rng, sample)
  expect_no_row_lost(edit rng, tickets, file => (tickets_in(file) catch _ { return none }).size)
  expect_no_row_lost(edit rng, soles, file => (stock_in(file) catch _ { return none }).size)
}

const stray_marks: List<Text> = ["\"", "\"", "\"", "\"new", "2\"", "\"\""]

// The lines of a file with up to four columns of notes. In two lines, which may include the header,
// most notes are stray marks, and one may be missing.
fn draw_marked_lines(edit rng: random.Rng, sheet: Sheet) -> List<Text> {
  var rows = ([sheet.columns] + sheet.rows).map(row => row.map(cell => typed(cell)))
  marked = [rng.below(rows.size), rng.below(rows.size)]
  var column = 0
  for n in 0..1 + rng.below(4) {
    if rng.below(3) == 0 { column = rng.below(sheet.columns.size + 1) }
    for at, edit row in rows {
      if not marked.has(at) or rng.below(4) == 0 {
        row.insert(column, "note {n}")
      } else if rng.below(8) > 0 {
        row.insert(column, stray_marks[rng.below(stray_marks.size)])
      }
    }
  }

  rows.map(row => row.join(","))
}

fn expect_one_row_a_line(lines: [Text], read: fn(Str) -> List<Text> fails Mistake) {
  rows = read(lines.join("\n")) catch _ { return }
  expect rows.size == lines.size - 1
  for line in lines[1..] {
    alone = read("{lines[0]}\n{line}") catch _ { panic("a line was only read along with another") }
    expect alone.size == 1 and rows.has(alone[0])
  }
}

test "a file is refused, or each line is one row, just as if it were the only one" (seed: u64) {
  var rng = random.new(seed)
  sample = draw_shop(edit rng)
  tickets = ticket_sheet(edit rng, sample)
  soles = sole_sheet(edit rng, sample)
  for _ in 0..20 {
    expect_one_row_a_line(draw_marked_lines(edit rng, tickets), shown_tickets)
    expect_one_row_a_line(draw_marked_lines(edit rng, soles), shown_stock)
  }
}

// ## Line breaks in drawn files

fn all_quoted(rows: [List<Text>]) -> Text { rows.map(row => "\"{row.join("\",\"")}\"\n").join("") }

// Puts a line break inside the quotes of each cell in turn, in the header and a blank row too.
fn expect_breaks_refused(sheet: Sheet, line_break: Str, read: fn(Str) -> List<Text> fails Mistake) {
  var rows = ([sheet.columns] + sheet.rows).map(row => row + ["note"])
  rows.insert(1, List.filled(rows[0].size, ""))
  expect (read(all_quoted(rows)) catch _ { panic("it has no mistake") }).size == sheet.rows.size
  for at, row in rows {
    for column in 0..row.size {
      var broken = copy rows
      broken[at][column] += line_break
      expect read(all_quoted(broken)) fails Mistake { line, message }
        and line == at + 1
        and message.ends_with("a cell must stay on one line")
    }
  }
}

test "a line break in any cell is refused, on the line where its quote opens" (seed: u64) {
  var rng = random.new(seed)
  sample = draw_rush_shop(edit rng)
  line_break = each("\n", "\r\n", "\r")
  expect_breaks_refused(ticket_sheet(edit rng, sample), line_break, shown_tickets)
  expect_breaks_refused(sole_sheet(edit rng, sample), line_break, shown_stock)
}
