// Reads CSV strictly a line at a time, so that no row can run on into the next.
import csv
import ./names { is_blank, visible }

pub data Mistake { line: Int, message: Text }

pub data Line { number: Int, text: Str }

pub fn Line.mistake(self, message: Str) -> Mistake { Mistake { line: @number, message } }

// Leaves out the rows whose cells are all blank.
pub fn filled_lines(text: Str) -> List<Line> {
  var lines = List<Line>()
  for at, line in text.lines() {
    if not is_blank_row(line) { lines.push(Line { number: at + 1, text: line }) }
  }

  lines
}

// A CR is a space, so two quotes with one between them would pass for a blank cell. But that's a
// cell of two lines, so its row has to reach `read_line`, which refuses it.
fn is_blank_row(line: Str) -> Bool {
  line.split(',').all(cell => is_blank(cell) or is_quoted_blank(cell)) and not has_lone_quote(line)
}

// Some spreadsheets quote every cell, even in an empty row.
fn is_quoted_blank(typed: Str) -> Bool {
  seen = visible(typed)
  seen.strip_prefix("\"")?.strip_suffix("\"") is some(inside) and is_blank(inside)
}

// CSV lets a quoted cell run on to later lines. But a file can't show whether that's a note, or
// rows that were caught between two ditto marks, so here every row is one line.
pub fn read_line(edit reader: csv.LineReader, line: Line) {
  claim if succeeds { not reader.is_mid_row() }

  reader.max_row_bytes = line.text.size + "\r\n".size  // No line is too long.
  outcome = reader.add_line(line.text)
  if reader.is_mid_row() or has_lone_quote(line.text) {
    fail line.mistake("a quote isn't closed on this line, and a cell must stay on one line")
  }

  if outcome is :invalid(kind) { fail line.mistake("{kind.message()}") }
}

// Quotes don't pair up across a CR that has no LF after it, since many editors start a line there.
fn has_lone_quote(line: Str) -> Bool { line.split('\r').any(part => part.count("\"") % 2 == 1) }
