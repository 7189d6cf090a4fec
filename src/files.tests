// What the tests of the two files have in common: headers, messages, and short ways to read a file.
import ./input { read_stock, read_tickets }
import ./shop { StockLine, Ticket }

pub const ticket_header = "id,left_length,left_width,right_length,right_width\n"
pub const sole_header = "id,length,width,material,thickness\n"
pub const counted_header = "id,length,width,material,thickness,quantity\n"

pub const unclosed_quote = "a quote isn't closed on this line, and a cell must stay on one line"

pub fn tickets_in(text: Str) -> List<Ticket> { read_tickets(text).rows }
pub fn stock_in(text: Str) -> List<StockLine> { read_stock(text).rows }

// These give each row that was read as a text, so that one check serves both files.
pub fn shown_tickets(file: Str) -> List<Text> { tickets_in(file).map(row => "{row}") }
pub fn shown_stock(file: Str) -> List<Text> { stock_in(file).map(row => "{row}") }

// Returns the line and the message of the mistake in a file of soles, or else "accepted".
pub fn complaint(text: Str) -> Text {
  _ = stock_in(text) catch mistake { return "{mistake.line}: {mistake.message}" }
  "accepted"
}

// Each has a letter whose capital or whose folded form is out of the ordinary.
pub const odd_words: List<Text> = [
  "wei\u{df}",
  "\u{3c6}\u{3b5}\u{3bb}\u{3bb}\u{3cc}\u{3c2}",
  "\u{fb01}bre",
]

// Every character that's a space of any kind. Unicode has none after U+3000.
pub fn all_spaces() -> List<Char> {
  List
    .filled_by(0x3001, code => u32(code))
    .filter_map(code => Char.of(code))
    .filter(c => c.is_space())
}

// Ways to type a gap between two words, with this kind of space.
pub fn gaps_of(space: Char) -> List<Text> { ["{space}", " {space}", "{space}\u{200b}{space}"] }
