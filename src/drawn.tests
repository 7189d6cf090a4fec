// Draws shops, and writes them out as files in the many ways that a person might.
import random { Rng }
import unicode
import ./shop { Margin, Measure, Mm, Outline, Request, Shop, StockLine, Thicknesses, Ticket }

pub fn one_of<T: Copy + Owned>(edit rng: Rng, choices: [T]) -> T {
  choices[rng.below(choices.size)]
}

// Sizes are a few steps apart, so that tickets often compete, and soles often just fit or just
// miss.
fn cut(edit rng: Rng, spare: Int, step: Int) -> Outline {
  length = Mm.units(270_000 + spare + step * rng.below(4))
  width = Mm.units(90_000 + spare + step * rng.below(4))
  Outline { length, width }
}

const margins: List<Margin> = [0, 0.125, 2.5, 10]
const materials: List<Text> = ["rubber", "leather", "cr\u{ea}pe, soft"]
const thicknesses: List<Measure> = [4, 4.001, 10]

// The ids start at 8, so that some are longer than others. They're in the order of the report.
pub fn draw_shop(edit rng: Rng) -> Shop {
  margin = one_of(edit rng, margins)
  step = one_of(edit rng, [1, 500, 10_000])
  var drawn = Shop { tickets: [], stock: [], margin }
  for n in 0..rng.below(8) {
    left = cut(edit rng, 0, step)
    right = cut(edit rng, 0, step)
    drawn.tickets.push(Ticket { id: "T{n + 8}", left, right })
  }

  spare = 2 * margin.units + step * rng.below(3)
  stocked_materials = materials[..1 + rng.below(3)]
  stocked_thicknesses = thicknesses[..1 + rng.below(3)]
  for n in 0..rng.below(12) {
    outline = cut(edit rng, spare, step)
    material = one_of(edit rng, stocked_materials)
    thickness = one_of(edit rng, stocked_thicknesses)
    drawn.stock.push(StockLine { id: "S{n + 8}", outline, material, thickness })
  }

  drawn
}

// A shop with as many soles as any other that's drawn, but up to five on a line.
pub fn draw_boxed_shop(edit rng: Rng) -> Shop {
  var drawn = draw_shop(edit rng), left = drawn.stock.size
  for line in replace(edit drawn.stock, []) {
    if left == 0 { break }
    quantity = 1 + rng.below(min(left, 5))
    drawn.stock.push(StockLine { ..line, quantity })
    left -= quantity
  }

  drawn
}

// A boxed shop where most tickets ask for something, which may not be in stock.
pub fn draw_choosy_shop(edit rng: Rng) -> Shop {
  var drawn = draw_boxed_shop(edit rng)
  for edit line in drawn.stock { line.material = one_of(edit rng, materials) }
  for edit ticket in drawn.tickets { ticket.request = draw_request(edit rng) }
  drawn
}

// A boxed shop, with requests or without, where some of the tickets are rush.
pub fn draw_rush_shop(edit rng: Rng) -> Shop {
  var drawn = if rng.below(2) == 0 { draw_boxed_shop(edit rng) } else { draw_choosy_shop(edit rng) }
  for edit ticket in drawn.tickets { ticket.is_rush = rng.below(5) < 2 }
  drawn
}

fn draw_request(edit rng: Rng) -> Request {
  var names = materials + ["cork"]
  rng.shuffle(edit names)
  names.truncate(rng.below(names.size + 1))
  if rng.below(3) > 0 { return Request { materials: names } }

  a = one_of(edit rng, thicknesses)
  b = one_of(edit rng, thicknesses)
  Request { materials: names, thickness: Thicknesses { least: min(a, b), most: max(a, b) } }
}

// The shortest way to write a size.
pub fn plain(size: Mm) -> Text {
  var digits = "{size.units / 1000}.{(size.units % 1000).zero_pad(3)}"
  for _ in 0..3 { digits = digits.trim_suffix("0") }
  digits.trim_suffix(".")
}

fn spell_size(edit rng: Rng, size: Mm) -> Text {
  if rng.below(2) == 0 { plain(size) } else { "{size}" }
}

fn spell_name(edit rng: Rng, name: Str) -> Text {
  if rng.below(2) == 0 { name } else { unicode.upper(name) }
}

pub data Sheet { columns: List<Text>, rows: List<List<Text>> }

fn shuffled_sheet(edit rng: Rng, take columns: List<Text>, take rows: List<List<Text>>) -> Sheet {
  var sheet = Sheet { columns, rows }
  rng.shuffle(edit sheet.rows)
  sheet
}

// The columns for requests, and the one for rush, are only there if some ticket needs them.
pub fn ticket_sheet(edit rng: Rng, drawn: Shop) -> Sheet {
  has_requests = drawn.tickets.any(ticket => ticket.request != Request {})
  has_rush = drawn.tickets.any(ticket => ticket.is_rush)
  var columns: List<Text> = ["id", "left_length", "left_width", "right_length", "right_width"]
  if has_requests { columns += ["material", "thickness"] }
  if has_rush { columns.push("rush") }

  rows = drawn.tickets.map(ticket => {
    sizes = [ticket.left.length, ticket.left.width, ticket.right.length, ticket.right.width]
    var row = [ticket.id] + sizes.map(size => spell_size(edit rng, size))
    if has_requests { row += request_cells(edit rng, ticket.request) }
    if has_rush { row.push(rush_cell(edit rng, ticket.is_rush)) }
    row
  })

  shuffled_sheet(edit rng, columns, rows)
}

fn request_cells(edit rng: Rng, request: Request) -> List<Text> {
  names = request.materials.map(name => spell_name(edit rng, name))
  material = names.join(if rng.below(2) == 0 { "|" } else { " | " })
  [material, request.thickness.map(range => spell_range(edit rng, range)) else ""]
}

fn spell_range(edit rng: Rng, range: Thicknesses) -> Text {
  least = spell_size(edit rng, range.least)
  if range.least == range.most and rng.below(2) == 0 { return least }
  "{least} to {spell_size(edit rng, range.most)}"
}

fn rush_cell(edit rng: Rng, is_rush: Bool) -> Text {
  word = if is_rush { "yes" } else if rng.below(2) == 0 { "no" } else { "" }
  spell_name(edit rng, word)
}

const sole_columns: List<Text> = ["id", "material", "length", "width", "thickness"]

fn sole_cells(edit rng: Rng, line: StockLine) -> List<Text> {
  sizes = [line.outline.length, line.outline.width, line.thickness]
  [line.id, spell_name(edit rng, line.material)] + sizes.map(size => spell_size(edit rng, size))
}

pub fn sole_sheet(edit rng: Rng, drawn: Shop) -> Sheet {
  rows = drawn.stock.map(line => sole_cells(edit rng, line))
  shuffled_sheet(edit rng, sole_columns, rows)
}

// Has a quantity column, and a few more lines that would fit any shoe but are sold out.
pub fn boxed_sheet(edit rng: Rng, drawn: Shop) -> Sheet {
  var rows = drawn.stock.map(line => {
    quantity = "{line.quantity}" + one_of(edit rng, ["", ".0"])
    sole_cells(edit rng, line) + [quantity]
  })

  for n in 0..rng.below(3) { rows.push(["X{n}", "rubber", "400", "200", "4", "0"]) }
  shuffled_sheet(edit rng, sole_columns + ["quantity"], rows)
}

// A zero-width space, a joiner, direction marks, a byte-order mark, a soft hyphen and the like.
const invisibles: Str = "\u{200b}\u{200d}\u{200e}\u{202c}\u{2060}\u{feff}\u{ad}\u{fe0f}\u{e0020}"

// The same text to look at, with one to three invisible characters anywhere in it.
pub fn haunted(edit rng: Rng, text: Str) -> Text {
  var chars = text.char_list()
  for _ in 0..1 + rng.below(3) {
    chars.insert(rng.below(chars.size + 1), one_of(edit rng, invisibles.char_list()))
  }

  chars.map(c => "{c}").join("")
}

pub fn typed(cell: Str) -> Text {
  if cell.contains(",") { "\"{cell}\"" } else { cell }
}

// Shuffles the columns, adds one to be ignored, and pads or quotes some of the cells.
pub fn Sheet.file(self, edit rng: Rng) -> Text {
  var order = List.filled_by(@columns.size + 1, at => at), text = ""
  rng.shuffle(edit order)
  ending = one_of(edit rng, ["\n", "\r\n"])
  header = @columns.map(name => spell_name(edit rng, name))
  for row in [header] + @rows {
    cells = order.map(at => {
      cell = row.get(at) else "note"
      padding = " ".repeat(rng.below(2))
      if cell.contains(",") { "\"{cell}\"" } else { "{padding}{cell}{padding}" }
    })

    text += cells.join(",") + ending
  }

  text
}
