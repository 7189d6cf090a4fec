// Short ways for tests to describe a shop.
import ./packing { allowance, items_for_lines, line_item, lines_for_items }
import ./shop { Job, Measure, Mm, Outline, Quantity, Request, Shop, StockLine, Thicknesses, Ticket }

pub fn outline(length: Measure, width: Measure) -> Outline { Outline { length, width } }

// A ticket whose two shoes are the same size.
pub fn ticket(id: Str, length: Measure, width: Measure) -> Ticket {
  Ticket { id, left: outline(length, width), right: outline(length, width) }
}

// A 270 x 95 ticket with a request.
pub fn asking(id: Str, take materials: List<Text>, thickness: Thicknesses? = none) -> Ticket {
  Ticket { ..ticket(id, 270, 95), request: Request { materials, thickness } }
}

pub fn rushed(take ordinary: Ticket) -> Ticket { Ticket { ..ordinary, is_rush: true } }

pub fn between(least: Measure, most: Measure) -> Thicknesses { Thicknesses { least, most } }

pub fn stock_line(
  id: Str,
  length: Measure,
  width: Measure,
  material: Str = "rubber",
  thickness: Measure = 4,
  quantity: Quantity = 1,
) -> StockLine {
  StockLine { id, outline: outline(length, width), material, thickness, quantity }
}

pub fn job(ticket: Size, left: Size, right: Size) -> Job { Job { ticket, left, right } }

// Generated shops use few sizes, so that tickets often compete and soles often just fit.
pub type Step = Int where 0 <= it <= 3
pub data Cut { length: Step, width: Step }
pub data Blank { cut: Cut, is_leather: Bool, is_thick: Bool }
pub type Pile = List<(Cut, Cut)> where it.size <= 5
pub type Shelf = List<Blank> where it.size <= 10

fn measure(mm: Int) -> Measure { Measure.of(Mm(mm)) else panic("a size is positive") }

pub fn small_shop(pile: Pile, shelf: Shelf) -> Shop {
  var shop = Shop { tickets: [], stock: [], margin: 1 }
  for at, (left, right) in pile {
    shop.tickets.push(Ticket {
      id: "T{at}",
      left: outline(measure(270 + left.length), measure(90 + left.width)),
      right: outline(measure(270 + right.length), measure(90 + right.width)),
    })
  }

  for at, blank in shelf {
    shop.stock.push(
      stock_line(
        "S{at}",
        measure(273 + blank.cut.length),
        measure(93 + blank.cut.width),
        material: if blank.is_leather { "leather" } else { "rubber" },
        thickness: if blank.is_thick { 5 } else { 4 },
      )
    )
  }

  shop
}

// Supplies for the search, with one of each item that a test's options take.
pub const singles: List<Size> = List.filled(items_for_lines(16), 1)

// Supplies for the search, with one of each ticket and these quantities of the soles.
pub fn stocked(quantities: [Size], substitutes: Size = 0) -> List<Size> {
  var supplies = copy singles
  supplies[allowance] = substitutes
  for line in 0..lines_for_items(singles.size) {
    supplies[line_item(line)] = quantities.get(line) else 0
  }

  supplies
}
