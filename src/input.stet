// Builds the tickets and the stock from their files. Both lists come back in an order of their own,
// so that the order of a file's lines can't change the plan.
import csv
import unicode
import ./cells { AskedMaterials, AskedThickness, Count, Name, TicketId, Urgency }
import ./names { id_order, material_key, material_spelling }
import ./rows { Contents, read_rows }
import ./shop { Measure, Outline, Request, StockLine, Ticket }

// Each field is a column, and those with defaults are the ones that a file may leave out.
data TicketRow {
  id: TicketId,
  left_length: Measure,
  left_width: Measure,
  right_length: Measure,
  right_width: Measure,
  material: AskedMaterials = AskedMaterials { names: [] },
  thickness: AskedThickness = AskedThickness { range: none },
  rush: Urgency = Urgency { is_rush: false },
}

data StockRow {
  id: Name,
  length: Measure,
  width: Measure,
  material: Name,
  thickness: Measure,
  quantity: Count = Count { soles: 1 },
}

TicketRow is csv.Csv
StockRow is csv.Csv

pub fn read_tickets(text: Str) -> Contents<Ticket> {
  file = read_rows<TicketRow>(text)
  var tickets = file.rows.map(row => Ticket {
    id: unicode.trim(row.id),
    left: Outline { length: row.left_length, width: row.left_width },
    right: Outline { length: row.right_length, width: row.right_width },
    request: Request { materials: row.material.names, thickness: row.thickness.range },
    is_rush: row.rush.is_rush,
  })

  tickets.sort_by(ticket => id_order(ticket.id))
  Contents { rows: tickets, ignored_columns: file.ignored_columns }
}

// Lines that match are side by side, with the smaller ones first, so the search tries those first.
// A line with none in stock is checked, and then left out.
pub fn read_stock(text: Str) -> Contents<StockLine> {
  file = read_rows<StockRow>(text)
  rows = file.rows.filter(row => row.quantity.soles > 0)
  spellings = material_spellings(rows)
  var stock = rows.map(row => StockLine {
    id: unicode.trim(row.id),
    outline: Outline { length: row.length, width: row.width },
    material: spellings.get(material_key(row.material)) else panic("each row has one"),
    thickness: row.thickness,
    quantity: row.quantity.soles,
  })

  stock.sort_by(
    line => (
      (line.material[..], line.thickness),
      (line.outline.length, line.outline.width),
      id_order(line.id),
    )
  )

  Contents { rows: stock, ignored_columns: file.ignored_columns }
}

// The plan compares materials letter for letter, so a request has to use the stock's spelling.
pub fn spell_like_stock(edit tickets: [Ticket], stock: [StockLine]) {
  spellings = Map.of(stock, line => (material_key(line.material), line.material))
  for edit ticket in tickets {
    for edit name in ticket.request.materials {
      if spellings.get(material_key(name)) is some(stocked) { name = stocked }
    }
  }
}

// Materials match by their keys, but a key isn't fit to print, as it has "ss" for "ß". So each key
// gets one of the spellings that were typed. The greatest doesn't depend on the order of the lines.
fn material_spellings(rows: [StockRow]) -> Map<Text, Text> {
  var spellings = Map<Text, Text>()
  for row in rows {
    spelling = material_spelling(row.material)
    edit chosen = spellings.get_or_insert(material_key(row.material), spelling)
    if spelling > chosen { chosen = spelling }
  }

  spellings
}
