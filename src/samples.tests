// Short ways for tests to describe a shop.
import ./shop { Measure, Outline, Sole, Ticket }

pub fn outline(length: Measure, width: Measure) -> Outline { Outline { length, width } }

// A ticket whose two shoes are the same size.
pub fn ticket(id: Str, length: Measure, width: Measure) -> Ticket {
  Ticket { id, left: outline(length, width), right: outline(length, width) }
}

pub fn sole(
  id: Str,
  length: Measure,
  width: Measure,
  material: Str = "rubber",
  thickness: Measure = 4,
) -> Sole {
  Sole { id, outline: outline(length, width), material, thickness }
}
