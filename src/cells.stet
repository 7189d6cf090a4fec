// What each kind of cell may hold, and the words for one that holds something else. The sizes are
// read as the shop's own Measure.
import ./names { is_blank, material_key, material_spelling, single_spaced, visible }
import ./shop { Measure, Mm, Thicknesses }

pub type Name = Text where not is_blank(it), "can't be blank"

// The report puts this mark after a rush ticket's id, so no id may bring its own.
pub type TicketId = Name
  where not visible(it).lower_ascii().ends_with("(rush)"),
    "can't end in (rush), so use the rush column to mark a rush ticket"

type Whole = Decimal(0)

// A quantity as it's typed, which may be 0.
pub data Count { soles: Int }

pub Count is Shown {
  fn text(self) -> Text { "{@soles}" }
}

pub Count is FromText {
  misfit = "must be a whole number, 0 or more"

  fn read(text: Str) -> Count? {
    if Whole.read(text) is some(whole) {
      return if whole >= 0 { Count { soles: whole.units } } else { none }
    }

    // No plan could use up the largest Int, so that will do for any larger number.
    (digits, places) = text.cut('.')
    is_huge = digits.size > 0
      and digits.bytes.all(c => c.is_digit())
      and (places else "").bytes.all(c => c == '0')

    if is_huge { Count { soles: Int.max_value() } } else { none }
  }
}

// The list is empty if any material will do.
pub data AskedMaterials { names: List<Text> }

pub AskedMaterials is Shown {
  fn text(self) -> Text { @names.join("|") }
}

pub AskedMaterials is FromText {
  misfit = "can't have an empty or repeated name in its list"

  fn read(text: Str) -> AskedMaterials? {
    if is_blank(text) { return AskedMaterials { names: [] } }
    names = text.split('|').map(material_spelling)
    keys = Set.of(names.map(name => material_key(name)))
    if keys.has("") or keys.size < names.size { none } else { AskedMaterials { names } }
  }
}

// The range is none if any thickness will do.
pub data AskedThickness { range: Thicknesses? }

pub AskedThickness is Shown {
  fn text(self) -> Text { @range.map(range => "{range.least} to {range.most}") else "" }
}

pub AskedThickness is FromText {
  misfit = "must be one size, such as 5, or a range from thin to thick, such as 4 to 6"

  fn read(text: Str) -> AskedThickness? {
    if is_blank(text) { return AskedThickness { range: none } }
    typed = single_spaced(visible(text))
    (first, last) = typed.cut_text(" to ")
    least = try Measure.of(try Mm.read(first))
    most = try Measure.of(try Mm.read(last else first))
    if least <= most { AskedThickness { range: Thicknesses { least, most } } } else { none }
  }
}

pub data Urgency { is_rush: Bool }

pub Urgency is Shown {
  fn text(self) -> Text {
    if @is_rush { "yes" } else { "no" }
  }
}

pub Urgency is FromText {
  misfit = "must be yes, no or blank"

  fn read(text: Str) -> Urgency? {
    match visible(text).lower_ascii() {
      "yes" => Urgency { is_rush: true }
      "no" | "" => Urgency { is_rush: false }
      else => none
    }
  }
}
