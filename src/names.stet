// Compares what people type by how it looks, and not by its bytes.
import printf
import unicode

// Text that's pasted into a spreadsheet often brings along marks that nobody can see.
pub fn without_invisibles(text: Str) -> Text {
  unicode.split_where(text, unicode.is_default_ignorable).join("")
}

pub fn visible(text: Str) -> Text { unicode.trim(without_invisibles(text)) }

// True if there's nothing to see. This is what "blank" means of any cell or heading.
pub fn is_blank(text: Str) -> Bool {
  text.chars.all(c => c.is_space() or unicode.is_default_ignorable(c))
}

// Nobody can tell a space from a no-break one, or be sure whether there's one or two.
pub fn single_spaced(text: Str) -> Text { unicode.words(text).join(" ") }

// Two ids look the same in the plan if this is the same for both.
pub fn appearance(id: Str) -> Text {
  unicode.nfc(single_spaced(printf.replace_control_chars(visible(id))))
}

// Shorter ids come first, which puts T9 before T10.
pub fn id_order(id: Str) -> (Int, Text) {
  seen = appearance(id)
  (seen.char_count(), seen)
}

// Two materials match if this is the same for both.
pub fn material_key(typed: Str) -> Text { unicode.name_key(single_spaced(visible(typed))) }

pub fn material_spelling(typed: Str) -> Text {
  unicode.nfc(unicode.lower(single_spaced(visible(typed))))
}
