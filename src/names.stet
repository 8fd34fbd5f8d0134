// The names that people type for products, contracts and each other.
import unicode

pub type Name = Text where is_name(it), "must be one line of 1 to 200 characters, and not blank"

fn is_name(text: Str) -> Bool {
  text.char_count() <= 200
    and not unicode.trim(text).is_empty()
    and text.bytes.all(byte => byte >= ' ')
}

test is_name {
  "Zoë"           => true
  "é".repeat(200) => true
  "é".repeat(201) => false
  ""              => false
  " \u{a0}"       => false
  "a\nb"          => false
}
