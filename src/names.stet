// The names that people type for products, contracts and each other.
import error
import unicode

pub type Name = Text where is_name(it), "must be one line of 1 to 200 characters, and not blank"

fn is_name(text: Str) -> Bool {
  text.char_count() <= 200
    and not unicode.trim(text).is_empty()
    and text.bytes.all(byte => byte >= ' ')
}

// A name that tells one record from another. An invisible character would let two look the same.
pub type UniqueName = Name where not it.chars.any(is_invisible), "has an invisible character"

pub fn check_unique_name(field: Str, name: Name) {
  _ = error.check_field(field, UniqueName.of(name), "has an invisible character")
}

fn is_invisible(char: Char) -> Bool {
  Int(char) is 0xad | 0x200b..=0x200f | 0x202a..=0x202e | 0x2060..=0x2069 | 0xfeff
}

test is_name {
  "Zoë"           => true
  "é".repeat(200) => true
  "é".repeat(201) => false
  ""              => false
  " \u{a0}"       => false
  "a\nb"          => false
}
