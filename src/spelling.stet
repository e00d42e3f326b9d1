// Comparing names that different people have typed.
import unicode

// Leaves out capitals, spaces and hyphens, which people don't type consistently.
pub fn key(name: Str) -> Text { unicode.name_key(unicode.split_where(name, is_gap).join("")) }

// Pasted text has many kinds besides the keyboard's. The last line has the dashes, such as the
// minus sign, that Unicode files under other categories.
fn is_gap(character: Char) -> Bool {
  character.is_space()
    or unicode.is_default_ignorable(character)
    or unicode.category(character) is :dash_punctuation
    or character is '⁓' | '⁻' | '₋' | '−'
}

expect key(" Drain  PUMP") == key("drain-pump")
expect key("W8-100") != key("W8-101")
