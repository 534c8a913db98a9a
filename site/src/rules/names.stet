// What a kept room can be called.
import unicode

pub const longest_name = 20

pub type Name = Text where it == tidied(it) and fault_of(it) is none and it != ""

pub type Fault = too_long(characters: Int) | unprintable(Char) | invisible

// Gives none for text that has only spaces, and fails with the reason if it can't be a name.
pub fn read_name(typed: Str) -> Name? {
  text = tidied(typed)
  if text == "" { return none }
  if fault_of(text) is some(fault) { fail fault }
  Name.of(text) else panic("tidy text without a fault is a name")
}

// Some keyboards type a no-break or a wide space, so those count too.
fn tidied(text: Str) -> Text {
  unicode
    .split_where(text, char => unicode.category(char) == :space_separator)
    .filter(word => word != "")
    .join(" ")
}

fn fault_of(text: Str) -> Fault? {
  var has_ink = false
  for char in text.chars {
    if not unicode.is_printable(char) and not is_joiner(char) { return :unprintable(char) }
    if char != ' ' and not unicode.is_default_ignorable(char) { has_ink = true }
  }

  if text.char_count() > longest_name { return :too_long(text.char_count()) }
  if has_ink { none } else { :invisible }
}

// These print nothing by themselves, but Persian spelling and emoji such as the astronaut need
// them.
fn is_joiner(char: Char) -> Bool { char is '\u{200c}' | '\u{200d}' }
