// What a kept room can be called.
import unicode

pub const longest_name = 20

pub type Name = Text where it == tidied(it) and fault_of(it) is none and it != ""

pub type Fault = too_long(characters: Int) | unprintable(Char) | invisible

// Gives none for text that has only spaces, and fails with the reason if it can't be a name.
pub fn read_name(typed: Str) -> Name? {
  text = tidied(typed)
  if text == "" { return none }
  if fault_of(text) is some(fault) { fail fault }
  Name.of(text) else panic("tidy text without a fault is a name")
}

// Some keyboards type a no-break or a wide space, so those count too.
fn tidied(text: Str) -> Text {
  unicode
    .split_where(text, char => unicode.category(char) == :space_separator)
    .filter(word => word != "")
    .join(" ")
}

fn fault_of(text: Str) -> Fault? {
  chars = text.chars.list()
  if chars.first_where(char => not unicode.is_printable(char) and not is_joiner(char))
      is some(char) {
    return :unprintable(char)
  }

  if chars.size > longest_name { return :too_long(chars.size) }
  if chars.all(char => char == ' ' or unicode.is_default_ignorable(char)) {
    :invisible
  } else {
    none
  }
}

// These print nothing by themselves, but Persian spelling and emoji such as the astronaut need
// them.
fn is_joiner(char: Char) -> Bool { char is '\u{200c}' | '\u{200d}' }

// The harm is a name that's too long for its sign, or has a character that a file can't hold.
pub proof fn every_name_can_be_shown(name: Name) {
  claim 1 <= name.chars.list().size <= 20
  claim name.chars.list().all(char => unicode.is_printable(char) or char is '\u{200c}' | '\u{200d}')
}
