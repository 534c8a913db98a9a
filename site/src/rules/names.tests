expect read_name("  Star   Chamber ") == "Star Chamber"
expect read_name("\u{a0}Star \u{3000}Chamber") == "Star Chamber"
expect read_name("") is none and read_name("   ") is none

test "a name is taken character for character" {
  name = each(
    "Copernicus Lookout 2",
    "Zoë's R&D-lab no.1",
    "<b>50% + #1</b>",
    "Zoe\u{308} ﬁ Ⅷ",
    "👩\u{200d}🚀 ❤\u{fe0f}",
    "خانه\u{200c}ها",
    "?",
  )
  expect read_name(name) == name
}

test "the limit is 20 code points, once the spaces have been tidied" {
  char = each("a", "é", "湖", "🚀")
  expect read_name("  {char.repeat(9)}    {char.repeat(10)} ")
    == "{char.repeat(9)} {char.repeat(10)}"
  expect read_name(char.repeat(21)) fails Fault.too_long(21)
}

expect read_name("Copernicus Lookout 22") fails Fault.too_long(21)
expect read_name("e\u{301}".repeat(11)) fails Fault.too_long(22)

// Some of these would reverse the text round a name, or keep a saved drawing from opening.
test "a character that doesn't print is refused, wherever it is" {
  char: Char = each(
    '\u{0}',
    '\t',
    '\n',
    '\u{1b}',
    '\u{7f}',
    '\u{85}',
    '\u{200b}',
    '\u{2028}',
    '\u{202e}',
    '\u{e000}',
    '\u{feff}',
    '\u{ffff}',
  )
  expect read_name(each("{char}", "{char}a", "a{char}b", "a{char}")) fails Fault.unprintable(char)
}

expect read_name(each("\u{200d}", "\u{3164} \u{fe0f}")) fails Fault.invisible

test "what's visible goes by Unicode's classes, and not by its look" {
  for name in ["\u{2800}".repeat(3), "a{"\u{301}".repeat(19)}"] { expect read_name(name) == name }

  scotland = "🏴\u{e0067}\u{e0062}\u{e0073}\u{e0063}\u{e0074}\u{e007f}"
  expect read_name(scotland) fails Fault.unprintable('\u{e0067}')
}

type Piece = space | letter | accent | rocket | tab

test "it agrees with the rule, worked a character at a time" (pieces: List<Piece>) {
  var typed = "", kept = List<Text>(), is_after_space = false
  for piece in pieces {
    char: Text = [" ", "a", "\u{301}", "🚀", "\t"][Int(piece)]
    typed.add(char)
    if piece != :space {
      if is_after_space and not kept.is_empty() { kept.push(" ") }
      kept.push(char)
    }

    is_after_space = piece == :space
  }

  if pieces.has(:tab) {
    expect read_name(typed) fails Fault.unprintable('\t')
  } else if kept.size > 20 {
    expect read_name(typed) fails Fault.too_long(kept.size)
  } else {
    expect (read_name(typed) else "") == kept.join("")
  }
}

test "a name that's confirmed again is unchanged" (name: Name) { expect read_name(name) == name }
