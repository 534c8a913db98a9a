import test_tabs { BrowserTab, css, role }
import ./rules/parts { Part }

// Types in a field, and confirms it.
pub fn enter(tab: BrowserTab, field: Str, text: Str) {
  tab.type(field, text)
  tab.press("enter")
}

pub fn set_dials(tab: BrowserTab, population: Str, radius: Str, spin: Str) {
  enter(tab, "Population", population)
  enter(tab, "Ring radius", radius)
  enter(tab, "Spin", spin)
}

pub fn keep_only(tab: BrowserTab, kept: [Part]) {
  for part in Part.all {
    if not kept.has(part) { tab.click(role(:checkbox, part.label)) }
  }
}

// Decks count inward from 0, as in the drawing, and segments from 1, as on the page.
pub fn segment_at(deck: Int, segment: Int) -> Text {
  css("[data-deck='{deck}'] [data-slot='{segment - 1}']")
}

pub fn part_at(tab: BrowserTab, deck: Int, segment: Int) -> Text {
  tab.attribute(segment_at(deck, segment), "data-part") else "vacant"
}
