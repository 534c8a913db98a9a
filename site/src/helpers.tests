import test_tabs { BrowserTab, becomes_true, css, open_tab, role, wait }
import ./link { design_from }
import ./rules/design { Design }
import ./rules/parts { Part }

pub fn design_at(address: Str) -> Design {
  (sent, fragment) = address.cut('#')
  pairs = sent[1..].split('&').list().map(pair => pair.cut('='))
  design_from(name => "{try (try pairs.first_where(pair => pair.0 == name)).1}", fragment else "")
}

// Types in a field, and confirms it.
pub fn enter(tab: BrowserTab, field: Str, text: Str) {
  tab.type(field, text)
  tab.press("enter")
}

pub fn set_dials(tab: BrowserTab, population: Str, radius: Str, spin: Str) {
  enter(tab, "Population", population)
  enter(tab, "Ring radius", radius)
  enter(tab, "Spin", spin)
}

pub fn keep_only(tab: BrowserTab, kept: [Part]) {
  for part in Part.all {
    if not kept.has(part) { tab.click(role(:checkbox, part.label)) }
  }
}

// Decks count inward from 0, as in the drawing, and segments from 1, as on the page.
pub fn segment_at(deck: Int, segment: Int) -> Text {
  css("[data-deck='{deck}'] [data-slot='{segment - 1}']")
}

pub fn part_at(tab: BrowserTab, deck: Int, segment: Int) -> Text {
  tab.attribute(segment_at(deck, segment), "data-part") else "vacant"
}

pub fn kept_list(tab: BrowserTab) -> List<Text> { tab.texts(css(".kept-rooms li")) }

pub fn visit(tab: BrowserTab, deck: Int, segment: Int) {
  if tab.is_visible("Step outside") { tab.click("Step outside") }
  wait(1s)
  tab.click(segment_at(deck, segment))
  wait(1s)
}

pub fn choose(tab: BrowserTab, label: Str) {
  tab.click("Choose a part to keep")
  tab.click(role(:menuitem, label))
}

pub fn name_it(tab: BrowserTab, name: Str) { enter(tab, "Name of the kept room", name) }

pub fn open_copied_link(tab: BrowserTab) -> BrowserTab {
  tab.click("Copy link")
  open_tab("/?{(tab.copied() else "").cut('?').1 else ""}", browser: "friend")
}

// Gives the text of the one file that's downloaded.
pub fn save_drawing(tab: BrowserTab) -> Text {
  earlier = tab.downloads().size
  tab.click("Save drawing")
  expect becomes_true(5s, () => tab.downloads().size == earlier + 1)
  tab.downloads()[earlier].text()
}
