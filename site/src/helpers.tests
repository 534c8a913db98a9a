import test_tabs { BrowserTab, role }
import ./rules/parts { Part }

// Types in a field, and confirms it.
pub fn enter(tab: BrowserTab, field: Str, text: Str) {
  tab.type(field, text)
  tab.press("enter")
}

pub fn set_dials(tab: BrowserTab, population: Str, radius: Str, spin: Str) {
  enter(tab, "Population", population)
  enter(tab, "Ring radius", radius)
  enter(tab, "Spin", spin)
}

pub fn keep_only(tab: BrowserTab, kept: [Part]) {
  for part in Part.all {
    if not kept.has(part) { tab.click(role(:checkbox, part.label)) }
  }
}
