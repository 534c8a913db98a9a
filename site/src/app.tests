import test_tabs { css, open_tab, role, wait }
import ./helpers { enter, name_it }
import ./rules/parts { Part }

with test_tabs

test "the ring is redrawn when its radius changes" {
  tab = open_tab("/")
  expect tab.count(css(".segment")) == 30 + 28 + 24 + 16 + 8
  tab.type("Ring radius slider", "50")
  expect tab.value("Ring radius") == "50"
  expect tab.count(css(".segment")) == 18 + 16 + 8
}

test "the note under the spin gives the period and the gravity at the rim" {
  tab = open_tab("/")
  enter(tab, "Ring radius", "112")
  enter(tab, "Spin", "2")
  expect tab.texts(css(".spin-note"))
    == ["A turn every 30 seconds gives 0.50 g at the rim. Hardly anyone will notice the spin."]
  tab.type("Spin slider", "0")
  expect tab.texts(css(".spin-note")) == ["The wheel stands still, so everything floats."]
}

test "an entry that makes no sense leaves the design alone" {
  tab = open_tab("/")
  for text in ["", "lots", "-1", "2001", "6.1"] {
    for field in ["Population", "Ring radius", "Spin"] { enter(tab, field, text) }
  }

  expect tab.value("Population slider") == "420"
  expect tab.value("Ring radius slider") == "80"
  expect tab.value("Spin slider") == "33"
}

test "a number that's too large is answered with the limit" {
  tab = open_tab("/")
  tab.type("Population", "5000")
  tab.press("tab")
  wait(1s)
  expect tab.screen().contains("Population: It takes a whole number from 1 to 2,000.")
}

test "a preset replaces the design, and Undo brings it back" {
  tab = open_tab("/")
  enter(tab, "Population", "77")
  tab.click("Outpost")
  tab.click("Outpost")
  expect tab.value("Population") == "160" and not tab.is_checked(role(:checkbox, "Gyms"))
  tab.click("Undo")
  expect tab.value("Population") == "77" and tab.is_checked(role(:checkbox, "Gyms"))
}

test "Undo is only offered if the design that was replaced wasn't a preset" {
  set_time_limit(2m)
  (address, is_offered) = each(("/", false), ("/?people=421", true))
  tab = open_tab(address)
  tab.click("Town")
  expect tab.value("Population") == "960" and tab.is_visible("Undo") == is_offered
  expect tab.screen().contains("The town replaced your design.") == is_offered
}

test "the page fits a phone, and a room's card doesn't cover the picture" {
  tab = open_tab("/?people=200&radius=50")
  tab.resize(360, 740)
  tab.click("Step inside")
  expect not tab.overflows_horizontally(css("html"))
  expect not tab.bounding_box(css(".room-card")).overlaps(tab.bounding_box(css(".window")))
}

test "the beds and the unhoused still add up after random use" {
  set_time_limit(5m)
  tab = open_tab("/?people=90&radius=55&spin=38")
  for _ in 0..10 {
    tab.run_random_steps(8)
    figures = tab.texts(css(".sum b")).filter_map(text => text.replace(",", "").to_int())
    expect "{tab.count(css(".bed")) + figures[1]}" == tab.value("Population slider")
  }
}

test "they add up with counts and kept rooms too, and each of those is marked or waiting" {
  set_time_limit(5m)
  tab = open_tab(
    "/?people=90&radius=55&spin=38&counts=pool.2&kept=bedrooms.rim1.1.2.20-pool.rim2.3.4.5#rim1.1=Home&rim2.3=Lido&rim2.5=Spare"
  )
  tab.click("Step inside")
  for _ in 0..5 {
    tab.run_random_steps(8)
    figures = tab.texts(css(".sum b")).filter_map(text => text.replace(",", "").to_int())
    expect "{tab.count(css(".bed")) + figures[1]}" == tab.value("Population slider")
    waiting = tab.texts(css(".misfits strong")).count(misfit => misfit.starts_with("Waiting"))
    expect tab.count(css(".kept-mark")) + waiting == tab.count(css(".kept-rooms li"))
    expect tab.texts(css(".sign, .misfits .room-name")).sorted()
      == tab.texts(css(".kept-rooms .room-name")).sorted()
  }
}

test "on a phone, a change leaves the page where it is, and the directory scrolls to the picture" {
  tab = open_tab("/?people=100")
  tab.resize(360, 740)
  gyms = role(:checkbox, "Gyms")
  tab.click(gyms)
  wait(1s)
  expect tab.is_focused(gyms) and 0.0 < tab.bounding_box(gyms).y < 740.0
  tab.click("Pools 1")
  wait(1s)
  expect 0.0 < tab.bounding_box(css(".window")).y < 380.0
}

test "Copy link works straight after a population has been typed" {
  tab = open_tab("/")
  tab.type("Population", "900")
  tab.click("Copy link")
  expect (tab.copied() else "").contains("people=900&")
}

// A field loses the focus when the next click begins, so any change could move that click's target.
test "leaving a field changes nothing on the page" {
  set_time_limit(2m)
  tab = open_tab("/?people=20")
  fields = tab.count(css("input:not([type=range]):not([type=checkbox])"))
  dials: List<(Text, Text)> = [("Population", "35"), ("Ring radius", "60"), ("Spin", "2.5")]
  comforts = Part.all.filter(part => not part.is_vital)
  entries = dials + comforts.map(part => ("Count of {part.label.lower_ascii()}", "2"))
  expect entries.size == fields
  for (field, text) in entries {
    tab.type(field, text)
    before = tab.screen()
    tab.press("tab")
    expect tab.screen() == before and tab.value(field) == text
  }
}

const readme: Str = embed "../../README.md"

// Lists the lines of the indented block that follows a paragraph.
fn readme_block_after(words: Str) -> List<Text> {
  paragraphs = readme.split_text("\n\n").list()
  at = paragraphs.find_where(paragraph => paragraph.contains(words)) else panic("it isn't there")
  paragraphs[at + 1].lines().map(line => "{line.trim()}")
}

test "the example in README.md runs as shown" {
  set_time_limit(2m)
  tab = open_tab("/")
  enter(tab, "Population", "500")
  expect tab.count(css(".misfits li")) == 6
  for words in tab.texts(css("#support, .remedies button, .misfits li:first-child strong")) {
    expect readme.contains("\"{words}\"")
  }

  for button in ["Widen to 87 m", "Pools 5", "Keep this room"] { tab.click(button) }
  name_it(tab, "Blue Lagoon")
  expect readme_block_after("the address is this one") == ["http://127.0.0.1:8080{tab.address()}"]

  facts = tab.texts(css(".facts > *")).chunks(2).map(fact => fact.join(" "))
  expect readme_block_after("The report then says")
    == tab.texts(css(".sum, #support")) + facts + tab.texts(css("#balance, .verdict"))
}
