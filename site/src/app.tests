import test_tabs { css, open_tab, role }
import ./helpers { enter }

with test_tabs

test "the ring is redrawn when its radius changes" {
  tab = open_tab("/")
  expect tab.count(css(".segment")) == 30 + 28 + 24 + 16 + 8
  tab.type("Ring radius slider", "50")
  expect tab.value("Ring radius") == "50"
  expect tab.count(css(".segment")) == 18 + 16 + 8
}

test "the note under the spin gives the period and the gravity at the rim" {
  tab = open_tab("/")
  enter(tab, "Ring radius", "112")
  enter(tab, "Spin", "2")
  expect tab.texts(css(".spin-note"))
    == ["A turn every 30 seconds gives 0.50 g at the rim. Hardly anyone will notice the spin."]
  tab.type("Spin slider", "0")
  expect tab.texts(css(".spin-note")) == ["The wheel stands still, so everything floats."]
}

test "an entry that makes no sense leaves the design alone" {
  tab = open_tab("/")
  for text in ["", "lots", "-1", "2001", "6.1"] {
    for field in ["Population", "Ring radius", "Spin"] { enter(tab, field, text) }
  }

  expect tab.value("Population slider") == "420"
  expect tab.value("Ring radius slider") == "80"
  expect tab.value("Spin slider") == "33"
}

test "a preset replaces the design, and Undo brings it back" {
  tab = open_tab("/")
  enter(tab, "Population", "77")
  tab.click("Outpost")
  tab.click("Outpost")
  expect tab.value("Population") == "160" and not tab.is_checked(role(:checkbox, "Gyms"))
  tab.click("Undo")
  expect tab.value("Population") == "77" and tab.is_checked(role(:checkbox, "Gyms"))
}
