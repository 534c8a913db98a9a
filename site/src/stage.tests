import test_tabs { css, open_tab }
import ./helpers { enter, keep_only, set_dials }

with test_tabs

test "the picture names each deck with its gravity, and counts those who are left waiting" {
  tab = open_tab("/")
  expect tab.count(css(".waiting")) == 0
  set_dials(tab, "545", "50", "4")
  expect tab.texts(css(".callout text")) == ["Rim 1", "0.89 g", "Rim 2", "0.75 g", "Hub", "0.38 g"]
  expect tab.texts(css(".waiting")) == ["225 people waiting for a bed"]
}

test "the scale bar is true to the wheel" {
  tab = open_tab("/")
  tab.resize(1440, 900)
  (bar, rim) = (tab.bounding_box(css(".scale-bar")), tab.bounding_box(css("[data-deck='0']")))
  expect (rim.width / bar.width * 20.0).is_near(160.0, 2.0)
}

test "at night all are in bed but the watch, and nobody has gone missing" {
  tab = open_tab("/")
  tab.click("Night")
  expect tab.count(css(".resident")) == 420 and tab.count(css(".bed")) == 420
  expect tab.count(css("[data-part=bedrooms] [href='#person-sleep']")) == 420 - 26
  expect tab.count(css("[data-part=pool] .resident")) == 0
}

test "the gravity and weight views put the right figure on each segment" {
  tab = open_tab("/")
  enter(tab, "Population", "20")
  keep_only(tab, [:bedrooms, :docks])
  tab.click("Gravity")
  expect tab.texts(css("[data-tints='0'] text")) == List.filled(30, "0.97")
  expect tab.texts(css("[data-tints='4'] text")) == List.filled(8, "0.26")
  tab.click("Weight")
  expect tab.texts(css("[data-tints] text")) == ["40", "40", "200"]
}
