import test_tabs { BrowserTab, css, open_tab }
import ./helpers { enter, keep_only, set_dials }

with test_tabs

test "the picture names each deck with its gravity, and counts those who are left waiting" {
  tab = open_tab("/")
  expect tab.count(css(".waiting")) == 0
  set_dials(tab, "545", "50", "4")
  expect tab.texts(css(".callout text")) == ["Rim 1", "0.89 g", "Rim 2", "0.75 g", "Hub", "0.38 g"]
  expect tab.texts(css(".waiting")) == ["225 people waiting for a bed"]
}

test "the scale bar is true to the wheel" {
  tab = open_tab("/")
  tab.resize(1440, 900)
  (bar, rim) = (tab.bounding_box(css(".scale-bar")), tab.bounding_box(css("[data-deck='0']")))
  expect (rim.width / bar.width * 20.0).is_near(160.0, 2.0)
}

test "at night all are in bed but the watch, and nobody has gone missing" {
  tab = open_tab("/")
  tab.click("Night")
  expect tab.count(css(".resident")) == 420 and tab.count(css(".bed")) == 420
  expect tab.count(css("[data-part=bedrooms] [href='#person-sleep']")) == 420 - 26
  expect tab.count(css("[data-part=pool] .resident")) == 0
}

test "the gravity and weight views put the right figure on each segment" {
  tab = open_tab("/")
  enter(tab, "Population", "20")
  keep_only(tab, [:bedrooms, :docks])
  tab.click(css(".toolbar button", text: "Gravity"))
  expect tab.texts(css("[data-tints='0'] text")) == List.filled(30, "0.97")
  expect tab.texts(css("[data-tints='4'] text")) == List.filled(8, "0.26")
  tab.click("Weight")
  expect tab.texts(css("[data-tints] text")) == ["40", "40", "200"]
}

fn rim_rooms(tab: BrowserTab) -> List<Text> {
  List.filled_by(
    30,
    slot => tab.attribute(css("[data-deck='0'] [data-slot='{slot}']"), "data-part") else "vacant",
  )
}

test "regrowing arranges the same rooms differently" {
  tab = open_tab("/")
  before = rim_rooms(tab)
  tab.click("Regrow")
  after = rim_rooms(tab)
  expect after != before and after.sorted() == before.sorted()
}

test "the wheel turns at its real speed, and stops for a visit or when it has no spin" {
  tab = open_tab("/")
  enter(tab, "Spin", "3")
  tab.click("Watch it turn")
  expect (tab.attribute(css(".turning"), "style") else "").contains("20000ms")
  tab.click("Step inside")
  expect tab.count(css(".turning")) == 0
  tab.click("Watch it turn")
  expect tab.count(css(".turning")) == 1 and tab.count(css(".room-card")) == 0
  enter(tab, "Spin", "0")
  expect tab.count(css(".turning")) == 0 and tab.is_disabled("Watch it turn")
}

test "the weight of a pool is written on that pool" {
  tab = open_tab("/")
  tab.click("Weight")
  pools = tab.bounding_boxes(css("[data-part=pool]"))
  figures = tab.bounding_boxes(css("[data-tints] text", text: "500"))
  expect pools.size == 5 and figures.size == 5
  for at, pool in pools { expect pool.overlaps(figures[at]) }
}
