import test_tabs { BrowserTab, css, open_tab }
import ./helpers { enter, keep_only, part_at, set_dials }

with test_tabs

test "the picture names each deck with its gravity, and counts those who are left waiting" {
  tab = open_tab("/")
  expect tab.count(css(".waiting")) == 0
  set_dials(tab, "545", "50", "4")
  expect tab.texts(css(".callout text")) == ["Rim 1", "0.89 g", "Rim 2", "0.75 g", "Hub", "0.38 g"]
  expect tab.texts(css(".waiting")) == ["225 people waiting for a bed"]
}

test "the scale bar is true to the wheel" {
  tab = open_tab("/")
  tab.resize(1440, 900)
  (bar, rim) = (tab.bounding_box(css(".scale-bar")), tab.bounding_box(css("[data-deck='0']")))
  expect (rim.width / bar.width * 20.0).is_near(160.0, 2.0)
}

test "at night all are in bed but the watch, and nobody has gone missing" {
  tab = open_tab("/")
  tab.click("Night")
  expect tab.count(css(".resident")) == 420 and tab.count(css(".bed")) == 420
  expect tab.count(css("[data-part=bedrooms] [href='#person-sleep']")) == 420 - 26
  expect tab.count(css("[data-part=pool] .resident")) == 0
}

test "the gravity and weight views put the right figure on each segment" {
  tab = open_tab("/")
  enter(tab, "Population", "20")
  keep_only(tab, [:bedrooms, :docks])
  tab.click(css(".toolbar button", text: "Gravity"))
  expect tab.texts(css("[data-tints='0'] text")) == List.filled(30, "0.97")
  expect tab.texts(css("[data-tints='4'] text")) == List.filled(8, "0.26")
  tab.click("Weight")
  expect tab.texts(css("[data-tints] text")) == ["40", "40", "200"]
}

fn rim_rooms(tab: BrowserTab) -> List<Text> { List.filled_by(30, at => part_at(tab, 0, at + 1)) }

test "regrowing arranges the same rooms differently" {
  tab = open_tab("/")
  before = rim_rooms(tab)
  tab.click("Regrow")
  after = rim_rooms(tab)
  expect after != before and after.sorted() == before.sorted()
}

test "regrowing goes from the last seed back to the first" {
  tab = open_tab("/?seed=65535")
  tab.click("Regrow")
  expect tab.address().ends_with("&seed=0")
}

test "the wheel turns at its real speed, and stops for a visit or when it has no spin" {
  tab = open_tab("/")
  enter(tab, "Spin", "3")
  tab.click("Watch it turn")
  expect (tab.attribute(css(".turning"), "style") else "").contains("20000ms")
  tab.click("Step inside")
  expect tab.count(css(".turning")) == 0
  tab.click("Watch it turn")
  expect tab.count(css(".turning")) == 1 and tab.count(css(".room-card")) == 0
  enter(tab, "Spin", "0")
  expect tab.count(css(".turning")) == 0 and tab.is_disabled("Watch it turn")
}

test "the weight of a pool is written on that pool" {
  tab = open_tab("/")
  tab.click("Weight")
  pools = tab.bounding_boxes(css("[data-part=pool]"))
  figures = tab.bounding_boxes(css("[data-tints] text", text: "500"))
  expect pools.size == 5 and figures.size == 5
  for at, pool in pools { expect pool.overlaps(figures[at]) }
}

test "the weight view has a key, with each weight in the color that its rooms have" {
  set_time_limit(2m)
  tab = open_tab("/?people=1&radius=250&spin=19")
  expect tab.count(css(".weight-key")) == 0
  tab.click("Weight")
  expect tab.texts(css(".weight-key > *")).join(" ")
    == "20 40 50 60 70 110 120 160 200 320 500 600 800"

  for (tonnes, color) in [
    (20, "hsl(49 75% 93%)"), (320, "hsl(30 75% 78%)"), (800, "hsl(0 75% 54%)"),
  ] {
    expect tab.texts(css("[data-tints] [fill='{color}'] + text")) == ["{tonnes}"]
  }

  styles = ["20", "320", "800"].map(
    tonnes => tab.attribute(css(".weight-key > *", text: tonnes), "style") else ""
  )

  // These are the same three colors, as the browser writes them.
  expect styles
    == ["251, 246, 224", "241, 199, 157", "226, 50, 50"].map(rgb => "background-color: rgb({rgb});")
}

test "the key fits a phone and a narrow stage, and a room's card doesn't cover it" {
  tab = open_tab("/?people=1")
  tab.resize(each(320, 1130), 768)
  tab.click("Weight")
  tab.click("Step inside")
  expect not tab.overflows_horizontally(css("html"))
  expect not tab.bounding_box(css(".room-card")).overlaps(tab.bounding_box(css(".caption")))
}
