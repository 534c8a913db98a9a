import test_tabs { BrowserTab, css, open_tab, role }
import ../helpers { enter }

with test_tabs

fn pools(tab: BrowserTab) -> Int { tab.count(css(".segment[data-part=pool]")) }

fn floor_of_pools(tab: BrowserTab) -> Text {
  rows = tab.texts(css(".floor-table tbody tr > *")).chunks(6).map(row => row.join(" | "))
  rows.first_where(row => row.starts_with("Pools")) else "no row"
}

test "a count sets the rooms that are built, and the floor that's needed" {
  set_time_limit(2m)
  tab = open_tab("/")
  enter(tab, "Count of pools", "1")
  expect pools(tab) == 1 and floor_of_pools(tab) == "Pools | 100 people | 192 m² | 192 m² | 1 | 0"
  expect tab.texts(css(".facts dd"))[..2] == ["96 of 106", "14,550 t"]
  expect tab.texts(css(".verdict")) == ["Nothing! Every room has a place."]

  enter(tab, "Population", "460")
  expect pools(tab) == 1

  enter(tab, "Population", "420")
  enter(tab, "Count of pools", "20")
  expect pools(tab) == 11 and tab.texts(css(".misfits strong")) == ["Pools: 9 of 20 left out."]
  expect floor_of_pools(tab) == "Pools | 100 people | 3,840 m² | 2,112 m² | 11 | 9"

  tab.click("Pools: enough for everyone")
  expect pools(tab) == 5 and tab.value("Count of pools") == ""
  tab.back()
  expect pools(tab) == 11 and tab.value("Count of pools") == "20"
}

test "any other count is refused, keeps the design, and says what the field takes" {
  set_time_limit(2m)
  tab = open_tab(each("/?people=20", "/?people=20&counts=pool.3"))
  (before, shown) = (pools(tab), tab.value("Count of pools"))
  for text in ["0", "100", "1.5", "-1", "2e", "lots"] {
    enter(tab, "Count of pools", text)
    expect tab.texts(css("#notices"))
      == ["Count of pools: It takes a whole number from 1 to 99. Dismiss"]
    tab.press("tab")
    expect pools(tab) == before and tab.value("Count of pools") == shown
    tab.click("Dismiss")
  }
}

test "a refusal goes once the count has been put right" {
  tab = open_tab("/?people=20")
  enter(tab, "Count of pools", "100")
  expect tab.count(css("input:invalid")) == 1
  tab.press("backspace")
  expect pools(tab) == 10 and tab.count(css("input:invalid")) == 0
}

test "a count that's rubbed out is enough for everyone again" {
  tab = open_tab("/?people=20&counts=pool.3")
  expect tab.attribute("Pools: enough for everyone", "aria-pressed") == "false"
  enter(tab, "Count of pools", "")
  expect pools(tab) == 1 and not tab.address().contains("counts")
  expect tab.attribute("Pools: enough for everyone", "aria-pressed") == "true"
}

test "a count outlasts unticking and a reload, a preset clears it, and Undo restores it" {
  set_time_limit(2m)
  tab = open_tab("/?people=20")
  enter(tab, "Count of pools", "3.0")
  tab.click(role(:checkbox, "Pools"))
  expect pools(tab) == 0
  tab.reload()
  tab.click(role(:checkbox, "Pools"))
  expect pools(tab) == 3 and tab.value("Count of pools") == "3"
  tab.click("Outpost")
  expect pools(tab) == 2 and tab.value("Count of pools") == ""
  tab.click("Undo")
  expect pools(tab) == 3 and tab.value("Count of pools") == "3"
}

test "every comfort has a count, and no vital part does" {
  tab = open_tab("/?people=1")
  expect tab.count(css(".parts fieldset:nth-of-type(1) .count")) == 0
  expect tab.count(css(".parts fieldset:nth-of-type(2) .count")) == 9
}

// Says which are lit, of a comfort's count and its "Enough for everyone".
fn lit(tab: BrowserTab, part: Str) -> List<Bool> {
  ["input.applies", "button[aria-pressed=true]:has(svg)"].map(
    control => tab.count(css("[data-choice={part}] .count {control}")) == 1
  )
}

test "just the one that applies is lit, of the count and Enough for everyone" {
  tab = open_tab("/?people=20")
  enter(tab, "Count of pools", "1")
  expect lit(tab, "pool") == [true, false] and lit(tab, "orchards") == [false, true]
  enter(tab, "Count of orchards", "lots")
  expect lit(tab, "orchards") == [false, true]
  tab.click("Pools: enough for everyone")
  expect lit(tab, "pool") == [false, true]
}
