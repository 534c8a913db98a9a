import test_tabs { BrowserTab, css, open_tab, role }
import ../helpers { choose, enter, name_it, open_copied_link, part_at, visit }

with test_tabs

fn note(tab: BrowserTab) -> Text { tab.texts(css(".kept-note")).join("") }

test "a pool that's kept in a vacant segment is one of the five, and stays there" {
  set_time_limit(5m)
  tab = open_tab("/")
  expect part_at(tab, 0, 23) == "vacant"
  visit(tab, 0, 23)
  choose(tab, "Pools")
  expect tab.texts(css(".room-card h2")) == ["Pool"] and note(tab) == "Kept here."
  expect tab.count(css("[data-part=pool]")) == 5 and tab.texts(css(".facts dd"))[0] == "100 of 106"

  for change in 0..5 {
    match change {
      0 => tab.click("Regrow")
      1 => enter(tab, "Population", "421")
      2 => enter(tab, "Ring radius", "85")
      3 => tab.reload()
      else => {
        tab.click("Copy link")
        tab.visit("/?{(tab.copied() else "").cut('?').1 else ""}")
      }
    }

    expect_pool_kept(tab)
  }

  tab.click("Town")
  expect not tab.address().contains("kept") and tab.count(css(".kept-mark")) == 0
  tab.click("Undo")
  expect_pool_kept(tab)
}

fn expect_pool_kept(tab: BrowserTab) {
  expect part_at(tab, 0, 23) == "pool" and tab.count(css(".kept-mark")) == 1
  expect tab.count(css("[data-kept='0-22']")) == 1
}

// The use of each of the opening design's 106 segments, and then the report's figures.
fn station_shown(tab: BrowserTab) -> List<Text> {
  var uses = List<Text>()
  for deck, segments in [30, 28, 24, 16, 8] {
    for segment in 1..=segments { uses.push(part_at(tab, deck, segment)) }
  }

  uses + tab.texts(css(".facts dd"))
}

test "keeping the room that's there moves nothing, and nor does naming or releasing it" {
  set_time_limit(5m)
  tab = open_tab("/?kept=pool.rim1.1")
  before = station_shown(tab)
  expect before[106..] == ["100 of 106", "16,550 t", "0.4 t"]
  visit(tab, 0, 2)
  if each(true, false) { tab.click("Keep this room") } else { choose(tab, "Bedrooms") }
  name_it(tab, "Home")
  expect station_shown(tab) == before
  expect station_shown(open_copied_link(tab)) == before
  tab.reload()
  expect station_shown(tab) == before
  tab.click("Release Home · Bedroom at Rim 1, segment 2")
  expect station_shown(tab) == before
}

test "after a Regrow, one more keep moves nothing, and the earlier one then counts as chosen" {
  set_time_limit(5m)
  tab = open_tab("/?kept=pool.rim1.1")
  visit(tab, 0, 2)
  tab.click("Keep this room")
  expect tab.address().ends_with("&kept=pool.rim1.1-bedrooms.rim1.2&grown=rim1.2")

  tab.click("Regrow")
  before = station_shown(tab)
  expect before[106..] == ["100 of 106", "16,550 t", "0.2 t"]
  visit(tab, 0, 3)
  tab.click("Keep this room")
  expect station_shown(tab) == before
  expect tab.address().ends_with("&seed=2&kept=pool.rim1.1-bedrooms.rim1.2.3&grown=rim1.3")
}

test "an old link that keeps that room still has the others rearranged round it" {
  set_time_limit(2m)
  (before, after) = (
    station_shown(open_tab("/?kept=pool.rim1.1")),
    station_shown(open_tab("/?kept=pool.rim1.1-bedrooms.rim1.2")),
  )
  expect List.filled_by(106, at => before[at] != after[at]).count(differs => differs) == 11
  expect after[106..] == ["100 of 106", "16,550 t", "0.2 t"]
}

test "the hub has the choice of the parts that suit it, and a second dock is refused" {
  set_time_limit(3m)
  tab = open_tab("/")
  visit(tab, 4, 1)
  tab.click("Choose a part to keep")
  expect tab.texts(role(:menuitem)) == [
    "Air works", "Water tanks", "Farms", "Reactors", "Docks", "Workshops", "Flying halls",
    "Observatories",
  ]
  tab.click(role(:menuitem, "Docks"))
  tab.click("Walk left")
  address = tab.address()
  choose(tab, "Docks")
  expect note(tab) == "Not kept. The station has only one dock, and it’s kept elsewhere."
  expect tab.address() == address and part_at(tab, 4, 1) == "docks"
  tab.click("Walk left")
  expect note(tab) == ""
}

test "an unticked part isn't among the choices, and there may be none" {
  tab = open_tab("/?people=1&radius=250&spin=60&without=air_works")
  tab.click("Step inside")
  expect tab.texts(css(".room-card h2")) != ["Vacant"]
  tab.click("Choose a part to keep")
  expect tab.texts(role(:menuitem))[0] == "Bedrooms"
    and tab.count(role(:menuitem, "Air works")) == 0
  tab.press("escape")
  tab.click("Go down a deck")
  expect tab.is_disabled("Choose a part to keep")
    and tab.is_visible("No ticked part suits this gravity.")
}

test "a room is kept, replaced and released from the keyboard, and Back undoes each" {
  set_time_limit(2m)
  tab = open_tab("/?people=20")
  tab.click("Clinics 1")
  tab.focus("Keep this room")
  tab.press("enter")
  expect tab.is_focused("Release") and tab.address().contains("kept=clinic.")

  for key in ["tab", "enter", "escape"] { tab.press(key) }
  expect tab.is_focused("Choose a part to keep")
  for key in ["enter", "down", "enter"] { tab.press(key) }
  expect tab.texts(css(".room-card h2")) == ["Air works"] and not tab.address().contains("clinic")

  for key in ["shift+tab", "enter"] { tab.press(key) }
  expect not tab.address().contains("kept") and note(tab) == ""
  for title in ["Air works", "Clinic"] {
    tab.back()
    expect tab.texts(css(".room-card h2")) == [title] and note(tab) == "Kept here."
  }

  tab.back()
  expect note(tab) == ""
}

test "a waiting room's card says so, and can release it or keep something in its place" {
  set_time_limit(2m)
  tab = open_tab("/?people=20&kept=docks.rim1.1")
  visit(tab, 0, 1)
  expect note(tab)
    == "Waiting to come back here: Dock. Rim 1 has 0.97 g, and docks need 0.00–0.30 g."
  tab.click("Release")
  expect not tab.address().contains("kept")
  tab.back()
  choose(tab, "Gyms")
  expect tab.address().ends_with("&kept=gym.rim1.1") and tab.count(css(".misfits li")) == 0
}

test "a room can be kept by touch, on a phone" {
  set_time_limit(2m)
  tab = open_tab("/?people=20")
  tab.resize(320, 640)
  tab.click("Step inside")
  tab.tap("Choose a part to keep")
  menu = tab.bounding_box(role(:menu))
  expect menu.x >= 0.0
    and menu.x + menu.width <= 320.0
    and menu.y >= 0.0
    and menu.y + menu.height <= 640.0
  tab.tap(role(:menuitem, "Farms"))
  expect tab.texts(css(".room-card h2")) == ["Farm"] and not tab.overflows_horizontally(css("html"))
}
