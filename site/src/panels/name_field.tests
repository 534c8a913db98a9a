import test_tabs { BrowserTab, css, open_tab, role, wait }
import ../helpers { choose, enter, kept_list, name_it, open_copied_link, visit }

with test_tabs

const field = "Name of the kept room"
const lagoon = "/?kept=pool.rim1.6#rim1.6=Blue%20Lagoon"

fn title(tab: BrowserTab) -> Text { tab.texts(css(".room-card h2")).join("") }

fn refusal(tab: BrowserTab) -> Text { tab.texts(css("#name-refusal")).join("") }

fn expect_pool_named(tab: BrowserTab, name: Str) {
  expect kept_list(tab) == ["{name} · Pool at Rim 1, segment 6"]
}

test "a kept pool is named when that's confirmed, and no figure changes" {
  set_time_limit(2m)
  tab = open_tab("/")
  visit(tab, 0, 6)
  expect tab.count(field) == 0
  tab.click("Keep this room")
  tab.type(field, "Blue Lagoon")
  tab.press("tab")
  expect title(tab) == "Pool" and not tab.address().contains("Blue")
  tab.press("enter")
  expect title(tab) == "Blue Lagoon · Pool" and tab.has_text(css(".address"), "Rim 1, segment 6 of")
  expect_pool_named(tab, "Blue Lagoon")
  expect tab.texts(css(".facts dd")) == ["100 of 106", "16,550 t", "0.6 t"]
}

test "a name outlasts other changes, Back undoes a naming, and Undo a preset" {
  set_time_limit(5m)
  tab = open_tab(lagoon)
  for change in 0..3 {
    match change {
      0 => tab.click("Regrow")
      1 => enter(tab, "Population", "421")
      else => tab.reload()
    }

    expect_pool_named(tab, "Blue Lagoon")
  }

  expect_pool_named(open_copied_link(tab), "Blue Lagoon")

  tab.click("Visit Blue Lagoon · Pool at Rim 1, segment 6")
  name_it(tab, "The Deep End")
  expect tab.is_focused(field)
  tab.press("enter")
  expect_pool_named(tab, "The Deep End")
  tab.back()
  expect_pool_named(tab, "Blue Lagoon")
  expect tab.value(field) == "Blue Lagoon"

  tab.click("Town")
  expect tab.count(css(".room-name")) == 0 and not tab.address().contains("#")
  tab.click("Undo")
  expect_pool_named(tab, "Blue Lagoon")
}

test "a name is tidied, refused with the reason, or removed" {
  set_time_limit(2m)
  tab = open_tab("/?kept=observatory.hub.7")
  tab.click("Visit Observatory at Hub, segment 7")
  for _ in 0..2 {
    name_it(tab, "  Star   Chamber ")
    expect tab.value(field) == "Star Chamber" and tab.address().ends_with("#hub.7=Star%20Chamber")
  }

  name_it(tab, "Copernicus Lookout 2")
  for (name, reason) in [
    ("Copernicus Lookout 22", "A name can have up to 20 characters, and that has 21."),
    ("Look\u{202e}out", "That has a character that can’t be printed (U+202E)."),
    ("\u{3164}", "Nothing in that would show on a sign."),
  ] {
    name_it(tab, name)
    expect refusal(tab) == "Not named. {reason}" and tab.attribute(field, "aria-invalid") == "true"
    expect title(tab) == "Copernicus Lookout 2 · Observatory" and tab.value(field) == name
  }

  name_it(tab, "   ")
  expect refusal(tab) == "" and title(tab) == "Observatory"
  expect tab.address().ends_with("&kept=observatory.hub.7")
}

test "a name is only ever text, here and from the link" {
  set_time_limit(2m)
  tab = open_tab("/?kept=workshops.hub.2.5")
  for (segment, name) in [(2, "Zoë's R&D-lab no.1"), (5, "<b>50% + #1</b>")] {
    tab.click("Visit Workshop at Hub, segment {segment}")
    name_it(tab, name)
    expect title(tab) == "{name} · Workshop" and tab.count(css(".room-name *")) == 0
  }

  expect kept_list(tab) == [
    "Zoë's R&D-lab no.1 · Workshop at Hub, segment 2",
    "<b>50% + #1</b> · Workshop at Hub, segment 5",
  ]
  expect kept_list(open_copied_link(tab)) == kept_list(tab)
}

test "what's typed for one room isn't carried to the next, and two can share a name" {
  tab = open_tab("/?people=20&kept=bedrooms.rim1.1.2")
  tab.click("Visit Bedroom at Rim 1, segment 1")
  name_it(tab, "a".repeat(21))
  tab.click("Walk left")
  expect tab.value(field) == "" and refusal(tab) == ""
  name_it(tab, "Home")
  tab.click("Walk right")
  name_it(tab, "Home")
  expect tab.texts(css(".kept-rooms .room-name")) == ["Home", "Home"]
}

test "a room has its name while it waits" {
  set_time_limit(2m)
  tab = open_tab("/")
  visit(tab, 0, 30)
  choose(tab, "Gyms")
  name_it(tab, "Heavy Hall")
  enter(tab, "Ring radius", "76")
  expect tab.texts(css(".misfits li"))
    == ["Waiting: Heavy Hall · Gym at Rim 1, segment 30. Rim 1 has only 28 segments."]
  expect kept_list(tab) == ["Heavy Hall · Gym at Rim 1, segment 30 (waiting)"]
  enter(tab, "Ring radius", "80")
  expect kept_list(tab) == ["Heavy Hall · Gym at Rim 1, segment 30"]
}

test "a waiting room is named on its segment's card, and the room that's there doesn't get the name" {
  tab = open_tab("/?kept=docks.rim1.6")
  tab.click("Visit Dock at Rim 1, segment 6 (waiting)")
  name_it(tab, "Gate")
  expect title(tab) == "Pool"
    and tab.has_text(css(".kept-note"), "Waiting to come back here: Gate · Dock. Rim 1 has")
  tab.click("Keep this room")
  expect kept_list(tab) == ["Pool at Rim 1, segment 6"] and tab.value(field) == ""
}

test "a name stays if the same part is chosen, and goes with another part or a release" {
  set_time_limit(3m)
  tab = open_tab(lagoon)
  visit(tab, 0, 6)
  choose(tab, "Pools")
  expect_pool_named(tab, "Blue Lagoon")
  choose(tab, "Orchards")
  expect kept_list(tab) == ["Orchard at Rim 1, segment 6"] and tab.value(field) == ""
  tab.back()
  expect_pool_named(tab, "Blue Lagoon")
  tab.click("Release")
  wait(1s)
  tab.click("Keep this room")
  expect kept_list(tab) == ["Pool at Rim 1, segment 6"] and tab.value(field) == ""
}

test "a name outlasts unticking its part, and an offered change" {
  set_time_limit(2m)
  tab = open_tab("/?people=500&kept=pool.rim1.6#rim1.6=Blue%20Lagoon")
  for _ in 0..2 { tab.click(role(:checkbox, "Pools")) }

  tab.click(css(".remedies button:first-of-type"))
  expect_pool_named(tab, "Blue Lagoon")
}

test "a link whose name has 21 letters keeps the room, and the rest of the design" {
  set_time_limit(2m)
  tab = open_tab(lagoon)
  tab.visit("/?people=421&seed=3&kept=pool.rim1.6#rim1.6={"a".repeat(21)}")
  expect kept_list(tab) == ["Pool at Rim 1, segment 6"]
  expect open_copied_link(tab).address()
    == "/?people=421&radius=80&spin=33&without=&seed=3&kept=pool.rim1.6"
}

test "a room is named by touch, and the widest name fits a phone" {
  set_time_limit(2m)
  tab = open_tab("/?people=20&kept=pool.rim1.6-docks.rim1.1#rim1.1={"W".repeat(20)}")
  tab.resize(320, 640)
  tab.tap("Visit Pool at Rim 1, segment 6")
  wait(1s)
  tab.type(field, "W".repeat(20))
  tab.tap("Set name")
  expect title(tab) == "{"W".repeat(20)} · Pool" and tab.bounding_box(field).width > 150.0
  for part in ["html", ".room-card h2", ".report"] {
    expect not tab.overflows_horizontally(css(part))
  }
}

// The names follow a #, which a browser usually takes for a place to scroll to.
test "on a phone, neither a naming nor Back moves the page" {
  set_time_limit(2m)
  tab = open_tab("/?people=20&kept=pool.rim1.6")
  tab.resize(360, 500)
  tab.click("Visit Pool at Rim 1, segment 6")
  wait(1s)
  tab.type(field, "Lido")
  before = tab.bounding_box(css(".window")).y
  tab.press("enter")
  wait(1s)
  expect title(tab) == "Lido · Pool" and tab.bounding_box(css(".window")).y == before
  tab.back()
  wait(1s)
  expect title(tab) == "Pool" and tab.bounding_box(css(".window")).y == before and before < 0.0
}
