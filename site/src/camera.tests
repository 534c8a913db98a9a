import test_tabs { BrowserTab, css, open_tab, wait }
import ./helpers { enter, keep_only, name_it }

with test_tabs

fn address(tab: BrowserTab) -> Text { tab.texts(css(".address")).join("").cut_text(" ·").0 }

test "a click on a room brings it upright to the middle of the frame, and describes it" {
  tab = open_tab("/")
  tab.resize(1440, 900)
  tab.set_reduced_motion(true)
  tab.click(css("[data-part=docks]"))
  wait(1s)
  expect tab.texts(css(".room-card h2")) == ["Dock"]
  expect tab.has_text(css(".address"), "of 8 · 0.26 g · 70 kg feels like 18 kg")
  expect tab.texts(css(".room-card small"))
    == ["Serves 500 people · weighs 200 t · allows 0.00–0.30 g"]

  (room, frame) = (tab.bounding_box(css("[data-part=docks]")), tab.bounding_box(css(".window")))
  expect (room.x + room.width / 2.0).is_near(frame.x + frame.width / 2.0, 5.0)
  expect room.y < frame.y + frame.height / 2.0 < room.y + room.height
  expect room.width > frame.width / 4.0
  expect tab.bounding_box(css(".visited")).x.is_near(room.x, 5.0)
}

fn expect_room_in_sight(tab: BrowserTab, height: Int) {
  wait(1s)
  (frame, card) = (tab.bounding_box(css(".window")), tab.bounding_box(css(".room-card")))
  for shown in [".visited", ".sign"].map(part => tab.bounding_box(css(part))) {
    expect not shown.overlaps(card)
    expect max(frame.y, 0.0) <= shown.y
      and shown.y + shown.height <= min(frame.y + frame.height, F64(height))
  }
}

test "the card doesn't hide the room that's visited, or its sign, even when a name is refused" {
  set_time_limit(5m)
  tab = open_tab(
    each(
      "/?kept=observatory.hub.7#hub.7=Copernicus%20Lookout%202",
      "/?kept=pool.rim1.6#rim1.6=Blue%20Lagoon",
    )
  )
  tab.set_reduced_motion(true)
  for (width, height) in [
    (1180, 740), (1121, 600), (1133, 680), (1194, 760), (1280, 590), (1366, 768), (768, 1024),
    (320, 568),
  ] {
    tab.resize(width, height)
    tab.click(css(".kept-rooms .visit"))
    expect_room_in_sight(tab, height)
    name_it(tab, "a".repeat(21))
    expect tab.has_text(css("#name-refusal"), "that has 21")
    expect_room_in_sight(tab, height)
    tab.click("Step outside")
  }
}

test "a visit from a list shows the picture and the card, under the toolbar if there's space" {
  set_time_limit(2m)
  (width, height, has_space) = each((390, 800, true), (320, 568, false))
  tab = open_tab("/?kept=pool.rim1.6#rim1.6=Blue%20Lagoon")
  tab.set_reduced_motion(true)
  tab.resize(width, height)
  tab.click(each("Bedrooms 27", "Visit Blue Lagoon · Pool at Rim 1, segment 6"))
  wait(1s)

  // The page scrolls by whole pixels.
  toolbar = tab.bounding_box(css(".toolbar"))
  expect if has_space { toolbar.y.is_near(0.0, 1.0) } else { toolbar.y < -toolbar.height / 2.0 }
  for shown in [".window", ".room-card"].map(part => tab.bounding_box(css(part))) {
    expect max(toolbar.y + toolbar.height, 0.0) - 1.0 <= shown.y
    expect shown.y + shown.height <= F64(height) + 1.0
  }
}

test "a walk goes right round a deck, and up as far as the hub" {
  tab = open_tab("/")
  tab.click("Step inside")
  expect address(tab) == "Rim 1, segment 1 of 30" and tab.is_disabled("Go down a deck")
  tab.click("Walk right")
  expect address(tab) == "Rim 1, segment 30 of 30"
  tab.click("Go up a deck")
  expect address(tab) == "Rim 2, segment 28 of 28"
  for _ in 0..3 { tab.click("Go up a deck") }
  expect address(tab) == "Hub, segment 1 of 8" and tab.is_disabled("Go up a deck")
  tab.click("Walk left")
  tab.click("Go down a deck")
  expect address(tab) == "Inner 1, segment 3 of 16"
}

test "a visit ends at its button, at Escape, on zooming out, or when the ring is resized" {
  set_time_limit(120s)
  tab = open_tab("/")
  for way in 0..4 {
    tab.click("Step inside")
    tab.click("Walk right")
    expect tab.count(css(".room-card")) == 1
    match way {
      0 => tab.click("Step outside")
      1 => tab.press("escape")
      2 => tab.click("Show all")
      else => enter(tab, "Ring radius", "50")
    }

    expect tab.count(css(".room-card")) == 0 and tab.count(css(".visited")) == 0
  }
}

test "dragging the picture doesn't count as a click on a room" {
  tab = open_tab("/")
  tab.click("Zoom in")
  wait(1s)
  tab.drag(css("[data-part=docks]"), css("[data-part=observatory]"))
  expect tab.count(css(".room-card")) == 0
}

test "an empty station can be visited too" {
  tab = open_tab("/")
  keep_only(tab, [])
  tab.click("Step inside")
  expect tab.texts(css(".room-card h2")) == ["Vacant"]
}

test "a double click on a room visits that room" {
  tab = open_tab("/")
  tab.double_click(css("[data-part=docks]"))
  wait(1s)
  expect tab.texts(css(".room-card h2")) == ["Dock"]
}

test "the directory leads to each room of a part in turn" {
  tab = open_tab("/")
  var stops = List<Text>()
  for _ in 0..4 {
    tab.click("Theaters 3")
    expect tab.texts(css(".room-card h2")) == ["Theater"]
    stops.push(address(tab))
  }

  expect Set.of(stops).size == 3 and stops[3] == stops[0]
}

test "a bedroom's card counts the beds that it really has" {
  tab = open_tab("/?people=3")
  tab.click("Bedrooms 1")
  expect tab.texts(css(".room-card small")) == ["3 beds · weighs 40 t · allows 0.70–1.10 g"]
}

test "on the largest ring, a click on the last segment of a deck visits and outlines that one" {
  set_time_limit(2m)
  tab = open_tab("/?people=1&radius=250&spin=19")
  tab.set_reduced_motion(true)
  last = css("[data-deck='1'] [data-slot='93'] > path")
  tab.click(last)
  wait(1s)
  expect address(tab) == "Rim 2, segment 94 of 94"

  (room, outline, frame) =
    (tab.bounding_box(last), tab.bounding_box(css(".visited")), tab.bounding_box(css(".window")))
  expect (room.x + room.width / 2.0).is_near(frame.x + frame.width / 2.0, 5.0)
  expect outline.x.is_near(room.x, 5.0) and outline.y.is_near(room.y, 5.0)
}
