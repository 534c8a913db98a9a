import test_tabs { BrowserTab, css, open_tab, wait }
import ../helpers { enter, kept_list, part_at }

with test_tabs

const four_kept = "/?people=20&kept=docks.hub.2-gym.rim4.1-pool.rim2.7-clinic.hub.1"

test "the list has every kept room from the rim inward, and only shows if there's one" {
  tab = open_tab(four_kept)
  expect tab.is_visible("Kept rooms")
    and kept_list(tab) == [
      "Pool at Rim 2, segment 7",
      "Gym at Rim 4, segment 1 (waiting)",
      "Clinic at Hub, segment 1 (waiting)",
      "Dock at Hub, segment 2",
    ]
  tab.click("Release all")
  expect tab.count(css(".kept-rooms *")) == 0 and not tab.address().contains("kept")
}

test "each place can be visited, if the ring has it" {
  tab = open_tab(four_kept)
  tab.click("Visit Pool at Rim 2, segment 7")
  expect tab.texts(css(".room-card h2")) == ["Pool"]
    and tab.has_text(css(".address"), "Rim 2, segment 7 of")
  tab.click("Visit Clinic at Hub, segment 1 (waiting)")
  expect tab.has_text(css(".address"), "Hub, segment 1 of")
  expect tab.is_disabled("Visit Gym at Rim 4, segment 1 (waiting)")
}

test "one room is released from the keyboard, the focus stays in the list, and Back restores it" {
  tab = open_tab(four_kept)
  before = kept_list(tab)
  tab.focus("Release Gym at Rim 4, segment 1")
  tab.press("enter")
  expect kept_list(tab) == [before[0], before[2], before[3]] and tab.is_focused(css(".kept-rooms"))
  tab.back()
  expect kept_list(tab) == before
}

test "releasing them all gives the floor back, and Back restores them" {
  set_time_limit(2m)
  tab = open_tab("/?people=1200&kept=pool.rim1.1.2.3.4.5")
  tab.click("Release all")
  expect tab.texts(css(".sum")) == ["816 beds + 384 unhoused = 1,200 in all"]
  tab.back()
  expect kept_list(tab).size == 5
    and List.filled_by(5, at => part_at(tab, 0, at + 1)) == List.filled(5, "pool")
}

fn bedrooms(tab: BrowserTab) -> List<(Int, Int)> {
  var found = List<(Int, Int)>()
  for deck, segments in [30, 28, 24] {
    for segment in 1..=segments {
      if part_at(tab, deck, segment) == "bedrooms" { found.push((deck, segment)) }
    }
  }

  found
}

test "all 27 bedrooms are kept where they stand, and two wait when there are fewer people" {
  set_time_limit(5m)
  tab = open_tab("/")
  before = bedrooms(tab)
  for _ in 0..27 {
    tab.click("Bedrooms 27")
    tab.click("Keep this room")
  }

  tab.click("Regrow")
  expect bedrooms(tab) == before and tab.count(css(".kept-mark")) == 27
  expect tab.count(css(".bed")) == 420

  enter(tab, "Population", "400")
  expect bedrooms(tab) == before[..25] and tab.count(css(".kept-mark")) == 25
  expect tab.count(css(".misfits li")) == 2 and tab.count(css(".bed")) == 400
}

test "on a phone, a visit scrolls to the picture, and the list fits" {
  tab = open_tab(four_kept)
  tab.resize(320, 640)
  tab.click("Visit Dock at Hub, segment 2")
  wait(1s)
  expect 0.0 < tab.bounding_box(css(".window")).y < 380.0
    and not tab.overflows_horizontally(css("html"))
}
