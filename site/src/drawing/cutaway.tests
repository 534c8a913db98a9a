import test_tabs { css, open_tab, wait }
import ../helpers { keep_only, set_dials }
import ../rules/parts { Part }

with test_tabs

test "each room is drawn on a deck that suits it" {
  tab = open_tab("/")
  set_dials(tab, "300", "75", "3.9")
  for index, gravity in [128, 114, 100, 70, 36] {
    for part in Part.all.filter(part => gravity < part.lightest or gravity > part.heaviest) {
      expect tab.count(css("[data-deck='{index}'] [data-part={part.name}]")) == 0
    }
  }

  expect tab.count(css("[data-part=bedrooms]")) == 19
  expect tab.count(css("[data-deck='4'] [data-part=reactor]")) == 2
}

test "a room has the interior of its own part, bent to its own deck" {
  tab = open_tab("/")
  expect tab.attribute(css("[data-part=docks] .interior"), "href") == "#room-4-docks-0"
  expect tab.count(css("svg:has(#room-4-docks-0)")) == 1
}

test "the beds drawn and the people reported as unhoused make up the population" {
  tab = open_tab("/")
  keep_only(tab, [:bedrooms, :pool])
  for (population, radius, spin, beds) in [
    (1, "80", "3.3", 1), (33, "80", "3.3", 33), (545, "50", "3.9", 544), (545, "50", "3.8", 288),
    (90, "50", "0", 0),
  ] {
    set_dials(tab, "{population}", radius, spin)
    expect tab.count(css("[data-part=bedrooms] .bed")) == beds and tab.count(css(".bed")) == beds
    expect tab.texts(css(".sum b")) == ["{beds}", "{population - beds}", "{population}"]
  }
}

test "everyone who has a bed is drawn once" {
  tab = open_tab("/")
  expect tab.count(css(".resident")) == 420

  // The vital parts share these 42 segments, and 20 of them are bedrooms.
  set_dials(tab, "545", "50", "4")
  expect tab.count(css(".resident")) == 320
}

test "a moving slider redraws the walls and every bed, and the rest follows when it stops" {
  tab = open_tab("/")
  for population in [100, 110, 120] {
    tab.type("Population slider", "{population}")
    wait(200ms)
    expect tab.count(css(".bed")) == population and tab.count(css(".resident")) == 0
  }

  wait(1s)
  expect tab.count(css(".bed")) == 120 and tab.count(css(".resident")) == 120
}
