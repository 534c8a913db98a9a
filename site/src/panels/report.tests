import test_tabs { BrowserTab, css, open_tab, role }
import ../helpers { enter, keep_only, set_dials }
import ../link { address_of }
import ../rules/design { Design }
import ../rules/parts { Part }
import ../rules/samples { keeping }

with test_tabs

test "the first design adds up" {
  tab = open_tab("/")
  expect tab.texts(css(".sum")) == ["420 beds + 0 unhoused = 420 in all"]
  expect tab.texts(css(".verdict")) == ["Nothing! Every room has a place."]
  expect tab.count(css(".misfits li")) == 0
}

test "a crowded ring lists what's left out, and why" {
  // The decks have 0.99, 0.83 and 0.41 g, and 18, 16 and 8 segments.
  tab = open_tab("/")
  keep_only(tab, [:bedrooms, :docks, :pool])
  set_dials(tab, "1000", "50", "4.2")
  expect tab.texts(css(".sum")) == ["544 beds + 456 unhoused = 1,000 in all"]
  expect tab.texts(css(".misfits li")) == [
    "Bedrooms: 29 of 63 left out. Every deck within 0.70–1.10 g is full.",
    "Docks: 2 of 2 left out. No deck is within 0.00–0.30 g. The nearest has 0.41 g.",
    "Pools: 2 of 10 left out. Every deck within 0.30–1.10 g is full.",
  ]
  expect tab.count(css(".verdict.short")) == 5 and tab.count(css(".verdict")) == 5
  expect tab.texts(css(".facts dd")) == ["42 of 42", "5,360 t", "0.0 t"]
}

test "with no bedrooms everyone is unhoused, until they're chosen again" {
  tab = open_tab("/")
  tab.click(role(:checkbox, "Bedrooms"))
  expect tab.texts(css(".sum")) == ["0 beds + 420 unhoused = 420 in all"]
  expect tab.has_text(css(".verdict"), "leaves 420 people with nowhere to sleep")
  tab.click(role(:checkbox, "Bedrooms"))
  expect tab.texts(css(".sum")) == ["420 beds + 0 unhoused = 420 in all"]
}

test "a lone room can't be balanced, and the page says by how much" {
  tab = open_tab("/")
  enter(tab, "Population", "1")
  keep_only(tab, [:docks])

  // 200 t at 21 m pulls as hard as 52.5 t at 80 m.
  expect tab.texts(css(".facts dd")) == ["1 of 106", "200 t", "52.5 t"]
}

test "a remedy that's offered makes everything fit" {
  // Gyms need 0.90 g, which takes 3.2 rpm at 80 m, or 89 m at 3 rpm.
  tab = open_tab("/")
  enter(tab, "Spin", "3")
  expect tab.texts(css(".remedies button")) == ["Spin at 3.2 rpm", "Widen to 89 m"]
  tab.click("Widen to 89 m")
  expect tab.value("Ring radius") == "89" and tab.count(css(".remedies")) == 0
  expect tab.texts(css(".verdict")) == ["Nothing! Every room has a place."]
}

test "a ring that's too wide for its spin is offered a slower spin or a smaller radius" {
  set_time_limit(2m)
  tab = open_tab("/?people=100&radius=180")
  expect tab.texts(css(".sum")) == ["0 beds + 100 unhoused = 100 in all"]
  offers = tab.texts(css(".remedies button"))
  expect offers == ["Spin at 3.2 rpm", "Shrink to 172 m"]
  for offer in offers {
    tab.click(offer)
    expect tab.texts(css(".verdict")) == ["Nothing! Every room has a place."]
    tab.back()
  }
}

test "a crowded ring is told how many it can take" {
  tab = open_tab("/")
  keep_only(tab, [:bedrooms])
  set_dials(tab, "600", "50", "4")
  tab.click("Take only 544 people")
  expect tab.texts(css(".sum")) == ["544 beds + 0 unhoused = 544 in all"]
}

test "each room that a part needs is either drawn or listed as left out" {
  (population, radius, spin) = each((1, 50, 0), (130, 75, 60), (700, 90, 31), (2000, 50, 40))
  tab = open_tab("/?people={population}&radius={radius}&spin={spin}")
  var missing = List<Text>()
  for part in Part.all {
    needed = population.ceil_div(part.serves)
    drawn = tab.count(css(".segment[data-part={part.name}]"))
    if drawn != needed {
      missing.push("{part.label}: {needed - drawn} of {needed} left out.")
    }
  }

  expect tab.texts(css(".misfits strong")) == missing
  expect tab.count(css(".verdict")) == 0
}

test "when neither dial alone would do, the offer names both and sets both" {
  tab = open_tab("/?people=100&radius=50&spin=60")
  [offer] = tab.texts(css(".remedies button")) else panic("there should be one offer")
  tab.click(offer)
  expect offer == "Widen to {tab.value("Ring radius")} m and spin at {tab.value("Spin")} rpm"
  expect tab.texts(css(".verdict")) == ["Nothing! Every room has a place."]
}

test "a station that supports everyone says so" {
  tab = open_tab("/")
  expect tab.texts(css("#support:not(.short)")) == ["It supports all 420 people."]
  tab.click("Outpost")
  expect tab.texts(css("#support:not(.short)")) == ["It supports all 160 people."]
  expect tab.texts(css(".verdict")) == ["Nothing! Every room has a place."]
  enter(tab, "Population", "1")
  expect tab.texts(css("#support:not(.short)")) == ["It supports its 1 person."]
}

test "comforts that are left out don't lower the people supported" {
  tab = open_tab("/?people=500")
  expect tab.texts(css("#support:not(.short)")) == ["It supports all 500 people."]
  expect tab.texts(css(".misfits strong")) == [
    "Canteens: 2 of 9 left out.",
    "Orchards: 2 of 14 left out.",
    "Schools: 1 of 5 left out.",
    "Workshops: 2 of 7 left out.",
    "Gyms: 1 of 4 left out.",
    "Theaters: 1 of 3 left out.",
  ]
  expect tab.count(css(".verdict")) == 0
}

test "a crowded station says how many it supports, and names just the parts that limit it" {
  tab = open_tab("/?people=1200")
  expect tab.texts(css(".sum")) == ["816 beds + 384 unhoused = 1,200 in all"]
  expect tab.texts(css("#support.short")) == [
    "Warning: It supports 800 of 1,200 people. The limit is set by its farms (25 rooms) and clinics (4 rooms).",
  ]
}

test "a station with a bed for everyone supports nobody if it has no deck for a dock" {
  tab = open_tab("/?spin=37")
  expect tab.texts(css(".sum")) == ["420 beds + 0 unhoused = 420 in all"]
  expect tab.texts(css("#support.short"))
    == ["Warning: It supports 0 of 420 people. It has no docks."]
}

test "a station without air, water, food or power supports nobody" {
  tab = open_tab("/")
  for label in ["Reactors", "Air works", "Farms", "Water tanks"] {
    tab.click(role(:checkbox, label))
  }

  expect tab.texts(css(".sum")) == ["420 beds + 0 unhoused = 420 in all"]
  expect tab.texts(css("#support.short")) == [
    "Warning: It supports 0 of 420 people. It has no air works, water tanks, farms or reactors.",
  ]
  expect tab.texts(css(".verdict")) == [
    "You haven’t chosen air works, which leaves 420 people with no air to breathe.",
    "You haven’t chosen water tanks, which leaves 420 people with nothing to drink.",
    "You haven’t chosen farms, which leaves 420 people with nothing to eat.",
    "You haven’t chosen reactors, which leaves 420 people with no power.",
  ]
}

test "unticking any vital part gives a warning in place of the praise, and a comfort gives none" {
  set_time_limit(2m)
  tab = open_tab("/?people=20")
  warnings: List<(Part, Str)> = [
    (:bedrooms, "bedrooms, which leaves 20 people with nowhere to sleep"),
    (:air_works, "air works, which leaves 20 people with no air to breathe"),
    (:water_tanks, "water tanks, which leaves 20 people with nothing to drink"),
    (:farms, "farms, which leaves 20 people with nothing to eat"),
    (:reactor, "reactors, which leaves 20 people with no power"),
    (:docks, "docks, which leaves 20 people with no way in or out"),
    (:clinic, "clinics, which leaves 20 people with no medical care"),
  ]

  for part in Part.all {
    tab.click(role(:checkbox, part.label))
    if warnings.first_where(warning => warning.0 == part) is some((_, words)) {
      expect tab.texts(css(".verdict")) == ["You haven’t chosen {words}."]
    } else {
      expect tab.texts(css(".verdict")) == ["Nothing! Every room has a place."]
      expect tab.texts(css("#support")) == ["It supports all 20 people."]
    }

    tab.click(role(:checkbox, part.label))
  }
}

fn balance_shown(tab: BrowserTab) -> List<Text> {
  tab.texts(css(".facts dd:last-of-type, .facts + #balance"))
}

test "the first design and the Outpost are balanced" {
  tab = open_tab("/")
  expect balance_shown(tab) == ["0.6 t", "The wheel is balanced."]
  tab.click("Outpost")
  expect balance_shown(tab) == ["0.8 t", "The wheel is balanced."]
  expect tab.count(css(".report .short")) == 0
}

test "a wheel is balanced at 10.0 t, and would wobble at 10.1 t" {
  tab = open_tab(
    "/{address_of(Design { population: 1, radius: 147, spin: 25, parts: [:observatory] })}"
  )
  expect balance_shown(tab) == ["10.0 t", "The wheel is balanced."]
  enter(tab, "Ring radius", "146")
  expect balance_shown(tab) == ["10.1 t", "Warning: The wheel would wobble."]
}

// Before they trade, it's 10.04 t off, which would be shown as 10.0 t.
test "rooms trade places on a wheel that's only just over 10 t off balance" {
  tab = open_tab("/?people=170&kept=canteens.rim1.27")
  expect tab.texts(css(".facts dd")) == ["45 of 106", "7,290 t", "1.1 t"]
}

const bare = Design { population: 100, radius: 66, spin: 22, parts: [:docks, :pool, :flying_hall] }

test "a bare station would wobble, and supports nobody" {
  tab = open_tab("/{address_of(bare)}")
  expect balance_shown(tab) == ["371.1 t", "Warning: The wheel would wobble."]
  expect tab.texts(css("#support")) == [
    "Warning: It supports 0 of 100 people. It has no bedrooms, air works, water tanks, farms, reactors or clinics.",
  ]
  expect tab.count(css("#balance.short")) == 1 and tab.count(css(".verdict.short")) == 6
}

// The report scrolls by itself, so a line also has to be inside that.
fn expect_in_sight(tab: BrowserTab, target: Str) {
  (box, report) = (tab.bounding_box(target), tab.bounding_box(css(".report")))
  expect max(report.y, 0.0) <= box.y and box.y + box.height <= min(report.y + report.height, 768.0)
  expect report.x <= box.x and box.x + box.width <= 1366.0
}

test "on a laptop, the bed sum, the people supported and the balance are in sight" {
  set_time_limit(2m)
  design = each(
    Design {},
    bare,
    Design { population: 1200 },
    Design { population: 2000, parts: [] },
    keeping(Design { population: 1200 }, :pool, :rim1, [1, 2, 3, 4, 5]),
  )
  tab = open_tab("/{address_of(design)}")
  tab.resize(1366, 768)
  for line in [".sum", "#support", ".facts", "#balance"] { expect_in_sight(tab, css(line)) }
  if design == Design {} { expect_in_sight(tab, "Copy link") }
}

test "a kept room waits while its place doesn't suit it, and comes back by itself" {
  set_time_limit(3m)
  tab = open_tab("/?kept=gym.rim1.30")
  (gyms, gym_there) =
    (css(".segment[data-part=gym]"), css("[data-deck='0'] [data-slot='29'][data-part=gym]"))
  waiting = "Waiting: Gym at Rim 1, segment 30."

  enter(tab, "Spin", "3.1")
  expect tab.texts(css(".misfits li")) == [
    "Gyms: 3 of 3 left out. No deck is within 0.90–1.60 g. The nearest has 0.86 g.",
    "{waiting} Rim 1 has 0.86 g, and gyms need 0.90–1.60 g.",
  ]
  enter(tab, "Spin", "3.3")
  expect tab.count(gym_there) == 1 and tab.count(css(".misfits li")) == 0

  enter(tab, "Ring radius", "76")
  expect tab.texts(css(".misfits li")) == ["{waiting} Rim 1 has only 28 segments."]
  expect tab.count(gyms) == 3 and tab.count(css(".verdict")) == 0
  enter(tab, "Ring radius", "80")
  expect tab.count(gym_there) == 1 and tab.count(css(".misfits li")) == 0

  tab.click(role(:checkbox, "Gyms"))
  expect tab.texts(css(".misfits li")) == ["{waiting} Gyms aren’t ticked."] and tab.count(gyms) == 0
  tab.click(role(:checkbox, "Gyms"))
  expect tab.count(gym_there) == 1
  expect tab.texts(css(".verdict")) == ["Nothing! Every room has a place."]
}

test "a link can't put a room where it doesn't belong" {
  tab = open_tab("/?kept=docks.rim1.1-farms.inner2.3")
  expect tab.texts(css(".misfits li")) == [
    "Waiting: Dock at Rim 1, segment 1. Rim 1 has 0.97 g, and docks need 0.00–0.30 g.",
    "Waiting: Farm at Inner 2, segment 3. This ring has no Inner 2.",
  ]
  expect tab.count(css("[data-part=docks]")) == 1
  expect tab.count(css("[data-deck='4'] [data-part=docks]")) == 1
}

test "the pool that's furthest from the rim waits until there are people for it" {
  tab = open_tab("/?people=200&kept=pool.rim2.5-pool.rim1.9-pool.rim1.4")
  on_rim1 = css("[data-deck='0'] :is([data-slot='3'], [data-slot='8'])[data-part=pool]")
  expect tab.count(css("[data-part=pool]")) == 2 and tab.count(on_rim1) == 2
  expect tab.texts(css(".misfits li")) == [
    "Waiting: Pool at Rim 2, segment 5. The station has only 2 pools, and they’re all kept elsewhere.",
  ]
  enter(tab, "Population", "201")
  expect tab.count(on_rim1) == 2 and tab.count(css(".misfits li")) == 0
  expect tab.count(css("[data-deck='1'] [data-slot='4'][data-part=pool]")) == 1
}

test "the report says how many more people the kept rooms cost, if they cost any" {
  set_time_limit(2m)
  tab = open_tab("/?kept=pool.rim1.1.2.3.4.5")
  expect tab.texts(css(".verdict, #balance"))
    == ["The wheel is balanced.", "Nothing! Every room has a place."]
  enter(tab, "Population", "1200")
  expect tab.texts(css(".sum")) == ["784 beds + 416 unhoused = 1,200 in all"]
  expect tab.texts(css("#support")) == [
    "Warning: It supports 768 of 1,200 people. The limit is set by its farms (24 rooms). It would support 800 with your kept rooms released.",
  ]
  tab.visit("/?people=1200&kept=bedrooms.rim1.1")
  expect tab.texts(css("#support")) == [
    "Warning: It supports 800 of 1,200 people. The limit is set by its farms (25 rooms) and clinics (4 rooms).",
  ]
}

test "an offer leaves a kept room in its place" {
  set_time_limit(2m)
  tab = open_tab("/?people=500")
  expect tab.texts(css(".remedies button")) == ["Widen to 87 m", "Take only 464 people"]
  tab.visit("/?people=500&kept=workshops.rim2.18")
  offers = tab.texts(css(".remedies button"))
  expect offers == ["Widen to 87 m and spin at 3.2 rpm", "Take only 464 people"]
  for offer in offers {
    tab.click(offer)
    expect tab.texts(css(".verdict")) == ["Nothing! Every room has a place."]
    expect tab.count(css("[data-deck='1'] [data-slot='17'][data-part=workshops]")) == 1
    tab.back()
  }
}
