import test_tabs { BrowserTab, css, open_tab }
import ../helpers { enter, kept_list, name_it }
import ../link { address_of }
import ../rules/design { Design }
import ../rules/names { Name }
import ../rules/samples { room_at }
import ../rules/station { grow }
import ./survey {
  Element, Position, Wedge, corners_of, first_overlap, read_cutaway, slack, turn_between,
}

with test_tabs

fn signs(tab: BrowserTab) -> List<Text> { tab.texts(css(".sign")) }

fn lettering(sign: Element) -> Text { sign.all_with("startoffset", "50%")[0].text }

fn saved_signs(tab: BrowserTab) -> List<Text> {
  read_cutaway(tab).all_with("class", "sign").map(lettering)
}

// All that's drawn of the rooms, their beds and their people.
fn rooms_drawn(tab: BrowserTab) -> List<Element> { read_cutaway(tab).all_with("class", "segment") }

test "a sign is there by day and night, inside and out, and in a saved drawing, and moves nothing" {
  set_time_limit(5m)
  tab = open_tab("/?kept=pool.rim1.6")
  before = rooms_drawn(tab)
  expect signs(tab).is_empty()
  tab.click("Visit Pool at Rim 1, segment 6")
  name_it(tab, "Blue Lagoon")
  expect rooms_drawn(tab) == before
  for step in ["Night", "Step outside", "Day"] {
    tab.click(step)
    expect signs(tab) == ["Blue Lagoon"] and saved_signs(tab) == ["Blue Lagoon"]
  }
}

test "a sign has the name exactly, as text" {
  set_time_limit(2m)
  names: List<Text> = ["Zoë's R&D-lab no.1", "<b>50% + #1</b>", "Copernicus Lookout 2"]
  tab = open_tab("/?kept=workshops.hub.2.5-observatory.hub.7")
  for at, name in names {
    tab.click(css(".kept-rooms li:nth-child({at + 1}) .visit"))
    name_it(tab, name)
  }

  expect signs(tab) == names and saved_signs(tab) == names
}

test "a waiting room has no sign, even on the room that has its segment" {
  set_time_limit(2m)
  tab = open_tab("/?kept=gym.rim1.30#rim1.30=Heavy%20Hall")
  for (dial, away, back) in [("Ring radius", "76", "80"), ("Spin", "3.1", "3.3")] {
    enter(tab, dial, away)
    expect signs(tab).is_empty()
    enter(tab, dial, back)
    expect tab.texts(css("[data-sign='0-29']")) == ["Heavy Hall"] and signs(tab).size == 1
  }
}

test "a link that gives one name to two segments keeps both rooms, and has no sign" {
  tab = open_tab("/?kept=pool.rim1.6.7#rim1.6.7=Twins")
  expect kept_list(tab) == ["Pool at Rim 1, segment 6", "Pool at Rim 1, segment 7"]
  expect signs(tab).is_empty()
}

// Keeps every room where it grew, and gives each a long name of its own.
fn all_named(take design: Design, letter: Str) -> Design {
  station = grow(design)
  for place in station.places_of(Part.all) {
    where_it_is = "{place.deck}-{place.slot} "
    name = where_it_is + letter.repeat(20 - where_it_is.size)
    design = design.with_kept(station.site_of(place), room_at(station, place).part)
      .with_name(station.site_of(place), Name.of(name))
  }

  design
}

// What a board covers, with its thickness and its round ends.
fn board_of(sign: Element) -> Wedge {
  line = sign.all_with("class", "board")[0]
  (wedge, half) =
    (line.wedge(), (line.attribute("stroke-width").to_float() else panic("no width")) / 2.0)
  Wedge {
    ..wedge,
    inner: wedge.inner - half,
    outer: wedge.outer + half,
    spread: wedge.spread + (half / wedge.outer).to_degrees(),
  }
}

test "a long name that's saved during its visit covers neither of the signs beside it" {
  set_time_limit(2m)
  tab = open_tab("/?kept=pool.rim1.5.6.7#rim1.5=Blue%20Lagoon&rim1.7=The%20Deep%20End")
  tab.click("Visit Pool at Rim 1, segment 6")
  name_it(tab, "🌕".repeat(20))
  hung = read_cutaway(tab).all_with("class", "sign")
  expect hung.map(lettering).sorted() == ["Blue Lagoon", "The Deep End", "🌕".repeat(20)]
  expect first_overlap(hung.map(board_of)) is none
}

// A sleeper's head is the highest thing on a bed, and its mattress is the lowest.
const bedding = [
  Position { x: -12.0, y: -2.0 },
  Position { x: 12.0, y: -2.0 },
  Position { x: -12.0, y: -11.0 },
  Position { x: 12.0, y: -11.0 },
]

test "each sign is at its own room, the right way up, and clear of the beds and the other signs" {
  set_time_limit(5m)
  design = all_named(
    each(
      Design {},
      Design { population: 545, radius: 50, spin: 40 },
      Design { population: 125, radius: 75, spin: 60 },
      Design { population: 60, radius: 250, spin: 19 },
    ),
    "W",
  )
  cutaway = read_cutaway(open_tab("/{address_of(design)}"))
  expect_signs_apart(cutaway, design)
  for sign in cutaway.all_with("class", "sign") {
    baseline = sign.all_with("id", "sign-{sign.attribute("data-sign")}")[0]
    ends = corners_of(baseline.attribute("d")).map(end => end.after(baseline.transform))
    expect ends[0].x < ends[1].x or (ends[0].x - ends[1].x).abs() < 10.0
  }
}

test "they're as clear in a drawing that's saved on a visit to any deck, with the widest names" {
  set_time_limit(5m)
  design = all_named(Design { population: 545, radius: each(50, 75), spin: 36 }, "🌕")
  tab = open_tab("/{address_of(design)}")
  tab.click("Step inside")
  for _ in grow(design).decks {
    tab.click("Walk left")
    expect_signs_apart(read_cutaway(tab), design)
    if not tab.is_disabled("Go up a deck") { tab.click("Go up a deck") }
  }
}

fn expect_signs_apart(cutaway: Element, design: Design) {
  hung = cutaway.all_with("class", "sign")
  beds = cutaway.all_with("href", "#bed").map(bed => Wedge.around(bedding, bed.transform))
  expect hung.size == design.kept.size and first_overlap(hung.map(board_of)) is none
  for sign in hung {
    (deck, some(slot)) = lettering(sign).cut(' ').0.cut('-') else panic("a name says where it is")
    room = cutaway.all_with("data-deck", deck)[0].all_with("data-slot", slot)[0]
    (walls, board) = (room.children[0].wedge(), board_of(sign))
    expect walls.overlaps(board) and walls.spill_of(board) <= 15.0 + slack
    expect turn_between(walls.middle, board.middle).abs() < 0.05
    expect not beds.any(bed => bed.overlaps(board))
  }
}
