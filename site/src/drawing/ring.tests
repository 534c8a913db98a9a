// Checks the rules against what's drawn, by where each thing is.
import test_tabs { BrowserTab, css, open_tab }
import ../helpers { set_dials }
import ../link { address_of }
import ../rules/design { Design }
import ../rules/parts { Part }
import ../rules/samples { keeping }
import ../rules/station { grow }
import ../words { hundredths }
import ./paint { wall_color }
import ./survey {
  Element, Wedge, bed_at, corners_of, first_overlap, numbers_in, read_cutaway, slack, turn_between,
}

with test_tabs

const largest = Design { population: 2000, radius: 250, spin: 19 }
const crowded = Design { population: 2000, radius: 50, spin: 40 }

// At this spin the only beds are in the hub, where a room is bent the most.
const dizzy = Design { population: 125, radius: 75, spin: 60 }

// This is too few rooms to balance.
const lonely = Design { population: 1, radius: 100, spin: 29, parts: [:bedrooms, :docks, :pool] }

// Two of these wait: the third pool is one too many, and the dock is on the rim.
fn personal() -> Design {
  pools = keeping(Design { population: 35 }.with_count(:pool, 2), :pool, :rim2, [1, 2, 28])
  keeping(keeping(keeping(pools, :bedrooms, :rim1, [1, 2, 3]), :docks, :rim1, [9]), :farms, :hub, [
    8,
  ])
}

test "the drawing keeps the rules" {
  set_time_limit(5m)
  design = each(Design {}, largest, crowded, dizzy, lonely, personal())
  expect_true_drawing(open_tab("/{address_of(design)}"), design)
}

test "the drawing still keeps the rules once the ring has grown, regrown and shrunk" {
  set_time_limit(5m)
  tab = open_tab("/?people=20&radius=50")
  set_dials(tab, "333", "130", "2.6")
  tab.click("Regrow")
  expect_true_drawing(tab, Design { population: 333, radius: 130, spin: 26, seed: 2 })
  set_dials(tab, "90", "57", "3.6")
  expect_true_drawing(tab, Design { population: 90, radius: 57, spin: 36, seed: 2 })
}

test "the night view keeps the rules, and each tint and figure is on its own segment" {
  set_time_limit(5m)
  design = Design { population: 200, radius: 130, spin: 26 }
  tab = open_tab("/{address_of(design)}")
  tab.click("Night")
  expect_true_drawing(tab, design)

  tab.click(css(".toolbar button", text: "Gravity"))
  cutaway = read_cutaway(tab)
  for index, deck in grow(design).decks {
    segments = cutaway.all_with("data-deck", "{index}")[0].children
    marks = cutaway.all_with("data-tints", "{index}")[0].children
    expect marks.size == 2 * deck.segments.size
    for slot, segment in segments {
      (tint, figure) = (marks[2 * slot], marks[2 * slot + 1])
      expect walls_of(segment).holds(tint.wedge()) and tint.wedge().holds(walls_of(segment))
      expect walls_of(segment).has(figure.origin()) and figure.text == hundredths(deck.gravity)
    }
  }
}

fn expect_true_drawing(tab: BrowserTab, design: Design) {
  cutaway = read_cutaway(tab)
  segments = cutaway.all_with("class", "segment")
  expect first_overlap(segments.map(walls_of)) is none
  expect_in_frame(cutaway, segments)
  expect_allowed_gravity(segments, design)
  expect_as_planned(segments, design)
  expect_balance_as_reported(tab, segments)
  expect_support_as_reported(tab, segments, design)
  expect_a_bed_each(tab, cutaway, design)
  expect_residents_indoors(cutaway, segments)
  expect_own_furniture(cutaway, segments)
  expect_kept_marked_or_waiting(tab, cutaway, design)
}

// The walls have to be painted first, or they'd hide what's in the room.
fn walls_of(segment: Element) -> Wedge { segment.children[0].wedge() }

fn part_of(segment: Element) -> Part? { Part.from_name(segment.attribute("data-part")) }

fn expect_in_frame(cutaway: Element, segments: [Element]) {
  [left, top, width, height] = numbers_in(cutaway.attribute("viewbox")) else panic("no viewBox")
  edge = min(min(-left, left + width), min(-top, top + height))
  for segment in segments { expect walls_of(segment).outer < edge }
}

// The gravity comes from how far from the axle a room's floor is drawn.
fn expect_allowed_gravity(segments: [Element], design: Design) {
  radians_a_second = (F64(design.spin) / 10.0 * 360.0 / 60.0).to_radians()
  for segment in segments {
    part = part_of(segment) else continue
    meters = (walls_of(segment).outer / 10.0).round()
    gravity = (100.0 * radians_a_second * radians_a_second * meters / 9.80665).round()
    expect F64(part.lightest) <= gravity <= F64(part.heaviest)
  }
}

fn expect_as_planned(segments: [Element], design: Design) {
  var seen = 0
  for deck in grow(design).decks {
    for slot, planned in deck.segments {
      segment = segments[seen]
      walls = walls_of(segment)
      expect part_of(segment) == planned?.part
      expect segment.children[0].attribute("fill") == "{wall_color(planned?.part)}"
      expect walls.outer.is_near(F64(deck.radius * 10), slack)
      expect turn_between(walls.middle, F64(360 * slot) / F64(deck.segments.size)).abs() < 0.01
      seen += 1
    }
  }

  expect seen == segments.size
}

fn expect_balance_as_reported(tab: BrowserTab, segments: [Element]) {
  var across = 0.0, down = 0.0
  for segment in segments {
    walls = walls_of(segment)
    pull = F64(part_of(segment)?.tonnes else 0) * walls.outer.round()
    across += pull * walls.middle.to_radians().sin()
    down += pull * walls.middle.to_radians().cos()
  }

  tonnes = across.hypot(down) / walls_of(segments[0]).outer.round()
  expect tab.texts(css(".facts dd"))[2] == "{tonnes.to_fixed(1)} t"
}

fn expect_support_as_reported(tab: BrowserTab, segments: [Element], design: Design) {
  var supported: Int = design.population
  for part in Part.all.filter(part => part.is_vital) {
    supported = min(supported, segments.count(segment => part_of(segment) == part) * part.serves)
  }

  [said] = tab.texts(css("#support")) else panic("the people supported are always shown")
  expect said.replace(",", "").words().list().filter_map(word => word.to_int()).first() == supported
  expect said.starts_with("Warning") == (supported < design.population)
}

fn beds_in(element: Element) -> List<Wedge> {
  element.all_with("href", "#bed").map(bed => bed_at(bed.transform))
}

// A bed only counts if it's inside a bedroom, and clear of the others there.
fn expect_a_bed_each(tab: BrowserTab, cutaway: Element, design: Design) {
  var counted = 0
  for bedroom in cutaway.all_with("data-part", "bedrooms") {
    beds = beds_in(bedroom)
    expect first_overlap(beds) is none
    for bed in beds { expect walls_of(bedroom).holds(bed) }

    counted += beds.size
  }

  expect beds_in(cutaway).size == counted
  expect tab.texts(css(".sum b"))
    == [counted, design.population - counted, design.population].map(figure => figure.with_commas())
}

// There's a resident for each bed. No two are on the same spot, and each sleeper is in a bed.
fn expect_residents_indoors(cutaway: Element, segments: [Element]) {
  var counted = 0
  for segment in segments {
    spots = segment.all_with("class", "resident").map(resident => resident.origin())
    for at, spot in spots {
      expect walls_of(segment).has(spot)
      expect spots[..at].all(other => other.distance_to(spot) > 5.0)
    }

    beds = segment.all_with("href", "#bed").map(bed => bed.origin())
    for sleeper in segment.all_with("href", "#person-sleep") {
      expect beds.any(bed => bed.distance_to(sleeper.origin()) < slack)
    }

    counted += spots.size
  }

  expect counted == beds_in(cutaway).size
}

// A room's furniture is that of its own part. It may reach into the bulkheads, which are 2 thick,
// but not through them.
fn expect_own_furniture(cutaway: Element, segments: [Element]) {
  var reaches = Map<Text, Wedge>()
  for segment in segments {
    interiors = segment.all_with("class", "interior")
    expect interiors.size == if part_of(segment) is none { 0 } else { 1 }
    for interior in interiors {
      id = interior.attribute("href")[1..]
      expect id.contains("-{segment.attribute("data-part")}-")
      if not reaches.has(id) {
        paths = cutaway.all_with("id", id)[0].children
        reaches[id] = Wedge.around(paths.flat_map(path => corners_of(path.attribute("d"))), "")
      }

      expect walls_of(segment).spill_of(reaches[id].after(interior.transform)) <= 2.0 + slack
    }
  }
}

// A mark's frame goes round its own room, and its arrow points at that room from clear space.
fn expect_kept_marked_or_waiting(tab: BrowserTab, cutaway: Element, design: Design) {
  (names, misfits) = (
    tab.texts(css(".callout text")).chunks(2).map(pair => "{pair[0]}"),
    tab.texts(css(".misfits strong")),
  )
  var marked = 0
  for site, room in design.kept {
    if misfits.any(misfit => misfit.ends_with(" at {site.deck.label}, segment {site.segment}.")) {
      continue
    }

    deck = names.find("{site.deck.label}") else panic("it would be waiting for its deck")
    segment = cutaway.all_with("data-deck", "{deck}")[0].children[site.segment - 1]
    mark = cutaway.all_with("data-kept", "{deck}-{site.segment - 1}")[0]
    (walls, frame, arrow) = (walls_of(segment), mark.children[0].wedge(), mark.children[2].wedge())
    expect part_of(segment) == room.part
      and frame.holds(walls)
      and walls.spill_of(frame) <= 3.0 + slack
    expect turn_between(arrow.middle, walls.middle).abs() < 0.01
    expect cutaway.all_with("class", "segment").all(other => not walls_of(other).overlaps(arrow))
    marked += 1
  }

  expect cutaway.all_with("class", "kept-mark").size == marked
}
