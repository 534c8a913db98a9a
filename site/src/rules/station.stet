// A finished plan. All that the page draws and reports is read from one of these.
import ./as_grown { with_rooms_kept }
import ./assignment { Assignment, Layout }
import ./balance { counterweight }
import ./deck { Deck, Place, have_same_shapes_and_keeps, have_same_segment_counts, keep_nothing }
import ./design { Design, Room }
import ./gravity { gravity_at }
import ./hull { Level, Site }
import ./keeping { Groundwork, are_kept_as_asked, is_at, lay_groundwork, stay_kept_as_asked }
import ./parts { Part }
import ./trades { trade_for_balance }

pub type Station {
  pub readonly design: Design,
  pub readonly levels: List<Level>,
  pub readonly decks: List<Deck>,
  pub readonly left_out: List<Room>,
  pub readonly unhoused: Size,
  // Whether the rooms that were kept as they grew had to be planned round, like the chosen ones.
  pub readonly is_planned_round_all: Bool,
}
  // Each level has one deck, with the gravity that the spin gives there.
  claim @decks.size == @levels.size
  claim every at, deck in @decks {
    deck.radius == @levels[at].radius and deck.gravity == gravity_at(deck.radius, @design.spin)
  }
  // The rim has the radius that was asked for, and no deck cuts into the 8 m above another's floor.
  claim @decks.size >= 3 and @decks[0].radius == @design.radius
  claim every inner, deck in @decks {
    every outer in 0..inner { deck.radius + 8 <= @decks[outer].radius }
  }
  // No two decks have the same name, and the rooms that are kept on them are the ones asked for.
  claim every inner, level in @levels {
    every outer in 0..inner { Int(@levels[outer].name) < Int(level.name) }
  }
  claim are_kept_as_asked(@design, @levels, @decks)
  // Everybody has a bed or is reported as unhoused.
  claim @decks.sum(deck => deck.beds()) + @unhoused == @design.population
  claim if @design.parts.has(:bedrooms) { @unhoused == @left_out.sum(room => room.beds) }
  // Every room that's needed is built or reported, and no other is.
  claim every part: Part {
    @decks.sum(deck => deck.rooms_of(part)) + @left_out.count(room => room.part == part)
      == @design.rooms_needed(part)
  }
  // No room is left out while a segment that suits it stands empty.
  claim every room in @left_out {
    every deck in @decks {
      if room.part.lightest <= deck.gravity <= room.part.heaviest {
        deck.segments.count(segment => segment is none) == 0
      }
    }
  }

// A wheel that's further off balance than this is laid out again.
const tolerable_tonnes = 5.0

// Rooms are only traded about if the wheel is further off than this, where it would wobble.
const wobble_tonnes = 10.0

// The plan goes round the chosen rooms alone, if that leaves the other kept rooms in their places.
// So keeping one more as it grew changes nothing. After a Regrow, say, it has to go round them all.
pub fn grow(design: Design) -> Station {
  claim result.design == design
  claim never panics
  claim terminates

  groundwork = lay_groundwork(design)
  Groundwork { levels, decks: kept_decks, rest } = groundwork
  model = plan_freely(design)
  as_grown = with_rooms_kept(plan_round_chosen(groundwork.chosen_in(design), model), kept_decks)
  is_planned_round_all = as_grown is none
  plan = as_grown else plan_round_kept(rest, kept_decks, model.decks, design.seed)

  prove plan.accounts_for_every_room(design)
  proof stay_kept_as_asked(design, levels, kept_decks, plan.decks)
  Assignment { decks, left_out } = take plan
  unhoused = if design.parts.has(:bedrooms) {
    left_out.sum(room => room.beds)
  } else {
    design.population
  }

  Station { design, levels, decks, left_out, unhoused, is_planned_round_all }
}

// Plans as if nothing were kept.
fn plan_freely(design: Design) -> Assignment {
  claim are_the_decks_for(result.decks, design) and result.accounts_for_every_room(design)
  claim never panics

  (rooms, seed) = (design.wish_list(), design.seed)
  empty_decks = hull.levels(design.radius).map(level => Deck(level.radius, design.spin))
  prove every deck in empty_decks {
    deck.beds() == 0 and every part: Part { deck.rooms_of(part) == 0 }
  }

  prove empty_decks.sum(deck => deck.beds()) == 0

  var plan = lay_out(rooms, empty_decks, :even, seed)

  // One heavy room far from the axle can outweigh all the others, however they're arranged.
  if counterweight(plan.decks) > tolerable_tonnes {
    rival = lay_out(rooms, empty_decks, :heavy_inward, seed)
    if counterweight(rival.decks) < counterweight(plan.decks) { plan = rival }
  }

  plan
}

fn plan_round_chosen(design: Design, model: Assignment) -> Assignment {
  proved require are_the_decks_for(model.decks, design) and model.accounts_for_every_room(design)
  claim are_the_decks_for(result.decks, design) and result.accounts_for_every_room(design)
  claim never panics

  Groundwork { decks, rest, .. } = lay_groundwork(design)
  if keep_nothing(decks) { model } else { plan_round_kept(rest, decks, model.decks, design.seed) }
}

// The rooms stay as near as they can to `model`, which is where they'd be with nothing kept. So
// keeping one room doesn't shuffle all the others.
fn plan_round_kept(rooms: [Room], kept_decks: List<Deck>, model: [Deck], seed: Int) -> Assignment {
  proved require not kept_decks.is_empty() and have_same_segment_counts(model, kept_decks)
  claim adds_up(result, kept_decks, rooms)
  claim never panics

  var plan = Assignment { decks: kept_decks }
  for at, next in rooms {
    invariant adds_up(plan, kept_decks, rooms[..at])

    plan.add_as_in(model, next)
  }

  if counterweight(plan.decks) > wobble_tonnes {
    trade_for_balance(edit plan, tolerable_tonnes, seed)
  }

  plan
}

fn lay_out(rooms: [Room], empty_decks: List<Deck>, layout: Layout, seed: Int) -> Assignment {
  proved require not empty_decks.is_empty() and keep_nothing(empty_decks)
  claim adds_up(result, empty_decks, rooms)

  var plan = Assignment { decks: empty_decks }
  for at, next in rooms {
    invariant adds_up(plan, empty_decks, rooms[..at])

    plan.add(next, layout: layout)
  }

  plan.balance(seed)
  plan
}

// Every bed and room that was on `decks` or among `rooms` is on a deck of the plan, or has been
// left out for want of space.
spec fn adds_up(plan: Assignment, decks: [Deck], rooms: [Room]) -> Bool {
  have_same_shapes_and_keeps(plan.decks, decks)
    and plan.wastes_no_space()
    and plan.beds() == decks.sum(deck => deck.beds()) + rooms.sum(room => room.beds)
    and every part: Part {
      plan.rooms_of(part)
        == decks.sum(deck => deck.rooms_of(part)) + rooms.count(room => room.part == part)
    }
}

spec fn are_the_decks_for(decks: [Deck], design: Design) -> Bool {
  levels = hull.levels(design.radius)
  decks.size == levels.size and every at, deck in decks { is_at(deck, levels[at], design) }
}

pub fn Station.has(self, place: Place) -> Bool {
  @decks.get(place.deck) is some(deck) and 0 <= place.slot < deck.segments.size
}

pub fn Station.site_of(self, place: Place) -> Site { @levels[place.deck].site(place.slot) }

pub fn Station.place_of(self, site: Site) -> Place? {
  deck = try @levels.find_where(level => level.name == site.deck)
  place = Place { deck, slot: site.segment - 1 }
  if @has(place) { place } else { none }
}

// Lists where the rooms of these parts are, from the rim inward.
pub fn Station.places_of(self, parts: [Part]) -> List<Place> {
  var places = List<Place>()
  for index, deck in @decks {
    for slot, segment in deck.segments {
      if segment is some(room) and parts.has(room.part) { places.push(Place { deck: index, slot }) }
    }
  }

  places
}

pub fn Station.beds(self) -> Int { @decks.sum(deck => deck.beds()) }

pub fn Station.segments(self) -> Int { @decks.sum(deck => deck.segments.size) }

pub fn Station.vacancies(self) -> Int { @decks.sum(deck => deck.vacancies()) }

pub fn Station.tonnes(self) -> Int { Part.all.sum(part => @rooms_built(part) * part.tonnes) }

pub fn Station.rooms_built(self, part: Part) -> Int { @decks.sum(deck => deck.rooms_of(part)) }

pub fn Station.rooms_kept(self, part: Part) -> Int { @decks.sum(deck => deck.rooms_kept(part)) }

pub fn Station.rooms_missing(self, part: Part) -> Int { @left_out.count(room => room.part == part) }
