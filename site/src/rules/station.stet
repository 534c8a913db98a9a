// A finished plan. All that the page draws and reports is read from one of these.
import ./assignment { Assignment }
import ./deck { Deck, Place }
import ./design { Design, Room }
import ./gravity { gravity_at }
import ./hull { Level, Site }
import ./keeping { are_kept_as_asked }
import ./parts { Part }
import ./planner { Anchors, Plan, plan_for }

pub type Station {
  pub readonly design: Design,
  pub readonly levels: List<Level>,
  pub readonly decks: List<Deck>,
  pub readonly left_out: List<Room>,
  pub readonly unhoused: Size,
  pub readonly anchors: Anchors,
}
  // Each level has one deck, with the gravity that the spin gives there.
  claim @decks.size == @levels.size
  claim every at, deck in @decks {
    deck.radius == @levels[at].radius and deck.gravity == gravity_at(deck.radius, @design.spin)
  }
  // The rim has the radius that was asked for, and no deck cuts into the 8 m above another's floor.
  claim @decks.size >= 3 and @decks[0].radius == @design.radius
  claim every inner, deck in @decks {
    every outer in 0..inner { deck.radius + 8 <= @decks[outer].radius }
  }
  // No two decks have the same name, and the rooms that are kept on them are the ones asked for.
  claim every inner, level in @levels {
    every outer in 0..inner { Int(@levels[outer].name) < Int(level.name) }
  }
  claim are_kept_as_asked(@design, @levels, @decks)
  // Everybody has a bed or is reported as unhoused.
  claim @decks.sum(deck => deck.beds()) + @unhoused == @design.population
  claim if @design.parts.has(:bedrooms) { @unhoused == @left_out.sum(room => room.beds) }
  // Every room that's needed is built or reported, and no other is.
  claim every part: Part {
    @decks.sum(deck => deck.rooms_of(part)) + @left_out.count(room => room.part == part)
      == @design.rooms_needed(part)
  }
  // No room is left out while a segment that suits it stands empty.
  claim every room in @left_out {
    every deck in @decks {
      if room.part.lightest <= deck.gravity <= room.part.heaviest {
        deck.segments.count(segment => segment is none) == 0
      }
    }
  }

pub fn grow(design: Design) -> Station {
  claim result.design == design
  claim never panics
  claim terminates

  Plan { levels, assignment, anchors } = plan_for(design)
  Assignment { decks, left_out } = take assignment
  unhoused = if design.parts.has(:bedrooms) {
    left_out.sum(room => room.beds)
  } else {
    design.population
  }

  Station { design, levels, decks, left_out, unhoused, anchors }
}

pub fn Station.has(self, place: Place) -> Bool {
  @decks.get(place.deck) is some(deck) and 0 <= place.slot < deck.segments.size
}

pub fn Station.site_of(self, place: Place) -> Site { @levels[place.deck].site(place.slot) }

pub fn Station.place_of(self, site: Site) -> Place? {
  deck = try @levels.find_where(level => level.name == site.deck)
  place = Place { deck, slot: site.segment - 1 }
  if @has(place) { place } else { none }
}

// Lists where the rooms of these parts are, from the rim inward.
pub fn Station.places_of(self, parts: [Part]) -> List<Place> {
  var places = List<Place>()
  for index, deck in @decks {
    for slot, segment in deck.segments {
      if segment is some(room) and parts.has(room.part) { places.push(Place { deck: index, slot }) }
    }
  }

  places
}

pub fn Station.beds(self) -> Int { @decks.sum(deck => deck.beds()) }

pub fn Station.segments(self) -> Int { @decks.sum(deck => deck.segments.size) }

pub fn Station.vacancies(self) -> Int { @decks.sum(deck => deck.vacancies()) }

pub fn Station.tonnes(self) -> Int { Part.all.sum(part => @rooms_built(part) * part.tonnes) }

pub fn Station.rooms_built(self, part: Part) -> Int { @decks.sum(deck => deck.rooms_of(part)) }

pub fn Station.rooms_kept(self, part: Part) -> Int { @decks.sum(deck => deck.rooms_kept(part)) }

pub fn Station.rooms_missing(self, part: Part) -> Int { @left_out.count(room => room.part == part) }
