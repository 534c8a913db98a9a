// The harms that the rules are there to prevent, in a resident's terms. These proofs leave the
// table of parts out on purpose, so that a slip in it can't go unnoticed.
import ./parts { Part }
import ./station { Station }

pub proof fn nobody_is_harmed(station: Station) {
  // Nobody is given a bed where their bones would waste away, or their heart would strain.
  claim every deck in station.decks {
    every segment in deck.segments {
      if segment is some(room) and room.beds > 0 { 70 <= deck.gravity <= 110 }
    }
  }

  // If bedrooms were asked for, nobody waits outside while there's space for them on such a deck.
  claim if station.unhoused > 0 and station.design.parts.has(:bedrooms) {
    every deck in station.decks {
      if 70 <= deck.gravity <= 110 { deck.vacancies() == 0 }
    }
  }
}

// The same for the other rooms: none is built where it would be useless or dangerous.
pub proof fn no_room_is_a_hazard(station: Station) {
  claim every deck in station.decks {
    every segment in deck.segments {
      if segment is some(room) { not is_hazard(room.part, deck.gravity) }
    }
  }
}

spec fn is_hazard(part: Part, gravity: Int) -> Bool {
  // Nobody can be asked to work at more than this.
  if gravity > 160 { return true }

  match part {
    // Water, soil and tools drift off the floor.
    :water_tanks | :farms | :orchards | :workshops => gravity < 5
    // Soup and swimmers' waves don't settle, and an audience bounces out of its seats.
    :canteens | :pool | :theater => gravity < 30
    // Sleepers, patients and children need something near their weight on Earth.
    :bedrooms | :clinic | :school => gravity < 60 or gravity > 110
    // Exercise does nothing for the bones.
    :gym => gravity < 90
    // A ship or a person with wings comes down too hard.
    :docks | :flying_hall => gravity > 30
    // Shielding and telescopes are too much for their mounts.
    :reactor | :observatory => gravity > 60
    :air_works => false
  }
}
