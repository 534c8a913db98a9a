// How many people a station can keep alive. This only reports, and has no say in the plan.
import ./deck { keep_nothing }
import ./design { Design }
import ./parts { Part }
import ./station { Station, grow }
import ./waiting { waiting_rooms }

pub fn people_supported(station: Station) -> Int {
  // It's never more than the population, or than any one vital part serves.
  claim 0 <= result <= station.design.population
  claim every part: Part {
    if part.is_vital { result <= people_served(station, part) }
  }

  // It's never fewer than all seven serve.
  claim result == station.design.population
    or any part: Part { part.is_vital and result == people_served(station, part) }
  claim never panics

  scarcest =
    vital_parts.min_by(part => people_served(station, part)) else panic("some parts are vital")
  min(people_served(station, scarcest), station.design.population)
}

// How many it would support with every kept room released.
pub fn people_supported_if_released(station: Station) -> Int {
  supported = people_supported(station)

  // In these cases that would change nothing, so there's no need to plan again.
  if supported == station.design.population or keep_nothing(station.decks) { return supported }
  people_supported(grow(station.design.with_all_released()))
}

// The vital parts that keep the station from supporting more of its people.
pub fn limiting_parts(station: Station) -> List<Part> {
  spec is_short = people_supported(station) < station.design.population
  claim result.is_empty() == not is_short
  claim every part: Part {
    result.has(part)
      == (is_short and part.is_vital and people_served(station, part) == people_supported(station))
  }

  supported = people_supported(station)
  if supported == station.design.population { return [] }
  vital_parts.filter(part => people_served(station, part) == supported)
}

// Whether the station has every vital part, and a place for each room that was chosen or kept.
pub fn is_complete(station: Station) -> Bool {
  claim result
    == (station.left_out.is_empty() and waiting_rooms(station).is_empty() and every part: Part {
      if part.is_vital { station.design.parts.has(part) }
    })

  // A station is never praised unless all of its people could live there.
  claim if result {
    people_supported(station) == station.design.population and station.unhoused == 0
  }

  station.left_out.is_empty()
    and waiting_rooms(station).is_empty()
    and unchosen_vital_parts(station.design).is_empty()
}

pub fn unchosen_vital_parts(design: Design) -> List<Part> {
  claim every part: Part {
    result.has(part) == (part.is_vital and not design.parts.has(part))
  }

  vital_parts.filter(part => not design.parts.has(part))
}

fn people_served(station: Station, part: Part) -> Int {
  // A room that was left out serves nobody.
  claim result == (station.design.rooms_needed(part) - station.rooms_missing(part)) * part.serves
  claim result >= 0

  station.rooms_built(part) * part.serves
}

const vital_parts = Part.all.filter(part => part.is_vital)

// The harm is that a station which nobody could live in is passed as fit, or the reverse.
pub proof fn no_station_is_misjudged(station: Station) {
  // Nobody lives without one of these, whatever the table of parts calls vital.
  claim every part: Part {
    if part is :bedrooms | :air_works | :water_tanks | :farms | :reactor | :docks | :clinic {
      if not station.design.parts.has(part) or station.rooms_built(part) == 0 {
        people_supported(station) == 0
      }
    }
  }

  // It supports everyone just when each vital part was chosen, and none of its rooms is left out.
  claim (people_supported(station) == station.design.population) == every part: Part {
    if part.is_vital {
      station.design.parts.has(part) and station.rooms_missing(part) == 0
    }
  }

  // It never supports everyone while somebody is unhoused.
  claim if station.unhoused > 0 { people_supported(station) < station.design.population }
}
