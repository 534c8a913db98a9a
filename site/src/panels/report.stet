// Says whether the station adds up, and lists anything that wouldn't fit.
import icons { Icon }
import ../rules/balance { off_balance, would_wobble }
import ../rules/parts { Part }
import ../rules/station { Station }
import ../rules/support {
  is_complete, limiting_parts, people_supported, people_supported_if_released, unchosen_vital_parts,
}
import ../rules/waiting { waiting_rooms }
import ../words { in_g, kept_at, listed, name_of, people, range_of, why_waiting }
import ./name_tag { NameTag }
import ./remedies { Remedies }
import ./swatch { Swatch }

pub view Report(station: Station) {
  <h2>"Does it add up?"</h2>
  <BedCount station={station}/>
  <Support station={station}/>
  <dl class="facts">
    <dt>"Segments in use"</dt>
    <dd>"{station.segments() - station.vacancies()} of {station.segments()}"</dd>
    <dt>"The rooms weigh"</dt>
    <dd>"{station.tonnes().with_commas()} t"</dd>
    <dt>"Off balance at the rim"</dt>
    <dd>"{off_balance(station.decks)} t"</dd>
  </dl>
  <Balance station={station}/>
  <h2>"What wouldn’t fit"</h2>
  <Misfits station={station}/>
}

view BedCount(station: Station) {
  <p class="sum" role="status">
    <span>
      <b>{station.beds().with_commas()}</b>if station.beds() == 1 { " bed" } else { " beds" }
    </span>
    " + "
    <span class.short={station.unhoused > 0}>
      <b>{station.unhoused.with_commas()}</b>" unhoused"
    </span>
    " = "
    <span><b>{station.design.population.with_commas()}</b>" in all"</span>
  </p>
}

view Support(station: Station) {
  live with_all_released = people_supported_if_released(station)

  population = station.design.population
  supported = people_supported(station)

  <Finding id="support" role="status" is_good={supported == population}>
    if supported < population {
      "It supports {supported.with_commas()} of {people(population)}. {shortage(station)}"
      if @with_all_released > supported {
        " It would support {@with_all_released.with_commas()} with your kept rooms released."
      }
    } else if population == 1 {
      "It supports its 1 person."
    } else {
      "It supports all {people(population)}."
    }
  </Finding>
}

fn shortage(station: Station) -> Text {
  parts = limiting_parts(station)
  if people_supported(station) == 0 { return "It has no {listed(parts.map(name_of), "or")}." }

  counts =
    parts.map(part => "{name_of(part)} ({station.rooms_built(part).with_noun("room", "rooms")})")
  "The limit is set by its {listed(counts, "and")}."
}

view Balance(station: Station) {
  wobbles = would_wobble(station.decks)

  <Finding id="balance" is_good={not wobbles}>
    if wobbles { "The wheel would wobble." } else { "The wheel is balanced." }
  </Finding>
}

view Finding(is_good: Bool, children: view(), ...p) {
  <p class="finding" class.short={not is_good} ...>
    <Icon name={if is_good { icons.circle_check } else { icons.triangle_alert }}/>
    <span>
      if not is_good { <strong>"Warning: "</strong> }
      children()
    </span>
  </p>
}

view Misfits(station: Station) {
  short_parts = Part.all.filter(part => station.rooms_missing(part) > 0)

  for part in unchosen_vital_parts(station.design) {
    <p class="verdict short">
      <Icon name={if part == :bedrooms { icons.bed } else { icons.triangle_alert }}/>
      "You haven’t chosen {name_of(part)}, which leaves {people(station.design.population)} {hardship_without(part)}."
    </p>
  }
  if is_complete(station) {
    <p class="verdict"><Icon name={icons.circle_check}/>"Nothing! Every room has a place."</p>
  }
  <Remedies/>
  <ul class="misfits">
    for part in short_parts {
      needed = station.design.rooms_needed(part)
      <li>
        <Swatch part={part}/>
        <strong>"{part.label}: {station.rooms_missing(part)} of {needed} left out. "</strong>
        <small>{reason(station, part)}</small>
      </li>
    }
    for room in waiting_rooms(station) {
      wait = room.wait else continue
      <li>
        <Swatch part={room.part}/>
        <strong>"Waiting: "<NameTag name={room.name}/>"{kept_at(room)}. "</strong>
        <small>{why_waiting(room, wait, station.design)}</small>
      </li>
    }
  </ul>
}

table hardship_without(part: Part) -> Str {
  :bedrooms    => "with nowhere to sleep"
  :air_works   => "with no air to breathe"
  :water_tanks => "with nothing to drink"
  :farms       => "with nothing to eat"
  :reactor     => "with no power"
  :docks       => "with no way in or out"
  :clinic      => "with no medical care"
  else         => "without them"
}

fn reason(station: Station, part: Part) -> Text {
  nearest = station.decks.min_by(
    deck => max(part.lightest - deck.gravity, deck.gravity - part.heaviest)
  ) else panic("every station has a hub")
  if part.allows(nearest.gravity) { return "Every deck within {range_of(part)} is full." }
  "No deck is within {range_of(part)}. The nearest has {in_g(nearest.gravity)}."
}
