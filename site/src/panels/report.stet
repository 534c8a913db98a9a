// Says whether the station adds up, and lists anything that wouldn't fit.
import icons { Icon }
import ../rules/balance { counterweight }
import ../rules/parts { Part }
import ../rules/station { Station }
import ../words { in_g, people, range_of }
import ./remedies { Remedies }
import ./swatch { Swatch }

pub view Report(station: Station) {
  <h2>"Does it add up?"</h2>
  <BedCount station={station}/>
  <dl class="facts">
    <dt>"Segments in use"</dt>
    <dd>"{station.segments() - station.vacancies()} of {station.segments()}"</dd>
    <dt>"The rooms weigh"</dt>
    <dd>"{station.tonnes().with_commas()} t"</dd>
    <dt>"Off balance at the rim"</dt>
    <dd>"{counterweight(station.decks).to_fixed(1)} t"</dd>
  </dl>
  <h2>"What wouldn’t fit"</h2>
  <Misfits station={station}/>
}

view BedCount(station: Station) {
  <p class="sum" role="status">
    <span>
      <b>{station.beds().with_commas()}</b>if station.beds() == 1 { " bed" } else { " beds" }
    </span>
    " + "
    <span class.short={station.unhoused > 0}>
      <b>{station.unhoused.with_commas()}</b>" unhoused"
    </span>
    " = "
    <span><b>{station.design.population.with_commas()}</b>" in all"</span>
  </p>
}

view Misfits(station: Station) {
  short_parts = Part.all.filter(part => station.rooms_missing(part) > 0)

  if not station.design.parts.has(:bedrooms) {
    <p class="verdict short">
      <Icon name={icons.bed}/>
      "You haven’t chosen bedrooms, which leaves {people(station.unhoused)} with nowhere to sleep."
    </p>
  } else if short_parts.is_empty() {
    <p class="verdict"><Icon name={icons.circle_check}/>"Nothing! Every room has a place."</p>
  }
  <Remedies/>
  <ul class="misfits">
    for part in short_parts {
      needed = station.design.rooms_needed(part)
      <li>
        <Swatch part={part}/>
        <strong>"{part.label}: {station.rooms_missing(part)} of {needed} left out. "</strong>
        <small>{reason(station, part)}</small>
      </li>
    }
  </ul>
}

fn reason(station: Station, part: Part) -> Text {
  nearest = station.decks.min_by(
    deck => max(part.lightest - deck.gravity, deck.gravity - part.heaviest)
  ) else panic("every station has a hub")
  if part.allows(nearest.gravity) { return "Every deck within {range_of(part)} is full." }
  "No deck is within {range_of(part)}. The nearest has {in_g(nearest.gravity)}."
}
