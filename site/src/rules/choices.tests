import random
import ./samples { sample_design }
import ./station { grow }
import ./waiting { waiting_rooms }

test "a choice is either put in its place with no other kept room waiting for it, or rightly refused" (
  seed: u16,
) {
  var rng = random.new(seed)
  before = grow(sample_design(seed))
  deck = rng.below(before.decks.size)
  place = Place { deck, slot: rng.below(before.decks[deck].segments.size) }
  part = rng.choice(choices_at(before, place)) else return

  if with_room_kept(before, place, part) is some(design) {
    after = grow(design)
    expect after.decks[deck].segments[place.slot]?.part == part
    was_kept = before.design.kept.get(before.site_of(place))
    expect design.kept[before.site_of(place)].name
      == if was_kept?.part == part { was_kept?.name } else { none }
    expect waiting_rooms(after)
      .all(room => waiting_rooms(before).any(old_room => old_room.site == room.site))
    expect before.design.kept.all(
      (site, kept) => site == before.site_of(place) or design.kept.get(site) == kept
    )
  } else {
    expect before.rooms_missing(part) == 0
    for other in before.places_of([part]) {
      expect other != place and before.design.kept.get(before.site_of(other))?.part == part
    }
  }
}
