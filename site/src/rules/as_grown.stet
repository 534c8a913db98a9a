// Keeps rooms in a plan that already has them in their places, so that no other room has to move.
import ./assignment { Assignment }
import ./deck { Deck, Place, have_same_shapes_and_keeps, have_same_segment_counts }
import ./design { beds_in_a_bedroom }
import ./parts { Part }

// Gives none if a room that's kept on `kept_decks` isn't in that place in the plan.
pub fn with_rooms_kept(plan: Assignment, kept_decks: [Deck]) -> Assignment? {
  proved require plan.decks.size == kept_decks.size
  proved require every at, deck in plan.decks { deck.has_same_shape(kept_decks[at]) }
  claim if result is some(kept) { have_same_shapes_and_keeps(kept.decks, kept_decks) }
  claim if result is some(kept) {
    kept.beds() == plan.beds() and every part: Part { kept.rooms_of(part) == plan.rooms_of(part) }
  }

  claim if result is some(kept) { kept.wastes_no_space() or not plan.wastes_no_space() }
  claim never panics

  var kept = copy plan
  fill_kept_bedrooms(edit kept, kept_decks)
  for at in 0..kept.decks.size {
    if not kept.decks[at].keep_as_on(kept_decks[at]) { return none }
  }

  kept
}

// Kept bedrooms are the first, so one that isn't kept takes the turn of being part empty.
fn fill_kept_bedrooms(edit plan: Assignment, kept_decks: [Deck]) {
  proved require have_same_segment_counts(plan.decks, kept_decks)
  claim plan.is_rearranged_across_decks(old plan)
  claim never panics

  var part_empty: Place? = none, unkept: Place? = none
  for at, deck in plan.decks {
    for slot, segment in deck.segments {
      room = segment else continue
      if room.part != :bedrooms { continue }
      if kept_decks[at].kept[slot] is none {
        unkept = Place { deck: at, slot }
      } else if room.beds < beds_in_a_bedroom {
        part_empty = Place { deck: at, slot }
      }
    }
  }

  if part_empty is some(one) and unkept is some(other) and plan.can_trade(one, other) {
    plan.trade(one, other)
  }
}
