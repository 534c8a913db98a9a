// Lays the rooms out as if none were kept. The planner starts from this.
import ./assignment { Assignment, Layout, adds_up }
import ./balance { counterweight }
import ./deck { Deck, keep_nothing }
import ./design { Design, Room }
import ./hull
import ./keeping { are_the_decks_for }
import ./parts { Part }
import ./search { improve_balance }

// A wheel that's further off balance than this is laid out again.
const second_layout_tonnes = 5.0

pub fn layout_with_nothing_kept(design: Design) -> Assignment {
  claim are_the_decks_for(result.decks, design) and result.accounts_for_every_room(design)
  claim keep_nothing(result.decks)
  claim never panics

  (rooms, seed) = (design.wish_list(), design.seed)
  empty_decks = hull.levels(design.radius).map(level => Deck(level.radius, design.spin))
  prove every deck in empty_decks {
    deck.beds() == 0 and every part: Part { deck.rooms_of(part) == 0 }
  }

  prove empty_decks.sum(deck => deck.beds()) == 0

  var plan = lay_out(rooms, empty_decks, :even, seed)

  // One heavy room far from the axle can outweigh all the others, however they're arranged.
  if counterweight(plan.decks) > second_layout_tonnes {
    rival = lay_out(rooms, empty_decks, :heavy_inward, seed)
    if counterweight(rival.decks) < counterweight(plan.decks) { plan = rival }
  }

  plan
}

fn lay_out(rooms: [Room], empty_decks: List<Deck>, layout: Layout, seed: Int) -> Assignment {
  proved require not empty_decks.is_empty() and keep_nothing(empty_decks)
  claim adds_up(result, empty_decks, rooms)

  var plan = Assignment { decks: empty_decks }
  for at, next in rooms {
    invariant adds_up(plan, empty_decks, rooms[..at])

    plan.add(next, layout: layout)
  }

  improve_balance(edit plan, :within_decks, seed)
  plan
}
