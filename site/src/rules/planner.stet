// Decides where every room goes, given the ones that are kept.
//
// A plan goes round some of the kept rooms, which are its anchors. It doesn't depend on the other
// kept rooms, and only marks them where they turn up. One more anchor can send the search for a
// balance another way, so a room that's kept where it stands isn't made one. That's why keeping it
// moves nothing.
import ./assignment { Assignment, adds_up }
import ./balance { needs_rebalancing }
import ./deck { Deck, Place, have_same_segment_counts, have_same_shapes_and_keeps, keep_nothing }
import ./design { Design, beds_in_a_bedroom }
import ./hull { Level, Site }
import ./keeping {
  Groundwork, are_kept_as_asked, are_the_decks_for, lay_groundwork, stay_kept_as_asked,
}
import ./layout { layout_with_nothing_kept }
import ./parts { Part }
import ./search { improve_balance }

// The anchors are just the rooms that were chosen for their segments, so long as that leaves those
// that were kept as they grew in their places. After a Regrow, say, they all have to be anchors.
pub type Anchors = chosen_rooms | all_kept_rooms

pub data Plan { levels: List<Level>, assignment: Assignment, anchors: Anchors }

pub fn plan_for(design: Design) -> Plan {
  claim result.levels == hull.levels(design.radius)
  claim are_the_decks_for(result.assignment.decks, design)
  claim result.assignment.accounts_for_every_room(design)
  claim are_kept_as_asked(design, result.levels, result.assignment.decks)
  claim never panics

  if_nothing_kept = layout_with_nothing_kept(design)
  all_kept = lay_groundwork(design)
  chosen = lay_groundwork(with_only_chosen_rooms(design, all_kept.sites()))
  round_chosen = plan_round(chosen, if_nothing_kept, design)
  (assignment, anchors) = match mark_kept_rooms(round_chosen, all_kept.decks) {
    some(marked) => (marked, Anchors.chosen_rooms)
    none => (plan_round(all_kept, if_nothing_kept, design), Anchors.all_kept_rooms)
  }

  proof stay_kept_as_asked(design, all_kept.levels, all_kept.decks, assignment.decks)
  Plan { levels: all_kept.levels, assignment, anchors }
}

// Keeps a room that stands at `site` in a plan with these anchors, so that the next plan goes round
// the very same rooms. If those were all the kept rooms, they count as chosen from now on.
pub fn keep_where_it_stands(design: Design, anchors: Anchors, site: Site, part: Part) -> Design {
  anchored = match anchors {
    :chosen_rooms => design
    :all_kept_rooms => with_all_as_chosen(design)
  }

  anchored.with_kept(site, part, is_as_grown: true)
}

// Only those at `staying` count. A chosen room that waits because its part has too few rooms would
// otherwise come back, once those that were kept as they grew are set aside.
fn with_only_chosen_rooms(design: Design, staying: [Site]) -> Design {
  claim identical(result, Design { ..design, kept: result.kept })

  sites = Set.of(staying)
  Design {
    ..design,
    kept: design.kept.filter((site, room) => sites.has(site) and not room.is_as_grown),
  }
}

fn with_all_as_chosen(design: Design) -> Design {
  claim identical(result, Design { ..design, kept: result.kept })
  claim every site: Site {
    result.kept.get(site)?.part == design.kept.get(site)?.part
      and result.kept.get(site)?.name == design.kept.get(site)?.name
  }

  var chosen = copy design
  for _, edit room in chosen.kept { room.is_as_grown = false }

  chosen
}

// The anchors are the rooms on the groundwork's decks. The rest stay as near as they can to where
// they'd be if nothing were kept, so that choosing one room doesn't shuffle all the others.
fn plan_round(anchors: Groundwork, if_nothing_kept: Assignment, design: Design) -> Assignment {
  proved require anchors.is_for(design) and are_the_decks_for(if_nothing_kept.decks, design)
  proved require if_nothing_kept.accounts_for_every_room(design)
  proved require keep_nothing(if_nothing_kept.decks)
  claim have_same_shapes_and_keeps(result.decks, anchors.decks)
  claim result.accounts_for_every_room(design)
  claim never panics

  if keep_nothing(anchors.decks) { return if_nothing_kept }

  var plan = Assignment { decks: anchors.decks }
  for at, next in anchors.rest {
    invariant adds_up(plan, anchors.decks, anchors.rest[..at])

    plan.add_as_in(if_nothing_kept.decks, next)
  }

  if needs_rebalancing(plan.decks) { improve_balance(edit plan, :across_decks, design.seed) }

  plan
}

// Marks the rooms that `kept_decks` keeps, or gives none if the plan doesn't have them all in
// place.
fn mark_kept_rooms(plan: Assignment, kept_decks: [Deck]) -> Assignment? {
  proved require plan.decks.size == kept_decks.size
  proved require every at, deck in plan.decks { deck.has_same_shape(kept_decks[at]) }
  claim if result is some(kept) { have_same_shapes_and_keeps(kept.decks, kept_decks) }
  claim if result is some(kept) {
    kept.beds() == plan.beds() and every part: Part { kept.rooms_of(part) == plan.rooms_of(part) }
  }

  claim if result is some(kept) { kept.wastes_no_space() or not plan.wastes_no_space() }
  claim never panics

  var kept = copy plan
  fill_kept_bedrooms(edit kept, kept_decks)
  for at in 0..kept.decks.size {
    if not kept.decks[at].keep_as_on(kept_decks[at]) { return none }
  }

  kept
}

// Kept bedrooms are the first, so one that isn't kept takes the turn of being part empty.
fn fill_kept_bedrooms(edit plan: Assignment, kept_decks: [Deck]) {
  proved require have_same_segment_counts(plan.decks, kept_decks)
  claim plan.is_rearranged_across_decks(old plan)
  claim never panics

  var part_empty: Place? = none, unkept: Place? = none
  for at, deck in plan.decks {
    for slot, segment in deck.segments {
      room = segment else continue
      if room.part != :bedrooms { continue }
      if kept_decks[at].kept[slot] is none {
        unkept = Place { deck: at, slot }
      } else if room.beds < beds_in_a_bedroom {
        part_empty = Place { deck: at, slot }
      }
    }
  }

  if part_empty is some(one) and unkept is some(other) and plan.can_trade(one, other) {
    plan.trade(one, other)
  }
}
