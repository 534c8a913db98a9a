// Says where everyone is. Each person who has a bed is in exactly one room.
import ./deck { Deck }
import ./design { Room, beds_in_a_bedroom, most_people }
import ./parts { Part }
import ./station { Station }

pub type Hour = day | night

// No room but a bedroom has more people than this in it at once.
pub const most_visitors = 5

// Gives the number of people in each segment of each deck.
pub fn headcounts(station: Station, hour: Hour) -> List<List<Int>> {
  claim result.sum(deck => deck.sum()) + station.unhoused == station.design.population
  claim result.size == station.decks.size
  claim every at, deck in station.decks { has_room_for(deck.segments, result[at]) }
  claim never panics
  claim terminates

  segments = station.decks.flat_map(deck => deck.segments)
  proof keeps_beds(station.decks)
  people = people_in(segments, hour)

  var counts = List<List<Int>>(), start = 0
  for done, deck in station.decks {
    invariant start == station.decks[..done].flat_map(earlier => earlier.segments).size
    invariant counts.sum(earlier => earlier.sum()) == people[..start].sum()
    invariant every at in 0..done { has_room_for(station.decks[at].segments, counts[at]) }

    proof keeps_deck(station.decks, done)
    counts.push(people[start..start + deck.segments.size])
    start += deck.segments.size
  }

  counts
}

fn people_in(segments: [Room?], hour: Hour) -> List<Int> {
  proved require segments.sum(segment => segment?.beds else 0) <= most_people
  claim result.sum() == segments.sum(segment => segment?.beds else 0)
  claim has_room_for(segments, result)
  claim never panics

  places = segments.map(segment => places_in(segment?.part, hour))
  beds: List<Int> = segments.map(segment => segment?.beds else 0)

  awake = if hour == :day { beds.sum() * 2 / 3 } else { beds.sum() / 16 }
  out = min(awake, places.sum())
  (visiting, at_home) = (share_out(out, places), share_out(beds.sum() - out, beds))
  List.filled_by(segments.size, at => visiting[at] + at_home[at])
}

// Nobody is in a vacant segment, and a bedroom has a bed for each person in it.
spec fn has_room_for(segments: [Room?], counts: [Int]) -> Bool {
  counts.size == segments.size
    and every slot, segment in segments { 0 <= counts[slot] <= capacity(segment) }
}

pub fn capacity(segment: Room?) -> Int {
  room = segment else return 0
  if room.part == :bedrooms { room.beds } else { most_visitors }
}

// At night there's only a watch on the vital rooms.
fn places_in(segment: Part?, hour: Hour) -> Int {
  part = segment else return 0
  if part == :bedrooms { return 0 }
  if hour == :day { most_visitors } else if part.is_vital { 1 } else { 0 }
}

// Shares people among rooms in proportion to the places in each.
fn share_out(people: Int, places: [Int]) -> List<Int> {
  proved require every count in places { 0 <= count <= beds_in_a_bedroom }
  proved require 0 <= people <= min(places.sum(), most_people)
  claim result.size == places.size and result.sum() == people
  claim every at, count in places { 0 <= result[at] <= count }
  claim never panics

  whole = max(places.sum(), 1)
  var shares = List<Int>(), carried = 0
  for at, count in places {
    invariant 0 <= carried < whole and shares.sum() * whole + carried == people * places[..at].sum()

    due = people * count + carried
    shares.push(due / whole)
    carried = due % whole
  }

  shares
}

// These two say what's kept when the decks' segments are laid end to end.
proof fn keeps_beds(decks: [Deck]) {
  claim decks.flat_map(deck => deck.segments).sum(segment => segment?.beds else 0)
    == decks.sum(deck => deck.beds())

  if decks.size > 0 { keeps_beds(decks[..decks.size - 1]) }
}

proof fn keeps_deck(decks: [Deck], at: Int) {
  require 0 <= at < decks.size

  spec segments = decks.flat_map(deck => deck.segments)
  spec start = decks[..at].flat_map(deck => deck.segments).size
  claim start + decks[at].segments.size <= segments.size
  claim every slot, segment in decks[at].segments { segments[start + slot] == segment }

  if at < decks.size - 1 { keeps_deck(decks[..decks.size - 1], at) }
}
