// A deck is a ring of segments that all have the same gravity.
import ./design { Room }
import ./gravity { Gravity, Meters, Spin, gravity_at }
import ./parts { Part }

// Every room is the same module, with these sizes in meters.
pub const room_length = 16
pub const room_width = 12
pub const deck_height = 8
pub const room_area = room_length * room_width

// Where a segment is. Decks count inward from the rim, and slots clockwise from the bottom.
pub data Place { deck: Int, slot: Int }

pub fn Place.is_in(self, decks: [Deck]) -> Bool {
  0 <= @deck < decks.size and 0 <= @slot < decks[@deck].segments.size
}

// `radius` is that of the floor. A segment holds one room or none, so it can't have two uses.
// `kept` has the part that the person has kept in each segment, if any.
pub type Deck {
  pub readonly radius: Meters,
  pub readonly gravity: Gravity,
  pub readonly segments: List<Room?>,
  pub readonly kept: List<Part?>,
}
  // Nothing can move a kept room.
  claim @kept.size == @segments.size
  claim every slot, part in @kept { part is none or @segments[slot]?.part == part }
  // A room is only ever on a deck within its range of gravity.
  claim every segment in @segments {
    if segment is some(room) { room.part.lightest <= @gravity <= room.part.heaviest }
  }
  // Its segments, of 16 m each, fit round it end to end, with about a pair's length to spare at
  // most. Both figures are just under 2π, in thousandths.
  claim @segments.size * 16_000 <= 6283 * @radius
  claim (@segments.size + 2) * 16_000 > 6282 * @radius

// A deck has an even number of segments, so that each has another opposite it.
pub fn segment_count(radius: Meters) -> Size {
  // The rooms never claim more floor than there is round the deck.
  claim result * room_length * 1000 <= 6283 * radius

  2 * (3141 * radius / (1000 * room_length))
}

pub fn Deck.new(radius: Meters, spin: Spin) -> Deck {
  Deck {
    radius,
    gravity: gravity_at(radius, spin),
    segments: List.filled(segment_count(radius), none),
    kept: List.filled(segment_count(radius), none),
  }
}

// How far round the wheel the middle of a segment is, in degrees.
pub fn Deck.angle_of(self, slot: Int) -> F64 { 360.0 * F64(slot) / F64(@segments.size) }

pub fn Deck.vacancies(self) -> Int { @segments.count(segment => segment is none) }

pub fn Deck.beds(self) -> Int { @segments.sum(segment => segment?.beds else 0) }

pub fn Deck.rooms_of(self, part: Part) -> Int { @segments.count(segment => segment?.part == part) }

pub fn Deck.rooms_kept(self, part: Part) -> Int { @kept.count(kept => kept == part) }

pub fn keep_nothing(decks: [Deck]) -> Bool {
  decks.all(deck => deck.kept.all(part => part is none))
}

pub fn Deck.has_space_for(self, part: Part) -> Bool { part.allows(@gravity) and @vacancies() > 0 }

// Puts a room in the place of another, and returns that one.
pub fn Deck.exchange(edit self, slot: Int, room: Room) -> Room {
  proved require room.part.allows(@gravity)
  proved require 0 <= slot < @segments.size and @segments[slot] is not none
  proved require @kept[slot] is none
  claim @has_same_shape_and_keeps(old self) and @vacancies() == old @vacancies()
  claim result == (old @segments)[slot]
  claim every other, segment in @segments { other == slot or segment == (old @segments)[other] }
  claim @beds() + result.beds == old @beds() + room.beds
  claim every part: Part {
    @rooms_of(part) + result.counts_as(part) == old @rooms_of(part) + room.counts_as(part)
  }

  replace(edit @segments[slot], room) else panic("only a room can be bumped")
}

pub fn Deck.refill(edit self, slot: Int, segment: Room?) {
  proved require if segment is some(room) { room.part.allows(@gravity) }
  proved require 0 <= slot < @segments.size and @kept[slot] is none

  @segments[slot] = segment
}

// Puts a room in the first vacant segment.
pub fn Deck.add(edit self, room: Room) {
  proved require @has_space_for(room.part)
  claim @has_same_shape_and_keeps(old self)
  claim @beds() == old @beds() + room.beds
  claim every part: Part {
    @rooms_of(part) == old @rooms_of(part) + room.counts_as(part)
  }

  slot = @segments.find_where(segment => segment is none) else panic("the deck has space")
  @segments[slot] = room
}

pub fn Deck.keep(edit self, slot: Int, room: Room) {
  proved require room.part.allows(@gravity)
  proved require 0 <= slot < @segments.size and @segments[slot] is none

  @segments[slot] = room
  @kept[slot] = room.part
}

// Keeps the rooms that `other` keeps. Returns false if they aren't all in their places here.
pub fn Deck.keep_as_on(edit self, other: Deck) -> Bool {
  proved require @segments.size == other.segments.size
  claim result == every slot, part in other.kept { part is none or @segments[slot]?.part == part }
  claim if result { @kept == other.kept }
  claim @segments == old @segments and @has_same_shape(old self)

  for slot, part in other.kept {
    if part is not none and @segments[slot]?.part != part { return false }
  }

  @kept = other.kept
  true
}

// Reorders the segments' contents by their keys, of which there's one for each segment.
pub fn Deck.sort_by(edit self, keys: [Int]) {
  proved require keys.size == @segments.size and every part in @kept { part is none }
  claim @is_rearranged_within_deck(old self)

  var keyed = List.filled_by(@segments.size, slot => (keys[slot], @segments[slot]))
  prove keyed.map(pair => pair.1) == @segments
  keyed.sort_by(pair => pair.0)
  @segments = keyed.map(pair => pair.1)
}

// The claims compare decks in four ways. Each says all that the one before it does, and more.

pub spec fn have_same_segment_counts(decks: [Deck], others: [Deck]) -> Bool {
  decks.size == others.size
    and every at, deck in decks { deck.segments.size == others[at].segments.size }
}

// The rooms may differ in any way.
pub spec fn Deck.has_same_shape(self, other: Deck) -> Bool {
  @radius == other.radius and @gravity == other.gravity and @segments.size == other.segments.size
}

// The same parts are kept in the same segments, and the other rooms may differ.
pub spec fn Deck.has_same_shape_and_keeps(self, other: Deck) -> Bool {
  @has_same_shape(other) and @kept == other.kept
}

pub spec fn have_same_shapes_and_keeps(decks: [Deck], others: [Deck]) -> Bool {
  decks.size == others.size
    and every at, deck in decks { deck.has_same_shape_and_keeps(others[at]) }
}

// The rooms that aren't kept may have changed their segments, but none has joined or left the deck.
pub spec fn Deck.is_rearranged_within_deck(self, earlier: Deck) -> Bool {
  @has_same_shape_and_keeps(earlier)
    and @vacancies() == earlier.vacancies()
    and @beds() == earlier.beds()
    and every part: Part { @rooms_of(part) == earlier.rooms_of(part) }
}

pub spec fn are_rearranged_within_decks(decks: [Deck], earlier: [Deck]) -> Bool {
  decks.size == earlier.size
    and every at, deck in decks { deck.is_rearranged_within_deck(earlier[at]) }
}
