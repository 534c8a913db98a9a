// What the person asks for, and the rooms that it calls for.
import ./gravity { Spin }
import ./hull { Site }
import ./names { Name }
import ./parts { Comfort, Part }

pub const most_people = 2000
pub const smallest_radius = 50
pub const largest_radius = 250
pub const beds_in_a_bedroom = 16
pub const largest_count = 99

pub type Population = Int where 1 <= it <= most_people
pub type Radius = Int where smallest_radius <= it <= largest_radius
pub type Beds = Int where 0 <= it <= beds_in_a_bedroom
pub type Count = Int where 1 <= it <= largest_count

// The seed picks one of the many ways to arrange the same rooms round the wheel. A comfort that has
// no count gets enough rooms for everyone.
pub data Design {
  population: Population = 420,
  radius: Radius = 80,
  spin: Spin = 33,
  parts: List<Part> = Part.all,
  seed: u16 = 1,
  counts: Map<Comfort, Count> = Map(),
  kept: Map<Site, Kept> = Map(),
}

// A name is part of its kept room, so it can't outlast the room or pass to another. A room was
// either chosen for its segment, or kept as it had grown there.
pub data Kept { part: Part, name: Name? = none, is_as_grown: Bool = false }

// A room fills one segment of a deck.
pub data Room { part: Part, beds: Beds = 0 } where (part == :bedrooms) == (beds > 0)

pub spec fn Room.counts_as(self, part: Part) -> Int {
  if @part == part { 1 } else { 0 }
}

pub fn Design.count_of(self, part: Part) -> Count? { @counts.get(try Comfort.of(part)) }

pub fn Design.with_count(take self, part: Comfort, count: Count?) -> Design {
  if count is some(rooms) { @counts[part] = rooms } else { @counts.swap_remove(part) }
  self
}

// A room of the same part that's already kept there stays as it is, with its name.
pub fn Design.with_kept(take self, site: Site, part: Part, is_as_grown: Bool = false) -> Design {
  spec before = (old @kept).get(site)
  claim result.kept.get(site)?.part == part
  claim result.kept.get(site)?.name == if before?.part == part { before?.name } else { none }
  claim result.differs_only_at(site, old self)

  if @kept.get(site)?.part != part { @kept[site] = Kept { part, is_as_grown } }
  self
}

pub fn Design.with_name(take self, site: Site, name: Name?) -> Design {
  claim result.kept.get(site)?.part == (old @kept).get(site)?.part
  claim if (old @kept).has(site) { result.kept.get(site)?.name == name }
  claim result.differs_only_at(site, old self)

  if edit @kept.get(site) is some(room) { room.name = name }
  self
}

spec fn Design.differs_only_at(self, site: Site, other: Design) -> Bool {
  identical(self, Design { ..other, kept: @kept }) and every elsewhere: Site {
    elsewhere == site or @kept.get(elsewhere) == other.kept.get(elsewhere)
  }
}

pub fn Design.with_released(self, site: Site) -> Design {
  Design { ..self, kept: @kept.filter((other, _) => other != site) }
}

pub fn Design.with_all_released(self) -> Design { Design { ..self, kept: Map() } }

// Lists the rooms that are kept, waiting or not, from the rim inward.
pub fn Design.kept_in_order(self) -> List<(Site, Kept)> {
  @kept.map((site, room) => (site, room)).sorted_by(((site, _)) => site.rank())
}

pub fn Design.rooms_needed(self, part: Part) -> Size {
  claim every comfort, count in @counts {
    if comfort == part and @parts.has(part) { result == count }
  }

  claim if @parts.has(part) and not @counts.any((comfort, _) => comfort == part) {
    (result - 1) * part.serves < @population <= result * part.serves
  }

  if @parts.has(part) { @count_of(part) else part.rooms_for(@population) } else { 0 }
}

// Lists the rooms to build, the most pressing first. The vital ones lead, and otherwise they come
// in the order that a growing town would need them, so that a shortage is shared among the parts.
pub fn Design.wish_list(self) -> List<Room> {
  claim result.sum(room => room.beds) == if @parts.has(:bedrooms) { @population } else { 0 }
  claim every part: Part {
    result.count(room => room.part == part) == @rooms_needed(part)
  }

  // No comfort comes before a vital room.
  claim every at in 1..result.size { result[at - 1].part.is_vital or not result[at].part.is_vital }

  var wishes = List<Wish>()
  for at, part in Part.all {
    invariant wishes.sum(wish => wish.room.beds)
      == if at > 0 and @parts.has(:bedrooms) { @population } else { 0 }
    invariant every other: Part {
      wishes.count(wish => wish.room.part == other)
        == if Int(other) < at { @rooms_needed(other) } else { 0 }
    }

    if @parts.has(part) {
      wishes.append(wishes_for(part, @rooms_needed(part), @population))
    }
  }

  wishes.sort_by(wish => (not wish.room.part.is_vital, wish.already_served))
  wishes.map(wish => wish.room)
}

type Wish { room: Room, already_served: Int }

fn wishes_for(part: Part, rooms: Size, people: Population) -> List<Wish> {
  proved require if part == :bedrooms { rooms == part.rooms_for(people) }
  claim result.sum(wish => wish.room.beds) == if part == :bedrooms { people } else { 0 }
  claim every other: Part {
    result.count(wish => wish.room.part == other) == if other == part { rooms } else { 0 }
  }

  var wishes = List<Wish>()
  for index in 0..rooms {
    // Every bedroom is full, but for the last.
    invariant wishes.sum(wish => wish.room.beds)
      == if part == :bedrooms { min(people, index * beds_in_a_bedroom) } else { 0 }

    already_served = index * part.serves
    beds = if part == :bedrooms { min(beds_in_a_bedroom, people - already_served) } else { 0 }
    wishes.push(Wish { room: Room { part, beds }, already_served })
  }

  wishes
}
