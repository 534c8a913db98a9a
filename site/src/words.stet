// How the page writes its figures.
import ./rules/design { Design }
import ./rules/gravity { Gravity, Spin }
import ./rules/names { Fault, longest_name }
import ./rules/parts { Part }
import ./rules/waiting { KeptRoom, Wait }

pub fn in_g(gravity: Gravity) -> Text { "{hundredths(gravity)} g" }

pub fn in_rpm(spin: Spin) -> Text { "{spin / 10}.{spin % 10} rpm" }

pub fn range_of(part: Part) -> Text { "{hundredths(part.lightest)}–{in_g(part.heaviest)}" }

pub fn people(count: Int) -> Text { count.with_noun("person", "people") }

pub fn name_of(part: Part) -> Text { part.label.lower_ascii() }

pub table one_room(part: Part) -> Str {
  :bedrooms    => "Bedroom"
  :air_works   => "Air works"
  :water_tanks => "Water tanks"
  :farms       => "Farm"
  :reactor     => "Reactor"
  :docks       => "Dock"
  :clinic      => "Clinic"
  :canteens    => "Canteen"
  :orchards    => "Orchard"
  :pool        => "Pool"
  :school      => "School"
  :workshops   => "Workshop"
  :gym         => "Gym"
  :theater     => "Theater"
  :flying_hall => "Flying hall"
  :observatory => "Observatory"
}

pub fn kept_at(room: KeptRoom) -> Text {
  "{one_room(room.part)} at {room.site.deck.label}, segment {room.site.segment}"
}

pub fn name_and_place(room: KeptRoom) -> Text {
  if room.name is some(name) { "{name} · {kept_at(room)}" } else { kept_at(room) }
}

pub fn why_refused(fault: Fault) -> Text {
  match fault {
    :too_long(characters) =>
      "A name can have up to {longest_name} characters, and that has {characters.with_commas()}."
    :unprintable(char) =>
      "That has a character that can’t be printed (U+{Int(char).hex(4).upper_ascii()})."
    :invisible => "Nothing in that would show on a sign."
  }
}

pub fn why_waiting(room: KeptRoom, wait: Wait, design: Design) -> Text {
  (deck, part) = (room.site.deck.label, room.part)
  match wait {
    :no_deck => "This ring has no {deck}."
    :no_segment(segments) => "{deck} has only {segments} segments."
    :unsuited(gravity) => "{deck} has {in_g(gravity)}, and {name_of(part)} need {range_of(part)}."
    :unticked => "{part.label} aren’t ticked."
    :too_few_rooms => all_kept(part, design)
  }
}

pub fn all_kept(part: Part, design: Design) -> Text {
  rooms = design.rooms_needed(part)
  if rooms == 1 {
    room = if part == :water_tanks { "room of water tanks" } else { one_room(part).lower_ascii() }
    "The station has only one {room}, and it’s kept elsewhere."
  } else {
    "The station has only {rooms} {name_of(part)}, and they’re all kept elsewhere."
  }
}

pub fn listed(items: [Text], conjunction: Str) -> Text {
  if items.size < 2 { return items.join("") }
  "{items[..items.size - 1].join(", ")} {conjunction} {items[items.size - 1]}"
}

pub fn hundredths(number: Int) -> Text { "{number / 100}.{(number % 100).zero_pad(2)}" }

expect in_g(105) == "1.05 g" and in_rpm(7) == "0.7 rpm"
expect range_of(:bedrooms) == "0.70–1.10 g"
expect people(1) == "1 person" and people(1456) == "1,456 people"

expect listed(["air"], "or") == "air"
  and listed(["air", "food", "beds"], "or") == "air, food or beds"
