// What the fields take. A field that's tied straight to an Int or a Decimal refuses zeros at
// the end of the decimals, so each is tied to one of these, which reads its own text.
import browser
import ../rules/design {
  Count, Population, Radius, largest_count, largest_radius, most_people, smallest_radius,
}
import ../rules/gravity { Spin, fastest_spin, turns_a_minute }

pub data PopulationEntry { population: Population }
pub data RadiusEntry { radius: Radius }
pub data SpinEntry { spin: Spin }

// This is blank for a comfort that has no count.
pub data CountEntry { count: Count? }

pub const population_limits = whole_numbers(1, most_people)
pub const radius_limits = whole_numbers(smallest_radius, largest_radius)
pub const spin_limits = "It goes from 0 to {turns_a_minute(fastest_spin)} in steps of 0.1."
pub const count_limits = whole_numbers(1, largest_count)

type Whole = Decimal(0)
type Tenths = Decimal(1)

pub PopulationEntry is Shown, FromText {
  fn text(self) -> Text { "{@population}" }

  fn read(text: Str) -> PopulationEntry? {
    PopulationEntry { population: try Population.of(try Whole.read(text)?.units) }
  }
}

pub RadiusEntry is Shown, FromText {
  fn text(self) -> Text { "{@radius}" }

  fn read(text: Str) -> RadiusEntry? {
    RadiusEntry { radius: try Radius.of(try Whole.read(text)?.units) }
  }
}

pub SpinEntry is Shown, FromText {
  fn text(self) -> Text { Tenths.units(@spin).text() }

  fn read(text: Str) -> SpinEntry? {
    SpinEntry { spin: try Spin.of(try Tenths.read(text)?.units) }
  }
}

pub CountEntry is Shown, FromText {
  fn text(self) -> Text {
    if @count is some(count) { "{count}" } else { "" }
  }

  fn read(text: Str) -> CountEntry? {
    if text == "" { return CountEntry { count: none } }
    CountEntry { count: try Count.of(try Whole.read(text)?.units) }
  }
}

// Left to itself, the browser names only the limit that was broken, or the two nearest steps.
pub fn refuse_with(element: HTMLElement, message: Text) {
  field = element.as<HTMLInputElement>() else panic("only a field refuses an entry")
  field.on_input(_ => if not field.validity.valid { field.set_custom_validity(message) })
}

fn whole_numbers(least: Int, most: Int) -> Text {
  "It takes a whole number from {least} to {most.with_commas()}."
}
