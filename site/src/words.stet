// How the page writes its figures.
import ./rules/gravity { Gravity, Spin }
import ./rules/parts { Part }

pub fn in_g(gravity: Gravity) -> Text { "{hundredths(gravity)} g" }

pub fn in_rpm(spin: Spin) -> Text { "{spin / 10}.{spin % 10} rpm" }

pub fn range_of(part: Part) -> Text { "{hundredths(part.lightest)}–{in_g(part.heaviest)}" }

pub fn people(count: Int) -> Text { count.with_noun("person", "people") }

pub fn listed(items: [Text], conjunction: Str) -> Text {
  if items.size < 2 { return items.join("") }
  "{items[..items.size - 1].join(", ")} {conjunction} {items[items.size - 1]}"
}

pub fn hundredths(number: Int) -> Text { "{number / 100}.{(number % 100).zero_pad(2)}" }

expect in_g(105) == "1.05 g" and in_rpm(7) == "0.7 rpm"
expect range_of(:bedrooms) == "0.70–1.10 g"
expect people(1) == "1 person" and people(1456) == "1,456 people"

expect listed(["air"], "or") == "air"
  and listed(["air", "food", "beds"], "or") == "air, food or beds"
