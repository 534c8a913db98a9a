import random
import test_tabs { BrowserTab, css, open_tab }
import ../helpers { enter }
import ../link { address_of }
import ../rules/design { Design }

with test_tabs

fn is_complaining(tab: BrowserTab) -> Bool {
  tab.is_visible(css("#notices *")) or tab.count(css("input:invalid")) > 0
}

test "zeros at the end of the decimals make no difference" {
  tab = open_tab("/")
  enter(tab, "Spin", "2.30")
  expect tab.value("Spin slider") == "23" and tab.texts(css(".spin-note strong")) == ["0.47 g"]
  enter(tab, "Population", "100.0")
  enter(tab, "Ring radius", "90.00")
  expect tab.value("Population slider") == "100" and tab.value("Ring radius slider") == "90"
  expect not is_complaining(tab)
}

test "a number that's between steps is refused, and the message says what the field takes" {
  tab = open_tab("/")
  enter(tab, "Spin", "2.35")
  expect tab.value("Spin slider") == "33"
  expect tab.has_text(css("#notices"), "Spin: It goes from 0 to 6 in steps of 0.1.")
  enter(tab, "Population", "100.5")
  expect tab.value("Population slider") == "420"
  expect tab.has_text(css("#notices"), "Population: It takes a whole number from 1 to 2,000.")
}

// The limits are in the slider's steps, of which `steps_a_unit` make one person, meter or rpm.
table Field  | label: Str    | least: Int | most: Int | steps_a_unit: Int | message: Str {
  population | "Population"  | 1          | 2000      | 1                 | "It takes a whole number from 1 to 2,000."
  radius     | "Ring radius" | 50         | 250       | 1                 | "It takes a whole number from 50 to 250."
  spin       | "Spin"        | 0          | 60        | 10                | "It goes from 0 to 6 in steps of 0.1."
}

// Writes a number of steps with a decimal point, so that more digits can follow.
fn Field.spell(self, steps: Int) -> Text {
  (sign, size) = (if steps < 0 { "-" } else { "" }, steps.abs())
  if @steps_a_unit == 1 { "{sign}{size}." } else { "{sign}{size / 10}.{size % 10}" }
}

// A station with no rooms is quick to draw.
fn open_bare_station() -> BrowserTab { open_tab("/{address_of(Design { parts: [] })}") }

test "every field takes any number that it allows, however many zeros follow" {
  set_time_limit(3m)
  field = Field.all[each(0..Field.all.size)]
  var rng = random.new(1)
  tab = open_bare_station()
  expect tab.count(css(".dials input:not([type=range])")) == Field.all.size
  for steps in [field.least, field.most]
      + List.filled_by(4, _ => rng.between(field.least, field.most)) {
    text = field.spell(steps) + "0".repeat([1, 2, 3, 20][rng.below(4)])
    enter(tab, field.label, text)
    expect tab.value("{field.label} slider") == "{steps}" and tab.value(field.label) == text
    expect not is_complaining(tab)
  }
}

test "every field refuses any other number, keeps the design, and says what it takes" {
  set_time_limit(3m)
  field = Field.all[each(0..Field.all.size)]
  var rng = random.new(1)
  out_of_range =
    [field.least - 1, field.most + 1, -field.most].map(steps => "{field.spell(steps)}0")
  between_steps = [0, 1, 20].map(zeros => {
    "{field.spell(rng.between(field.least, field.most - 1))}{"0".repeat(zeros)}{rng.between(1, 9)}"
  })

  tab = open_bare_station()
  (address, shown) = (tab.address(), tab.value(field.label))
  for text in out_of_range + between_steps {
    for keys in [["enter", "tab"][..], ["tab"][..]] {
      tab.type(field.label, text)
      for key in keys {
        tab.press(key)
        expect tab.address() == address
        expect tab.texts(css("#notices")) == ["{field.label}: {field.message} Dismiss"]
      }

      expect tab.value(field.label) == shown and tab.count(css("input:invalid")) == 0
      tab.click("Dismiss")
    }
  }
}

test "a refusal goes once the number has been put right" {
  tab = open_bare_station()
  enter(tab, "Spin", "2.35")
  expect is_complaining(tab)
  tab.press("backspace")
  expect tab.value("Spin slider") == "23" and not is_complaining(tab)
}
