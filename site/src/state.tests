// Nothing that's made in the page should be lost.
import test_tabs { BrowserTab, css, open_tab, role, wait }
import ./helpers { enter }
import ./rules/design { Radius }
import ./rules/gravity { Spin }
import ./rules/parts { Part }

with test_tabs

test "a reload keeps a run of quick changes" {
  tab = open_tab("/?people=20")
  for population in 21..=29 {
    wait(250ms)
    enter(tab, "Population", "{population}")
  }

  tab.reload()
  expect tab.value("Population") == "29"
}

// A few people are quick to draw.
type Few = Int where 1 <= it <= 40

type Step =
  | enter_population(Few)
  | slide_population(Few)
  | enter_radius(Radius)
  | slide_spin(Spin)
  | tick(Part)
  | regrow
  | start_again
  | take_offer
  | undo
  | pause

type Steps = List<Step> where it.size <= 5

fn carry_out(tab: BrowserTab, step: Step) {
  match step {
    :enter_population(people) => enter(tab, "Population", "{people}")
    :slide_population(people) => tab.type("Population slider", "{people}")
    :enter_radius(radius) => enter(tab, "Ring radius", "{radius}")
    :slide_spin(spin) => tab.type("Spin slider", "{spin}")
    :tick(part) => tab.click(role(:checkbox, part.label))
    :regrow => tab.click("Regrow")
    :start_again => tab.click("Outpost")
    :take_offer => click_any(tab, css(".remedies button:first-of-type"))
    :undo => if tab.count(role(:button, "Undo")) > 0 {
      tab.press("f8")
      tab.press("enter")
    }
    :pause => wait(11s)
  }
}

fn click_any(tab: BrowserTab, target: Str) {
  if tab.count(target) > 0 { tab.click(target) }
}

// The dials, the parts that are ticked, and how the rooms are arranged on the outer decks.
fn design_shown(tab: BrowserTab) -> List<Text> {
  dials: List<Text> = ["Population", "Ring radius", "Spin"].map(dial => tab.value(dial))
  rooms = List.filled_by(24, at => {
    tab.attribute(css("[data-deck='{at / 8}'] [data-slot='{at % 8}']"), "data-part") else "vacant"
  })

  dials + tab.texts(css(".choice:has(:checked) label")) + rooms
}

test "whatever was done, a reload shows the same design" (steps: Steps) {
  set_time_limit(5m)
  tab = open_tab("/?people=20&radius=50&spin=30")
  for step in steps { carry_out(tab, step) }

  before = design_shown(tab)
  tab.reload()
  expect design_shown(tab) == before
}
