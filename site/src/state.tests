// Nothing that's made in the page should be lost.
import random
import test_tabs { BrowserTab, css, open_tab, role, wait }
import ./helpers { enter, part_at, save_drawing }
import ./rules/parts { Part }

with test_tabs

test "a reload keeps a run of quick changes" {
  tab = open_tab("/?people=20")
  for population in 21..=29 {
    wait(250ms)
    enter(tab, "Population", "{population}")
  }

  tab.reload()
  expect tab.value("Population") == "29"
}

type Step =
  | enter_population
  | slide_population
  | enter_radius
  | slide_spin
  | tick
  | enter_count
  | keep
  | regrow
  | start_again
  | start_again_and_undo
  | take_offer

// The numbers are small, since a small station is quick to draw.
fn carry_out(tab: BrowserTab, step: Step, edit rng: random.Rng) {
  match step {
    :enter_population => enter(tab, "Population", "{rng.between(1, 40)}")
    :slide_population => tab.type("Population slider", "{rng.between(1, 40)}")
    :enter_radius => enter(tab, "Ring radius", "{rng.between(50, 80)}")
    :slide_spin => tab.type("Spin slider", "{rng.between(0, 60)}")
    :tick => tab.click(role(:checkbox, Part.all[rng.below(Part.all.size)].label))
    :enter_count => enter(tab, "Count of theaters", "{rng.between(2, 4)}")
    :keep => {
      tab.click("Step inside")
      tab.click(css(".keeping button:first-child"))
      tab.click("Step outside")
    }
    :regrow => tab.click("Regrow")
    :start_again => tab.click("Outpost")
    :start_again_and_undo => {
      tab.click("Regrow")
      wait(11s)
      tab.click("Outpost")
      tab.click("Undo")
    }
    :take_offer => {
      tab.type("Spin slider", "0")
      tab.click(css(".remedies button:first-of-type"))
    }
  }
}

// The dials, a count, the parts that are ticked, the rooms kept, and how the rooms are arranged on
// the outer decks.
fn design_shown(tab: BrowserTab) -> List<Text> {
  dials: List<Text> =
    ["Population", "Ring radius", "Spin", "Count of theaters"].map(dial => tab.value(dial))
  rooms = List.filled_by(24, at => part_at(tab, at / 8, at % 8 + 1))
  dials + tab.texts(css(".choice:has(:checked) label, .kept-rooms li")) + rooms
}

test "whatever was just done, the address opens the design that's shown" {
  set_time_limit(5m)
  var rng = random.new(each(1, 2, 3)), steps: List<Step> = Step.all
  rng.shuffle(edit steps)
  tab = open_tab("/?people=20&radius=50&spin=30")
  for step in steps {
    carry_out(tab, step, edit rng)
    reopened = open_tab(tab.address())
    expect design_shown(reopened) == design_shown(tab)
    reopened.close()
  }
}

test "whatever was just done, a drawing that's saved at once is the finished one" {
  set_time_limit(5m)
  var rng = random.new(1)
  tab = open_tab("/?people=20&radius=50&spin=40")
  for step in Step.all {
    carry_out(tab, step, edit rng)
    at_once = save_drawing(tab)
    wait(1s)
    expect at_once == save_drawing(tab)
  }
}

test "a design that a preset replaced can be had back after the offer of Undo has gone" {
  tab = open_tab("/?people=20")
  enter(tab, "Population", "77")
  tab.click("Outpost")
  wait(11s)
  tab.reload()
  tab.back()
  expect tab.value("Population") == "77"
}

test "changes that an Undo replaced can be had back" {
  tab = open_tab("/?people=20")
  tab.click("Outpost")
  enter(tab, "Population", "77")
  tab.click("Undo")
  expect tab.value("Population") == "20"
  tab.back()
  expect tab.value("Population") == "77" and tab.value("Ring radius") == "57"
}

// A dial or a tick can be put back by hand, but what a button did can't.
test "Back undoes whatever any button did to the design" {
  set_time_limit(5m)
  tab = open_tab("/?people=20&radius=80&spin=30")
  before = design_shown(tab)
  var undone = List<Text>()
  for label in tab.texts(css(".workbench button")).filter(label => label != "") {
    // There's one of these for each comfort, and count_field.tests undoes one.
    if label == "Enough for everyone" { continue }
    address = tab.address()
    tab.click(css(".workbench button", text: label))
    if tab.address() == address { continue }
    tab.back()
    expect design_shown(tab) == before
    undone.push(label)
  }

  expect undone
    == ["Regrow", "Spin at 3.2 rpm", "Widen to 89 m", "Outpost", "Village", "Town", "City"]
}
