import test_tabs { css, open_tab, role, wait }
import ../drawing/survey { read_file }
import ../helpers { enter, save_drawing, set_dials }

with test_tabs

test "the design outlasts a reload" {
  tab = open_tab("/")
  set_dials(tab, "99", "61", "3.7")
  tab.click(role(:checkbox, "Pools"))
  wait(1s)
  tab.reload()
  expect ["Population", "Ring radius", "Spin"].map(field => tab.value(field)) == ["99", "61", "3.7"]
  expect not tab.is_checked(role(:checkbox, "Pools"))
}

test "a link that's copied just after a change has that change" {
  tab = open_tab("/?people=50&radius=nonsense&without=gym-moat")
  tab.click("Regrow")
  tab.click("Copy link")
  link = tab.copied() else ""
  expect link.starts_with("http")
    and link.ends_with("/?people=50&radius=80&spin=33&without=gym&seed=2")
}

test "the saved drawing has every bed, and the shapes that it uses" {
  tab = open_tab("/")
  enter(tab, "Population", "37")
  drawing = save_drawing(tab)
  expect drawing.split_text(`href="#bed"`).list().size == 37 + 1
  expect drawing.contains(`id="bed"`) and drawing.contains(`id="room-4-docks-0"`)
}

test "a saved drawing names the decks, has a scale and says who's waiting, even from a visit" {
  set_time_limit(3m)
  (address, beds, waiting) =
    each(("/?people=1200", 816, "384 people waiting for a bed"), ("/", 420, ""))
  tab = open_tab(address)
  for steps in [["Day"][..], ["Step inside", "Walk left"][..]] {
    for step in steps { tab.click(step) }

    file = read_file(tab)
    expect file.all_with("class", "bed").size == beds
    expect file.all_with("class", "waiting").map(note => note.text).join("") == waiting
    expect file.all_with("class", "callout")
        .map(note => "{note.children[0].text}: {note.children[1].text}")
      == ["Rim 1: 0.97 g", "Rim 2: 0.88 g", "Rim 3: 0.78 g", "Inner 1: 0.54 g", "Hub: 0.26 g"]
    expect file.all_with("class", "scale-bar").size == 1
  }
}

test "one person and one room of water tanks are worded rightly, in the report and the file" {
  tab = open_tab("/?people=1&without=bedrooms&kept=water_tanks.rim1.1.2")
  expect tab.texts(css(".misfits li")) == [
    "Waiting: Water tanks at Rim 1, segment 2. The station has only one room of water tanks, and it’s kept elsewhere.",
  ]
  expect read_file(tab).all_with("class", "waiting").map(note => note.text)
    == ["1 person waiting for a bed"]
}

test "a drawing that's saved just after a slider has moved has its residents" {
  tab = open_tab("/?people=20")
  tab.type("Population slider", "37")
  expect save_drawing(tab).split_text(`href="#person-`).list().size == 37 + 1
}
