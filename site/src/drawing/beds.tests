import test_tabs { css, open_tab }
import ./survey { bed_corners, numbers_in, read_cutaway }

with test_tabs

// ring.tests goes by the markup, which a style or a change to the bed's shape could belie.
test "the browser shows every bed where the markup has it, and at that size" {
  set_time_limit(2m)
  tab = open_tab("/?people=75")
  cutaway = read_cutaway(tab)
  frame = tab.bounding_box(css("#cutaway"))
  unit = frame.width / numbers_in(cutaway.attribute("viewbox"))[2]
  boxes = tab.bounding_boxes(css(".bed"))
  expect boxes.size == 75
  for at, bed in cutaway.all_with("href", "#bed") {
    corners = bed_corners.map(corner => corner.after(bed.transform))
    box = boxes[at]
    (left, top) = (box.x - frame.x - frame.width / 2.0, box.y - frame.y - frame.height / 2.0)
    expect_span(corners.map(corner => corner.x), left / unit, box.width / unit)
    expect_span(corners.map(corner => corner.y), top / unit, box.height / unit)
  }
}

// A browser may count the width of the frame's lines, which adds up to 1 at each end.
fn expect_span(corners: [F64], start: F64, length: F64) {
  sorted = corners.sorted_by(corner => corner.sort_key())
  expect sorted[0].is_near(start, 1.0) and sorted[3].is_near(start + length, 1.0)
}

test "by day, no bed is faded, and nothing is painted over the decks" {
  tab = open_tab("/?people=75")
  for name in ["opacity", "fill-opacity", "clip-path", "mask", "style"] {
    expect tab.count(css("#cutaway [{name}] .bed, .bed[{name}], #bed[{name}]")) == 0
  }

  expect tab.count(css("#cutaway > .deck .bed")) == 75
  expect tab.count(css("#cutaway > .deck ~ :not(.deck):not(defs):not([data-tints])")) == 0
  expect tab.count(css("[data-tints]")) == 5 and tab.count(css("[data-tints] *")) == 0
}
