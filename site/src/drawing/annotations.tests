import test_tabs { css, open_tab }

test "each deck's gravity has its marker on that deck" with test_tabs {
  tab = open_tab("/?people=1")
  tab.resize(1440, 900)
  rim = tab.bounding_box(css("[data-deck='0']"))
  pins = tab.bounding_boxes(css(".callout .pin"))
  expect pins.size == 5
  for at, floor in [80.0, 72.0, 64.0, 44.0, 21.0] {
    pin = pins[at]
    across = pin.x + pin.width / 2.0 - (rim.x + rim.width / 2.0)
    down = pin.y + pin.height / 2.0 - (rim.y + rim.height / 2.0)
    expect floor - 7.0 < across.hypot(down) / rim.width * 160.0 < floor - 1.0
  }
}
