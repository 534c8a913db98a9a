import test_tabs { BrowserTab, css, open_tab, wait }

with test_tabs

fn says_theres_more(tab: BrowserTab, column: Str) -> Bool {
  (hint, frame) = (tab.bounding_box(css("{column} .scroll-hint")), tab.bounding_box(css(column)))
  expect hint.height > 0.0 and (hint.y + hint.height).is_near(frame.y + frame.height, 1.0)
  not hint.y.is_near(tab.bounding_box(css("{column} .scroll-hint-cover")).y, 1.0)
}

test "on a laptop, a column says that there's more until it's scrolled to its end" {
  set_time_limit(2m)
  tab = open_tab("/")
  tab.resize(1366, 768)
  expect says_theres_more(tab, ".parts") and not says_theres_more(tab, ".report")

  tab.type("Population", "500")
  for column in [".parts", ".report"] {
    expect says_theres_more(tab, column)
    tab.scroll_by(css(column), 0, 3000)
    wait(1s)
    expect not says_theres_more(tab, column)
  }
}

test "there's no hint where the columns don't scroll" {
  tab = open_tab("/?people=1")
  tab.resize(1366, 768)
  expect tab.is_visible(css(".parts .scroll-hint"))
  tab.resize(390, 800)
  expect not tab.is_visible(css(".parts .scroll-hint"))
}
