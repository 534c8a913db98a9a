import test_tabs { css, open_tab }
import ../helpers { enter }

with test_tabs

test "zeros at the end of the decimals make no difference" {
  tab = open_tab("/")
  enter(tab, "Spin", "2.30")
  expect tab.value("Spin slider") == "23" and tab.texts(css(".spin-note strong")) == ["0.47 g"]
  enter(tab, "Population", "100.0")
  enter(tab, "Ring radius", "90.00")
  expect tab.value("Population slider") == "100" and tab.value("Ring radius slider") == "90"
  expect tab.count(css("#notices, input:invalid")) == 0
}

test "a number that's between steps is refused, and the message says what the field takes" {
  tab = open_tab("/")
  enter(tab, "Spin", "2.35")
  expect tab.value("Spin slider") == "33"
  expect tab.has_text(css("#notices"), "Spin: It goes from 0 to 6 in steps of 0.1.")
  enter(tab, "Population", "100.5")
  expect tab.value("Population slider") == "420"
  expect tab.has_text(css("#notices"), "Population: It takes a whole number from 1 to 2,000.")
}
