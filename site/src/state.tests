// Nothing that's made in the page should be lost.
import test_tabs { open_tab, wait }
import ./helpers { enter }

with test_tabs

test "a reload keeps a run of quick changes" {
  tab = open_tab("/?people=20")
  for population in 21..=29 {
    wait(250ms)
    enter(tab, "Population", "{population}")
  }

  tab.reload()
  expect tab.value("Population") == "29"
}
