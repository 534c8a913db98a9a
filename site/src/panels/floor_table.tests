import test_tabs { css, open_tab }
import ../helpers { keep_only, set_dials }

with test_tabs

test "each chosen part is listed with the floor that it needs and gets" {
  tab = open_tab("/")
  keep_only(tab, [:bedrooms, :reactor])
  set_dials(tab, "300", "50", "4.5")
  expect tab.texts(css(".floor-table tbody tr > *")).chunks(6).map(row => row.join(" | ")) == [
    "Bedrooms | 16 people | 3,600 m² | 3,072 m² | 16 | 3",
    "Reactors | 250 people | 231 m² | 384 m² | 2 | 0",
  ]
}

test "with no parts chosen, the table says what to do" {
  tab = open_tab("/")
  keep_only(tab, [])
  expect tab.is_visible("Choose some parts to see their floor.")
}
