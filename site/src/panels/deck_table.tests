import test_tabs { css, open_tab }
import ../helpers { keep_only, set_dials }

test "each deck is listed with its gravity and its rooms" with test_tabs {
  tab = open_tab("/")
  keep_only(tab, [:bedrooms, :gym, :reactor])
  set_dials(tab, "300", "50", "4.5")
  expect tab.texts(css(".deck-table tbody tr > *")).chunks(5).map(row => row.join(" | ")) == [
    "Rim 1 | 50 m | 1.13 g | 2 of 18 | Gyms 2",
    "Rim 2 | 42 m | 0.95 g | 16 of 16 | Bedrooms 16",
    "Hub | 21 m | 0.48 g | 2 of 8 | Reactors 2",
  ]
}
