import test_tabs { css, open_tab }

test "a part's bar shows its range, and which decks are in it" with test_tabs {
  tab = open_tab("/")
  expect tab.texts(css("[data-choice=gym] small")) == ["0.90–1.60 g"]
  expect tab.attribute(css("[data-choice=gym] .allowed"), "x") == "90"
  expect tab.attribute(css("[data-choice=gym] .allowed"), "width") == "70"
  expect tab.attribute(css("[data-choice=gym] .suits"), "d") == "M97 0v12"
}
