import test_tabs { css, open_tab }
import ../rules/parts { Part }
import ../words { range_of }

test "a part's bar shows its range, and which decks are in it" with test_tabs {
  tab = open_tab("/")
  expect tab.texts(css("[data-choice=gym] small")) == ["0.90–1.60 g"]
  expect tab.attribute(css("[data-choice=gym] .allowed"), "x") == "90"
  expect tab.attribute(css("[data-choice=gym] .allowed"), "width") == "70"
  expect tab.attribute(css("[data-choice=gym] .suits"), "d") == "M97 0v12"
}

test "every part is listed in its own group, with its own range" with test_tabs {
  tab = open_tab("/?people=1")
  expect tab.texts(css(".parts legend")) == ["Vital parts", "Comforts"]
  for (group, is_vital) in [(1, true), (2, false)] {
    parts = Part.all.filter(part => part.is_vital == is_vital)
    expect tab.texts(css(".parts fieldset:nth-of-type({group}) label"))
      == parts.map(part => "{part.label}")
    expect tab.texts(css(".parts fieldset:nth-of-type({group}) small")) == parts.map(range_of)
  }
}
