import test_tabs { css, open_tab }

test "a first visit shows the example" with test_tabs {
  tab = open_tab("/")
  expect tab.texts(css("h1")) == ["Tamarack Gorge"]
  tab.type("Stretch", "Lower Valley")
  tab.reload()
  expect tab.texts(css("h1")) == ["Lower Valley"]
}
