import test_tabs { css, open_tab }

with test_tabs

test "a first visit shows an example farm, with every strip planned" {
  tab = open_tab("/")
  expect tab.texts(css(".field-name"))
    == ["Long Acre", "Mill Field", "Brook Meadow", "Church Piece"]
  expect tab.count(css(".strip")) == 22 + 22 + 10 + 16
  expect tab.count(css(".strip[data-mark=unflown]")) == 0
  expect tab.is_visible("Every strip fits in the light.")
}
