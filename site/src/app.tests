import test_tabs { css, open_tab }

with test_tabs

test "a first visit shows an example farm, with every strip planned" {
  tab = open_tab("/")
  expect tab.texts(css(".field-name"))
    == ["Long Acre", "Mill Field", "Brook Meadow", "Church Piece"]
  expect tab.count(css(".strip")) == 22 + 22 + 10 + 16
  expect tab.count(css(".strip[data-mark=unflown]")) == 0
  expect tab.is_visible("Every strip fits in the light.")
}

test "the timeline has a lane for each battery, and a bar for each flight" {
  tab = open_tab("/")
  expect tab.texts(css(".lane:has(.track) b")) == ["A", "B", "C"]
  expect tab.texts(css(".bar.flying")).sorted() == ["1", "2", "3", "4", "5", "6"]
}
