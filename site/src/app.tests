import test_tabs { css, open_tab, wait }

with test_tabs

test "the old town is drawn, with its people and its wheel" {
  tab = open_tab("/")
  expect tab.count(css(".piece[data-kind=stair]")) == 9
  expect tab.count(css(".figure[data-role=pilgrim]")) == 6
  expect tab.count(css(".figure[data-role=merry]")) == 4
  expect tab.count(css(".figure[data-role=wheel]")) == 1
}
