import test_tabs { css, open_tab }

test "the old town is drawn" with test_tabs {
  tab = open_tab("/")
  expect tab.count(css(".piece[data-kind=stair]")) == 9
}
