import test_tabs { css, open_tab }

with test_tabs

test "the page opens on a drummer with eight arms and eight balls" {
  tab = open_tab("/")
  expect tab.count(css(".glove")) == 8 and tab.count(css(".juggled")) == 8
}
